// Decides whether a given maze may be used. The referee only says that a rule is broken, so this
// builds the walls one at a time, to say where.
import ./grid { Cell, Grid }
import ./listing { Listing }
import ./parse { Mistake }
import ./puzzle { Puzzle, Wall }
import ./referee { Layout, close, is_fair, judge }
import ./rules { may_follow }
import ./wording { square_name }

table Obstacle | place: Str {
  edge         | "off the map"
  rock         | "on a rock"
  waypoint     | "on a waypoint"
  wall         | "on an earlier wall"
}

type Fault = blocked(Cell, Obstacle) | out_of_stock

pub fn admit(puzzle: Puzzle, listing: Listing) -> Layout {
  // A well-formed maze is refused if, and only if, it breaks a rule of the game.
  claim succeeds == (listing.mistake is none and rules.is_legal(puzzle, listing.walls()))
  claim if succeeds { result.walls == listing.walls() and is_fair(puzzle, result) }

  // If a wall is misplaced or out of stock, the first such wall's line is named.
  claim every i in 0..listing.entries.size {
    if is_first_fault(puzzle, listing.walls(), i) {
      fails Mistake { line: some(number), .. } and number == listing.entries[i].line
    }
  }

  walls = listing.walls()
  if first_fault(puzzle, walls) is some((index, fault)) {
    message = match fault {
      :blocked(cell, obstacle) => "{square_name(cell)} is {obstacle.place}"
      :out_of_stock => "the stock of {puzzle.stock[walls[index].shape].name} has run out"
    }

    fail Mistake { line: listing.entries[index].line, message }
  }

  if listing.mistake is some(mistake) { fail mistake }
  judge(puzzle, walls) catch foul {
    :cut_off(next) = foul else panic("a misplaced or unstocked wall was missed")
    leg = puzzle.leg_name(next - 1)
    fail Mistake { line: none, message: "the walls leave no way from {leg}" }
  }
}

// The wall is the first that can't be built after those before it.
spec fn is_first_fault(puzzle: Puzzle, walls: [Wall], index: Int) -> Bool {
  0 <= index < walls.size
    and not may_follow(puzzle, walls[..index], walls[index])
    and every i in 0..index { may_follow(puzzle, walls[..i], walls[i]) }
}

fn first_fault(puzzle: Puzzle, walls: [Wall]) -> (Size, Fault)? {
  claim if result is some((index, _)) {
    is_first_fault(puzzle, walls, index)
  } else {
    every i in 0..walls.size { may_follow(puzzle, walls[..i], walls[i]) }
  }

  waypoints = Set.of(puzzle.route.map(stop => stop.cell))
  var grid = copy puzzle.grid, used = List.filled(puzzle.stock.size, 0)
  for index, wall in walls {
    invariant rules.is_map_with_walls(grid, puzzle, walls[..index])
    invariant every i in 0..index { may_follow(puzzle, walls[..i], walls[i]) }
    invariant used.size == puzzle.stock.size and every shape in 0..used.size {
      used[shape] == walls[..index].count(other => other.shape == shape)
    }

    for offset in puzzle.pose_of(wall) {
      cell = wall.corner.plus(offset)
      if obstacle_at(puzzle.grid, grid, waypoints, cell) is some(obstacle) {
        return (index, :blocked(cell, obstacle))
      }
    }

    if used[wall.shape] >= puzzle.stock[wall.shape].count { return (index, :out_of_stock) }
    prove may_follow(puzzle, walls[..index], wall)
    used[wall.shape] += 1
    if not close(edit grid, puzzle.pose_of(wall), wall.corner) { panic("an obstacle was missed") }
  }

  none
}

fn obstacle_at(bare: Grid, with_walls: Grid, waypoints: Set<Cell>, cell: Cell) -> Obstacle? {
  if not (0 <= cell.y < bare.rows.size and 0 <= cell.x < bare.rows[cell.y].size) { return :edge }
  if not bare.is_open(cell) { return :rock }
  if waypoints.has(cell) { return :waypoint }
  if with_walls.is_open(cell) { none } else { :wall }
}
