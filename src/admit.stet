// Decides whether a given maze may be used. The referee only says that a rule is broken, so this
// builds the walls one at a time, to say where.
import ./grid { Cell, Grid }
import ./listing { Listing }
import ./parse { Mistake }
import ./puzzle { Puzzle, Wall }
import ./referee { Layout, close, is_fair, judge }
import ./rules { may_follow }

table Obstacle | place: Str {
  edge         | "off the map"
  rock         | "on a rock"
  waypoint     | "on a waypoint"
  wall         | "on an earlier wall"
}

type Fault = blocked(Cell, Obstacle) | out_of_stock

pub fn admit(puzzle: Puzzle, listing: Listing) -> Layout {
  // A well-formed maze is refused if, and only if, it breaks a rule of the game.
  claim succeeds == (listing.mistake is none and rules.is_legal(puzzle, listing.walls()))
  claim if succeeds { result.walls == listing.walls() and is_fair(puzzle, result) }

  walls = listing.walls()
  if first_fault(puzzle, walls) is some((index, fault)) {
    message = match fault {
      :blocked(cell, obstacle) => "{cell.x + 1},{cell.y + 1} is {obstacle.place}"
      :out_of_stock => "the stock of {puzzle.stock[walls[index].shape].name} has run out"
    }

    fail Mistake { line: listing.entries[index].line, message }
  }

  if listing.mistake is some(mistake) { fail mistake }
  judge(puzzle, walls) catch foul {
    :cut_off(next) = foul else panic("a misplaced or unstocked wall was missed")
    (from, to) = (puzzle.route[next - 1].mark, puzzle.route[next].mark)
    fail Mistake { line: none, message: "the walls leave no way from {from} to {to}" }
  }
}

// Finds the first wall that can't be built after those before it.
fn first_fault(puzzle: Puzzle, walls: [Wall]) -> (Size, Fault)? {
  spec built = if result is some((index, _)) { index } else { walls.size }
  claim built <= walls.size and every i in 0..built { may_follow(puzzle, walls[..i], walls[i]) }
  claim if result is not none {
    built < walls.size and not may_follow(puzzle, walls[..built], walls[built])
  }

  waypoints = Set.of(puzzle.route.map(stop => stop.cell))
  var grid = copy puzzle.grid, used = List.filled(puzzle.stock.size, 0)
  for index, wall in walls {
    for cell in puzzle.cells_of(wall) {
      if obstacle_at(puzzle.grid, grid, waypoints, cell) is some(obstacle) {
        return (index, :blocked(cell, obstacle))
      }
    }

    if used[wall.shape] >= puzzle.stock[wall.shape].count { return (index, :out_of_stock) }
    used[wall.shape] += 1
    if not close(edit grid, puzzle.pose_of(wall), wall.corner) { panic("an obstacle was missed") }
  }

  none
}

fn obstacle_at(bare: Grid, with_walls: Grid, waypoints: Set<Cell>, cell: Cell) -> Obstacle? {
  if not (0 <= cell.y < bare.rows.size and 0 <= cell.x < bare.rows[cell.y].size) { return :edge }
  if not bare.is_open(cell) { return :rock }
  if waypoints.has(cell) { return :waypoint }
  if with_walls.is_open(cell) { none } else { :wall }
}
