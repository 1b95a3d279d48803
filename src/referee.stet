// Decides whether walls obey the rules, and what they score. The search only proposes layouts, and
// nothing is saved or printed until it has been through here.
import parallel
import ./grid { Cell, Grid }
import ./puzzle { Puzzle, Wall }
import ./rules
import ./walk { Walk, shortest_walk }

// `cut_off` holds the position in the route of the first waypoint that can't be reached.
pub type Foul = out_of_stock | misplaced | cut_off(Size)

// Walls that the referee has accepted, with a shortest walk from each waypoint to the next.
pub type Layout {
  pub readonly walls: List<Wall>,
  pub readonly legs: List<Walk>,
  pub readonly score: Int,
  grid: Grid,
}

// The layout obeys every rule, and its score is the length of the shortest route.
pub spec fn is_fair(puzzle: Puzzle, layout: Layout) -> Bool {
  rules.is_legal(puzzle, layout.walls)
    and rules.has_score(puzzle, layout.walls, layout.score)
    and rules.is_map_with_walls(layout.grid, puzzle, layout.walls)
    and layout.legs.size == max(puzzle.route.size - 1, 0)
    and are_shortest_legs(puzzle, layout.grid, layout.legs)
    and layout.score == layout.legs.sum(leg => leg.size - 1)
}

spec fn are_shortest_legs(puzzle: Puzzle, grid: Grid, legs: [Walk]) -> Bool {
  every i in 0..legs.size {
    i + 1 < puzzle.route.size
      and rules.is_shortest_walk(grid, legs[i], puzzle.route[i].cell, puzzle.route[i + 1].cell)
  }
}

pub fn judge(puzzle: Puzzle, walls: [Wall]) -> Layout {
  claim if succeeds { result.walls == walls and is_fair(puzzle, result) }
  claim succeeds == rules.is_legal(puzzle, walls)

  // The foul that it names is real.
  claim if fails :out_of_stock { not rules.keeps_to_stock(puzzle, walls) }
  claim if fails :misplaced {
    not (rules.stand_on_open_ground(puzzle, walls) and rules.leave_waypoints_open(puzzle, walls))
  }

  claim if fails :cut_off(next) { rules.is_cut(puzzle, walls, next - 1) }

  // Of the legs that are cut, it names the first.
  claim if fails :cut_off(next) {
    every leg in 0..next - 1 { not rules.is_cut(puzzle, walls, leg) }
  }

  if not is_in_stock(puzzle, walls) { fail Foul.out_of_stock }
  grid = build(puzzle, walls) else fail Foul.misplaced
  if not puzzle.route.all(stop => grid.is_open(stop.cell)) { fail Foul.misplaced }

  walks = parallel.filled_by(max(puzzle.route.size - 1, 0), leg => {
    shortest_walk(grid, puzzle.route[leg].cell, puzzle.route[leg + 1].cell)
  })

  var legs = List<Walk>()
  for index, walk in walks { legs.push(walk else fail Foul.cut_off(index + 1)) }

  // The walks show that the score is the shortest route's length.
  prove rules.has_score(puzzle, walls, legs.sum(leg => leg.size - 1)) by {
    lengths = legs.map(leg => leg.size - 1)
    prove every leg in 0..legs.size { rules.is_way(puzzle, walls, leg, legs[leg]) }
    prove rules.are_leg_lengths(puzzle, walls, lengths)
    prove lengths.sum() == legs.sum(leg => leg.size - 1)
  }

  Layout { walls, score: legs.sum(leg => leg.size - 1), legs, grid }
}

fn is_in_stock(puzzle: Puzzle, walls: [Wall]) -> Bool {
  claim result == rules.keeps_to_stock(puzzle, walls)

  for index, shape in puzzle.stock {
    if walls.count(wall => wall.shape == index) > shape.count { return false }
  }

  walls.all(wall => puzzle.stock.get(wall.shape) is some(shape) and wall.pose < shape.poses.size)
}

// Returns the map with the walls on it, or none if one of them isn't wholly on open ground.
fn build(puzzle: Puzzle, walls: [Wall]) -> Grid? {
  claim if result is some(built) { rules.is_map_with_walls(built, puzzle, walls) }
  claim (result is not none) == rules.stand_on_open_ground(puzzle, walls)

  var grid = puzzle.grid
  for wall in walls {
    if not close(edit grid, puzzle.pose_of(wall), wall.corner) { return none }
  }

  grid
}

// Closes one wall's squares. Returns false if one of them isn't open.
pub fn close(edit grid: Grid, offsets: [Cell], corner: Cell) -> Bool {
  claim if result { is_closed_at(grid, old grid, offsets, corner) }
  claim if not result {
    any cell: Cell {
      rules.is_among(offsets, corner, cell) and not rules.is_ground(old grid, cell)
    }
  }

  for offset in offsets {
    if not grid.is_open(corner.plus(offset)) { return false }
  }

  for offset in offsets {
    cell = corner.plus(offset)
    grid.rows[cell.y][cell.x] = false
  }

  true
}

spec fn is_closed_at(grid: Grid, before: Grid, offsets: [Cell], corner: Cell) -> Bool {
  every cell: Cell {
    if rules.is_among(offsets, corner, cell) {
      rules.is_ground(before, cell) and not rules.is_ground(grid, cell)
    } else {
      rules.is_ground(before, cell) == rules.is_ground(grid, cell)
    }
  }
}
