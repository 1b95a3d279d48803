// Decides whether walls obey the rules, and what they score. The search only proposes layouts, and
// nothing is saved or printed until it has been through here.
import ./grid { Grid }
import ./puzzle { Puzzle, Wall }
import ./walk { Walk, shortest_walk }

// `cut_off` holds the position in the route of the first waypoint that can't be reached.
pub type Foul = out_of_stock | misplaced | cut_off(Size)

// Walls that the referee has accepted, with a shortest walk from each waypoint to the next.
pub type Layout {
  pub readonly walls: List<Wall>,
  pub readonly legs: List<Walk>,
  pub readonly score: Int,
}

pub fn judge(puzzle: Puzzle, walls: [Wall]) -> Layout {
  if not is_in_stock(puzzle, walls) { fail Foul.out_of_stock }
  grid = build(puzzle, walls) else fail Foul.misplaced
  if not puzzle.route.all(stop => grid.is_open(stop.cell)) { fail Foul.misplaced }

  var legs = List<Walk>()
  for next in 1..puzzle.route.size {
    leg = shortest_walk(grid, puzzle.route[next - 1].cell, puzzle.route[next].cell)
    legs.push(leg else fail Foul.cut_off(next))
  }

  Layout { walls, score: legs.sum(leg => leg.size - 1), legs }
}

fn is_in_stock(puzzle: Puzzle, walls: [Wall]) -> Bool {
  for index, shape in puzzle.stock {
    if walls.count(wall => wall.shape == index) > shape.count { return false }
  }

  walls.all(wall => puzzle.stock.get(wall.shape) is some(shape) and wall.pose < shape.poses.size)
}

// Returns the map with the walls on it, or none if one of them isn't wholly on open ground.
fn build(puzzle: Puzzle, walls: [Wall]) -> Grid? {
  var grid = puzzle.grid
  for wall in walls {
    for offset in puzzle.pose_of(wall) {
      cell = wall.corner.plus(offset)
      if not grid.is_open(cell) { return none }
      grid.rows[cell.y][cell.x] = false
    }
  }

  grid
}
