// Finds a shortest walk a square at a time. It shares nothing with the search's bitboards, so it
// can judge them.
import ./grid { Cell, Grid }

// The squares that a marcher stands on, including the first and the last.
pub type Walk = List<Cell>

// For each square, the steps that it takes to get there, or none if there's no way.
type Distances = List<List<Size?>>

pub fn shortest_walk(grid: Grid, from: Cell, to: Cell) -> Walk? {
  require grid.is_open(from), grid.is_open(to)

  distances = distances_from(grid, from)
  length = try distances[to.y][to.x]
  var walk: Walk = [to], here = to
  for steps in reverse 0..length {
    beside = neighbors(here)
    here = beside.first_where(cell => grid.is_open(cell) and distances[cell.y][cell.x] == steps)
      else panic("a square was reached from nowhere")
    walk.push(here)
  }

  walk.reversed()
}

// In this order, a walk keeps as high on the map as it can whichever way it goes, so a leg that
// doubles back is drawn on the same line.
fn neighbors(cell: Cell) -> [Cell; 4] {
  Cell { x, y } = cell
  [Cell { x, y: y - 1 }, Cell { x: x - 1, y }, Cell { x: x + 1, y }, Cell { x, y: y + 1 }]
}

fn distances_from(grid: Grid, from: Cell) -> Distances {
  var distances: Distances = grid.rows.map(row => List<Size?>.filled(row.size, none))
  var queue = Deque<(Cell, Size)>()
  distances[from.y][from.x] = 0
  queue.push_back((from, 0))
  while queue.pop_front() is some((here, steps)) {
    for next in neighbors(here) {
      if grid.is_open(next) and distances[next.y][next.x] is none {
        distances[next.y][next.x] = steps + 1
        queue.push_back((next, steps + 1))
      }
    }
  }

  distances
}
