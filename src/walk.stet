// Finds a shortest walk a square at a time. It shares nothing with the search's bitboards, so it
// can judge them.
import ./grid { Cell, Grid, each_neighbor, spot_of }
import ./queue { Queue }
import ./rules { is_ground, is_shortest_walk, is_step, is_walk }

// The squares that a marcher stands on, including the first and the last.
pub type Walk = List<Cell>

// For each spot, the steps that it takes to get there.
type Distances { stride: Size, steps: List<u32> }

const unreached = u32.max_value()

// Returns none if there's no way to an open square.
inline fn Distances.get(self, cell: Cell) -> Int? {
  claim result == distance_at(self, cell)

  steps = @steps[(cell.y + 1) * @stride + cell.x]
  if steps == unreached { none } else { steps }
}

pub fn shortest_walk(grid: Grid, from: Cell, to: Cell) -> Walk? {
  require grid.is_open(from), grid.is_open(to)
  claim if result is some(cells) { is_shortest_walk(grid, cells, from, to) }
  claim if result is none {
    every cells: List<Cell> { not is_walk(grid, cells, from, to) }
  }

  distances = distances_from(grid, from)
  if not are_lower_bounds(grid, distances, from) { panic("a shortcut was missed") }
  prove every cells: List<Cell> {
    if is_walk(grid, cells, from, to) { is_within(distances, to, cells.size - 1) }
  } by {
    no_walk_is_quicker(grid, distances, cells, from, to, cells.size - 1)
  }

  length = try distances.get(to)
  var walk: Walk = [to], here = to
  walk.reserve_exact(length)
  for steps in reverse 0..length {
    invariant is_walk(grid, walk, to, here) and walk.size == length - steps + 1

    beside = neighbors(here)
    here = beside.first_where(cell => grid.is_open(cell) and distances.get(cell) == steps)
      else panic("a square was reached from nowhere")
    walk.push(here)
  }

  if here != from { panic("a walk led back to the wrong square") }
  walk.reversed()
}

// In this order, a walk keeps as high on the map as it can whichever way it goes, so a leg that
// doubles back is drawn on the same line.
fn neighbors(cell: Cell) -> [Cell; 4] {
  claim every other: Cell { result.has(other) == is_step(cell, other) }

  Cell { x, y } = cell
  [Cell { x, y: y - 1 }, Cell { x: x - 1, y }, Cell { x: x + 1, y }, Cell { x, y: y + 1 }]
}

// Nothing relies on these being right, since they're checked.
fn distances_from(grid: Grid, from: Cell) -> Distances {
  stride = grid.stride()
  var steps = List.filled(grid.spot_count(), u32(0))
  grid.each_open(cell => { steps[spot_of(cell, stride)] = unreached })

  var queue = Queue()
  steps[spot_of(from, stride)] = 0
  queue.push_if(spot_of(from, stride), true)
  while not queue.is_empty() {
    here = queue.pop()
    further = steps[here] + 1
    each_neighbor(here, stride, next => {
      queue.note_if(next, steps[next] == unreached)
      steps[next] = min(steps[next], further)
    })
  }

  Distances { stride, steps }
}

// Checks that the distances start at 0, and that no step raises them by more than 1. No walk can
// beat such distances, however they were found.
fn are_lower_bounds(grid: Grid, distances: Distances, from: Cell) -> Bool {
  claim if result {
    is_within(distances, from, 0) and rises_gently(grid, distances)
  }

  for y, row in grid.rows {
    for x in 0..row.size {
      if not bounds_neighbors(grid, distances, Cell { x, y }) { return false }
    }
  }

  distances.get(from) == 0
}

fn bounds_neighbors(grid: Grid, distances: Distances, cell: Cell) -> Bool {
  claim if result and is_ground(grid, cell) { rises_gently_from(grid, distances, cell) }

  if not grid.is_open(cell) { return true }
  steps = distances.get(cell) else return true
  neighbors(cell).all(next => {
    not grid.is_open(next) or (distances.get(next) is some(more) and more <= steps + 1)
  })
}

spec fn distance_at(distances: Distances, cell: Cell) -> Int? {
  at = (cell.y + 1) * distances.stride + cell.x
  if 0 <= at < distances.steps.size and distances.steps[at] != unreached {
    distances.steps[at]
  } else {
    none
  }
}

spec fn is_within(distances: Distances, cell: Cell, limit: Int) -> Bool {
  distance_at(distances, cell) is some(steps) and steps <= limit
}

spec fn rises_gently_from(grid: Grid, distances: Distances, cell: Cell) -> Bool {
  steps = distance_at(distances, cell) else return true
  every next: Cell {
    if is_ground(grid, next) and is_step(cell, next) { is_within(distances, next, steps + 1) }
  }
}

spec fn rises_gently(grid: Grid, distances: Distances) -> Bool {
  every cell: Cell {
    if is_ground(grid, cell) { rises_gently_from(grid, distances, cell) }
  }
}

proof fn no_walk_is_quicker(
  grid: Grid,
  distances: Distances,
  cells: [Cell],
  from: Cell,
  to: Cell,
  steps: Int,
) {
  require is_within(distances, from, 0), rises_gently(grid, distances)
  require is_walk(grid, cells, from, to), 0 <= steps < cells.size
  claim is_within(distances, cells[steps], steps)

  if steps > 0 {
    no_walk_is_quicker(grid, distances, cells, from, to, steps - 1)
  }
}
