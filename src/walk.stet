// Finds a shortest walk a square at a time. It shares nothing with the search's bitboards, so it
// can judge them.
import ./grid { Cell, Grid, each_neighbor, spot_of }
import ./rules { is_ground, is_shortest_walk, is_step, is_walk }

// The squares that a marcher stands on, including the first and the last.
pub type Walk = List<Cell>

// For each square, the steps that it takes to get there, or none if there's no way.
type Distances = List<List<u32?>>

const unreached = u32.max_value()

pub fn shortest_walk(grid: Grid, from: Cell, to: Cell) -> Walk? {
  require grid.is_open(from), grid.is_open(to)
  claim if result is some(cells) { is_shortest_walk(grid, cells, from, to) }
  claim if result is none {
    every cells: List<Cell> { not is_walk(grid, cells, from, to) }
  }

  distances = distances_from(grid, from)
  if not are_lower_bounds(grid, distances, from) { panic("a shortcut was missed") }
  prove every cells: List<Cell> {
    if is_walk(grid, cells, from, to) { is_within(distances, to, cells.size - 1) }
  } by {
    no_walk_is_quicker(grid, distances, cells, from, to, cells.size - 1)
  }

  length = try distances[to.y][to.x]
  var walk: Walk = [to], here = to
  for steps in reverse 0..length {
    invariant is_walk(grid, walk, to, here) and walk.size == length - steps + 1

    beside = neighbors(here)
    here = beside.first_where(cell => grid.is_open(cell) and distances[cell.y][cell.x] == steps)
      else panic("a square was reached from nowhere")
    walk.push(here)
  }

  if here != from { panic("a walk led back to the wrong square") }
  walk.reversed()
}

// In this order, a walk keeps as high on the map as it can whichever way it goes, so a leg that
// doubles back is drawn on the same line.
fn neighbors(cell: Cell) -> [Cell; 4] {
  claim every other: Cell { result.has(other) == is_step(cell, other) }

  Cell { x, y } = cell
  [Cell { x, y: y - 1 }, Cell { x: x - 1, y }, Cell { x: x + 1, y }, Cell { x, y: y + 1 }]
}

// Nothing relies on these being right, since they're checked.
fn distances_from(grid: Grid, from: Cell) -> Distances {
  stride = grid.stride()
  var steps = List.filled(grid.spot_count(), u32(0))
  grid.each_open(cell => { steps[spot_of(cell, stride)] = unreached })

  // One more is written past the end of the queue, which saves a branch that can't be predicted.
  var queue = List.filled(steps.size, spot_of(from, stride)), head = 0, tail = 1
  steps[queue[0]] = 0
  while head < tail {
    here = queue[head]
    further = steps[here] + 1
    each_neighbor(here, stride, next => {
      queue[tail] = u32(next)
      tail += Int(steps[next] == unreached)
      steps[next] = min(steps[next], further)
    })

    head += 1
  }

  List.filled_by(grid.rows.size, y => {
    row = steps[(y + 1) * stride..][..grid.width]
    List.filled_by(row.size, x => if grid.rows[y][x] & (row[x] != unreached) {
      some(row[x])
    } else {
      none
    })
  })
}

// Checks that the distances start at 0, and that no step raises them by more than 1. No walk can
// beat such distances, however they were found.
fn are_lower_bounds(grid: Grid, distances: Distances, from: Cell) -> Bool {
  claim if result {
    is_within(distances, from, 0) and rises_gently(grid, distances)
  }

  for y, row in grid.rows {
    invariant every cell: Cell {
      if is_ground(grid, cell) and cell.y < y { rises_gently_from(grid, distances, cell) }
    }

    for x in 0..row.size {
      if not bounds_neighbors(grid, distances, Cell { x, y }) { return false }
    }
  }

  distances[from.y][from.x] == 0
}

fn bounds_neighbors(grid: Grid, distances: Distances, cell: Cell) -> Bool {
  claim if result { rises_gently_from(grid, distances, cell) }

  steps = distances[cell.y][cell.x] else return true
  neighbors(cell).all(next => {
    not grid.is_open(next) or (distances[next.y][next.x] is some(more) and more <= Int(steps) + 1)
  })
}

spec fn distance_at(distances: Distances, cell: Cell) -> Int? {
  if 0 <= cell.y < distances.size
      and 0 <= cell.x < distances[cell.y].size
      and distances[cell.y][cell.x] is some(steps) {
    steps
  } else {
    none
  }
}

spec fn is_within(distances: Distances, cell: Cell, limit: Int) -> Bool {
  distance_at(distances, cell) is some(steps) and steps <= limit
}

spec fn rises_gently_from(grid: Grid, distances: Distances, cell: Cell) -> Bool {
  steps = distance_at(distances, cell) else return true
  every next: Cell {
    if is_ground(grid, next) and is_step(cell, next) { is_within(distances, next, steps + 1) }
  }
}

spec fn rises_gently(grid: Grid, distances: Distances) -> Bool {
  every cell: Cell {
    if is_ground(grid, cell) { rises_gently_from(grid, distances, cell) }
  }
}

proof fn no_walk_is_quicker(
  grid: Grid,
  distances: Distances,
  cells: [Cell],
  from: Cell,
  to: Cell,
  steps: Int,
) {
  require is_within(distances, from, 0), rises_gently(grid, distances)
  require is_walk(grid, cells, from, to), 0 <= steps < cells.size
  claim is_within(distances, cells[steps], steps)

  if steps > 0 {
    no_walk_is_quicker(grid, distances, cells, from, to, steps - 1)
  }
}
