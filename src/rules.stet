// The rules of the game, as the claims state them. None of this runs.
import ./grid { Cell, Grid }

pub spec fn is_ground(grid: Grid, cell: Cell) -> Bool {
  0 <= cell.y < grid.rows.size
    and 0 <= cell.x < grid.rows[cell.y].size
    and grid.rows[cell.y][cell.x]
}

pub spec fn is_step(from: Cell, to: Cell) -> Bool {
  (from.x - to.x).abs() + (from.y - to.y).abs() == 1
}

pub spec fn is_walk(grid: Grid, cells: [Cell], from: Cell, to: Cell) -> Bool {
  cells.size > 0
    and cells[0] == from
    and cells[cells.size - 1] == to
    and every i in 0..cells.size { is_ground(grid, cells[i]) }
    and every i in 1..cells.size { is_step(cells[i - 1], cells[i]) }
}

pub spec fn is_shortest_walk(grid: Grid, cells: [Cell], from: Cell, to: Cell) -> Bool {
  is_walk(grid, cells, from, to) and every other: List<Cell> {
    if is_walk(grid, other, from, to) { other.size >= cells.size }
  }
}
