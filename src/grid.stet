// The plain picture of a map, with one Bool for each square.
import ./rules { is_ground, is_step }

// x counts columns from the left and y counts rows from the top, both from 0.
pub data Cell { x: Int, y: Int }

pub inline fn Cell.plus(self, offset: Cell) -> Cell { Cell { x: @x + offset.x, y: @y + offset.y } }

pub inline fn Cell.minus(self, offset: Cell) -> Cell { Cell { x: @x - offset.x, y: @y - offset.y } }

// A square is true if marchers can walk on it.
pub data Grid { width: Size, rows: List<List<Bool>> }

pub fn Grid.height(self) -> Size { @rows.size }

pub fn Grid.is_open(self, cell: Cell) -> Bool {
  0 <= cell.y < @rows.size and 0 <= cell.x < @rows[cell.y].size and @rows[cell.y][cell.x]
}

pub fn Grid.is_rectangular(self) -> Bool { @rows.all(row => row.size == @width) }

pub fn Grid.each_open(self, visit: fn(Cell)) {
  for y, row in @rows {
    for x, is_open in row {
      if is_open { visit(Cell { x, y }) }
    }
  }
}

// A square's position in a list of them all. There's a closed square between each row and the next,
// and a closed row above and below the map, so a step never has to test for an edge.
pub type Spot = u32

// How far apart the spots of one column are.
pub fn Grid.stride(self) -> Size { @width + 1 }

pub fn Grid.spot_count(self) -> Size { (@height() + 2) * @stride() }

pub spec fn Grid.spot_at(self, cell: Cell) -> Int {
  opaque

  (cell.y + 1) * (@width + 1) + cell.x
}

pub spec fn Grid.spans(self, cell: Cell) -> Bool { 0 <= cell.x < @width }

// No two squares share a spot, and no step between spots leads round the map's edge.
pub proof fn spots_match_cells(grid: Grid, a: Cell, b: Cell) {
  require grid.spans(a), grid.spans(b)
  claim (grid.spot_at(a) == grid.spot_at(b)) == (a == b)
  claim is_beside(grid.spot_at(a), grid.spot_at(b), grid.width + 1) == is_step(a, b)

  (rows, stride) = (b.y - a.y, grid.width + 1)
  prove grid.spot_at(b) - grid.spot_at(a) == rows * stride + b.x - a.x
}

pub spec fn Grid.has_open(self, spot: Int) -> Bool {
  any cell: Cell { is_ground(self, cell) and @spot_at(cell) == spot }
}

// Returns `size` items, with `open` at each open square's spot.
pub fn Grid.by_spot<T: Plain>(self, size: Size, closed: T, open: T) -> List<T> {
  claim result.size == size and every spot: Int {
    if @has_open(spot) { 0 <= spot < size }
  }

  claim every spot in 0..size {
    identical(result[spot], if @has_open(spot) { open } else { closed })
  }

  var items = List.filled(size, closed)
  for y, row in @rows {
    for x, is_open in row {
      invariant is_filled_up_to(self, items, closed, open, x, y)

      if not is_open { continue }
      cell = Cell { x, y }
      items[spot_of(cell, @stride())] = open
    }
  }

  items
}

spec fn is_filled_up_to<T: Plain>(
  grid: Grid,
  items: [T],
  closed: T,
  open: T,
  x: Int,
  y: Int,
) -> Bool {
  (every spot in 0..items.size { grid.has_open(spot) or identical(items[spot], closed) })
    and every cell: Cell {
      if is_ground(grid, cell) and (cell.y < y or (cell.y == y and cell.x < x)) {
        0 <= grid.spot_at(cell) < items.size and identical(items[grid.spot_at(cell)], open)
      }
    }
}

pub inline fn spot_of(cell: Cell, stride: Size) -> Spot { u32((cell.y + 1) * stride + cell.x) }

pub inline fn cell_of(spot: Spot, stride: Size) -> Cell {
  Cell { x: spot % u32(stride), y: Int(spot / u32(stride)) - 1 }
}

pub spec fn is_listed(spots: [Spot], spot: Int) -> Bool {
  any listed in spots { listed == spot }
}

pub spec fn is_beside(spot: Int, other: Int, stride: Int) -> Bool {
  other == spot - stride or other == spot - 1 or other == spot + 1 or other == spot + stride
}

pub inline fn each_neighbor(spot: Int, stride: Size, visit: fn(Int)) {
  visit(spot - stride)
  visit(spot - 1)
  visit(spot + 1)
  visit(spot + stride)
}
