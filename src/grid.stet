// The plain picture of a map, with one Bool for each square.

// x counts columns from the left and y counts rows from the top, both from 0.
pub data Cell { x: Int, y: Int }

pub inline fn Cell.plus(self, offset: Cell) -> Cell { Cell { x: @x + offset.x, y: @y + offset.y } }

pub inline fn Cell.minus(self, offset: Cell) -> Cell { Cell { x: @x - offset.x, y: @y - offset.y } }

// A square is true if marchers can walk on it.
pub data Grid { width: Size, rows: List<List<Bool>> }

pub fn Grid.height(self) -> Size { @rows.size }

pub fn Grid.is_open(self, cell: Cell) -> Bool {
  0 <= cell.y < @rows.size and 0 <= cell.x < @rows[cell.y].size and @rows[cell.y][cell.x]
}

pub fn Grid.each_open(self, visit: fn(Cell)) {
  for y, row in @rows {
    for x, is_open in row {
      if is_open { visit(Cell { x, y }) }
    }
  }
}

// A square's position in a list of them all. There's a closed square between each row and the next,
// and a closed row above and below the map, so a step never has to test for an edge.
pub type Spot = u32

// How far apart the spots of one column are.
pub fn Grid.stride(self) -> Size { @width + 1 }

pub fn Grid.spot_count(self) -> Size { (@height() + 2) * @stride() }

pub inline fn spot_of(cell: Cell, stride: Size) -> Spot { u32((cell.y + 1) * stride + cell.x) }

pub inline fn cell_of(spot: Spot, stride: Size) -> Cell {
  Cell { x: spot % u32(stride), y: Int(spot / u32(stride)) - 1 }
}

pub inline fn each_neighbor(spot: Int, stride: Size, visit: fn(Int)) {
  visit(spot - stride)
  visit(spot - 1)
  visit(spot + 1)
  visit(spot + stride)
}
