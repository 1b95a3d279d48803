// The plain picture of a map, with one Bool for each square.

// x counts columns from the left and y counts rows from the top, both from 0.
pub data Cell { x: Int, y: Int }

pub inline fn Cell.plus(self, offset: Cell) -> Cell { Cell { x: @x + offset.x, y: @y + offset.y } }

pub inline fn Cell.minus(self, offset: Cell) -> Cell { Cell { x: @x - offset.x, y: @y - offset.y } }

// A square is true if marchers can walk on it.
pub data Grid { width: Size, rows: List<List<Bool>> }

pub fn Grid.height(self) -> Size { @rows.size }

pub fn Grid.is_open(self, cell: Cell) -> Bool {
  0 <= cell.y < @rows.size and 0 <= cell.x < @rows[cell.y].size and @rows[cell.y][cell.x]
}

pub fn Grid.each_open(self, visit: fn(Cell)) {
  for y, row in @rows {
    for x, is_open in row {
      if is_open { visit(Cell { x, y }) }
    }
  }
}
