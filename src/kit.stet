// The stock's poses, laid out for one map so that a wall is quick to place.
import ./grid { Cell, Spot, spot_of }
import ./puzzle { Puzzle, Wall }
import ./shape { Pose }

// Four of a wall's squares, measured from its corner. If there are fewer, the last is repeated.
// Most walls are then one quad, and no branch depends on their size.
pub data Quad { offsets: [Spot; 4] }

// One pose of one shape. Its corner can be in the first `columns` and `rows` of the map.
pub data Form { shape: Size, pose: Size, columns: Size, rows: Size, cells: Pose, quads: List<Quad> }

// A wall that's wholly on the map. `form` is a position in the kit, and `spot` is its corner.
pub data Piece { form: u32, spot: Spot, x: u32, y: u32 }

pub inline fn Piece.corner(self) -> Cell { Cell { x: @x, y: @y } }

// The forms of shape i are `forms[first_forms[i]..first_forms[i + 1]]`.
pub data Kit { stride: Size, forms: List<Form>, first_forms: List<u32> }

pub fn Kit.new(puzzle: Puzzle) -> Kit {
  var kit = Kit { stride: puzzle.grid.stride(), forms: [], first_forms: [0] }
  for shape, stocked in puzzle.stock {
    for pose, cells in stocked.poses {
      columns = max(puzzle.grid.width - (cells.map(cell => cell.x).max() else 0), 0)
      rows = max(puzzle.grid.height() - cells[cells.size - 1].y, 0)
      quads = if columns * rows == 0 { [] } else { quads_of(cells, kit.stride) }
      kit.forms.push(Form { shape, pose, columns, rows, cells, quads })
    }

    kit.first_forms.push(u32(kit.forms.size))
  }

  kit
}

fn quads_of(cells: [Cell], stride: Size) -> List<Quad> {
  cells.chunks(4).map(part => {
    var offsets = [Spot(0); 4]
    for k in 0..4 {
      cell = part[min(k, part.size - 1)]
      offsets[k] = u32(cell.y * stride + cell.x)
    }

    Quad { offsets }
  })
}

// Returns none if any of the wall would be off the map.
pub inline fn Kit.piece(self, form: Int, corner: Cell) -> Piece? {
  is_on_map =
    (u64.wrap(corner.x) < u64(@forms[form].columns)) & (u64.wrap(corner.y) < u64(@forms[form].rows))
  if not is_on_map { return none }
  Piece { form: u32(form), spot: spot_of(corner, @stride), x: u32(corner.x), y: u32(corner.y) }
}

pub fn Kit.piece_of(self, wall: Wall) -> Piece? {
  @piece(@first_forms[wall.shape] + wall.pose, wall.corner)
}

pub fn Kit.wall_of(self, piece: Piece) -> Wall {
  form = @forms[piece.form]
  Wall { shape: form.shape, pose: form.pose, corner: piece.corner() }
}

pub inline fn Kit.shape_of(self, piece: Piece) -> Size { @forms[piece.form].shape }

// Visits each of the piece's squares, and some of them more than once.
pub inline fn Kit.each_spot(self, piece: Piece, visit: fn(Int)) {
  for quad in @forms[piece.form].quads {
    for k in 0..4 { visit(Int(piece.spot) + quad.offsets[k]) }
  }
}
