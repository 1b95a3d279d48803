// The stock's poses, laid out for one map so that a wall is quick to place.
import ./grid { Cell, Grid, Spot, spot_of }
import ./puzzle { Puzzle, Wall }
import ./shape { Pose }
import ./window { window_bit, window_side }

// Four of a wall's squares, measured from its corner. If there are fewer, the last is repeated.
// Most walls are then one quad, and no branch depends on their size.
pub data Quad {
  offsets: [Spot; 4],
  apart: [[u8; 4]; 4],  // No walk between two of the squares takes fewer steps.
  direct_sets: u16,     // A bit for each set of the squares, which is what `is_direct` says of it.
}

// Returns true if those of the squares that have a bit in `set` are joined among themselves, each
// pair by a walk of just the steps that they're `apart`.
pub inline fn Quad.is_direct(self, set: u8) -> Bool { @direct_sets >> (set & 15) & 1 != 0 }

// One pose of one shape. Its corner can be in the first `columns` and `rows` of the map.
pub data Form {
  shape: u32,
  pose: u32,
  columns: u32,
  rows: u32,
  cells: Pose,
  quads: List<Quad>,
  margin: Cell,  // Where its corner is in a window that has it in the middle.
  window: u64,  // Its squares in the corner of a window, or 0 if its neighbors wouldn't fit in one.
}

// A wall that's wholly on the map. `form` is a position in the kit, and `spot` is its corner.
pub data Piece {
  spots: [Spot; 4],  // Its first quad's squares.
  spot: Spot,
  x: u32,
  y: u32,
  form: u32,
  shape: u32,
  has_more_quads: Bool,
}

pub inline fn Piece.corner(self) -> Cell { Cell { x: @x, y: @y } }

// The forms of shape i are `forms[first_forms[i]..first_forms[i + 1]]`.
pub data Kit { stride: u32, forms: List<Form>, first_forms: List<u32> }

pub fn Kit.new(puzzle: Puzzle) -> Kit {
  var kit = Kit { stride: u32(puzzle.grid.stride()), forms: [], first_forms: [0] }
  for shape, stocked in puzzle.stock {
    for pose, cells in stocked.poses { kit.forms.push(Form(puzzle.grid, shape, pose, cells)) }
    kit.first_forms.push(u32(kit.forms.size))
  }

  kit
}

fn Form.new(grid: Grid, shape: Size, pose: Size, cells: Pose) -> Form {
  var width = 0, height = 0
  for cell in cells {
    (width, height) = (max(width, cell.x + 1), max(height, cell.y + 1))
  }

  (columns, rows) = (max(grid.width - width + 1, 0), max(grid.height() - height + 1, 0))
  quads = if min(columns, rows) == 0 {
    []
  } else {
    cells.chunks(4).map(part => Quad(part, grid.stride()))
  }

  margin = Cell { x: (window_side - width) / 2, y: (window_side - height) / 2 }
  window = if min(margin.x, margin.y) > 0 { cells.sum(window_bit) } else { 0 }
  Form {
    shape: u32(shape),
    pose: u32(pose),
    columns: u32(columns),
    rows: u32(rows),
    cells,
    quads,
    margin,
    window,
  }
}

fn Quad.new(part: [Cell], stride: Size) -> Quad {
  var quad = Quad { offsets: [0; 4], apart: [[0; 4]; 4], direct_sets: 0xffff }
  cells = List.filled_by(4, k => part[min(k, part.size - 1)])
  for a, from in cells {
    quad.offsets[a] = u32(from.y * stride + from.x)
    for b, to in cells {
      steps = steps_apart(from, to)
      quad.apart[a][b] = u8(min(steps, u8.max_value()))
      if steps == 0 { continue }

      // A set that has both squares needs one that's a step closer too.
      var stranded = sets_with[a] & sets_with[b]
      for c, next in cells {
        if steps_apart(from, next) == 1 and steps_apart(next, to) < steps {
          stranded &= ~sets_with[c]
        }
      }

      quad.direct_sets &= ~stranded
    }
  }

  quad
}

// For each of a quad's squares, a bit for each of the 16 sets that has it.
const sets_with: [u16; 4] = [0xaaaa, 0xcccc, 0xf0f0, 0xff00]

fn steps_apart(a: Cell, b: Cell) -> Int { (a.x - b.x).abs() + (a.y - b.y).abs() }

// Returns none if any of the wall would be off the map.
pub inline fn Kit.piece(self, index: Int, corner: Cell) -> Piece? {
  form = @forms[index]
  if (u64.wrap(corner.x) >= form.columns) | (u64.wrap(corner.y) >= form.rows) { return none }
  (x, y) = (u32(corner.x), u32(corner.y))
  spot = spot_of(corner, @stride)
  var spots = [Spot(0); 4]
  for k in 0..4 { spots[k] = spot + form.quads[0].offsets[k] }
  Piece {
    spots,
    spot,
    x,
    y,
    form: u32(index),
    shape: form.shape,
    has_more_quads: form.quads.size > 1,
  }
}

pub fn Kit.piece_of(self, wall: Wall) -> Piece? {
  @piece(@first_forms[wall.shape] + wall.pose, wall.corner)
}

pub fn Kit.wall_of(self, piece: Piece) -> Wall {
  form = @forms[piece.form]
  Wall { shape: form.shape, pose: form.pose, corner: piece.corner() }
}

// Visits each of the piece's squares, and some of them more than once.
pub inline fn Kit.each_spot(self, piece: Piece, visit: fn(Int)) {
  visit(piece.spots[0])
  visit(piece.spots[1])
  visit(piece.spots[2])
  visit(piece.spots[3])
  if not piece.has_more_quads { return }
  for quad in @forms[piece.form].quads[1..] {
    for offset in quad.offsets { visit(piece.spot + offset) }
  }
}
