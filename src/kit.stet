// The stock's poses, laid out for one map so that a wall is quick to place.
import ./grid { Cell, Grid, Spot, is_listed, spot_of }
import ./puzzle { Puzzle, Wall }
import ./rules
import ./shape { Pose }
import ./window { window_bit, window_side }

part proofs/kit

// Four of a wall's squares, measured from its corner. If there are fewer, the last is repeated.
// Most walls are then one quad, and no branch depends on their size.
pub data Quad {
  offsets: [Spot; 4],
  apart: [[u8; 4]; 4],  // No walk between two of the squares takes fewer steps.
  direct_sets: u16,     // A bit for each set of the squares, which is what `is_direct` says of it.
}

// Returns true if those of the squares that have a bit in `set` are joined among themselves, each
// pair by a walk of just the steps that they're `apart`.
pub inline fn Quad.is_direct(self, set: u8) -> Bool { @direct_sets >> (set & 15) & 1 != 0 }

// One pose of one shape. Its corner can be in the first `columns` and `rows` of the map.
pub data Form {
  shape: u32,
  pose: u32,
  columns: u32,
  rows: u32,
  cells: Pose,
  quads: List<Quad>,
  margin: Cell,  // Where its corner is in a window that has it in the middle.
  window: u64,  // Its squares in the corner of a window, or 0 if its neighbors wouldn't fit in one.
}

// A wall that's wholly on the map. `form` is a position in the kit, and `spot` is its corner.
pub data Piece {
  spots: [Spot; 4],  // Its first quad's squares.
  spot: Spot,
  x: u32,
  y: u32,
  form: u32,
  shape: u32,
  has_more_quads: Bool,
}

pub inline fn Piece.corner(self) -> Cell { Cell { x: @x, y: @y } }

// The forms of shape i are `forms[first_forms[i]..first_forms[i + 1]]`.
pub type Kit {
  pub readonly puzzle: ProofOnly<Puzzle>,
  pub readonly stride: u32,
  pub readonly forms: List<Form>,
  pub readonly first_forms: List<u32>,
}
  claim @stride == @puzzle.grid.width + 1
  claim every form in @forms { form.is_from(@puzzle) }

pub fn Kit.new(puzzle: Puzzle) -> Kit {
  claim result.puzzle == puzzle

  var forms = List<Form>(), first_forms: List<u32> = [0]
  for shape, stocked in puzzle.stock {
    for pose, cells in stocked.poses { forms.push(Form(puzzle.grid, shape, pose, cells)) }

    first_forms.push(u32(forms.size))
  }

  Kit { puzzle: proof_only(puzzle), stride: u32(puzzle.grid.stride()), forms, first_forms }
}

fn Form.new(grid: Grid, shape: Size, pose: Size, cells: Pose) -> Form {
  require cells.all(cell => cell.x >= 0 and cell.y >= 0)
  claim result.shape == shape and result.pose == pose and result.cells == cells
  claim result.is_laid_on(grid)

  var width = 0, height = 0
  for at, cell in cells {
    invariant every i in 0..at { cells[i].x < width and cells[i].y < height }

    (width, height) = (max(width, cell.x + 1), max(height, cell.y + 1))
  }

  (columns, rows) = (max(grid.width - width + 1, 0), max(grid.height() - height + 1, 0))
  quads = if min(columns, rows) == 0 { [] } else { quads_of(cells, grid.stride()) }

  margin = Cell { x: (window_side - width) / 2, y: (window_side - height) / 2 }
  window = if min(margin.x, margin.y) > 0 { cells.sum(window_bit) } else { 0 }
  Form {
    shape: u32(shape),
    pose: u32(pose),
    columns: u32(columns),
    rows: u32(rows),
    cells,
    quads,
    margin,
    window,
  }
}

fn quads_of(cells: [Cell], stride: Size) -> List<Quad> {
  claim are_quads_of(result, cells, stride)

  var quads = List<Quad>(), done = 0
  while done < cells.size {
    end = min(done + 4, cells.size)

    quads.push(Quad(cells[done..end], stride))
    done = end
  }

  quads
}

fn Quad.new(part: [Cell], stride: Size) -> Quad {
  require 1 <= part.size <= 4
  claim every offset: Int { result.has(offset) == cells_have(part, stride, offset) }

  var offsets = [Spot(0); 4], apart = [[u8(0); 4]; 4], direct_sets: u16 = 0xffff
  cells = List.filled_by(4, k => part[min(k, part.size - 1)])
  for k in 0..4 { offsets[k] = u32(cells[k].y * stride + cells[k].x) }
  prove every k in 0..4 { offsets[k] == offset_of(part[min(k, part.size - 1)], stride) }
  for a, from in cells {
    for b, to in cells {
      steps = steps_apart(from, to)
      apart[a][b] = u8(min(steps, u8.max_value()))
      if steps == 0 { continue }

      // A set that has both squares needs one that's a step closer too.
      var stranded = sets_with[a] & sets_with[b]
      for c, next in cells {
        if steps_apart(from, next) == 1 and steps_apart(next, to) < steps {
          stranded &= ~sets_with[c]
        }
      }

      direct_sets &= ~stranded
    }
  }

  Quad { offsets, apart, direct_sets }
}

// For each of a quad's squares, a bit for each of the 16 sets that has it.
const sets_with: [u16; 4] = [0xaaaa, 0xcccc, 0xf0f0, 0xff00]

fn steps_apart(a: Cell, b: Cell) -> Int { (a.x - b.x).abs() + (a.y - b.y).abs() }

// Returns none if any of the wall would be off the map.
pub inline fn Kit.piece(self, index: Int, corner: Cell) -> Piece? {
  claim if result is some(piece) { @has_made(piece) }

  form = @forms[index]
  if (u64.wrap(corner.x) >= form.columns) | (u64.wrap(corner.y) >= form.rows) { return none }
  (x, y) = (u32(corner.x), u32(corner.y))
  spot = spot_of(corner, @stride)
  var spots = [Spot(0); 4]
  for k in 0..4 { spots[k] = spot + form.quads[0].offsets[k] }
  Piece {
    spots,
    spot,
    x,
    y,
    form: u32(index),
    shape: form.shape,
    has_more_quads: form.quads.size > 1,
  }
}

pub fn Kit.piece_of(self, wall: Wall) -> Piece? {
  @piece(@first_forms[wall.shape] + wall.pose, wall.corner)
}

pub fn Kit.wall_of(self, piece: Piece) -> Wall {
  claim result == @as_wall(piece)

  form = @forms[piece.form]
  Wall { shape: form.shape, pose: form.pose, corner: piece.corner() }
}

// Visits each of the piece's squares, and some of them more than once.
pub inline fn Kit.each_spot(self, piece: Piece, visit: fn(Int)) {
  visit(piece.spots[0])
  visit(piece.spots[1])
  visit(piece.spots[2])
  visit(piece.spots[3])
  if not piece.has_more_quads { return }
  for quad in @forms[piece.form].quads[1..] {
    for offset in quad.offsets { visit(piece.spot + offset) }
  }
}

// Writes a byte at each of the piece's spots.
pub inline fn Kit.paint(self, piece: Piece, edit squares: [u8], byte: u8) {
  proved require @has_made(piece)
  claim every spot in 0..squares.size {
    squares[spot] == if @covers(piece, spot) { byte } else { (old squares)[spot] }
  }

  for k in 0..4 { squares[piece.spots[k]] = byte }
  if not piece.has_more_quads { return }
  quads = @forms[piece.form].quads[..]
  for i in 1..quads.size {
    invariant every spot in 0..squares.size {
      squares[spot] == if @covers_before(piece, i, spot) { byte } else { (old squares)[spot] }
    }

    for k in 0..4 { squares[piece.spot + quads[i].offsets[k]] = byte }
  }
}

pub inline fn Kit.paint_all(self, pieces: [Piece], edit squares: [u8], byte: u8) {
  proved require every piece in pieces { @has_made(piece) }
  claim every spot in 0..squares.size {
    squares[spot] == if @depth(pieces, spot) > 0 { byte } else { (old squares)[spot] }
  }

  for piece in pieces { @paint(piece, edit squares, byte) }
}

// Returns true if each of the piece's spots has the byte.
pub inline fn Kit.is_all_on(self, piece: Piece, squares: [u8], byte: u8) -> Bool {
  proved require @has_made(piece)
  claim if result {
    every spot: Int {
      if @covers(piece, spot) { squares.get(spot) == byte }
    }
  }

  proof quads_cover_the_piece(self, piece)
  var is_on = true
  for k in 0..4 { is_on = is_on & (squares[piece.spots[k]] == byte) }
  if not piece.has_more_quads { return is_on }
  quads = @forms[piece.form].quads[..]
  for i in 1..quads.size {
    invariant if is_on {
      every spot: Int {
        if @covers_before(piece, i, spot) { squares.get(spot) == byte }
      }
    }

    for k in 0..4 {
      is_on = is_on & (squares[piece.spot + quads[i].offsets[k]] == byte)
    }
  }

  is_on
}

// Replaces a list with the pieces' spots.
pub inline fn Kit.list_spots(self, pieces: [Piece], edit spots: List<Spot>) {
  claim every spot: Int { is_listed(spots, spot) == (@depth(pieces, spot) > 0) }

  spots.clear()
  for piece in pieces { @add_spots(piece, edit spots) }
}

inline fn Kit.add_spots(self, piece: Piece, edit spots: List<Spot>) {
  claim every spot: Int {
    is_listed(spots, spot) == (is_listed(old spots, spot) or @covers(piece, spot))
  }

  cells = @forms[piece.form].cells[..]
  for cell in cells { spots.push(u32(piece.spot + cell.y * @stride + cell.x)) }
}
