// A set of a map's squares, with one bit for each.
//
// A flood's front runs diagonally, so each word holds a diagonal, with a bit for each of 64 rows.
// These are the words that a map's first squares are in:
//
//     2 3 4 5
//     3 4 5 6
//     4 5 6 7
//
// A square's four neighbors are then in just two words. A taller map is cut into bands of 64 rows.
// There's an empty border around the map, so a step never has to test for an edge.
import ./grid { Cell, Grid }

const band_height = 64
const last_row = band_height - 1

// Each band starts `stride` words after the one above it.
pub type Bitboard { stride: u32, pub words: List<u64> }

// Some of the squares in one word.
pub data Squares { bits: u64, word: u32 }

pub fn Bitboard.empty(grid: Grid) -> Bitboard {
  stride = grid.width + 2
  bands = (grid.height() + 2).ceil_div(band_height)
  Bitboard { stride: u32(stride), words: List.filled(bands * stride + band_height, u64(0)) }
}

// Returns the grid's open squares.
pub fn Bitboard.of(grid: Grid) -> Bitboard {
  var board = Bitboard.empty(grid)
  grid.each_open(cell => board.flip(cell))
  board
}

// The cell has to be on the map.
pub inline fn Bitboard.locate(self, cell: Cell) -> Squares {
  band = (cell.y + 1) >> 6
  row = (cell.y + 1) & last_row
  Squares { word: u32(band * @stride + row + cell.x + 1), bits: u64(1) << row }
}

// Returns the topmost of the squares.
pub inline fn Bitboard.first_cell(self, squares: Squares) -> Cell {
  require squares.bits != 0

  row = squares.bits.trailing_zeros()
  along = Int(squares.word) - row
  if along < @stride { return Cell { x: along - 1, y: row - 1 } }
  Cell { x: along % @stride - 1, y: along / @stride * band_height + row - 1 }
}

pub inline fn Bitboard.flip(edit self, cell: Cell) {
  square = @locate(cell)
  @words[square.word] ^= square.bits
}

// Calls visit with each word that's one step from these bits, and the bits that are reached in it.
pub inline fn Bitboard.spread(self, word: Int, bits: u64, visit: fn(Int, u64)) {
  each_step(@stride, word, bits, visit)
}

// Takes out the squares that are one step from a wave, and calls visit with those of each word.
pub inline fn Bitboard.flow(edit self, wave: Squares, visit: fn(Int, u64)) {
  each_step(@stride, wave.word, wave.bits, (next, touched) => {
    fresh = @words[next] & touched
    @words[next] ^= fresh
    visit(next, fresh)
  })
}

inline fn each_step(stride: Size, word: Int, bits: u64, visit: fn(Int, u64)) {
  visit(word + 1, bits | (bits <<% 1))  // right and down
  visit(word - 1, bits | (bits >> 1))   // left and up
  if bits & (1 | (1 << last_row)) != 0 {
    if bits >> last_row != 0 { visit(word + stride - last_row, 1) }
    if bits & 1 != 0 { visit(word - stride + last_row, 1 << last_row) }
  }
}
