// A quicker flood for maps of a game's usual size, which fit in a few registers.
//
// Color the map like a chessboard. Every step changes color, so a flood only has to hold one color
// at a time, and a row takes half as many bits as it has squares. The rows are dealt out to the
// words like cards, so the rows above and below one are at the same bits of the words beside it.
// Each row ends with a closed square, which keeps a step from spilling into another.
import ./grid { Cell, Grid }

// Each has a flood compiled for it. They're even, so a word's rows all start with the same color.
const word_counts = [2, 4, 6, 8, 12, 16, 24, 32, 48, 64]

type RowBits = Int where 1 <= it < 64

// `words` has the open squares of color 0 in `word_count` words, and then those of color 1.
pub type Packed { row_bits: RowBits, word_count: Size, rows: List<Row>, words: List<u64> }

type Row { word: Size, first_bit: Size }

// Returns none if the map is too large.
pub fn Packed.of(grid: Grid) -> Packed? {
  row_bits = try RowBits.of(grid.width / 2 + 1)
  word_count = try word_counts.first_where(count => count * (64 / row_bits) >= grid.height())
  rows = List.filled_by(grid.height(), y => Row {
    word: y % word_count,
    first_bit: y / word_count * row_bits,
  })

  var packed = Packed { row_bits, word_count, rows, words: List.filled(2 * word_count, u64(0)) }
  grid.each_open(cell => packed.flip(cell))
  packed
}

pub inline fn Packed.flip(edit self, cell: Cell) {
  row = @rows[cell.y]
  @words[color(cell) * @word_count + row.word] ^= row.bit(cell)
}

// Returns the fewest steps between two open squares, or none if there's no way through.
pub fn Packed.distance(self, from: Cell, to: Cell) -> Int? {
  match @word_count {
    2 => scalar_flood<2>(self, from, to)
    4 => scalar_flood<4>(self, from, to)
    6 => scalar_flood<6>(self, from, to)
    8 => vector_flood<8>(self, from, to)
    12 => vector_flood<12>(self, from, to)
    16 => vector_flood<16>(self, from, to)
    24 => vector_flood<24>(self, from, to)
    32 => vector_flood<32>(self, from, to)
    48 => vector_flood<48>(self, from, to)
    64 => vector_flood<64>(self, from, to)
    else => panic("no flood was compiled for this many words")
  }
}

inline fn color(cell: Cell) -> Int { (cell.x ^ cell.y) & 1 }

inline fn Row.bit(self, cell: Cell) -> u64 { u64(1) << (@first_bit + (cell.x >> 1)) }

// With only a few words, moving them between a vector's lanes costs more than the vector saves.
fn scalar_flood<n>(packed: Packed, from: Cell, to: Cell) -> Int? { flood<n>(packed, from, to) }

simd fn vector_flood<n>(packed: Packed, from: Cell, to: Cell) -> Int? { flood<n>(packed, from, to) }

inline fn flood<n>(packed: Packed, from: Cell, to: Cell) -> Int? {
  var open = [[u64(0); n]; 2]
  for k in 0..n {
    (open[0][k], open[1][k]) = (packed.words[k], packed.words[n + k])
  }

  goal = only<n>(packed, to)

  // `wet` has every square that a walk of exactly `steps` steps can end on.
  var wet = only<n>(packed, from), steps = 0, last_count = 0
  if from == to { return 0 }
  if color(from) == 1 {
    wet = step(wet, 1, open[0], packed.row_bits)
    steps = 1
  }

  loop {
    for _ in 0..4 {
      if color(to) == 0 and overlap(wet, goal) { return steps }
      wet = step(wet, 0, open[1], packed.row_bits)
      if color(to) == 1 and overlap(wet, goal) { return steps + 1 }
      wet = step(wet, 1, open[0], packed.row_bits)
      steps += 2
    }

    // A walk can step back and forth, so `wet` never loses a square of this color. If it hasn't
    // gained one, the flood is over.
    var count = 0
    for k in 0..n { count += wet[k].count_ones() }
    if count == last_count { return none }
    last_count = count
  }
}

inline fn step<n>(wet: [u64; n], wet_color: Int, open: [u64; n], row_bits: RowBits) -> [u64; n] {
  var next = [u64(0); n]
  for k in 0..n {
    above = if k == 0 { wet[n - 1] <<% row_bits } else { wet[k - 1] }
    below = if k == n - 1 { wet[0] >> row_bits } else { wet[k + 1] }

    // One neighbor in the row has the same bit, and the row's first color says where the other is.
    beside = if k & 1 == wet_color { wet[k] >> 1 } else { wet[k] <<% 1 }
    next[k] = (wet[k] | beside | above | below) & open[k]
  }

  next
}

inline fn only<n>(packed: Packed, cell: Cell) -> [u64; n] {
  row = packed.rows[cell.y]
  bit = row.bit(cell)

  // Indexing the array by the row's word would force it out of registers.
  var words = [u64(0); n]
  for k in 0..n {
    words[k] = if k == row.word { bit } else { 0 }
  }

  words
}

inline fn overlap<n>(a: [u64; n], b: [u64; n]) -> Bool {
  var both: u64 = 0
  for k in 0..n { both |= a[k] & b[k] }
  both != 0
}
