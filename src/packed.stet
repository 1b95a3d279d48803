// A quicker flood for maps of a game's usual sizes, which takes each step on the whole map at once.
//
// Color the map like a chessboard. Every step changes color, so a flood only has to hold one color
// at a time, and a row takes half as many bits as it has squares. Each row has one lane of a
// vector. The rows are dealt out to the vectors like cards, so the rows above and below one are in
// the same lane of the vectors beside it. A wide row's bits are dealt out to two vectors in turn.
import ./grid { Cell, Grid, Spot, spot_of }
import ./kit { Kit, Piece }
import ./reach { Land, Point, a_stall_means_no_way, floods_meet_on_a_walk }

part proofs/packed, proofs/narrow

// A vector is as wide as AVX-512's, and takes two registers without it.
const lanes = 16
type Vector = [u32; lanes]

// Each has a flood compiled for it. `deal` is how many rows share a lane.
// `span` is how many vectors a row is spread over.
table Frame | width: Size | deal: Size | span: Size {
  narrow    | 30          | 2          | 1
  small     | 64          | 2          | 1
  medium    | 64          | 4          | 1
  tall      | 64          | 8          | 1
  wide      | 128         | 4          | 2
  large     | 128         | 8          | 2
}

fn Frame.height(self) -> Int { lanes * @deal }

// How many of a lane's bits a row may take. A narrow one shares the lane with a second flood, and
// an empty bit keeps the two apart.
spec fn Frame.row_bits(self) -> Int {
  if self is :narrow { 15 } else { 32 }
}

// Every frame's rows fit its lanes, and each vector's rows start with the same color.
claim every frame: Frame {
  frame.width <= 2 * frame.span * frame.row_bits() and frame.deal % 2 == 0
}

fn Frame.holds(self, cell: Cell) -> Bool { 0 <= cell.x < @width and 0 <= cell.y < @height() }

// `words` has the open squares of color 0, and then those of color 1. `bits` has each spot's
// position in them, and `saved` is what `vary` starts from.
pub type Packed { frame: Frame, bits: Frozen<List<u16>>, words: List<u32>, saved: List<u32> }

// Returns none if the map is too large.
pub fn Packed.of(grid: Grid) -> Packed? {
  frame = try Frame.all.first_where(it => grid.width <= it.width and grid.height() <= it.height())
  var bits = List.filled(grid.spot_count(), u16(0))
  var words = List.filled(2 * frame.height() * frame.span, u32(0))
  grid.each_open(cell => {
    at = frame.locate(cell)
    bits[spot_of(cell, grid.stride())] = at
    words[at >> 5] |= u32(1) << (at & 31)
  })

  Packed { frame, bits: Frozen.of(bits), words, saved: words }
}

fn Frame.locate(self, cell: Cell) -> u16 {
  require @holds(cell)

  // Each square has a bit of its own, in the part of a lane that its row may take.
  claim point_at(@deal, @span, result) == Point { x: cell.x, y: cell.y }
  claim result / 32 < 2 * @height() * @span and result % 32 < @row_bits()

  (color, half) = ((cell.x ^ cell.y) & 1, cell.x / 2)
  vector = (color * @deal + cell.y % @deal) * @span + half % @span
  u16((vector * lanes + cell.y / @deal) * 32 + half / @span)
}

// Goes back to the squares that were saved, and then takes some walls away and adds others.
pub inline fn Packed.vary(edit self, kit: Kit, gone: [Piece], come: [Piece]) {
  edit words = @words[..]
  bits = @bits[..]
  words.copy_from(@saved)
  for piece in gone {
    kit.each_spot(piece, spot => { words[bits[spot] >> 5] |= u32(1) << (bits[spot] & 31) })
  }

  for piece in come {
    kit.each_spot(piece, spot => { words[bits[spot] >> 5] &= ~(u32(1) << (bits[spot] & 31)) })
  }
}

pub inline fn Packed.save(edit self) { @saved.copy_from(@words) }

// Returns the fewest steps between two open squares, or none if there's no way through. It's
// quicker if they're known to be `at_least` so far apart.
pub inline fn Packed.distance(self, from: Spot, to: Spot, at_least: Int = 0) -> Int? {
  spec leg = @leg_between(from, to)
  claim if @can_flood(from, to) and leg.takes_at_least(at_least) { leg.has_length(result) }

  if from == to { return 0 }
  (start, goal) = (@bits[from], @bits[to])
  match @frame {
    :narrow => narrow_flood(@words, start, goal)
    :small => @flood_as<2, 1>(start, goal, at_least)
    :medium => @flood_as<4, 1>(start, goal, at_least)
    :tall => @flood_as<8, 1>(start, goal, at_least)
    :wide => @flood_as<4, 2>(start, goal, at_least)
    :large => @flood_as<8, 2>(start, goal, at_least)
  }
}

inline fn Packed.flood_as<deal, span>(self, start: u16, goal: u16, at_least: Int) -> Int? {
  proved require deal == @frame.deal, span == @frame.span

  flood<deal, span>(@words, start, goal, at_least)
}

// Squares of one color.
type Board<deal, span> = [Vector; deal * span]

// Floods from both ends until the two meet. Each holds every square that a walk of exactly its
// number of steps can end on.
simd fn flood<deal, span>(words: [u32], start: u16, goal: u16, at_least: Int) -> Int? {
  require words.size == 2 * lanes * deal * span
  spec leg = leg_of<deal, span>(words, start, goal)
  spec is_fair = can_flood<deal, span>(words, start, goal) and leg.takes_at_least(at_least)
  claim if is_fair { leg.has_length(result) }

  var outward = source<deal, span>(words, start), homeward = source<deal, span>(words, goal)
  var steps = Int(is_color_1(words, start)) + Int(is_color_1(words, goal))
  prove if is_fair {
    leg.out(steps) == color_of(leg.from) and not leg.has_walk(0) and not leg.has_walk(steps - 1)
  }

  loop {
    invariant if is_fair { is_under_way<deal, span>(outward, homeward, 0, leg, steps) }

    for _ in 0..2 {
      invariant if is_fair { is_under_way<deal, span>(outward, homeward, 0, leg, steps) }

      if advance<deal, span>(
        edit outward,
        edit homeward,
        edit steps,
        at_least,
        words,
        proof_only(leg),
      ) {
        return steps
      }
    }

    (outward_before, homeward_before) = (outward, homeward)
    if advance<deal, span>(
      edit outward,
      edit homeward,
      edit steps,
      at_least,
      words,
      proof_only(leg),
    ) {
      return steps
    }

    // A walk can step back and forth, so a flood never loses a square of this color. If it hasn't
    // gained one, it has been everywhere that it can go. This loop is written out here because the
    // compiler only makes an AVX-512 version of a function that has such a loop of its own.
    var outward_gain = [u32(0); lanes], homeward_gain = [u32(0); lanes]
    for k in 0..deal * span {
      invariant is_gain(outward_gain, outward, outward_before, k, 0)
        and is_gain(homeward_gain, homeward, homeward_before, k, 0)

      for lane in 0..lanes {
        outward_gain[lane] |= outward[k][lane] ^ outward_before[k][lane]
        homeward_gain[lane] |= homeward[k][lane] ^ homeward_before[k][lane]
      }
    }

    if is_empty(outward_gain) or is_empty(homeward_gain) {
      proof no_gain_means_no_way<deal, span>(
        outward, homeward, outward_before, homeward_before, leg, steps,
      )
      return none
    }
  }
}

// Takes two steps from each end, unless the floods meet first. Returns true if they have met.
inline fn advance<deal, span>(
  edit outward: Board<deal, span>,
  edit homeward: Board<deal, span>,
  edit steps: Int,
  at_least: Int,
  words: [u32],
  leg: ProofOnly<Leg>,
) -> Bool {
  require words.size == 2 * lanes * deal * span
  proved require leg.land == land_of<deal, span>(words)
  claim if leg.takes_at_least(at_least)
      and is_under_way<deal, span>(old outward, old homeward, 0, leg, old steps) {
    if result {
      leg.has_length(steps)
    } else {
      steps == old steps + 4 and is_under_way<deal, span>(outward, homeward, 0, leg, steps)
    }
  }

  meet_or_step<deal, span>(edit outward, edit homeward, edit steps, 0, at_least, words, leg)
    or meet_or_step<deal, span>(edit outward, edit homeward, edit steps, 1, at_least, words, leg)
}

inline fn meet_or_step<deal, span>(
  edit outward: Board<deal, span>,
  edit homeward: Board<deal, span>,
  edit steps: Int,
  color: Int,
  at_least: Int,
  words: [u32],
  leg: ProofOnly<Leg>,
) -> Bool {
  require 0 <= color <= 1, words.size == 2 * lanes * deal * span
  proved require leg.land == land_of<deal, span>(words)
  claim if leg.takes_at_least(at_least)
      and is_under_way<deal, span>(old outward, old homeward, color, leg, old steps) {
    if result {
      leg.has_length(steps)
    } else {
      steps == old steps + 2 and is_under_way<deal, span>(outward, homeward, 1 - color, leg, steps)
    }
  }

  proof overlap_is_a_walk<deal, span>(outward, homeward, color, leg, steps)
  if steps >= at_least and overlap(outward, homeward) { return true }
  outward = step<deal, span>(outward, color, words)
  homeward = step<deal, span>(homeward, color, words)
  proof a_step_spreads<deal, span>(outward, old outward, color, words, leg.from, leg.out(steps))
  proof a_step_spreads<deal, span>(homeward, old homeward, color, words, leg.to, leg.back(steps))

  steps += 2
  false
}

// A narrow row takes at most 15 bits, so the flood from the goal runs in the top half of each lane.
simd fn narrow_flood(words: [u32], start: u16, goal: u16) -> Int? {
  require words.size == 4 * lanes
  spec leg = leg_of<2, 1>(words, start, goal)
  spec is_fair = can_flood<2, 1>(words, start, goal) and is_narrow(leg.land)
  claim if is_fair { leg.has_length(result) }

  open = doubled(words)
  var wet = side_by_side(source<2, 1>(words, start), source<2, 1>(words, goal))

  // Whether they've met is only asked every other step, and then of the step before as well.
  var steps = Int(is_color_1(words, start)) + Int(is_color_1(words, goal))
  prove if is_fair {
    leg.out(steps) == color_of(leg.from) and not leg.has_walk(0) and not leg.has_walk(steps - 1)
  }

  prove if is_fair { has_both_floods(wet, 0, leg, steps) }
  proof meeting_is_a_walk(wet, 0, leg, steps)
  if have_met(wet) { return steps }
  loop {
    invariant if is_fair {
      has_both_floods(wet, 0, leg, steps) and leg.takes_at_least(steps + 2)
    }

    var before = copy wet
    for done in 0..3 {
      invariant if is_fair {
        has_both_floods(wet, 0, leg, steps) and leg.takes_at_least(steps + 2)
      }

      invariant if is_fair and done > 0 { has_both_floods(before, 0, leg, steps - 4) }

      before = wet
      halfway = step<2, 1>(wet, 0, open)
      wet = step<2, 1>(halfway, 1, open)
      proof both_floods_spread(halfway, before, 0, open, leg, steps)
      proof both_floods_spread(wet, halfway, 1, open, leg, steps + 2)
      steps += 4
      proof meeting_is_a_walk(halfway, 1, leg, steps - 2)
      proof meeting_is_a_walk(wet, 0, leg, steps)
      if have_met(wet) { return steps - 2 * Int(have_met(halfway)) }
    }

    var outward_gain = [u32(0); lanes], homeward_gain = [u32(0); lanes]
    for lane in 0..lanes {
      invariant every i in 0..lane {
        outward_gain[i] == gain_in(wet, before, i) & 0xffff
          and homeward_gain[i] == gain_in(wet, before, i) & 0xffff_0000
      }

      gain = (wet[0][lane] ^ before[0][lane]) | (wet[1][lane] ^ before[1][lane])
      (outward_gain[lane], homeward_gain[lane]) = (gain & 0xffff, gain & 0xffff_0000)
    }

    if is_empty(outward_gain) | is_empty(homeward_gain) {
      prove if is_fair { leg.has_length(none) } by {
        a_still_half_means_no_way(wet, before, leg, steps, every i in 0..lanes {
          outward_gain[i] == 0
        })
      }

      return none
    }
  }
}

inline fn doubled(words: [u32]) -> [u32; 4 * lanes] {
  require words.size == 4 * lanes
  claim is_double_of(result, land_of<2, 1>(words))

  var open = [u32(0); 4 * lanes]
  for k in 0..4 * lanes { open[k] = words[k] | (words[k] <<% 16) }
  prove every k in 0..4 * lanes { is_pair(open[k], words[k], words[k]) }

  prove every x: Int {
    every y: Int {
      is_open<2, 1>(open, x, y)
        == (x < 64 and (is_open<2, 1>(words, x, y) or is_open<2, 1>(words, x - 32, y)))
    }
  } by {
    prove if x >= 32 and y >= 0 {
      (x - 32 + y) % 2 == (x + y) % 2 and (x - 32) / 2 == x / 2 - 16
    }
  }

  open
}

inline fn side_by_side(low: Board<2, 1>, high: Board<2, 1>) -> Board<2, 1> {
  claim every x: Int {
    every y: Int {
      is_wet<2, 1>(result, 0, x, y)
        == (x < 64 and (is_wet<2, 1>(low, 0, x, y) or is_wet<2, 1>(high, 0, x - 32, y)))
    }
  }

  var both = copy low
  for k in 0..2 {
    for lane in 0..lanes { both[k][lane] = low[k][lane] | (high[k][lane] <<% 16) }
  }

  prove every k in 0..2 {
    every lane in 0..lanes { is_pair(both[k][lane], low[k][lane], high[k][lane]) }
  }

  prove every k: Int {
    every lane: Int {
      every bit in 0..32 {
        board_bit(both, k, lane, bit)
          == (board_bit(low, k, lane, bit) or board_bit(high, k, lane, bit - 16))
      }
    }
  }

  both
}

inline fn have_met(wet: Board<2, 1>) -> Bool {
  claim result == share_a_bit(wet, wet, 16)

  var high = copy wet
  for k in 0..2 {
    for lane in 0..lanes { high[k][lane] = wet[k][lane] >> 16 }
  }

  prove every k in 0..2 {
    every lane in 0..lanes {
      every bit in 0..32 {
        board_bit(high, k, lane, bit) == board_bit(wet, k, lane, bit + 16)
      }
    }
  }

  overlap(wet, high)
}

inline fn is_color_1(words: [u32], at: u16) -> Bool { at >> 5 >= words.size / 2 }

// Starts a flood on color 0, which takes a step if the square is of the other.
inline fn source<deal, span>(words: [u32], at: u16) -> Board<deal, span> {
  require words.size == 2 * lanes * deal * span
  spec from = point_at(deal, span, at)
  spec land = land_of<deal, span>(words)
  claim if at / 32 < words.size { Int(is_color_1(words, at)) == color_of(from) }
  claim if at / 32 < words.size and land.is_open(from.x, from.y) {
    shows<deal, span>(result, 0, land, from, color_of(from))
  }

  wet = only<deal, span>(at)
  beside = step<deal, span>(wet, 1, words)
  prove if at / 32 < words.size and land.is_open(from.x, from.y) {
    shows<deal, span>(wet, color_of(from), land, from, 0)
  }

  proof a_step_spreads<deal, span>(beside, wet, 1, words, from, 0)
  either(is_color_1(words, at), beside, wet)
}

// Indexing the board by the square's word would force it out of registers.
inline fn only<deal, span>(at: u16) -> Board<deal, span> {
  spec from = point_at(deal, span, at)
  claim if at / 32 < 2 * lanes * deal * span {
    every x: Int {
      every y: Int {
        is_wet<deal, span>(result, color_of(from), x, y) == (x == from.x and y == from.y)
      }
    }
  }

  (word, bit) = (u32(at >> 5) % u32(lanes * deal * span), u32(1) << (at & 31))
  var wet = [[u32(0); lanes]; deal * span]
  for k in 0..deal * span {
    for lane in 0..lanes {
      wet[k][lane] = if u32(k * lanes + lane) == word { bit } else { 0 }
    }
  }

  prove every k in 0..deal * span {
    every lane in 0..lanes {
      wet[k][lane] == if k * lanes + lane == word { bit } else { 0 }
    }
  }

  proof bits_of_one(at & 31)
  prove every k: Int {
    every lane: Int {
      every i: Int {
        board_bit(wet, k, lane, i)
          == (k == at / 32 / lanes % (deal * span) and lane == at / 32 % lanes and i == at % 32)
      }
    }
  }

  prove every x: Int {
    every y: Int {
      if at / 32 < 2 * lanes * deal * span {
        is_wet<deal, span>(wet, color_of(from), x, y) == (x == from.x and y == from.y)
      }
    }
  } by {
    a_bit_has_one_square<deal, span>(at, x, y)
  }

  wet
}

// This takes no branch.
inline fn either<count>(
  is_first: Bool,
  first: [Vector; count],
  second: [Vector; count],
) -> [Vector; count] {
  claim result == if is_first { first } else { second }

  var chosen = [[u32(0); lanes]; count]
  mask = u32(is_first) -% 1
  for k in 0..count {
    for lane in 0..lanes {
      word = (second[k][lane] & mask) | (first[k][lane] & ~mask)
      chosen[k][lane] = word
    }
  }

  prove every k in 0..count {
    every lane in 0..lanes {
      chosen[k][lane] == if is_first { first[k][lane] } else { second[k][lane] }
    }
  }

  chosen
}

inline fn step<deal, span>(wet: Board<deal, span>, color: Int, words: [u32]) -> Board<deal, span> {
  require 0 <= color <= 1, words.size == 2 * lanes * deal * span
  claim every x: Int {
    every y: Int { is_step_at<deal, span>(result, wet, color, words, x, y) }
  }

  var next = [[u32(0); lanes]; deal * span]
  for k in 0..deal * span {
    invariant every j in 0..k {
      every i in 0..lanes {
        is_next_word<deal, span>(next[j][i], wet, color, words, j, i)
      }
    }

    for lane in 0..lanes {
      invariant every i in 0..lane {
        is_next_word<deal, span>(next[k][i], wet, color, words, k, i)
      }

      next[k][lane] = next_word<deal, span>(wet, color, words, k, lane)
    }
  }

  prove every x: Int {
    every y: Int { is_step_at<deal, span>(next, wet, color, words, x, y) }
  } by {
    bits_make_a_step<deal, span>(next, wet, color, words, x, y)
  }

  next
}

inline fn next_word<deal, span>(
  wet: Board<deal, span>,
  color: Int,
  words: [u32],
  k: Int,
  lane: Int,
) -> u32 {
  require 0 <= color <= 1, words.size == 2 * lanes * deal * span
  require 0 <= k < deal * span, 0 <= lane < lanes
  claim is_next_word<deal, span>(result, wet, color, words, k, lane)

  count = deal * span
  (row, part) = (k / span, k % span)
  above = if row > 0 {
    wet[k - span][lane]
  } else if lane > 0 {
    wet[k + count - span][lane - 1]
  } else {
    0
  }

  below = if row < deal - 1 {
    wet[k + span][lane]
  } else if lane < lanes - 1 {
    wet[part][lane + 1]
  } else {
    0
  }

  // One neighbor in the row has the same bit, and the row's first color says where the other is.
  beside = if row & 1 == color {
    if part < span - 1 { wet[k + 1][lane] } else { wet[k - part][lane] >> 1 }
  } else {
    if part > 0 { wet[k - 1][lane] } else { wet[k + span - 1][lane] <<% 1 }
  }

  open = words[((1 - color) * count + k) * lanes + lane]
  proof bits_of_a_shift(wet[k - part][lane])
  proof bits_of_a_shift(wet[k - part + span - 1][lane])
  proof bits_of_a_step(wet[k][lane], beside, above, below, open)
  prove every bit in 0..32 {
    is_set(open, bit) == open_bit(words, (1 - color) * deal * span + k, lane, bit)
  }

  prove (row & 1) == row % 2 and 0 <= row < deal and 0 <= part < span

  (wet[k][lane] | beside | above | below) & open
}

inline fn overlap<count>(a: [Vector; count], b: [Vector; count]) -> Bool {
  claim result == share_a_bit(a, b, 0)

  var both = [u32(0); lanes]
  for k in 0..count {
    invariant every i in 0..lanes {
      (both[i] != 0) == any j in 0..k { a[j][i] & b[j][i] != 0 }
    }

    for lane in 0..lanes { both[lane] |= a[k][lane] & b[k][lane] }
  }

  prove every j in 0..count {
    every i in 0..lanes {
      (a[j][i] & b[j][i] != 0)
        == any bit in 0..32 { board_bit(a, j, i, bit) and board_bit(b, j, i, bit) }
    }
  }

  not is_empty(both)
}

inline fn is_empty(vector: Vector) -> Bool {
  claim result == every lane in 0..lanes { vector[lane] == 0 } by bits

  var mask: u32 = 0
  for lane in 0..lanes {
    mask |= if vector[lane] != 0 { u32(1) << lane } else { 0 }
  }

  mask == 0
}
