// Which squares a packed board's bits stand for. None of this runs.
part of packed

spec fn is_set(word: u32, bit: Int) -> Bool {
  opaque

  0 <= bit < 32 and (word >> bit) & 1 == 1
}

spec fn board_bit<count>(board: [Vector; count], k: Int, lane: Int, bit: Int) -> Bool {
  opaque

  claim if result { 0 <= k < count and 0 <= lane < lanes and 0 <= bit < 32 }

  0 <= k < count and 0 <= lane < lanes and is_set(board[k][lane], bit)
}

spec fn open_bit(words: [u32], k: Int, lane: Int, bit: Int) -> Bool {
  opaque

  0 <= k * lanes + lane < words.size and is_set(words[k * lanes + lane], bit)
}

// The board holds squares of this color, and has this one.
spec fn is_wet<deal, span>(board: Board<deal, span>, color: Int, x: Int, y: Int) -> Bool {
  opaque

  0 <= x < 64 * span
    and 0 <= y < lanes * deal
    and (x + y) % 2 == color
    and board_bit(board, y % deal * span + x / 2 % span, y / deal, x / 2 / span)
}

spec fn is_open<deal, span>(words: [u32], x: Int, y: Int) -> Bool {
  opaque

  0 <= x < 64 * span
    and 0 <= y < lanes * deal
    and open_bit(
      words,
      ((x + y) % 2 * deal + y % deal) * span + x / 2 % span,
      y / deal,
      x / 2 / span,
    )
}

// What a step makes of one bit.
spec fn is_fed<deal, span>(
  wet: Board<deal, span>,
  color: Int,
  k: Int,
  lane: Int,
  bit: Int,
) -> Bool {
  (row, part) = (k / span, k % span)
  above = if row > 0 {
    board_bit(wet, k - span, lane, bit)
  } else {
    board_bit(wet, k + deal * span - span, lane - 1, bit)
  }

  below = if row < deal - 1 {
    board_bit(wet, k + span, lane, bit)
  } else {
    board_bit(wet, part, lane + 1, bit)
  }

  right = if part < span - 1 {
    board_bit(wet, k + 1, lane, bit)
  } else {
    board_bit(wet, k - part, lane, bit + 1)
  }

  left = if part > 0 {
    board_bit(wet, k - 1, lane, bit)
  } else {
    board_bit(wet, k + span - 1, lane, bit - 1)
  }

  board_bit(wet, k, lane, bit) or above or below or if row % 2 == color { right } else { left }
}

spec fn is_next_word<deal, span>(
  word: u32,
  wet: Board<deal, span>,
  color: Int,
  words: [u32],
  k: Int,
  lane: Int,
) -> Bool {
  opaque

  every bit in 0..32 {
    is_set(word, bit)
      == (is_fed<deal, span>(wet, color, k, lane, bit)
        and open_bit(words, (1 - color) * deal * span + k, lane, bit))
  }
}

spec fn is_next_board<deal, span>(
  next: Board<deal, span>,
  wet: Board<deal, span>,
  color: Int,
  words: [u32],
) -> Bool {
  every k in 0..deal * span {
    every lane in 0..lanes {
      is_next_word<deal, span>(next[k][lane], wet, color, words, k, lane)
    }
  }
}

// After a step, a square is wet if it's open and a neighbor was wet.
spec fn is_step_at<deal, span>(
  next: Board<deal, span>,
  wet: Board<deal, span>,
  color: Int,
  words: [u32],
  x: Int,
  y: Int,
) -> Bool {
  is_wet<deal, span>(next, 1 - color, x, y)
    == (is_open<deal, span>(words, x, y)
      and (is_wet<deal, span>(wet, color, x - 1, y)
        or is_wet<deal, span>(wet, color, x + 1, y)
        or is_wet<deal, span>(wet, color, x, y - 1)
        or is_wet<deal, span>(wet, color, x, y + 1)))
}

proof fn bits_make_a_step<deal, span>(
  next: Board<deal, span>,
  wet: Board<deal, span>,
  color: Int,
  words: [u32],
  x: Int,
  y: Int,
) {
  require 0 <= color <= 1, is_next_board<deal, span>(next, wet, color, words)
  claim is_step_at<deal, span>(next, wet, color, words, x, y)

  if 0 <= x < 64 * span and 0 <= y < lanes * deal and (x + y) % 2 != color {
    (row, part, lane, bit) = (y % deal, x / 2 % span, y / deal, x / 2 / span)
    k = row * span + part
    prove is_next_word<deal, span>(next[k][lane], wet, color, words, k, lane)
    prove board_bit(next, k, lane, bit)
      == (is_fed<deal, span>(wet, color, k, lane, bit)
        and open_bit(words, (1 - color) * deal * span + k, lane, bit))
  }
}

proof fn bits_of_a_step(here: u32, beside: u32, above: u32, below: u32, open: u32) {
  claim every bit in 0..32 {
    is_set((here | beside | above | below) & open, bit)
      == ((is_set(here, bit) or is_set(beside, bit) or is_set(above, bit) or is_set(below, bit))
        and is_set(open, bit))
  } by bits

  claim every bit in 0..32 { not is_set(0, bit) } by bits
}

proof fn bits_of_a_shift(word: u32) {
  claim every bit in 0..32 { is_set(word >> 16, bit) == is_set(word, bit + 16) } by bits

  claim every bit in 0..32 {
    is_set(word >> 1, bit) == is_set(word, bit + 1)
      and is_set(word <<% 1, bit) == is_set(word, bit - 1)
  } by bits
}

spec fn land_of<deal, span>(words: [u32]) -> Land {
  opaque

  claim every x: Int {
    every y: Int { result.is_open(x, y) == is_open<deal, span>(words, x, y) }
  }

  Land { rows: range_list(0, 128).map(y => row_of<deal, span>(words, y)) }
}

spec fn row_of<deal, span>(words: [u32], y: Int) -> List<Bool> {
  claim result.size == 128 and every x in 0..128 { result[x] == is_open<deal, span>(words, x, y) }

  range_list(0, 128).map(x => is_open<deal, span>(words, x, y))
}

// The square that a bit stands for.
spec fn point_at(deal: Int, span: Int, at: Int) -> Point {
  require deal > 0, span > 0

  (vector, lane, bit) = (at / 32 / lanes, at / 32 % lanes, at % 32)
  y = lane * deal + vector / span % deal
  Point { x: 2 * (bit * span + vector % span) + (vector / span / deal + y) % 2, y }
}

// Two different open squares. Each flood starts on color 0, so one from color 1 is a step ahead.
spec data Leg { land: Land, from: Point, to: Point }

spec fn color_of(point: Point) -> Int {
  if (point.x + point.y) % 2 == 0 { 0 } else { 1 }
}

// The outward flood's share of the steps that the two have taken.
spec fn Leg.out(self, steps: Int) -> Int { (steps + color_of(@from) - color_of(@to)) / 2 }

spec fn Leg.back(self, steps: Int) -> Int { steps - @out(steps) }

spec fn Leg.takes_at_least(self, steps: Int) -> Bool { @land.takes_at_least(@from, @to, steps) }

spec fn Leg.has_walk(self, steps: Int) -> Bool { @land.reaches(@from, steps, @to.x, @to.y) }

spec fn Leg.has_length(self, length: Int?) -> Bool { @land.has_distance(@from, @to, length) }

spec fn Leg.is_in_step(self, steps: Int) -> Bool {
  steps >= color_of(@from) + color_of(@to) and (steps + color_of(@from) + color_of(@to)) % 2 == 0
}

spec fn leg_of<deal, span>(words: [u32], start: Int, goal: Int) -> Leg {
  Leg {
    land: land_of<deal, span>(words),
    from: point_at(deal, span, start),
    to: point_at(deal, span, goal),
  }
}

spec fn Leg.has_open_ends(self) -> Bool {
  @land.is_open(@from.x, @from.y) and @land.is_open(@to.x, @to.y)
}

spec fn can_flood<deal, span>(words: [u32], start: Int, goal: Int) -> Bool {
  leg = leg_of<deal, span>(words, start, goal)
  leg.has_open_ends() and leg.from != leg.to and max(start, goal) / 32 < words.size
}

// The board has just the squares that a walk of so many steps can end on.
spec fn shows<deal, span>(
  board: Board<deal, span>,
  color: Int,
  land: Land,
  from: Point,
  steps: Int,
) -> Bool {
  every x: Int {
    every y: Int {
      is_wet<deal, span>(board, color, x, y) == land.reaches(from, steps, x, y)
    }
  }
}

spec fn are_floods<deal, span>(
  outward: Board<deal, span>,
  homeward: Board<deal, span>,
  color: Int,
  leg: Leg,
  steps: Int,
) -> Bool {
  leg.is_in_step(steps)
    and shows<deal, span>(outward, color, leg.land, leg.from, leg.out(steps))
    and shows<deal, span>(homeward, color, leg.land, leg.to, leg.back(steps))
}

spec fn share_a_bit<count>(a: [Vector; count], b: [Vector; count], shift: Int) -> Bool {
  any k: Int {
    any lane: Int {
      any bit: Int {
        board_bit(a, k, lane, bit) and board_bit(b, k, lane, bit + shift)
      }
    }
  }
}

spec fn share_a_square<deal, span>(
  a: Board<deal, span>,
  b: Board<deal, span>,
  color: Int,
  shift: Int,
) -> Bool {
  any x: Int {
    any y: Int {
      is_wet<deal, span>(a, color, x, y) and is_wet<deal, span>(b, color, x + shift, y)
    }
  }
}

proof fn bits_are_squares<deal, span>(
  a: Board<deal, span>,
  b: Board<deal, span>,
  color: Int,
  shift: Int,
) {
  require 0 <= color <= 1, 0 <= shift <= 16
  claim share_a_bit(a, b, shift) == share_a_square<deal, span>(a, b, color, 2 * span * shift)

  prove every k: Int {
    every lane: Int {
      every bit: Int {
        if board_bit(a, k, lane, bit) and board_bit(b, k, lane, bit + shift) {
          share_a_square<deal, span>(a, b, color, 2 * span * shift)
        }
      }
    }
  } by {
    y = lane * deal + k / span
    x = 2 * (bit * span + k % span) + (color + y) % 2
    prove is_wet<deal, span>(a, color, x, y)
  }
}

proof fn overlap_is_a_walk<deal, span>(
  outward: Board<deal, span>,
  homeward: Board<deal, span>,
  color: Int,
  leg: Leg,
  steps: Int,
) {
  require 0 <= color <= 1
  claim if are_floods<deal, span>(outward, homeward, color, leg, steps) {
    share_a_bit(outward, homeward, 0) == leg.has_walk(steps) and not leg.has_walk(steps + 1)
  }

  if are_floods<deal, span>(outward, homeward, color, leg, steps) {
    bits_are_squares<deal, span>(outward, homeward, color, 0)
    floods_meet_on_a_walk(leg.land, leg.from, leg.out(steps), leg.to, leg.back(steps))
  }
}

proof fn bits_of_one(at: Int) {
  require 0 <= at < 32
  claim every bit in 0..32 {
    is_set(u32(1) << at, bit) == (bit == at) and not is_set(0, bit)
  } by bits
}

// The floods have yet to pass each other.
spec fn is_under_way<deal, span>(
  outward: Board<deal, span>,
  homeward: Board<deal, span>,
  color: Int,
  leg: Leg,
  steps: Int,
) -> Bool {
  opaque

  are_floods<deal, span>(outward, homeward, color, leg, steps) and leg.takes_at_least(steps)
}

proof fn no_gain_means_no_way<deal, span>(
  outward: Board<deal, span>,
  homeward: Board<deal, span>,
  outward_before: Board<deal, span>,
  homeward_before: Board<deal, span>,
  leg: Leg,
  steps: Int,
) {
  require outward == outward_before or homeward == homeward_before
  claim if is_under_way<deal, span>(outward, homeward, 0, leg, steps)
      and is_under_way<deal, span>(outward_before, homeward_before, 0, leg, steps - 4) {
    leg.has_length(none)
  }

  if is_under_way<deal, span>(outward, homeward, 0, leg, steps)
      and is_under_way<deal, span>(outward_before, homeward_before, 0, leg, steps - 4) {
    a_stall_means_no_way(leg.land, leg.from, leg.out(steps - 4), leg.to, leg.back(steps - 4))
  }
}

// A lane of `gain` is only empty if the two boards agree in it, as far as the loops have come.
spec fn is_gain<count>(
  gain: Vector,
  board: [Vector; count],
  before: [Vector; count],
  k: Int,
  lane: Int,
) -> Bool {
  every j in 0..count {
    every i in 0..lanes {
      if gain[i] == 0 and (j < k or (j == k and i < lane)) { board[j][i] == before[j][i] }
    }
  }
}

proof fn a_step_spreads<deal, span>(
  next: Board<deal, span>,
  wet: Board<deal, span>,
  color: Int,
  words: [u32],
  from: Point,
  steps: Int,
) {
  require every x: Int {
    every y: Int { is_step_at<deal, span>(next, wet, color, words, x, y) }
  }

  claim if steps >= 0 and shows<deal, span>(wet, color, land_of<deal, span>(words), from, steps) {
    shows<deal, span>(next, 1 - color, land_of<deal, span>(words), from, steps + 1)
  }
}

proof fn a_bit_has_one_square<deal, span>(at: Int, x: Int, y: Int) {
  require 0 <= at, at / 32 < 2 * lanes * deal * span

  spec point = point_at(deal, span, at)
  claim (x == point.x and y == point.y)
    == (0 <= x < 64 * span
      and 0 <= y < lanes * deal
      and (x + y) % 2 == color_of(point)
      and y % deal * span + x / 2 % span == at / 32 / lanes % (deal * span)
      and y / deal == at / 32 % lanes
      and x / 2 / span == at % 32)
}

spec fn Packed.leg_between(self, from: Spot, to: Spot) -> Leg {
  (start, goal) = (@bits.get(from) else 0, @bits.get(to) else 0)
  match (@frame.deal, @frame.span) {
    (2, 1) => leg_of<2, 1>(@words, start, goal)
    (4, 1) => leg_of<4, 1>(@words, start, goal)
    (8, 1) => leg_of<8, 1>(@words, start, goal)
    (4, 2) => leg_of<4, 2>(@words, start, goal)
    else => leg_of<8, 2>(@words, start, goal)
  }
}

// Both spots have a bit of their own that's open, and nothing is open beyond the frame's width.
spec fn Packed.can_flood(self, from: Spot, to: Spot) -> Bool {
  leg = @leg_between(from, to)
  max(from, to) < @bits.size
    and max(@bits[from], @bits[to]) / 32 < @words.size
    and leg.has_open_ends()
    and (from == to or leg.from != leg.to)
    and every x: Int {
      every y: Int {
        if leg.land.is_open(x, y) { x < @frame.width }
      }
    }
}
