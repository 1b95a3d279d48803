// A narrow map is laid out twice, 32 squares apart, with one flood on each copy. None of this runs.
part of packed

spec fn is_narrow(land: Land) -> Bool {
  every x: Int {
    every y: Int {
      if land.is_open(x, y) { x < Frame.narrow.width }
    }
  }
}

spec fn is_pair(word: u32, low: u32, high: u32) -> Bool {
  every bit in 0..32 {
    is_set(word, bit) == (is_set(low, bit) or is_set(high, bit - 16))
  }
}

spec fn is_double_of(words: [u32], land: Land) -> Bool {
  every x: Int {
    every y: Int {
      is_open<2, 1>(words, x, y) == (x < 64 and (land.is_open(x, y) or land.is_open(x - 32, y)))
    }
  }
}

spec fn Leg.is_flooded(self, steps: Int, x: Int, y: Int) -> Bool {
  @land.reaches(@from, @out(steps), x, y) or @land.reaches(@to, @back(steps), x - 32, y)
}

spec fn has_both_floods(wet: Board<2, 1>, color: Int, leg: Leg, steps: Int) -> Bool {
  opaque

  is_narrow(leg.land) and leg.is_in_step(steps) and every x: Int {
    every y: Int {
      is_wet<2, 1>(wet, color, x, y) == leg.is_flooded(steps, x, y)
    }
  }
}

proof fn both_floods_spread(
  next: Board<2, 1>,
  wet: Board<2, 1>,
  color: Int,
  open: [u32],
  leg: Leg,
  steps: Int,
) {
  require is_double_of(open, leg.land)
  require every x: Int {
    every y: Int { is_step_at<2, 1>(next, wet, color, open, x, y) }
  }

  claim if has_both_floods(wet, color, leg, steps) {
    has_both_floods(next, 1 - color, leg, steps + 2)
  }

  if has_both_floods(wet, color, leg, steps) {
    prove every x: Int {
      every y: Int {
        is_wet<2, 1>(next, 1 - color, x, y) == leg.is_flooded(steps + 2, x, y)
      }
    }
  }
}

proof fn meeting_is_a_walk(wet: Board<2, 1>, color: Int, leg: Leg, steps: Int) {
  require 0 <= color <= 1
  claim if has_both_floods(wet, color, leg, steps) {
    share_a_bit(wet, wet, 16) == leg.has_walk(steps) and not leg.has_walk(steps + 1)
  }

  claim if steps > 0 and leg.has_walk(steps) { leg.has_walk(steps + 2) }

  if has_both_floods(wet, color, leg, steps) {
    bits_are_squares<2, 1>(wet, wet, color, 16)
    floods_meet_on_a_walk(leg.land, leg.from, leg.out(steps), leg.to, leg.back(steps))
    halves_are_floods(wet, color, leg, steps)
  }
}

proof fn halves_are_floods(wet: Board<2, 1>, color: Int, leg: Leg, steps: Int) {
  require has_both_floods(wet, color, leg, steps)
  claim every x: Int {
    every y: Int {
      leg.land.reaches(leg.from, leg.out(steps), x, y)
        == (x < 32 and is_wet<2, 1>(wet, color, x, y))
    }
  }

  claim every x: Int {
    every y: Int {
      leg.land.reaches(leg.to, leg.back(steps), x, y)
        == (x >= 0 and is_wet<2, 1>(wet, color, x + 32, y))
    }
  }
}

spec fn gain_in(wet: Board<2, 1>, before: Board<2, 1>, lane: Int) -> u32 {
  require 0 <= lane < lanes

  (wet[0][lane] ^ before[0][lane]) | (wet[1][lane] ^ before[1][lane])
}

spec fn half(is_low: Bool) -> u32 {
  if is_low { 0xffff } else { 0xffff_0000 }
}

proof fn bits_of_a_still_half(a: u32, b: u32, c: u32, d: u32, is_low: Bool) {
  require ((a ^ b) | (c ^ d)) & half(is_low) == 0
  claim every bit in 0..32 {
    if (bit < 16) == is_low {
      is_set(a, bit) == is_set(b, bit) and is_set(c, bit) == is_set(d, bit)
    }
  } by bits
}

proof fn a_still_half_means_no_way(
  wet: Board<2, 1>,
  before: Board<2, 1>,
  leg: Leg,
  steps: Int,
  is_low: Bool,
) {
  require has_both_floods(wet, 0, leg, steps),
    has_both_floods(before, 0, leg, steps - 4),
    leg.takes_at_least(steps)
  require every lane in 0..lanes { gain_in(wet, before, lane) & half(is_low) == 0 }
  claim leg.has_length(none)

  prove every lane in 0..lanes {
    every k: Int {
      every bit: Int {
        if (bit < 16) == is_low {
          board_bit(wet, k, lane, bit) == board_bit(before, k, lane, bit)
        }
      }
    }
  } by {
    bits_of_a_still_half(wet[0][lane], before[0][lane], wet[1][lane], before[1][lane], is_low)
  }

  prove every x: Int {
    every y: Int {
      if (x < 32) == is_low { is_wet<2, 1>(wet, 0, x, y) == is_wet<2, 1>(before, 0, x, y) }
    }
  }

  halves_are_floods(wet, 0, leg, steps)
  a_stall_means_no_way(leg.land, leg.from, leg.out(steps - 4), leg.to, leg.back(steps - 4))
}
