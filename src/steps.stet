// Eight numbers of steps, which are worked on together in the lanes of one vector.

pub const lane_count = 8

// A number of steps. Its largest value stands for "no way through", and sums stop there.
pub trait Count: Plain + Ordered {
  const far: Self
  of(number: Int) -> Self
  int(self) -> Int
  plus(self, other: Self) -> Self
  wrapping_plus(self, other: Self) -> Self
}

u16 is Count {
  far = u16.max_value()
  inline fn of(number: Int) -> u16 { u16(number) }
  inline fn int(self) -> Int { self }
  inline fn plus(self, other: u16) -> u16 { @saturating_add(other) }
  inline fn wrapping_plus(self, other: u16) -> u16 { self +% other }
}

u32 is Count {
  far = u32.max_value()
  inline fn of(number: Int) -> u32 { u32(number) }
  inline fn int(self) -> Int { self }
  inline fn plus(self, other: u32) -> u32 { min(self, ~other) +% other }
  inline fn wrapping_plus(self, other: u32) -> u32 { self +% other }
}

pub data Steps<T: Count> { lanes: [T; lane_count] }

// Any other number stands for lane 0, so that a claim about every lane needs no range.
pub spec fn Steps.at(self, lane: Int) -> Int {
  claim 0 <= result <= T.far.int()

  @lanes[if 0 <= lane < lane_count { lane } else { 0 }].int()
}

pub inline fn Steps.all(number: Int) -> Steps<T> {
  claim every k: Int { result.at(k) == number }

  Steps { lanes: [T.of(number); lane_count] }
}

pub inline fn Steps.far() -> Steps<T> {
  claim every k: Int { result.at(k) == T.far.int() }

  Steps { lanes: [T.far; lane_count] }
}

pub inline fn Steps.combine(self, other: Steps<T>, lane: fn(T, T) -> T) -> Steps<T> {
  var lanes = copy @lanes
  for k in 0..lane_count { lanes[k] = lane(@lanes[k], other.lanes[k]) }
  Steps { lanes }
}

pub inline fn Steps.least(self, other: Steps<T>) -> Steps<T> {
  claim every k: Int { result.at(k) == min(@at(k), other.at(k)) }

  @combine(other, (a, b) => min(a, b))
}

pub inline fn Steps.most(self, other: Steps<T>) -> Steps<T> {
  claim every k: Int { result.at(k) == max(@at(k), other.at(k)) }

  @combine(other, (a, b) => max(a, b))
}

pub inline fn Steps.plus(self, other: Steps<T>) -> Steps<T> {
  claim every k: Int { result.at(k) == min(@at(k) + other.at(k), T.far.int()) }

  @combine(other, (a, b) => a.plus(b))
}

// Adds 1, and takes `far` round to 0.
pub inline fn Steps.wrap_up(self) -> Steps<T> {
  claim every k: Int {
    result.at(k) == if @at(k) == T.far.int() { 0 } else { @at(k) + 1 }
  }

  @combine(Steps<T>.all(1), (a, b) => a.wrapping_plus(b))
}

// Takes away 1, and takes 0 round to `far`.
pub inline fn Steps.wrap_down(self) -> Steps<T> {
  claim every k: Int {
    result.at(k) == if @at(k) == 0 { T.far.int() } else { @at(k) - 1 }
  }

  @combine(Steps<T>.far(), (a, b) => a.wrapping_plus(b))
}

// Keeps each number that's within its limit, and makes the others far.
pub inline fn Steps.at_most(self, limits: Steps<T>) -> Steps<T> {
  claim every k: Int {
    result.at(k) == if @at(k) <= limits.at(k) { @at(k) } else { T.far.int() }
  }

  @combine(limits, (number, limit) => if number <= limit { number } else { T.far })
}

// Writing the one lane in memory would hold up the next read of all eight.
pub inline fn Steps.with_lane(self, lane: Int, number: Int) -> Steps<T> {
  claim every k in 0..lane_count {
    result.at(k) == if k == lane { number } else { @at(k) }
  }

  var lanes = copy @lanes
  (wanted, value) = (T.of(lane), T.of(number))
  for k in 0..lane_count {
    lanes[k] = if T.of(k) == wanted { value } else { @lanes[k] }
  }

  Steps { lanes }
}

// Makes a lane far if its bit is set.
pub inline fn Steps.far_where(self, mask: u8) -> Steps<T> {
  var lanes = copy @lanes
  for k in 0..lane_count {
    lanes[k] = if mask >> k & 1 != 0 { T.far } else { @lanes[k] }
  }

  Steps { lanes }
}

// This takes no branch.
pub inline fn Steps.far_unless(self, is_kept: Bool) -> Steps<T> {
  @most(Steps<T>.all(Int(is_kept)).wrap_down())
}

pub inline fn Steps.sum(self) -> Int {
  var total = 0
  for k in 0..lane_count { total += @lanes[k].int() }
  total
}

// Moves each number to the lane before it.
pub inline fn Steps.shifted(self) -> Steps<T> {
  var lanes = copy @lanes
  for k in 0..lane_count {
    lanes[k] = if k + 1 < lane_count { @lanes[k + 1] } else { T.far }
  }

  Steps { lanes }
}

// Returns a bit for each lane that has the same number in both.
pub inline fn Steps.matches(self, other: Steps<T>) -> u8 {
  claim (result == 0xff) == every k in 0..lane_count { @lanes[k] == other.lanes[k] } by bits

  var mask: u32 = 0
  for k in 0..lane_count {
    mask |= if @lanes[k] == other.lanes[k] { u32(1) << k } else { 0 }
  }

  u8.wrap(mask)
}

pub inline fn Steps.differs(self, other: Steps<T>) -> Bool {
  claim result == any k: Int { @at(k) != other.at(k) }

  @matches(other) < 0xff
}

// The steps of four squares in a row, which is quicker for a sweep of the whole map. Each operation
// is a loop of its own, since that's what the compiler turns into wide vectors.
pub type Block<T: Count> { lanes: [T; block_lanes] }

pub const block_size = 4
const block_lanes = block_size * lane_count

pub inline fn Block.of(squares: [Steps<T>], first: Int) -> Block<T> {
  four = squares[first..first + block_size]
  block_by(k => four[k / lane_count].lanes[k % lane_count])
}

pub inline fn Block.map(self, lane: fn(T) -> T) -> Block<T> { block_by(k => lane(@lanes[k])) }

// Adds to each of a square's numbers the one after it.
pub inline fn Block.plus_shifted(self) -> Block<T> {
  shifted = block_by(k => if k % lane_count < lane_count - 1 { @lanes[k + 1] } else { T.far })
  block_by(k => @lanes[k].plus(shifted.lanes[k]))
}

// Returns a byte for each square, with a bit for each lane that has the same number as `other`.
pub inline fn Block.matches(self, other: Steps<T>) -> u32 {
  repeated = block_by(k => other.lanes[k % lane_count])
  var mask: u32 = 0
  for k in 0..block_lanes {
    mask |= if @lanes[k] == repeated.lanes[k] { u32(1) << k } else { 0 }
  }

  mask
}

inline fn block_by<T: Count>(lane: fn(Int) -> T) -> Block<T> {
  var lanes = [T.far; block_lanes]
  for k in 0..block_lanes { lanes[k] = lane(k) }
  Block { lanes }
}
