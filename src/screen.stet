// Scores a trial with as few floods as it can. A leg is flooded unless its length is already
// certain, or the trial is sure to be refused whatever the length is.
import ./atlas { legs_per_atlas }
import ./bounds { Bounds }
import ./maze { Maze }
import ./steps { Count }
import ./survey { Survey }

// What a leg counts as until it's known that there's a way through. It's more than any score.
const unbounded = 1 << 40

// A leg of more steps costs so much to flood that it's always worth asking if a route survives.
const long_leg = 250

// `bounds` has an item for each of the survey's atlases.
pub type Screen<T: Count> { bounds: List<Bounds<T>> }

pub fn Screen.new(survey: Survey<T>) -> Screen<T> {
  Screen { bounds: List.filled(survey.atlases.size, Bounds<T>.unknown()) }
}

// Returns none if a waypoint is cut off. Otherwise it returns the score, except that one below
// `floor` may be given as any higher number that's still below `floor`.
pub inline fn Screen.score(edit self, edit maze: Maze, edit survey: Survey<T>, floor: Int) -> Int? {
  claim maze.is_trial_of(old maze) and survey.has_distances_of(old survey)

  var ceiling = 0, is_beside_waypoint = false
  for index, edit atlas in survey.atlases {
    bounds = Bounds<T>.of(edit atlas, maze)
    @bounds[index] = bounds
    ceiling += total(bounds)
    is_beside_waypoint = is_beside_waypoint | bounds.is_beside_waypoint
  }

  if ceiling < floor { return ceiling }
  if maze.longest_bypass(is_beside_waypoint) is some(steps) {
    ceiling = 0
    for edit bounds in @bounds {
      bounds.allow_bypass(steps)
      ceiling += total(bounds)
    }
  }

  var index = 0
  while ceiling >= floor and @next_doubt(edit index, ceiling >= unbounded) is some(lane) {
    edit bounds = @bounds[index]
    (lower, upper) = (bounds.lower.lanes[lane], bounds.upper.lanes[lane])
    leg = index * legs_per_atlas + lane

    // If the gap is no shortcut, and one of the old routes survives, the length is the same.
    before = survey.legs[leg].length()
    is_unchanged = lower.int() == before
      and (upper != T.far or before > long_leg)
      and not survey.would_cut(leg, maze.kit, maze.placed)
    length = if is_unchanged { before } else { try maze.flood(leg, lower.int()) }
    ceiling += length - if upper == T.far { unbounded } else { upper.int() }
    bounds.settle(lane, length)
  }

  ceiling
}

inline fn total<T: Count>(bounds: Bounds<T>) -> Int {
  bounds.upper.sum() + bounds.unbounded().count_ones() * (unbounded - T.far.int())
}

// Returns the lane of a leg whose length is in doubt, and moves `index` round to its atlas. Those
// that may be cut off go first.
inline fn Screen.next_doubt(self, edit index: Int, may_be_cut: Bool) -> Int? {
  for _ in 0..@bounds.size {
    lanes = if may_be_cut { @bounds[index].unbounded() } else { @bounds[index].in_doubt() }
    if lanes != 0 { return lanes.trailing_zeros() }
    index = if index + 1 < @bounds.size { index + 1 } else { 0 }
  }

  none
}
