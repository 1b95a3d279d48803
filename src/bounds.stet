// What an atlas can tell about its legs' lengths in a trial, without a flood.
import ./atlas { Atlas, View }
import ./kit { Quad }
import ./maze { Maze }
import ./steps { Count, Steps }

// Each leg is at least `lower` steps long. It's at most `upper`, which is far if it may be cut off.
pub data Bounds<T: Count> {
  lower: Steps<T>,
  upper: Steps<T>,
  unblocked: Steps<T>,  // The length of some walk that may pass through the placed walls.
  is_beside_waypoint: Bool,
}

pub fn Bounds.unknown() -> Bounds<T> {
  far = Steps<T>.far()
  Bounds { lower: Steps<T>.all(0), upper: far, unblocked: far, is_beside_waypoint: true }
}

pub inline fn Bounds.of(edit atlas: Atlas<T>, maze: Maze) -> Bounds<T> {
  claim atlas == old atlas

  var nearest_placed = Steps<T>.far(), crossed: u8 = 0
  for piece in maze.placed {
    maze.kit.each_spot(piece, spot => {
      nearest_placed = nearest_placed.least(atlas.steps_to(spot))
      crossed |= atlas.legs_through(spot)
    })
  }

  // A walk can't step into the gap from a placed wall. Spot 0 is always closed.
  var quad_count = 0
  gap = atlas.hiding(maze.placed.first()?.spots else [0; 4], rest => {
    var whole = Gap<T>.closed()
    for piece in maze.lifted() {
      for quad in maze.kit.forms[piece.form].quads {
        whole = whole.join(Gap<T>.of(rest, maze, piece.spot, quad))
        quad_count += 1
      }
    }

    whole
  })

  // A walk may come in by one quad and leave by another.
  least = if quad_count > 1 { gap.nearest.plus(gap.nearest.shifted()) } else { gap.lower }

  // The walk through the gap misses the placed walls if neither half is long enough to reach one.
  first_half = nearest_placed.plus(gap.nearest.shifted())
  second_half = nearest_placed.shifted().plus(gap.nearest)
  clear_walk = gap.upper.at_most(first_half.least(second_half))
  Bounds {
    lower: atlas.lengths.least(least),
    upper: atlas.lengths.far_where(crossed).least(clear_walk),
    unblocked: atlas.lengths.least(gap.upper),
    is_beside_waypoint: nearest_placed.matches(Steps<T>.all(1)) != 0,
  }
}

// Tightens the bounds, given that going around the placed walls adds at most `steps` to any walk.
pub inline fn Bounds.allow_bypass(edit self, steps: Int) {
  @upper = @upper.least(@unblocked.plus(Steps<T>.all(steps)))
}

// Records a leg's length.
pub inline fn Bounds.settle(edit self, lane: Int, length: Int) {
  (@lower, @upper) = (@lower.with_lane(lane, length), @upper.with_lane(lane, length))
}

// Returns a bit for each leg that may be cut off.
pub inline fn Bounds.unbounded(self) -> u8 { @upper.matches(Steps<T>.far()) }

// Returns a bit for each leg whose length isn't certain.
pub inline fn Bounds.in_doubt(self) -> u8 { ~@upper.matches(@lower) }

// The squares that a lifted wall has opened. `nearest` is the steps to the first of them from each
// waypoint. For each leg, no walk through them is shorter than `lower`, and one is `upper` long.
type Gap<T: Count> { nearest: Steps<T>, lower: Steps<T>, upper: Steps<T> }

inline fn Gap.closed() -> Gap<T> {
  Gap { nearest: Steps<T>.far(), lower: Steps<T>.far(), upper: Steps<T>.far() }
}

inline fn Gap.join(self, other: Gap<T>) -> Gap<T> {
  Gap {
    nearest: @nearest.least(other.nearest),
    lower: @lower.least(other.lower),
    upper: @upper.least(other.upper),
  }
}

inline fn Gap.of(view: View<T>, maze: Maze, corner: Int, quad: Quad) -> Gap<T> {
  var entries = [Steps<T>.far(); 4], opened: u8 = 0
  for k in 0..4 {
    spot = corner + quad.offsets[k]
    is_open = maze.is_open(spot)
    opened |= u8(is_open) << k
    entries[k] = view.steps_into(spot).far_unless(is_open)
  }

  var nearest = Steps<T>.far(), lower = Steps<T>.far(), through_one = Steps<T>.far()
  for k in 0..4 {
    var reached = entries[k]
    for other in 0..4 {
      if other == k { continue }
      reached =
        reached.least(entries[other].plus(Steps<T>.all(quad.apart[min(k, other)][max(k, other)])))
    }

    onward = entries[k].shifted()
    nearest = nearest.least(entries[k])
    lower = lower.least(reached.plus(onward))
    through_one = through_one.least(entries[k].plus(onward))
  }

  Gap { nearest, lower, upper: through_one.least(lower.far_unless(quad.is_direct(opened))) }
}
