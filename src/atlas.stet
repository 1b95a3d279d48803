// Every square's distance from each of up to eight waypoints in a row, which covers seven legs.
// It's mended as walls come and go, and most changes only reach a few squares.
import ./grid { Cell, Grid, Spot, spot_of }
import ./steps { Count, Steps, lane_count }

pub const legs_per_atlas = lane_count - 1

// `ranks` holds each distance plus 1, and 0 for a closed square, so nothing can lower a closed one.
// `routes` has a bit for each leg that has a shortest route through the square.
pub type Atlas<T: Count> {
  stride: Size,
  stops: List<Spot>,
  ranks: List<Steps<T>>,
  routes: List<u8>,
  pub readonly lengths: Steps<T>,  // Of each leg. The lanes that have no leg hold 0.
  queue: Queue = Queue {},
  // The squares that the last change opened, or left with no known distance.
  lost: List<Spot> = [],
}

// T has to hold more than the number of open squares. No square is on a route until `review`.
pub fn Atlas.new(grid: Grid, waypoints: [Cell]) -> Atlas<T> {
  require 2 <= waypoints.size <= lane_count

  stride = grid.stride()
  size = grid.spot_count()
  var atlas = Atlas {
    stride,
    stops: waypoints.map(cell => spot_of(cell, stride)),
    ranks: List.filled(size, Steps<T>.all(0)),
    routes: List.filled(size, u8(0)),
    lengths: Steps<T>.far(),
  }

  grid.each_open(cell => { atlas.ranks[spot_of(cell, stride)] = Steps<T>.far() })
  for lane, stop in copy atlas.stops {
    atlas.ranks[stop].lanes[lane] = T.of(1)
    atlas.queue.push_if(stop, true)
  }

  lower(edit atlas.ranks, stride, edit atlas.queue)
  atlas
}

pub inline fn Atlas.leg_count(self) -> Int { @stops.size - 1 }

pub inline fn Atlas.is_open(self, spot: Int) -> Bool { @ranks[spot].lanes[0] != T.of(0) }

// Returns the steps from each waypoint. They're at least `far - 1` if there's no way.
pub inline fn Atlas.steps_to(self, spot: Int) -> Steps<T> { @ranks[spot].wrap_down() }

// Returns the steps from each waypoint by way of a neighbor, whether or not the square is open.
pub inline fn Atlas.steps_into(self, spot: Int) -> Steps<T> {
  nearest_neighbor(@ranks, @stride, spot).plus(Steps<T>.all(1))
}

// Returns a bit for each leg that has a shortest route through the square.
pub inline fn Atlas.legs_through(self, spot: Int) -> u8 { @routes[spot] }

// Mends the distances after some squares have been opened and others closed.
pub simd fn Atlas.update(edit self, opened: [Spot], closed: [Spot]) {
  @queue.clear()
  @lost.clear()
  for spot in closed { @ranks[spot] = Steps<T>.all(0) }
  for spot in closed {
    for next in neighbors(spot, @stride) { @queue.push_if(u32(next), @is_open(next)) }
  }

  // An opened square may keep a distance from being lost, so it gets its own first.
  for spot in opened { @ranks[spot] = rank_by_neighbors(@ranks, @stride, spot) }
  for spot in reverse opened { @ranks[spot] = rank_by_neighbors(@ranks, @stride, spot) }
  @lost.extend(opened)
  forget(edit @ranks, @stride, edit @queue, edit @lost)

  // They were lost from near to far, so in that order most of them are right the first time.
  for spot in @lost {
    @ranks[spot] = @ranks[spot].least(rank_by_neighbors(@ranks, @stride, spot))
  }

  @queue.clear()
  for spot in @lost {
    @queue.push_if(spot, can_lower_a_neighbor(@ranks, @stride, spot))
  }

  lower(edit @ranks, @stride, edit @queue)
}

// Measures the legs, and calls visit with each square that has joined or left a leg's shortest
// routes, and a bit for each such leg. `closed` is what was last passed to `update`.
pub inline fn Atlas.review(edit self, closed: [Spot], visit: fn(Spot, u8)) {
  var lengths = Steps<T>.all(0)
  for leg in 0..@leg_count() { lengths.lanes[leg] = @steps_to(@stops[leg + 1]).lanes[leg] }

  // While a leg's length stays the same, only a square whose distances changed can join or leave.
  if lengths.differs(@lengths) or @queue.has_overflowed {
    for spot in 0..@ranks.size {
      review_spot(@ranks[spot], lengths, edit @routes, spot, visit)
    }
  } else {
    for spots in [closed, @lost[..], @queue.history()] {
      for spot in spots {
        review_spot(@ranks[spot], lengths, edit @routes, spot, visit)
      }
    }
  }

  @lengths = lengths
}

inline fn review_spot<T: Count>(
  rank: Steps<T>,
  lengths: Steps<T>,
  edit routes: [u8],
  spot: Int,
  visit: fn(Spot, u8),
) {
  steps = rank.wrap_down()
  legs = steps.plus(steps.shifted()).matches(lengths)
  if legs == routes[spot] { return }
  visit(u32(spot), legs ^ routes[spot])
  routes[spot] = legs
}

pub inline fn neighbors(spot: Int, stride: Size) -> [Int; 4] {
  [spot - stride, spot - 1, spot + 1, spot + stride]
}

inline fn nearest_neighbor<T: Count>(ranks: [Steps<T>], stride: Size, spot: Int) -> Steps<T> {
  vertical = ranks[spot - stride].wrap_down().least(ranks[spot + stride].wrap_down())
  vertical.least(ranks[spot - 1].wrap_down().least(ranks[spot + 1].wrap_down()))
}

inline fn rank_by_neighbors<T: Count>(ranks: [Steps<T>], stride: Size, spot: Int) -> Steps<T> {
  nearest_neighbor(ranks, stride, spot).plus(Steps<T>.all(2))
}

inline fn can_lower_a_neighbor<T: Count>(ranks: [Steps<T>], stride: Size, spot: Int) -> Bool {
  highest =
    ranks[spot - stride].most(ranks[spot + stride]).most(ranks[spot - 1].most(ranks[spot + 1]))
  highest.least(ranks[spot].plus(Steps<T>.all(1))).differs(highest)
}

// Forgets each distance that no neighbor leads to any more, and then those that depended on it.
simd fn forget<T: Count>(
  edit ranks: [Steps<T>],
  stride: Size,
  edit queue: Queue,
  edit lost: List<Spot>,
) {
  queue.drain((spot, edit pushed, edit count) => {
    rank = ranks[spot]
    offered = rank_by_neighbors(ranks, stride, spot)

    // A waypoint's own rank of 1 needs no neighbor, and nor does a closed square's 0.
    kept = rank.combine(offered, (have, offer) => {
      if (have < offer) & (have > T.of(1)) { T.far } else { have }
    })

    if not kept.differs(rank) { return }
    ranks[spot] = kept
    lost.push(u32(spot))

    // Only a neighbor with a higher rank, which is still known, can have depended on this one.
    bar = rank.wrap_up().combine(kept.wrap_up(), (before, after) => {
      if before == after { T.far } else { before }
    })

    for next in neighbors(spot, stride) {
      pushed[count] = u32.wrap(next)
      count += Int(ranks[next].wrap_up().most(bar).differs(bar))
    }
  })
}

// Passes each queued square's distances on to its neighbors, until none can be lowered.
simd fn lower<T: Count>(edit ranks: [Steps<T>], stride: Size, edit queue: Queue) {
  queue.drain((spot, edit pushed, edit count) => {
    offered = ranks[spot].plus(Steps<T>.all(1))
    for next in neighbors(spot, stride) {
      before = ranks[next]
      after = before.least(offered)
      ranks[next] = after
      pushed[count] = u32.wrap(next)
      count += Int(after.differs(before))
    }
  })
}

// Squares that are waiting for a visit. It remembers those that have had one until it needs the
// room.
type Queue { spots: List<Spot> = List.filled(256, 0), size: Size = 0, has_overflowed: Bool = false }

inline fn Queue.clear(edit self) { (@size, @has_overflowed) = (0, false) }

inline fn Queue.push_if(edit self, spot: Spot, is_wanted: Bool) {
  if @size == @spots.size { @spots.grow_by(@size, 0) }
  @spots[@size] = spot
  @size += Int(is_wanted)
}

inline fn Queue.history(self) -> [Spot] { @spots[..@size] }

// Visits the squares in turn. A visit may add up to four more, by writing them at `count` and
// raising it. It can write one and not count it, which is quicker than a branch that can't be
// predicted.
inline fn Queue.drain(edit self, visit: fn(Int, edit [Spot], edit Int)) {
  var head = 0, tail: Int = @size
  loop {
    edit spots = @spots[..]
    while head < tail and tail <= spots.size - 4 {
      var count = 0
      visit(spots[head], edit spots[tail..tail + 4], edit count)
      (head, tail) = (head + 1, tail + count)
    }

    if head == tail { break }
    @spots.copy_items(head, 0, tail - head)
    (head, tail) = (0, tail - head)
    @spots.grow_to(2 * tail + 4, 0)
    @has_overflowed = true
  }

  @size = tail
}
