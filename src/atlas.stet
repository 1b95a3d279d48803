// Every square's distance from each of up to eight waypoints in a row, which covers seven legs.
// It's mended as walls come and go, and most changes only reach a few squares.
import ./grid { Cell, Grid, Spot, each_neighbor, spot_of }
import ./queue { Queue }
import ./steps { Block, Count, Steps, block_size, lane_count }

pub const legs_per_atlas = lane_count - 1

// A change that loses more than one in this many squares is finished by a sweep. Anything from 8 to
// 64 was about as quick.
const sweep_share = 16

// `ranks` holds each distance plus 1, and 0 for a closed square, so nothing can lower a closed one.
// `routes` has a bit for each leg that has a shortest route through the square.
pub type Atlas<T: Count> {
  stride: Size,
  stops: List<Spot>,
  ranks: List<Steps<T>>,
  routes: List<u8>,
  pub readonly lengths: Steps<T>,  // Of each leg. The lanes that have no leg hold 0.
  queue: Queue = Queue(),
  // The squares that the last change opened, or left with no known distance.
  lost: List<Spot> = [],
}

// `T.far - 1` has to be more than the number of open squares. No square is on a route until
// `review`.
pub fn Atlas.new(grid: Grid, waypoints: [Cell]) -> Atlas<T> {
  require 2 <= waypoints.size <= lane_count

  stride = grid.stride()
  size = grid.spot_count().round_up(block_size)
  var atlas = Atlas {
    stride,
    stops: waypoints.map(cell => spot_of(cell, stride)),
    ranks: List.filled(size, Steps<T>.all(0)),
    routes: List.filled(size, u8(0)),
    lengths: Steps<T>.far(),
  }

  grid.each_open(cell => { atlas.ranks[spot_of(cell, stride)] = Steps<T>.far() })
  for lane, stop in copy atlas.stops {
    atlas.ranks[stop].lanes[lane] = T.of(1)
    atlas.queue.push_if(stop, true)
  }

  lower(edit atlas.ranks, stride, edit atlas.queue)
  atlas
}

pub fn Atlas.copy_from(edit self, other: Atlas<T>) {
  @ranks.copy_from(other.ranks)
  @routes.copy_from(other.routes)
  @lengths = other.lengths
}

pub inline fn Atlas.leg_count(self) -> Int { @stops.size - 1 }

pub inline fn Atlas.is_open(self, spot: Int) -> Bool { @ranks[spot].lanes[0] != T.of(0) }

// Returns the steps from each waypoint. They're at least `far - 1` if there's no way.
pub inline fn Atlas.steps_to(self, spot: Int) -> Steps<T> { @ranks[spot].wrap_down() }

// Returns the steps from each waypoint by way of a neighbor, whether or not the square is open.
pub inline fn Atlas.steps_into(self, spot: Int) -> Steps<T> {
  nearest_neighbor(@ranks, @stride, spot).plus(Steps<T>.all(1))
}

// Calls f while four squares look closed, though no distance is changed.
pub inline fn Atlas.hiding<T: Count, R: Owned>(
  edit self,
  spots: [Spot; 4],
  f: fn(Atlas<T>) -> R,
) -> R {
  var hidden = [Steps<T>.all(0); 4]
  for k in 0..4 { hidden[k] = @ranks[spots[k]] }
  for k in 0..4 { @ranks[spots[k]] = Steps<T>.all(0) }
  answer = f(self)
  for k in 0..4 { @ranks[spots[k]] = hidden[k] }
  answer
}

// Returns a bit for each leg that has a shortest route through the square.
pub inline fn Atlas.legs_through(self, spot: Int) -> u8 { @routes[spot] }

// Mends the distances after some squares have been opened and others closed.
pub simd fn Atlas.update(edit self, opened: [Spot], closed: [Spot]) {
  edit ranks = @ranks[..]
  stride = @stride
  @queue.clear()
  for spot in closed { ranks[spot] = Steps<T>.all(0) }
  for spot in closed {
    each_neighbor(spot, stride, next => @queue.push_if(next, ranks[next].lanes[0] != T.of(0)))
  }

  // An opened square may keep a distance from being lost, so it gets its own first.
  for spot in opened { ranks[spot] = rank_by_neighbors(ranks, stride, spot) }
  for spot in reverse opened { ranks[spot] = rank_by_neighbors(ranks, stride, spot) }
  @lost.clear()
  @lost.extend(opened)
  forget(edit ranks, stride, edit @queue, edit @lost, opened.size + ranks.size / sweep_share)
  if not @queue.is_empty() {
    forget_all_beyond(edit ranks, stride, edit @queue)
  } else {
    @queue.clear()
  }

  // They were lost from near to far, so in that order most of them are right the first time.
  for spot in @lost {
    ranks[spot] = ranks[spot].least(rank_by_neighbors(ranks, stride, spot))
  }

  for spot in @lost {
    @queue.push_if(spot, can_lower_a_neighbor(ranks, stride, spot))
  }

  lower(edit ranks, stride, edit @queue)
}

// Measures the legs, and visits each square that has joined or left a leg's shortest routes, with a
// bit for each such leg and the square's distances. `closed` is what was last passed to `update`.
pub inline fn Atlas.review(edit self, closed: [Spot], visit: fn(Spot, u8, Steps<T>)) {
  lengths = @measure_legs()
  ranks = @ranks[..]
  edit routes = @routes[..ranks.size]

  // While a leg's length stays the same, only a square whose distances changed can join or leave.
  if lengths.differs(@lengths) or @queue.has_dropped_any {
    for first in 0..ranks.size by block_size {
      steps = Block<T>.of(ranks, first).map(rank => rank.wrapping_plus(T.far))
      if steps.plus_shifted().matches(lengths) == routes.load_le32(first) { continue }
      for spot in first..first + block_size {
        review_spot(ranks, lengths, edit routes, spot, visit)
      }
    }
  } else {
    for spot in closed { @queue.push_if(spot, true) }
    for spot in @lost { @queue.push_if(spot, true) }
    for spot in @queue.history() { review_spot(ranks, lengths, edit routes, spot, visit) }
  }

  @lengths = lengths
}

inline fn Atlas.measure_legs(self) -> Steps<T> {
  var lengths = Steps<T>.all(0)
  for leg in 0..@leg_count() { lengths = lengths.with_lane(leg, @leg_length(leg)) }
  lengths
}

pub inline fn Atlas.leg_length(self, leg: Int) -> Int {
  length = @steps_to(@stops[leg + 1]).lanes[leg].int()
  if length >= T.far.int() - 1 { panic("a waypoint was cut off") }
  length
}

inline fn review_spot<T: Count>(
  ranks: [Steps<T>],
  lengths: Steps<T>,
  edit routes: [u8],
  spot: Int,
  visit: fn(Spot, u8, Steps<T>),
) {
  steps = ranks[spot].wrap_down()
  legs = steps.plus(steps.shifted()).matches(lengths)
  if legs == routes[spot] { return }
  visit(u32(spot), legs ^ routes[spot], steps)
  routes[spot] = legs
}

inline fn nearest_neighbor<T: Count>(ranks: [Steps<T>], stride: Size, spot: Int) -> Steps<T> {
  var nearest = Steps<T>.far()
  each_neighbor(spot, stride, next => { nearest = nearest.least(ranks[next].wrap_down()) })
  nearest
}

inline fn rank_by_neighbors<T: Count>(ranks: [Steps<T>], stride: Size, spot: Int) -> Steps<T> {
  nearest_neighbor(ranks, stride, spot).plus(Steps<T>.all(2))
}

inline fn can_lower_a_neighbor<T: Count>(ranks: [Steps<T>], stride: Size, spot: Int) -> Bool {
  var highest = Steps<T>.all(0)
  each_neighbor(spot, stride, next => { highest = highest.most(ranks[next]) })
  highest.least(ranks[spot].plus(Steps<T>.all(1))).differs(highest)
}

// Returns each of a square's ranks that no neighbor leads to, and far in the other lanes.
inline fn unsupported<T: Count>(ranks: [Steps<T>], stride: Size, spot: Int) -> Steps<T> {
  // A waypoint's own rank of 1 needs no neighbor.
  offered = rank_by_neighbors(ranks, stride, spot)
  ranks[spot].combine(offered, (rank, offer) => if (rank >= offer) | (rank == T.of(1)) {
    T.far
  } else {
    rank
  })
}

// Forgets each distance that no neighbor leads to any more, and then those that depended on it. It
// stops with squares still in the queue if `lost` grows past the limit.
inline fn forget<T: Count>(
  edit ranks: [Steps<T>],
  stride: Size,
  edit queue: Queue,
  edit lost: List<Spot>,
  limit: Int,
) {
  while not queue.is_empty() {
    spot = queue.pop()
    gone = unsupported(ranks, stride, spot)
    if not gone.differs(Steps<T>.far()) { continue }
    ranks[spot] =
      ranks[spot].combine(gone, (rank, lane) => if lane == T.far { rank } else { T.far })
    lost.push(u32(spot))

    // Only a neighbor with a higher rank, which is still known, can have depended on this one.
    bar = gone.plus(Steps<T>.all(1))
    each_neighbor(spot, stride, next => {
      queue.note_if(next, ranks[next].wrap_up().most(bar).differs(bar))
    })

    if lost.size > limit { return }
  }
}

// When a change reaches much of the map, it's quicker to forget every distance that's as long as
// one of the queue's unsupported ones. This leaves the farthest squares that are still known in the
// queue.
simd fn forget_all_beyond<T: Count>(edit ranks: [Steps<T>], stride: Size, edit queue: Queue) {
  var first_lost = Steps<T>.far()
  for spot in queue.waiting() {
    first_lost = first_lost.least(unsupported(ranks, stride, spot))
  }

  last_known = first_lost.wrap_down()
  queue.drop_all()
  for first in 0..ranks.size by block_size {
    on_edge = Block<T>.of(ranks, first).matches(last_known)
    for edit rank in ranks[first..first + block_size] { rank = rank.at_most(last_known) }
    if on_edge == 0 { continue }
    for k in 0..block_size {
      queue.push_if(first + k, u8.wrap(on_edge >> (lane_count * k)) != 0)
    }
  }
}

// Passes each queued square's distances on to its neighbors, until none can be lowered.
simd fn lower<T: Count>(edit ranks: [Steps<T>], stride: Size, edit queue: Queue) {
  while not queue.is_empty() {
    spot = queue.pop()
    offered = ranks[spot].plus(Steps<T>.all(1))
    each_neighbor(spot, stride, next => {
      before = ranks[next]
      after = before.least(offered)
      ranks[next] = after
      queue.note_if(next, after.differs(before))
    })
  }
}
