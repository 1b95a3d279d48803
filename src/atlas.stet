// Every square's distance from each of up to eight waypoints in a row, which covers seven legs.
// It's mended as walls come and go, and most changes only reach a few squares.
import ./grid { Cell, Grid, Spot, is_beside, is_listed, spot_of, spots_match_cells }
import ./mending { is_open_at, is_settled, lanes_agree, rank_at }
import ./puzzle { Puzzle, Wall }
import ./queue { Queue }
import ./rules { is_left_open, is_walk_among }
import ./steps { Block, Count, Steps, block_size, lane_count }

part proofs/atlas

pub const legs_per_atlas = lane_count - 1

// A change that loses more than one in this many squares is finished by a sweep. Anything from 8 to
// 64 was about as quick.
const sweep_share = 16

// `ranks` holds each distance plus 1, and 0 for a closed square.
// `routes` has a bit for each leg that has a shortest route through the square.
pub type Atlas<T: Count> {
  stride: Size,
  stops: List<Spot>,
  ranks: List<Steps<T>>,
  routes: List<u8>,
  pub readonly lengths: Steps<T>,  // Of each leg. The lanes that have no leg hold 0.
  queue: Queue = Queue(),
  // The squares that the last change opened, or left with no known distance.
  lost: List<Spot> = [],
}
  claim 2 <= @stops.size <= lane_count
  claim lanes_agree(@ranks) and is_settled(@ranks, @stride)
  claim every lane in 0..@stops.size {
    every spot: Int { (rank_at(@ranks, lane, spot) == 1) == (spot == @stops[lane]) }
  }

pub spec fn Atlas.has_open(self, spot: Int) -> Bool { is_open_at(@ranks, spot) }

// Its waypoints are the route's, from number `first` on.
pub spec fn Atlas.follows(self, puzzle: Puzzle, first: Int) -> Bool {
  @stride == puzzle.grid.width + 1
    and first >= 0
    and @stops.size == min(lane_count, puzzle.route.size - first)
    and every i in 0..@stops.size {
      @stops[i] == puzzle.grid.spot_at(puzzle.route[first + i].cell)
    }
}

pub spec fn Atlas.shows(self, puzzle: Puzzle, walls: [Wall]) -> Bool {
  every spot: Int { @has_open(spot) == rules.is_open_spot(puzzle, walls, spot) }
}

pub spec fn Atlas.has_distances_of(self, other: Atlas<T>) -> Bool {
  @stride == other.stride and @stops == other.stops and @ranks == other.ranks
}

// `T.far - 1` has to be more than the number of open squares. No square is on a route until
// `review`.
pub fn Atlas.new(grid: Grid, waypoints: [Cell]) -> Atlas<T> {
  require 2 <= waypoints.size <= lane_count
  require waypoints.all(cell => grid.is_open(cell))
  claim result.stride == grid.width + 1 and result.stops.size == waypoints.size
  claim every i in 0..waypoints.size { result.stops[i] == grid.spot_at(waypoints[i]) }
  claim every spot: Int { result.has_open(spot) == grid.has_open(spot) }

  stride = grid.stride()
  size = grid.spot_count().round_up(block_size)
  stops = waypoints.map(cell => spot_of(cell, stride))
  var ranks = grid.by_spot(size, Steps<T>.all(0), Steps<T>.far()), queue = Queue()

  mending.start_from(edit ranks, stride, edit queue, stops)
  mending.lower(edit ranks, stride, edit queue)
  Atlas { stride, stops, ranks, routes: List.filled(size, u8(0)), lengths: Steps<T>.far(), queue }
}

pub fn Atlas.copy_from(edit self, other: Atlas<T>) {
  claim @has_distances_of(other)

  (@stride, @stops) = (other.stride, other.stops)
  @ranks.copy_from(other.ranks)
  @routes.copy_from(other.routes)
  @lengths = other.lengths
}

pub inline fn Atlas.leg_count(self) -> Int { @stops.size - 1 }

pub inline fn Atlas.is_open(self, spot: Int) -> Bool { mending.is_open(@ranks, spot) }

// Returns the steps from each waypoint. They're at least `far - 1` if there's no way.
pub inline fn Atlas.steps_to(self, spot: Int) -> Steps<T> { @ranks[spot].wrap_down() }

// An atlas's distances, while some of its squares are hidden.
pub type View<T: Count> { ranks: [Steps<T>], stride: Size }

// Returns the steps from each waypoint by way of a neighbor, whether or not the square is open.
pub inline fn View.steps_into(self, spot: Int) -> Steps<T> {
  mending.nearest_neighbor(@ranks, @stride, spot).plus(Steps<T>.all(1))
}

// Calls f while four squares look closed, though no distance is changed.
pub inline fn Atlas.hiding<T: Count, R: Owned>(
  edit self,
  spots: [Spot; 4],
  f: fn(View<T>) -> R,
) -> R {
  claim self == old self

  var hidden = [Steps<T>.all(0); 4]
  for k in 0..4 { hidden[k] = @ranks[spots[k]] }
  for k in 0..4 { @ranks[spots[k]] = Steps<T>.all(0) }
  answer = f(View { ranks: @ranks, stride: @stride })
  for k in 0..4 { @ranks[spots[k]] = hidden[k] }
  answer
}

// Returns a bit for each leg that has a shortest route through the square.
pub inline fn Atlas.legs_through(self, spot: Int) -> u8 { @routes[spot] }

// The change opens only closed squares, and closes no waypoint.
pub spec fn Atlas.can_follow(self, opened: [Spot], closed: [Spot]) -> Bool {
  (every spot: Int {
    if is_listed(opened, spot) { not @has_open(spot) }
  }) and every stop in @stops { not is_listed(closed, stop) }
}

pub spec fn Atlas.is_mended_from(self, before: Atlas<T>, opened: [Spot], closed: [Spot]) -> Bool {
  @stride == before.stride and @stops == before.stops and every spot: Int {
    @has_open(spot)
      == (is_listed(opened, spot) or (before.has_open(spot) and not is_listed(closed, spot)))
  }
}

// Mends the distances after some squares have been opened and others closed.
pub simd fn Atlas.update(edit self, opened: [Spot], closed: [Spot]) {
  proved require @can_follow(opened, closed)
  claim @is_mended_from(old self, opened, closed)

  edit ranks = @ranks[..]
  stride = @stride
  mending.close_squares(edit ranks, stride, edit @queue, closed)

  // An opened square may keep a distance from being lost, so it gets its own first.
  mending.open_squares(edit ranks, stride, opened)
  @lost.clear()
  @lost.extend(opened)
  mending.forget(
    edit ranks,
    stride,
    edit @queue,
    edit @lost,
    opened.size + ranks.size / sweep_share,
  )
  if not @queue.is_empty() {
    mending.forget_all_beyond(edit ranks, stride, edit @queue)
  } else {
    @queue.clear()
  }

  mending.recover(edit ranks, stride, edit @queue, @lost)
  mending.lower(edit ranks, stride, edit @queue)
}

// Measures the legs, and visits each square that has joined or left a leg's shortest routes, with a
// bit for each such leg and the square's distances. `closed` is what was last passed to `update`.
pub inline fn Atlas.review(edit self, closed: [Spot], visit: fn(Spot, u8, Steps<T>)) {
  lengths = @measure_legs()
  ranks = @ranks[..]
  edit routes = @routes[..ranks.size]

  // While a leg's length stays the same, only a square whose distances changed can join or leave.
  if lengths.differs(@lengths) or @queue.has_dropped_any {
    for first in 0..ranks.size by block_size {
      steps = Block<T>.of(ranks, first).map(rank => rank.wrapping_plus(T.far))
      if steps.plus_shifted().matches(lengths) == routes.load_le32(first) { continue }
      for spot in first..first + block_size {
        review_spot(ranks, lengths, edit routes, spot, visit)
      }
    }
  } else {
    for spot in closed { @queue.push_if(spot, true) }
    for spot in @lost { @queue.push_if(spot, true) }
    for spot in @queue.history() { review_spot(ranks, lengths, edit routes, spot, visit) }
  }

  @lengths = lengths
}

inline fn Atlas.measure_legs(self) -> Steps<T> {
  var lengths = Steps<T>.all(0)
  for leg in 0..@leg_count() { lengths = lengths.with_lane(leg, @leg_length(leg)) }
  lengths
}

pub spec fn Atlas.has_length(self, leg: Int, length: Int) -> Bool {
  0 <= leg < @stops.size - 1
    and 0 <= length < T.far.int() - 1
    and length + 1 == rank_at(@ranks, leg, @stops[leg + 1])
}

pub inline fn Atlas.leg_length(self, leg: Int) -> Int {
  claim @has_length(leg, result)

  length = @steps_to(@stops[leg + 1]).lanes[leg].int()
  if length >= T.far.int() - 1 { panic("a waypoint was cut off") }
  length
}

inline fn review_spot<T: Count>(
  ranks: [Steps<T>],
  lengths: Steps<T>,
  edit routes: [u8],
  spot: Int,
  visit: fn(Spot, u8, Steps<T>),
) {
  steps = ranks[spot].wrap_down()
  legs = steps.plus(steps.shifted()).matches(lengths)
  if legs == routes[spot] { return }
  visit(u32(spot), legs ^ routes[spot], steps)
  routes[spot] = legs
}
