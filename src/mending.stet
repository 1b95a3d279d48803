// The stages of mending an atlas's distances. A rank is a distance plus 1, and is 0 for a closed
// square, so nothing can lower a closed one.
import ./grid { Spot, each_neighbor, is_beside, is_listed }
import ./queue { Queue }
import ./steps { Block, Count, Steps, block_size, lane_count }

part proofs/mending

inline fn get<T: Count>(ranks: [Steps<T>], spot: Int) -> Steps<T> {
  claim every k: Int { result.at(k) == rank_at(ranks, k, spot) }

  ranks[spot]
}

inline fn put<T: Count>(edit ranks: [Steps<T>], spot: Int, rank: Steps<T>) {
  claim differs_only_at(ranks, old ranks, spot)
  claim every k: Int { rank_at(ranks, k, spot) == rank.at(k) }

  ranks[spot] = rank
}

inline fn put_all<T: Count>(edit ranks: [Steps<T>], spots: [Spot], rank: Steps<T>) {
  claim every spot: Int {
    every k: Int {
      rank_at(ranks, k, spot)
        == if is_listed(spots, spot) { rank.at(k) } else { rank_at(old ranks, k, spot) }
    }
  }

  for next in spots { put(edit ranks, next, rank) }
}

pub inline fn is_open<T: Count>(ranks: [Steps<T>], spot: Int) -> Bool {
  claim result == is_open_at(ranks, spot)

  ranks[spot].lanes[0] != T.of(0)
}

pub inline fn nearest_neighbor<T: Count>(ranks: [Steps<T>], stride: Size, spot: Int) -> Steps<T> {
  var nearest = Steps<T>.far()
  each_neighbor(spot, stride, next => { nearest = nearest.least(get(ranks, next).wrap_down()) })
  nearest
}

inline fn rank_by_neighbors<T: Count>(ranks: [Steps<T>], stride: Size, spot: Int) -> Steps<T> {
  claim every k: Int { result.at(k) == best_offer(ranks, stride, k, spot) }

  nearest_neighbor(ranks, stride, spot).plus(Steps<T>.all(2))
}

// Lowers a square's ranks to those that are offered, and returns true if any of them fell.
inline fn accept<T: Count>(
  edit ranks: [Steps<T>],
  stride: Size,
  spot: Int,
  offered: Steps<T>,
) -> Bool {
  proved require every k: Int { offered.at(k) >= best_offer(ranks, stride, k, spot) }
  claim differs_only_at(ranks, old ranks, spot)
  claim every k: Int {
    rank_at(ranks, k, spot) == min(rank_at(old ranks, k, spot), offered.at(k))
  }

  claim result == any k: Int { rank_at(ranks, k, spot) != rank_at(old ranks, k, spot) }
  claim is_same_map(ranks, old ranks)
  claim none_became_too_low(ranks, old ranks, stride)

  before = get(ranks, spot)
  after = before.least(offered)
  put(edit ranks, spot, after)
  after.differs(before)
}

inline fn accept_best<T: Count>(edit ranks: [Steps<T>], stride: Size, spot: Int) {
  claim differs_only_at(ranks, old ranks, spot) and is_same_map(ranks, old ranks)
  claim none_became_too_low(ranks, old ranks, stride)
  claim every from: Int {
    every to: Int {
      every k: Int {
        if can_lower(ranks, stride, k, from, to) and from != spot {
          can_lower(old ranks, stride, k, from, to) and to != spot
        }
      }
    }
  }

  _ = accept(edit ranks, stride, spot, rank_by_neighbors(ranks, stride, spot))
}

// Marks each lane's waypoint on a map that has no distances yet, and queues them.
pub fn start_from<T: Count>(
  edit ranks: [Steps<T>],
  stride: Size,
  edit queue: Queue,
  stops: [Spot],
) {
  require stops.size <= lane_count
  proved require every spot: Int {
    every k: Int {
      rank_at(ranks, k, spot) == if is_open_at(ranks, spot) { T.far.int() } else { 0 }
    }
  }

  proved require every stop in stops { is_open_at(ranks, stop) }
  claim every spot: Int { is_open_at(ranks, spot) == is_open_at(old ranks, spot) }
  claim every lane in 0..stops.size {
    every spot: Int { (rank_at(ranks, lane, spot) == 1) == (spot == stops[lane]) }
  }

  claim queued_are_open(ranks, queue) and none_is_too_low(ranks, stride)
  claim shortcuts_are_noted(ranks, stride, queue, [], [])

  queue.clear()
  for lane, stop in stops {
    invariant every spot: Int {
      every k: Int {
        rank_at(ranks, k, spot) == rank_at(old ranks, k, spot)
          or (rank_at(ranks, k, spot) == 1 and queue.holds(spot))
      }
    }

    invariant every k in 0..stops.size {
      every spot: Int {
        (rank_at(ranks, k, spot) == 1) == (k < lane and spot == stops[k])
      }
    }

    put(edit ranks, stop, get(ranks, stop).with_lane(lane, 1))
    queue.push_if(stop, true)
  }
}

// Starts the queue afresh, with the squares whose distances may have depended on the closed ones.
pub inline fn close_squares<T: Count>(
  edit ranks: [Steps<T>],
  stride: Size,
  edit queue: Queue,
  closed: [Spot],
) {
  proved require lanes_agree(ranks), is_settled(ranks, stride)
  claim every spot: Int {
    every k: Int {
      rank_at(ranks, k, spot)
        == if is_listed(closed, spot) { 0 } else { rank_at(old ranks, k, spot) }
    }
  }

  claim queued_are_open(ranks, queue)
  claim too_low_are_queued(ranks, stride, queue)
  claim shortcuts_touch(ranks, stride, [])

  queue.clear()
  put_all(edit ranks, closed, Steps<T>.all(0))
  prove lanes_agree(ranks)
  for at, spot in closed {
    invariant every next: Int {
      queue.holds(next)
        == (is_open_at(ranks, next) and any i in 0..at { is_beside(closed[i], next, stride) })
    }

    each_neighbor(spot, stride, next => queue.push_if(next, is_open(ranks, next)))
  }
}

pub inline fn open_squares<T: Count>(edit ranks: [Steps<T>], stride: Size, opened: [Spot]) {
  proved require lanes_agree(ranks), shortcuts_touch(ranks, stride, [])
  proved require every spot in opened { not is_open_at(ranks, spot) }
  claim is_opened(ranks, old ranks, opened)
  claim none_became_too_low(ranks, old ranks, stride)
  claim shortcuts_touch(ranks, stride, opened)

  put_all(edit ranks, opened, Steps<T>.far())
  prove every spot: Int {
    every k: Int { offer(ranks, k, spot) == offer(old ranks, k, spot) }
  }

  for spot in opened {
    invariant is_opened(ranks, old ranks, opened) and none_became_too_low(ranks, old ranks, stride)

    accept_best(edit ranks, stride, spot)
  }

  for spot in reverse opened { accept_best(edit ranks, stride, spot) }
}

// Returns each of a square's ranks that no neighbor leads to, and far in the other lanes.
inline fn unsupported<T: Count>(ranks: [Steps<T>], stride: Size, spot: Int) -> Steps<T> {
  proved require lanes_agree(ranks), is_open_at(ranks, spot)
  claim every k: Int {
    result.at(k)
      == if is_too_low(ranks, stride, k, spot) { rank_at(ranks, k, spot) } else { T.far.int() }
  }

  // A waypoint's own rank of 1 needs no neighbor.
  offered = rank_by_neighbors(ranks, stride, spot)
  get(ranks, spot).combine(offered, (rank, offer) => if (rank >= offer) | (rank == T.of(1)) {
    T.far
  } else {
    rank
  })
}

// Forgets each distance that no neighbor leads to any more, and then those that depended on it. It
// stops with squares still in the queue if `lost` grows past the limit.
pub inline fn forget<T: Count>(
  edit ranks: [Steps<T>],
  stride: Size,
  edit queue: Queue,
  edit lost: List<Spot>,
  limit: Int,
) {
  proved require is_forgetting(ranks, stride, queue, lost)
  claim is_forgetting(ranks, stride, queue, lost) and is_same_map(ranks, old ranks)

  while not queue.is_empty() {
    // Each rank that's too low is queued, and each that could be lowered is at or beside a lost
    // square.
    invariant is_forgetting(ranks, stride, queue, lost) and is_same_map(ranks, old ranks)

    spot = queue.pop()
    gone = unsupported(ranks, stride, spot)
    if not gone.differs(Steps<T>.far()) {
      prove every k: Int { not is_too_low(ranks, stride, k, spot) }
      continue
    }

    forget_square(edit ranks, stride, edit queue, spot, gone)
    spec earlier = lost
    lost.push(u32(spot))
    prove every other: Int {
      is_listed(lost, other) == (is_listed(earlier, other) or other == spot)
    }

    if lost.size > limit { return }
  }
}

// `gone` has the ranks to forget, and far in the other lanes.
inline fn forget_square<T: Count>(
  edit ranks: [Steps<T>],
  stride: Size,
  edit queue: Queue,
  spot: Int,
  gone: Steps<T>,
) {
  proved require queued_are_open(ranks, queue)
  proved require every k: Int {
    gone.at(k)
      == if is_too_low(ranks, stride, k, spot) { rank_at(ranks, k, spot) } else { T.far.int() }
  }

  claim is_same_map(ranks, old ranks)
  claim queued_are_open(ranks, queue)
  claim every other: Int {
    every k: Int {
      if is_too_low(ranks, stride, k, other) and not queue.holds(other) {
        is_too_low(old ranks, stride, k, other) and not (old queue).holds(other) and other != spot
      }
    }
  }

  claim every from: Int {
    every to: Int {
      every k: Int {
        if can_lower(ranks, stride, k, from, to) {
          from == spot or to == spot or can_lower(old ranks, stride, k, from, to)
        }
      }
    }
  }

  raised = get(ranks, spot).combine(gone, (rank, lane) => if lane == T.far { rank } else { T.far })
  prove every k: Int {
    raised.at(k) == if gone.at(k) == T.far.int() { rank_at(ranks, k, spot) } else { T.far.int() }
  }

  put(edit ranks, spot, raised)
  prove every k: Int { gone.at(k) > 1 }
  prove lanes_agree(ranks)

  // Only a neighbor with a higher rank, which is still known, can have depended on this one.
  prove every other: Int {
    every k: Int {
      if is_too_low(ranks, stride, k, other) {
        other != spot
          and (is_too_low(old ranks, stride, k, other)
            or (is_beside(spot, other, stride)
              and gone.at(k) < rank_at(ranks, k, other) < T.far.int()))
      }
    }
  }

  each_neighbor(spot, stride, next => queue.note_if(next, has_rank_above(ranks, next, gone)))
}

inline fn has_rank_above<T: Count>(ranks: [Steps<T>], spot: Int, floor: Steps<T>) -> Bool {
  claim result == any k: Int { floor.at(k) < rank_at(ranks, k, spot) < T.far.int() }

  bar = floor.plus(Steps<T>.all(1))
  get(ranks, spot).wrap_up().most(bar).differs(bar)
}

// When a change reaches much of the map, it's quicker to forget every distance that's as long as
// one of the queue's unsupported ones. This leaves the farthest squares that are still known in the
// queue.
pub simd fn forget_all_beyond<T: Count>(edit ranks: [Steps<T>], stride: Size, edit queue: Queue) {
  proved require queued_are_open(ranks, queue), too_low_are_queued(ranks, stride, queue)
  claim is_same_map(ranks, old ranks)
  claim queued_are_open(ranks, queue)
  claim none_is_too_low(ranks, stride)
  claim every from: Int {
    every to: Int {
      every k: Int {
        if can_lower(ranks, stride, k, from, to) {
          queue.holds(from) or can_lower(old ranks, stride, k, from, to)
        }
      }
    }
  }

  last_known = least_unsupported(ranks, stride, queue).wrap_down()
  forget_above(edit ranks, edit queue, last_known)
}

inline fn least_unsupported<T: Count>(ranks: [Steps<T>], stride: Size, queue: Queue) -> Steps<T> {
  proved require queued_are_open(ranks, queue), too_low_are_queued(ranks, stride, queue)
  claim every k: Int { result.at(k) > 1 }
  claim every spot: Int {
    every k: Int {
      if is_too_low(ranks, stride, k, spot) { result.at(k) <= rank_at(ranks, k, spot) }
    }
  }

  var least = Steps<T>.far()
  for spot in queue.waiting() { least = least.least(unsupported(ranks, stride, spot)) }

  least
}

inline fn forget_above<T: Count>(edit ranks: [Steps<T>], edit queue: Queue, limit: Steps<T>) {
  proved require every k: Int { limit.at(k) > 0 }
  claim is_swept(ranks, old ranks, limit, ranks.size)
  claim has_edge(queue, old ranks, limit, ranks.size)

  queue.drop_all()
  var first = 0
  while first < ranks.size {
    queue_matches(ranks, edit queue, first, limit)
    cap_block(edit ranks, first, limit)
    first += block_size
  }
}

inline fn queue_matches<T: Count>(
  ranks: [Steps<T>],
  edit queue: Queue,
  first: Int,
  limit: Steps<T>,
) {
  claim every spot: Int {
    queue.holds(spot)
      == ((old queue).holds(spot)
        or (first <= spot < first + block_size and is_on_edge(ranks, limit, spot)))
  }

  on_edge = Block<T>.of(ranks, first).matches(limit)
  prove every k in 0..block_size {
    (u8.wrap(on_edge >> (lane_count * k)) != 0)
      == any lane in 0..lane_count { ranks[first + k].lanes[lane] == limit.lanes[lane] }
  }

  prove every k in 0..block_size {
    (u8.wrap(on_edge >> (lane_count * k)) != 0) == is_on_edge(ranks, limit, first + k)
  }

  if on_edge == 0 { return }
  for k in 0..block_size {
    queue.push_if(first + k, u8.wrap(on_edge >> (lane_count * k)) != 0)
  }
}

inline fn cap_block<T: Count>(edit ranks: [Steps<T>], first: Int, limit: Steps<T>) {
  require 0 <= first <= ranks.size - block_size
  claim every spot: Int {
    every k: Int {
      rank_at(ranks, k, spot)
        == if first <= spot < first + block_size and rank_at(old ranks, k, spot) > limit.at(k) {
          T.far.int()
        } else {
          rank_at(old ranks, k, spot)
        }
    }
  }

  for k in 0..block_size {
    put(edit ranks, first + k, get(ranks, first + k).at_most(limit))
  }
}

// Gives each lost square the best that its neighbors offer, and queues those with more to pass on.
pub inline fn recover<T: Count>(
  edit ranks: [Steps<T>],
  stride: Size,
  edit queue: Queue,
  lost: [Spot],
) {
  proved require queued_are_open(ranks, queue), none_is_too_low(ranks, stride)
  proved require shortcuts_are_noted(ranks, stride, queue, lost, lost), are_open(ranks, lost)
  claim is_same_map(ranks, old ranks)
    and queued_are_open(ranks, queue)
    and none_is_too_low(ranks, stride)
  claim shortcuts_are_noted(ranks, stride, queue, [], [])

  // They were lost from near to far, so in that order most of them are right the first time.
  for at, spot in lost {
    invariant shortcuts_are_noted(ranks, stride, queue, lost, lost[at..])

    accept_best(edit ranks, stride, spot)
  }

  for at, spot in lost {
    invariant shortcuts_are_noted(ranks, stride, queue, lost[at..], [])

    queue.push_if(spot, can_lower_a_neighbor(ranks, stride, spot))
  }
}

inline fn can_lower_a_neighbor<T: Count>(ranks: [Steps<T>], stride: Size, spot: Int) -> Bool {
  claim result or every to: Int {
    every k: Int { not can_lower(ranks, stride, k, spot, to) }
  }

  var highest = Steps<T>.all(0)
  each_neighbor(spot, stride, next => { highest = highest.most(get(ranks, next)) })
  highest.least(get(ranks, spot).plus(Steps<T>.all(1))).differs(highest)
}

// Passes each queued square's distances on to its neighbors, until none can be lowered.
pub simd fn lower<T: Count>(edit ranks: [Steps<T>], stride: Size, edit queue: Queue) {
  proved require queued_are_open(ranks, queue), none_is_too_low(ranks, stride)
  proved require shortcuts_are_noted(ranks, stride, queue, [], [])
  claim is_same_map(ranks, old ranks) and is_settled(ranks, stride)

  while not queue.is_empty() {
    invariant none_is_too_low(ranks, stride) and shortcuts_are_noted(ranks, stride, queue, [], [])

    spot = queue.pop()
    offered = get(ranks, spot).plus(Steps<T>.all(1))
    each_neighbor(
      spot,
      stride,
      next => pass_on(edit ranks, stride, edit queue, spot, next, offered),
    )
  }
}

// Passes a square's offer to one neighbor, which is queued if it takes it.
inline fn pass_on<T: Count>(
  edit ranks: [Steps<T>],
  stride: Size,
  edit queue: Queue,
  spot: Int,
  next: Int,
  offered: Steps<T>,
) {
  proved require is_beside(spot, next, stride),
    queued_are_open(ranks, queue),
    none_is_too_low(ranks, stride)
  proved require every k: Int { offered.at(k) == offer(ranks, k, spot) }
  claim every k: Int { offered.at(k) == offer(ranks, k, spot) }
  claim is_same_map(ranks, old ranks)
    and queued_are_open(ranks, queue)
    and none_is_too_low(ranks, stride)
  claim every from: Int {
    every to: Int {
      every k: Int {
        if can_lower(ranks, stride, k, from, to) and not queue.holds(from) {
          can_lower(old ranks, stride, k, from, to)
            and not (old queue).holds(from)
            and (from != spot or to != next)
        }
      }
    }
  }

  has_fallen = accept(edit ranks, stride, next, offered)
  queue.note_if(next, has_fallen)
}
