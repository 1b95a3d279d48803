// What an atlas's ranks mean, and what's true of them while they're mended. None of this runs.
part of mending

// It's 0 for a closed square, 1 for the lane's waypoint, and far if no way there is known.
pub spec fn rank_at<T: Count>(ranks: [Steps<T>], lane: Int, spot: Int) -> Int {
  opaque

  claim 0 <= result <= T.far.int()
  claim result == 0 or 0 <= spot < ranks.size

  if 0 <= spot < ranks.size { ranks[spot].at(lane) } else { 0 }
}

pub spec fn is_open_at<T: Count>(ranks: [Steps<T>], spot: Int) -> Bool {
  rank_at(ranks, 0, spot) > 0
}

pub spec fn lanes_agree<T: Count>(ranks: [Steps<T>]) -> Bool {
  every spot: Int {
    every lane: Int { (rank_at(ranks, lane, spot) > 0) == is_open_at(ranks, spot) }
  }
}

// The same squares are closed in both, and the same are waypoints.
pub spec fn is_same_map<T: Count>(ranks: [Steps<T>], before: [Steps<T>]) -> Bool {
  ranks.size == before.size and every spot: Int {
    every lane: Int {
      min(rank_at(ranks, lane, spot), 2) == min(rank_at(before, lane, spot), 2)
    }
  }
}

// The rank that a square's neighbors can have by way of it.
pub spec fn offer<T: Count>(ranks: [Steps<T>], lane: Int, spot: Int) -> Int {
  rank = rank_at(ranks, lane, spot)
  if rank == 0 { T.far.int() } else { min(rank + 1, T.far.int()) }
}

pub spec fn best_offer<T: Count>(ranks: [Steps<T>], stride: Int, lane: Int, spot: Int) -> Int {
  min(
    min(offer(ranks, lane, spot - stride), offer(ranks, lane, spot - 1)),
    min(offer(ranks, lane, spot + 1), offer(ranks, lane, spot + stride)),
  )
}

// Each rank is one more than the least beside it. Only the true distances are like that.
pub spec fn is_settled<T: Count>(ranks: [Steps<T>], stride: Int) -> Bool {
  every spot: Int {
    every lane: Int {
      rank_at(ranks, lane, spot) <= 1
        or rank_at(ranks, lane, spot) == best_offer(ranks, stride, lane, spot)
    }
  }
}

// No neighbor leads to the rank, so there may be no walk that short.
pub spec fn is_too_low<T: Count>(ranks: [Steps<T>], stride: Int, lane: Int, spot: Int) -> Bool {
  opaque

  1 < rank_at(ranks, lane, spot) < best_offer(ranks, stride, lane, spot)
}

pub spec fn none_is_too_low<T: Count>(ranks: [Steps<T>], stride: Int) -> Bool {
  every spot: Int {
    every lane: Int { not is_too_low(ranks, stride, lane, spot) }
  }
}

pub spec fn too_low_are_queued<T: Count>(ranks: [Steps<T>], stride: Int, queue: Queue) -> Bool {
  every spot: Int {
    every lane: Int {
      if is_too_low(ranks, stride, lane, spot) { queue.holds(spot) }
    }
  }
}

pub spec fn can_lower<T: Count>(
  ranks: [Steps<T>],
  stride: Int,
  lane: Int,
  from: Int,
  to: Int,
) -> Bool {
  opaque

  is_beside(from, to, stride) and offer(ranks, lane, from) < rank_at(ranks, lane, to)
}

// Wherever one square could lower another, the first is queued or among `givers`, or the second is
// among `takers`.
pub spec fn shortcuts_are_noted<T: Count>(
  ranks: [Steps<T>],
  stride: Int,
  queue: Queue,
  givers: [u32],
  takers: [u32],
) -> Bool {
  every from: Int {
    every to: Int {
      every lane: Int {
        if can_lower(ranks, stride, lane, from, to) {
          queue.holds(from) or is_listed(givers, from) or is_listed(takers, to)
        }
      }
    }
  }
}

// A closed square's rank of 0 would pass for a distance, so none is ever queued.
pub spec fn queued_are_open<T: Count>(ranks: [Steps<T>], queue: Queue) -> Bool {
  lanes_agree(ranks) and every spot: Int {
    if queue.holds(spot) { is_open_at(ranks, spot) }
  }
}

pub spec fn differs_only_at<T: Count>(ranks: [Steps<T>], before: [Steps<T>], spot: Int) -> Bool {
  ranks.size == before.size and every other in 0..ranks.size {
    every lane: Int {
      other == spot or rank_at(ranks, lane, other) == rank_at(before, lane, other)
    }
  }
}

pub spec fn none_became_too_low<T: Count>(
  ranks: [Steps<T>],
  before: [Steps<T>],
  stride: Int,
) -> Bool {
  every spot: Int {
    every lane: Int {
      if is_too_low(ranks, stride, lane, spot) { is_too_low(before, stride, lane, spot) }
    }
  }
}

// Wherever one square could lower another, one of the two is among the spots.
pub spec fn shortcuts_touch<T: Count>(ranks: [Steps<T>], stride: Int, spots: [u32]) -> Bool {
  every from: Int {
    every to: Int {
      every lane: Int {
        if can_lower(ranks, stride, lane, from, to) {
          is_listed(spots, from) or is_listed(spots, to)
        }
      }
    }
  }
}

// The opened squares have ranks now, and no other has changed.
pub spec fn is_opened<T: Count>(ranks: [Steps<T>], before: [Steps<T>], opened: [u32]) -> Bool {
  every spot: Int {
    every k: Int {
      if is_listed(opened, spot) {
        rank_at(ranks, k, spot) > 1
      } else {
        rank_at(ranks, k, spot) == rank_at(before, k, spot)
      }
    }
  }
}

pub spec fn are_open<T: Count>(ranks: [Steps<T>], spots: [u32]) -> Bool {
  every spot: Int {
    if is_listed(spots, spot) { is_open_at(ranks, spot) }
  }
}

pub spec fn is_forgetting<T: Count>(
  ranks: [Steps<T>],
  stride: Int,
  queue: Queue,
  lost: [u32],
) -> Bool {
  queued_are_open(ranks, queue)
    and too_low_are_queued(ranks, stride, queue)
    and are_open(ranks, lost)
    and shortcuts_touch(ranks, stride, lost)
}

// Before `end`, each rank above the limit has been forgotten.
pub spec fn is_swept<T: Count>(
  ranks: [Steps<T>],
  before: [Steps<T>],
  limit: Steps<T>,
  end: Int,
) -> Bool {
  every spot: Int {
    every k: Int {
      rank_at(ranks, k, spot)
        == if spot < end and rank_at(before, k, spot) > limit.at(k) {
          T.far.int()
        } else {
          rank_at(before, k, spot)
        }
    }
  }
}

pub spec fn is_on_edge<T: Count>(ranks: [Steps<T>], limit: Steps<T>, spot: Int) -> Bool {
  any lane: Int { rank_at(ranks, lane, spot) == limit.at(lane) }
}

// The queue has the squares before `end` that have a rank just at the limit.
pub spec fn has_edge<T: Count>(queue: Queue, ranks: [Steps<T>], limit: Steps<T>, end: Int) -> Bool {
  every spot: Int {
    queue.holds(spot) == (spot < end and is_on_edge(ranks, limit, spot))
  }
}
