// Squares that are waiting for a visit. It remembers those that have had one, until it needs the
// room.
import ./grid { Spot }

// `spots[head..tail]` are waiting.
pub type Queue {
  spots: List<Spot>,
  head: Size = 0,
  tail: Size = 0,
  pub readonly has_dropped_any: Bool = false,
}
  claim @head <= @tail <= @spots.size

pub spec fn Queue.holds(self, spot: Int) -> Bool {
  opaque

  any at in @head..@tail { @spots[at] == spot }
}

pub fn Queue.new() -> Queue { Queue { spots: List.filled(512, 0) } }

pub inline fn Queue.clear(edit self) {
  claim every spot: Int { not @holds(spot) }

  (@head, @tail, @has_dropped_any) = (0, 0, false)
}

pub inline fn Queue.drop_all(edit self) {
  claim every spot: Int { not @holds(spot) }

  (@head, @tail, @has_dropped_any) = (0, 0, true)
}

pub inline fn Queue.is_empty(self) -> Bool {
  claim if result {
    every spot: Int { not @holds(spot) }
  }

  @head == @tail
}

pub inline fn Queue.waiting(self) -> [Spot] {
  claim every spot: Int {
    @holds(spot) == any other in result { other == spot }
  }

  @spots[@head..@tail]
}

pub inline fn Queue.history(self) -> [Spot] { @spots[..@tail] }

pub inline fn Queue.push_if(edit self, spot: Int, is_wanted: Bool) {
  claim every other: Int {
    @holds(other) == ((old self).holds(other) or (is_wanted and other == spot))
  }

  if @tail == @spots.size { @spots.grow_by(@tail, 0) }
  @note_if(spot, is_wanted)
}

// Returns the next square to visit, and leaves room for four calls of `note_if`.
pub inline fn Queue.pop(edit self) -> Int {
  require not @is_empty()
  claim every other: Int {
    (old self).holds(other) == (@holds(other) or other == result)
  }

  if @tail > @spots.size - 4 {
    make_room(edit @spots, @head, @tail)
    (@head, @tail, @has_dropped_any) = (0, @tail - @head, true)
  }

  @head += 1
  @spots[@head - 1]
}

// The square is written either way, which is quicker than a branch that can't be predicted.
pub inline fn Queue.note_if(edit self, spot: Int, is_wanted: Bool) {
  claim every other: Int {
    @holds(other) == ((old self).holds(other) or (is_wanted and other == spot))
  }

  @spots[@tail] = u32(spot)
  @tail += Int(is_wanted)
}

fn make_room(edit spots: List<Spot>, head: Size, tail: Size) {
  require head <= tail <= spots.size
  claim spots.size >= tail - head + 4
  claim every at in head..tail { spots[at - head] == (old spots)[at] }
  claim every at in 0..tail - head { spots[at] == (old spots)[at + head] }

  spots.copy_items(head, 0, tail - head)
  spots.grow_to(2 * (tail - head) + 4, 0)
}
