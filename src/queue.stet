// Squares that are waiting for a visit. It remembers those that have had one, until it needs the
// room.
import ./grid { Spot }

// `spots[head..tail]` are waiting.
pub type Queue {
  spots: List<Spot>,
  head: Size = 0,
  tail: Size = 0,
  pub readonly has_dropped_any: Bool = false,
}

pub fn Queue.new() -> Queue { Queue { spots: List.filled(512, 0) } }

pub inline fn Queue.clear(edit self) { (@head, @tail, @has_dropped_any) = (0, 0, false) }

pub inline fn Queue.drop_all(edit self) { (@head, @tail, @has_dropped_any) = (0, 0, true) }

pub inline fn Queue.is_empty(self) -> Bool { @head == @tail }

pub inline fn Queue.waiting(self) -> [Spot] { @spots[@head..@tail] }

pub inline fn Queue.history(self) -> [Spot] { @spots[..@tail] }

// The square is written either way, which is quicker than a branch that can't be predicted.
pub inline fn Queue.push_if(edit self, spot: Int, is_wanted: Bool) {
  if @tail == @spots.size { @spots.grow_by(@tail, 0) }
  @spots[@tail] = u32(spot)
  @tail += Int(is_wanted)
}

// Visits the squares in turn, until there are none or a visit returns false. A visit may add up to
// four more, by passing its last two arguments to `note_if`.
pub inline fn Queue.drain(edit self, visit: fn(Int, edit [Spot], edit Int) -> Bool) {
  loop {
    edit spots = @spots[..]
    var head = @head, tail = @tail, goes_on = true
    while goes_on and head < tail and tail <= spots.size - 4 {
      var count = 0
      goes_on = visit(spots[head], edit spots[tail..tail + 4], edit count)
      (head, tail) = (head + 1, tail + count)
    }

    (@head, @tail) = (head, tail)
    if head == tail or not goes_on { return }
    @make_room()
  }
}

pub inline fn note_if(edit found: [Spot], edit count: Int, spot: Int, is_wanted: Bool) {
  found[count] = u32.wrap(spot)
  count += Int(is_wanted)
}

fn Queue.make_room(edit self) {
  @spots.copy_items(@head, 0, @tail - @head)
  (@head, @tail, @has_dropped_any) = (0, @tail - @head, true)
  @spots.grow_to(2 * @tail + 4, 0)
}
