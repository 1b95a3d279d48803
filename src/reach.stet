// Where a flood can get in a number of steps, and why two floods meet halfway. None of this runs.

pub spec data Point { x: Int, y: Int }

// A square is open if it's true.
pub spec data Land { rows: List<List<Bool>> }

pub spec fn Land.is_open(self, x: Int, y: Int) -> Bool {
  opaque

  claim if result { 0 <= x < 128 and 0 <= y < 128 }

  0 <= y < min(@rows.size, 128) and 0 <= x < min(@rows[y].size, 128) and @rows[y][x]
}

// Some walk of exactly so many steps ends on the square.
pub spec fn Land.reaches(self, from: Point, steps: Int, x: Int, y: Int) -> Bool {
  opaque

  decreases steps
  claim if result {
    @is_open(x, y)
      and @is_open(from.x, from.y)
      and steps >= 0
      and (from.x + from.y + steps + x + y) % 2 == 0
  }

  if steps < 0 or not @is_open(x, y) { return false }
  if steps == 0 { return x == from.x and y == from.y }
  @reaches(from, steps - 1, x - 1, y)
    or @reaches(from, steps - 1, x + 1, y)
    or @reaches(from, steps - 1, x, y - 1)
    or @reaches(from, steps - 1, x, y + 1)
}

// No walk between the two takes fewer steps.
pub spec fn Land.takes_at_least(self, from: Point, to: Point, steps: Int) -> Bool {
  every fewer in 0..steps { not @reaches(from, fewer, to.x, to.y) }
}

// It's the fewest steps between the two, or none if there's no way through.
pub spec fn Land.has_distance(self, from: Point, to: Point, distance: Int?) -> Bool {
  match distance {
    some(steps) => @reaches(from, steps, to.x, to.y) and @takes_at_least(from, to, steps)
    none => every steps: Int { not @reaches(from, steps, to.x, to.y) }
  }
}

pub spec fn Land.floods_meet(self, from: Point, out: Int, to: Point, back: Int) -> Bool {
  any x: Int {
    any y: Int { @reaches(from, out, x, y) and @reaches(to, back, x, y) }
  }
}

proof fn meeting_can_move(land: Land, from: Point, out: Int, to: Point, back: Int) {
  require out >= 0, back >= 0, land.floods_meet(from, out + 1, to, back)
  claim land.floods_meet(from, out, to, back + 1)
}

pub proof fn floods_meet_on_a_walk(land: Land, from: Point, out: Int, to: Point, back: Int) {
  require out >= 0, back >= 0
  decreases back
  claim land.floods_meet(from, out, to, back) == land.reaches(from, out + back, to.x, to.y)

  // Move the meeting a step at a time, until it's at the goal.
  if back > 0 {
    floods_meet_on_a_walk(land, from, out + 1, to, back - 1)
    if land.floods_meet(from, out + 1, to, back - 1) {
      meeting_can_move(land, from, out, to, back - 1)
    }

    if land.floods_meet(from, out, to, back) { meeting_can_move(land, to, back - 1, from, out) }
  }
}

proof fn walks_reverse(land: Land, from: Point, to: Point, steps: Int) {
  claim land.reaches(from, steps, to.x, to.y) == land.reaches(to, steps, from.x, from.y)

  if steps >= 0 { floods_meet_on_a_walk(land, to, 0, from, steps) }
}

// Two more steps reach nothing new.
pub spec fn Land.has_stalled(self, from: Point, steps: Int) -> Bool {
  every x: Int {
    every y: Int {
      if @reaches(from, steps + 2, x, y) { @reaches(from, steps, x, y) }
    }
  }
}

proof fn stays_stalled(land: Land, from: Point, steps: Int, later: Int) {
  require 0 <= steps <= later, land.has_stalled(from, steps)
  decreases later
  claim land.has_stalled(from, later)

  if later > steps { stays_stalled(land, from, steps, later - 1) }
}

proof fn never_arrives(land: Land, from: Point, to: Point, steps: Int, later: Int) {
  require steps >= 0, land.has_stalled(from, steps), land.takes_at_least(from, to, steps + 2)
  decreases max(later, 0)
  claim not land.reaches(from, later, to.x, to.y)

  if later >= steps + 2 {
    stays_stalled(land, from, steps, later - 2)
    never_arrives(land, from, to, steps, later - 2)
  }
}

pub proof fn a_stall_means_no_way(land: Land, from: Point, out: Int, to: Point, back: Int) {
  require out >= 0, back >= 0, land.takes_at_least(from, to, out + back + 2)
  require land.has_stalled(from, out) or land.has_stalled(to, back)
  claim land.has_distance(from, to, none)

  prove every steps: Int { not land.reaches(from, steps, to.x, to.y) } by {
    // If it's the goal's flood that stalled, look at each walk backward.
    if land.has_stalled(from, out) {
      never_arrives(land, from, to, out, steps)
    } else {
      prove every fewer in 0..back + 2 { not land.reaches(to, fewer, from.x, from.y) } by {
        walks_reverse(land, from, to, fewer)
      }

      never_arrives(land, to, from, back, steps)
    }
  }
}
