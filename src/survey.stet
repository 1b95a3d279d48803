// What a chain knows about the last layout that it kept: each square's distances, and each leg's
// shortest routes.
import ./atlas { Atlas, legs_per_atlas }
import ./grid { Cell, Spot, cell_of, each_neighbor, spot_of }
import ./kit { Kit, Piece }
import ./puzzle { Puzzle }
import ./routes { Routes, Tracer }
import ./steps { Count }

pub type Survey<T: Count> {
  stride: Size,
  pub atlases: List<Atlas<T>>,
  pub readonly legs: List<Routes>,
  tracer: Tracer,
}

// Surveys the bare map, which mustn't cut off a waypoint.
pub fn Survey.new(puzzle: Puzzle) -> Survey<T> {
  stops = puzzle.route.map(stop => stop.cell)
  leg_count = stops.size - 1
  var survey = Survey {
    stride: puzzle.grid.stride(),
    atlases: List.filled_by(leg_count.ceil_div(legs_per_atlas), index => {
      Atlas<T>.new(puzzle.grid, stops[index * legs_per_atlas..].first_items(legs_per_atlas + 1))
    }),
    legs: List.filled_by(leg_count, leg => Routes(puzzle.grid, stops[leg])),
    tracer: Tracer(puzzle.grid),
  }

  for index in 0..survey.atlases.size { survey.mend_routes(index, []) }
  survey
}

// Copies another survey of the same puzzle in place, since a new copy would leave its old memory
// idle.
pub fn Survey.copy_from(edit self, other: Survey<T>) {
  for index, edit atlas in @atlases { atlas.copy_from(other.atlases[index]) }
  for leg, edit routes in @legs { routes.copy_from(other.legs[leg]) }
}

// Follows a change that opened some squares and closed others, and cut off no waypoint.
pub fn Survey.update(edit self, opened: [Spot], closed: [Spot]) {
  for index in 0..@atlases.size {
    @atlases[index].update(opened, closed)
    @mend_routes(index, closed)
  }
}

simd fn Survey.mend_routes(edit self, index: Int, closed: [Spot]) {
  edit atlas = @atlases[index]
  edit legs = @legs[index * legs_per_atlas..][..atlas.leg_count()]

  // A closed square has no distance, but if it was on a route, its layer followed a neighbor's.
  for spot in closed {
    was_on = atlas.legs_through(spot)
    if was_on == 0 { continue }
    each_neighbor(spot, @stride, next => {
      steps = atlas.steps_to(next)
      each_bit(was_on & atlas.legs_through(next), leg => mark(edit legs[leg], steps.lanes[leg], 1))
    })
  }

  var stale_legs: u8 = 0
  atlas.review(closed, (spot, changed, steps) => {
    stale_legs |= changed
    cell = cell_of(spot, @stride)
    each_bit(changed, leg => {
      legs[leg].flip(cell)
      mark(edit legs[leg], steps.lanes[leg], 0)
    })
  })

  each_bit(stale_legs, leg => legs[leg].mend(atlas.lengths.lanes[leg].int(), edit @tracer))
}

// Marks the layer that's `further` past a square's, unless there's no way to the square.
inline fn mark<T: Count>(edit routes: Routes, steps: T, further: Int) {
  if steps.int() < T.far.int() - 1 { routes.mark_stale(steps.int() + further) }
}

inline fn each_bit(mask: u8, visit: fn(Int)) {
  var rest = mask
  while rest != 0 {
    visit(rest.trailing_zeros())
    rest &= rest - 1
  }
}

pub fn Survey.score(self) -> Int {
  var total = 0
  for leg in 0..@legs.size {
    total += @atlases[leg / legs_per_atlas].leg_length(leg % legs_per_atlas)
  }

  total
}

pub inline fn Survey.is_open(self, spot: Int) -> Bool { @atlases[0].is_open(spot) }

// Returns true if placing the walls would cut every one of a leg's shortest routes.
pub fn Survey.would_cut(edit self, leg: Int, kit: Kit, pieces: [Piece]) -> Bool {
  atlas = @atlases[leg / legs_per_atlas]
  lane = leg % legs_per_atlas
  edit routes = @legs[leg]
  var first = routes.length(), last = 0
  each_hit(atlas, lane, kit, pieces, (cell, spot) => {
    layer = atlas.steps_to(spot).lanes[lane].int()
    (first, last) = (min(first, layer), max(last, layer))
    routes.flip(cell)
  })

  if last == 0 { return false }
  are_all_cut = routes.are_all_cut(first, last, edit @tracer)
  each_hit(atlas, lane, kit, pieces, (cell, _) => routes.flip(cell))
  are_all_cut
}

// Visits each of the walls' squares that's on one of a leg's shortest routes.
inline fn each_hit<T: Count>(
  atlas: Atlas<T>,
  lane: Int,
  kit: Kit,
  pieces: [Piece],
  visit: fn(Cell, Spot),
) {
  for piece in pieces {
    for offset in kit.forms[piece.form].cells {
      cell = piece.corner().plus(offset)
      spot = spot_of(cell, kit.stride)
      if atlas.legs_through(spot) >> lane & 1 != 0 { visit(cell, spot) }
    }
  }
}
