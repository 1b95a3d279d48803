// What a chain knows about the last layout that it kept: each square's distances, and each leg's
// shortest routes.
import ./atlas { Atlas, legs_per_atlas, rank_gives_the_length }
import ./grid { Cell, Spot, cell_of, each_neighbor, is_listed, spot_of }
import ./kit { Kit, Piece }
import ./puzzle { Puzzle, Wall }
import ./routes { Routes, Tracer }
import ./rules
import ./steps { Count }

pub type Survey<T: Count> {
  stride: Size,
  pub atlases: List<Atlas<T>>,
  pub readonly legs: List<Routes>,
  tracer: Tracer,
}

// Its atlases cover the whole route, and hold the distances for these walls.
pub spec fn Survey.shows(self, puzzle: Puzzle, walls: [Wall]) -> Bool {
  @legs.size == puzzle.route.size - 1 and every index in 0..@atlases.size {
    @atlases[index].follows(puzzle, index * legs_per_atlas) and @atlases[index].shows(puzzle, walls)
  }
}

pub spec fn Survey.has_distances_of(self, other: Survey<T>) -> Bool {
  @legs.size == other.legs.size
    and @atlases.size == other.atlases.size
    and every index in 0..@atlases.size { @atlases[index].has_distances_of(other.atlases[index]) }
}

// Surveys the bare map, which mustn't cut off a waypoint.
pub fn Survey.new(puzzle: Puzzle) -> Survey<T> {
  claim result.shows(puzzle, [])

  stops = puzzle.route.map(stop => stop.cell)
  leg_count = stops.size - 1
  var survey = Survey {
    stride: puzzle.grid.stride(),
    atlases: List.filled_by(leg_count.ceil_div(legs_per_atlas), index => {
      Atlas<T>.new(puzzle.grid, stops[index * legs_per_atlas..].first_items(legs_per_atlas + 1))
    }),
    legs: List.filled_by(leg_count, leg => Routes(puzzle.grid, stops[leg])),
    tracer: Tracer(puzzle.grid),
  }

  prove every spot: Int {
    puzzle.grid.has_open(spot) == rules.is_open_spot(puzzle, [], spot)
  }

  for index in 0..survey.atlases.size { survey.mend_routes(index, []) }

  survey
}

// Copies another survey of the same puzzle in place, since a new copy would leave its old memory
// idle.
pub fn Survey.copy_from(edit self, other: Survey<T>) {
  require @atlases.size == other.atlases.size, @legs.size == other.legs.size
  claim @has_distances_of(other)

  for index, edit atlas in @atlases { atlas.copy_from(other.atlases[index]) }
  for leg, edit routes in @legs { routes.copy_from(other.legs[leg]) }
}

// Follows a change that opened some squares and closed others, and cut off no waypoint.
pub fn Survey.update(edit self, opened: [Spot], closed: [Spot]) {
  proved require every atlas in @atlases { atlas.can_follow(opened, closed) }

  claim @legs.size == old @legs.size and @atlases.size == old @atlases.size
  claim every i in 0..@atlases.size {
    @atlases[i].is_mended_from((old @atlases)[i], opened, closed)
  }

  for index in 0..@atlases.size {
    invariant every i in 0..index {
      @atlases[i].is_mended_from((old @atlases)[i], opened, closed)
    }

    invariant every i in index..@atlases.size { @atlases[i].has_distances_of((old @atlases)[i]) }

    @atlases[index].update(opened, closed)
    @mend_routes(index, closed)
  }
}

simd fn Survey.mend_routes(edit self, index: Int, closed: [Spot]) {
  claim @has_distances_of(old self)

  edit atlas = @atlases[index]
  edit legs = @legs[index * legs_per_atlas..][..atlas.leg_count()]

  // A closed square has no distance, but if it was on a route, its layer followed a neighbor's.
  for spot in closed {
    was_on = atlas.legs_through(spot)
    if was_on == 0 { continue }
    each_neighbor(spot, @stride, next => {
      steps = atlas.steps_to(next)
      each_bit(was_on & atlas.legs_through(next), leg => mark(edit legs[leg], steps.lanes[leg], 1))
    })
  }

  var stale_legs: u8 = 0
  atlas.review(closed, (spot, changed, steps) => {
    stale_legs |= changed
    cell = cell_of(spot, @stride)
    each_bit(changed, leg => {
      legs[leg].flip(cell)
      mark(edit legs[leg], steps.lanes[leg], 0)
    })
  })

  each_bit(stale_legs, leg => legs[leg].mend(atlas.lengths.lanes[leg].int(), edit @tracer))
}

// Marks the layer that's `further` past a square's, unless there's no way to the square.
inline fn mark<T: Count>(edit routes: Routes, steps: T, further: Int) {
  if steps.int() < T.far.int() - 1 { routes.mark_stale(steps.int() + further) }
}

inline fn each_bit(mask: u8, visit: fn(Int)) {
  var rest = mask
  while rest != 0 {
    visit(rest.trailing_zeros())
    rest &= rest - 1
  }
}

// Reads the score off the distances, and panics if a waypoint is cut off.
pub fn Survey.score(self, puzzle: ProofOnly<Puzzle>, walls: ProofOnly<List<Wall>>) -> Int {
  proved require @shows(puzzle, walls),
    rules.is_well_formed(puzzle),
    rules.leave_waypoints_open(puzzle, walls)
  claim rules.has_score(puzzle, walls, result)

  var total = 0
  spec var lengths: List<Int> = []
  for leg in 0..@legs.size {
    invariant lengths.size == leg and lengths.sum() == total
    invariant every i in 0..leg {
      0 <= lengths[i] <= u32.max_value() and rules.is_leg_length(puzzle, walls, i, lengths[i])
    }

    (index, lane) = (leg / legs_per_atlas, leg % legs_per_atlas)
    length = @atlases[index].leg_length(lane)
    proof rank_gives_the_length(
      @atlases[index],
      puzzle,
      walls,
      index * legs_per_atlas,
      lane,
      length,
    )
    spec lengths = lengths + [length]
    total += length
  }

  total
}

pub inline fn Survey.is_open(self, spot: Int) -> Bool { @atlases[0].is_open(spot) }

// Returns true if placing the walls would cut every one of a leg's shortest routes.
pub fn Survey.would_cut(edit self, leg: Int, kit: Kit, pieces: [Piece]) -> Bool {
  claim @has_distances_of(old self)

  atlas = @atlases[leg / legs_per_atlas]
  lane = leg % legs_per_atlas
  edit routes = @legs[leg]
  var first = routes.length(), last = 0
  each_hit(atlas, lane, kit, pieces, (cell, spot) => {
    layer = atlas.steps_to(spot).lanes[lane].int()
    (first, last) = (min(first, layer), max(last, layer))
    routes.flip(cell)
  })

  if last == 0 { return false }
  are_all_cut = routes.are_all_cut(first, last, edit @tracer)
  each_hit(atlas, lane, kit, pieces, (cell, _) => routes.flip(cell))
  are_all_cut
}

// Visits each of the walls' squares that's on one of a leg's shortest routes.
inline fn each_hit<T: Count>(
  atlas: Atlas<T>,
  lane: Int,
  kit: Kit,
  pieces: [Piece],
  visit: fn(Cell, Spot),
) {
  for piece in pieces {
    for offset in kit.forms[piece.form].cells {
      cell = piece.corner().plus(offset)
      spot = spot_of(cell, kit.stride)
      if atlas.legs_through(spot) >> lane & 1 != 0 { visit(cell, spot) }
    }
  }
}
