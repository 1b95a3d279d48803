// Why an atlas's ranks give the length of a leg. None of this runs.
part of atlas

// The ranks are settled, the walls leave just their squares open, and `from` is the lane's
// waypoint.
spec fn are_ranks_from<T: Count>(
  ranks: [Steps<T>],
  lane: Int,
  puzzle: Puzzle,
  walls: [Wall],
  from: Cell,
) -> Bool {
  rules.is_well_formed(puzzle)
    and is_left_open(puzzle, walls, from)
    and is_settled(ranks, puzzle.grid.width + 1)
    and (every spot: Int {
      (rank_at(ranks, lane, spot) > 0) == rules.is_open_spot(puzzle, walls, spot)
    })
    and every spot: Int {
      (rank_at(ranks, lane, spot) == 1) == (spot == puzzle.grid.spot_at(from))
    }
}

proof fn no_walk_beats_a_rank<T: Count>(
  ranks: [Steps<T>],
  lane: Int,
  puzzle: Puzzle,
  walls: [Wall],
  cells: [Cell],
  from: Cell,
  to: Cell,
  steps: Int,
) {
  require 0 <= lane < lane_count, are_ranks_from(ranks, lane, puzzle, walls, from)
  require is_walk_among(puzzle, walls, cells, from, to), 0 <= steps < cells.size
  claim 0 < rank_at(ranks, lane, puzzle.grid.spot_at(cells[steps])) <= steps + 1

  if steps > 0 {
    no_walk_beats_a_rank(ranks, lane, puzzle, walls, cells, from, to, steps - 1)
    spots_match_cells(puzzle.grid, cells[steps - 1], cells[steps])
  }
}

spec fn has_walk_of(puzzle: Puzzle, walls: [Wall], from: Cell, to: Cell, size: Int) -> Bool {
  any cells: List<Cell> {
    is_walk_among(puzzle, walls, cells, from, to) and cells.size == size
  }
}

proof fn walk_is_found(puzzle: Puzzle, walls: [Wall], cells: [Cell], from: Cell, to: Cell) {
  require is_walk_among(puzzle, walls, cells, from, to), cells.size <= u32.max_value()
  claim has_walk_of(puzzle, walls, from, to, cells.size)
}

proof fn some_walk_meets_a_rank<T: Count>(
  ranks: [Steps<T>],
  lane: Int,
  puzzle: Puzzle,
  walls: [Wall],
  from: Cell,
  to: Cell,
  rank: Int,
) {
  require 0 <= lane < lane_count, are_ranks_from(ranks, lane, puzzle, walls, from)
  require is_left_open(puzzle, walls, to),
    rank == rank_at(ranks, lane, puzzle.grid.spot_at(to)),
    0 < rank < T.far.int()
  decreases rank
  claim has_walk_of(puzzle, walls, from, to, rank)

  grid = puzzle.grid
  if rank == 1 {
    walk_is_found(puzzle, walls, [to], from, to)
  } else {
    prove every last: Cell {
      if is_left_open(puzzle, walls, last)
          and is_beside(grid.spot_at(last), grid.spot_at(to), grid.width + 1)
          and rank_at(ranks, lane, grid.spot_at(last)) == rank - 1 {
        has_walk_of(puzzle, walls, from, to, rank)
      }
    } by {
      some_walk_meets_a_rank(ranks, lane, puzzle, walls, from, last, rank - 1)
      walk_goes_on(puzzle, walls, from, last, to, rank - 1)
    }
  }
}

proof fn walk_goes_on(puzzle: Puzzle, walls: [Wall], from: Cell, last: Cell, to: Cell, size: Int) {
  require has_walk_of(puzzle, walls, from, last, size), size < u32.max_value()
  require is_left_open(puzzle, walls, to), rules.is_step(last, to)
  claim has_walk_of(puzzle, walls, from, to, size + 1)

  prove every cells: List<Cell> {
    if is_walk_among(puzzle, walls, cells, from, last) and cells.size == size {
      has_walk_of(puzzle, walls, from, to, size + 1)
    }
  } by {
    walk_is_found(puzzle, walls, cells + [to], from, to)
  }
}

pub proof fn rank_gives_the_length<T: Count>(
  atlas: Atlas<T>,
  puzzle: Puzzle,
  walls: [Wall],
  first: Int,
  lane: Int,
  length: Int,
) {
  require atlas.follows(puzzle, first), atlas.shows(puzzle, walls), atlas.has_length(lane, length)
  require rules.is_well_formed(puzzle), rules.leave_waypoints_open(puzzle, walls)
  claim rules.is_leg_length(puzzle, walls, first + lane, length)

  (from, to) = (puzzle.route[first + lane].cell, puzzle.route[first + lane + 1].cell)
  some_walk_meets_a_rank(atlas.ranks, lane, puzzle, walls, from, to, length + 1)
  prove every cells: List<Cell> {
    if is_walk_among(puzzle, walls, cells, from, to) { cells.size - 1 >= length }
  } by {
    no_walk_beats_a_rank(atlas.ranks, lane, puzzle, walls, cells, from, to, cells.size - 1)
  }
}
