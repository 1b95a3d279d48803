// What a maze's fields mean. None of this runs.
part of maze

spec fn is_waypoint(puzzle: Puzzle, spot: Int) -> Bool {
  any stop in puzzle.route { puzzle.grid.spot_at(stop.cell) == spot }
}

// What a square is when no wall is on it.
spec fn bare(puzzle: Puzzle, spot: Int) -> u8 {
  opaque

  if not puzzle.grid.has_open(spot) {
    closed
  } else if is_waypoint(puzzle, spot) {
    waypoint
  } else {
    free
  }
}

// How many walls may be on a square.
spec fn room_at(puzzle: Puzzle, spot: Int) -> Int {
  if bare(puzzle, spot) == free { 1 } else { 0 }
}

spec fn square_at(ground: [u8], spot: Int) -> u8 { ground.get(spot) else closed }

// The ground has these two lists of walls on it, and there's room for them all.
spec fn has_walls(ground: [u8], kit: Kit, standing: [Piece], placed: [Piece]) -> Bool {
  every spot: Int {
    kit.depth(standing, spot) + kit.depth(placed, spot) <= room_at(kit.puzzle, spot)
      and square_at(ground, spot)
        == if kit.depth(standing, spot) + kit.depth(placed, spot) > 0 {
          closed
        } else {
          bare(kit.puzzle, spot)
        }
  }
}

spec fn used(pieces: [Piece], shape: Int) -> Int { pieces.count(piece => piece.shape == shape) }

// Each shape's spare walls and those in use add up to its stock.
spec fn are_spare(spare: [Int], puzzle: Puzzle, pieces: [Piece]) -> Bool {
  spare.size == puzzle.stock.size and every shape in 0..spare.size {
    spare[shape] >= 0 and spare[shape] + used(pieces, shape) == puzzle.stock[shape].count
  }
}

// The square was open before this trial.
pub spec fn Maze.had_open(self, spot: Int) -> Bool {
  bare(@kit.puzzle, spot) != closed and @kit.depth(@pieces, spot) == 0
}

pub spec fn Maze.has_open(self, spot: Int) -> Bool { square_at(@ground, spot) != closed }

// Whatever their trials, the two last kept the same walls.
pub spec fn Maze.is_trial_of(self, before: Maze) -> Bool {
  @kit == before.kit
    and is_permutation(@kept_walls(), before.kept_walls())
    and every spot: Int { @had_open(spot) == before.had_open(spot) }
}

pub spec fn Maze.fits(self, piece: Piece) -> Bool {
  @kit.has_made(piece) and every spot: Int {
    if @kit.covers(piece, spot) { square_at(@ground, spot) == free }
  }
}

pub spec fn Maze.is_at_rest(self) -> Bool { @lifted_count == 0 and @placed.size == 0 }

// The walls as of the last trial that was kept.
pub spec fn Maze.kept_walls(self) -> [Wall] { @pieces.map(piece => @kit.as_wall(piece)) }

// The walls that a maze has kept are in stock, and none is off the map or on a rock, a waypoint or
// another wall.
pub proof fn kept_walls_obey_the_rules(maze: Maze) {
  claim rules.keeps_to_stock(maze.kit.puzzle, maze.kept_walls())
  claim rules.stand_on_open_ground(maze.kit.puzzle, maze.kept_walls())
  claim rules.leave_waypoints_open(maze.kit.puzzle, maze.kept_walls())
  claim every spot: Int {
    maze.had_open(spot) == rules.is_open_spot(maze.kit.puzzle, maze.kept_walls(), spot)
  }

  (pieces, walls) = (maze.pieces, maze.kept_walls())
  prove every i in 0..pieces.size { maze.kit.is_wall_of(walls[i], pieces[i]) } by {
    piece_is_its_wall(maze.kit, pieces[i])
  }

  walls_are_apart(maze.kit, pieces, walls)
  walls_leave_open(maze.kit, pieces, walls)
  prove every stop in maze.kit.puzzle.route {
    is_ground(maze.kit.puzzle.grid, stop.cell)
      and bare(maze.kit.puzzle, maze.kit.puzzle.grid.spot_at(stop.cell)) == waypoint
  }
}

spec fn are_walls_of(kit: Kit, walls: [Wall], pieces: [Piece]) -> Bool {
  walls.size == pieces.size and every i in 0..pieces.size { kit.is_wall_of(walls[i], pieces[i]) }
}

proof fn walls_are_apart(kit: Kit, pieces: [Piece], walls: [Wall]) {
  require rules.is_well_formed(kit.puzzle), are_walls_of(kit, walls, pieces)
  require every spot: Int { kit.depth(pieces, spot) <= room_at(kit.puzzle, spot) }
  claim rules.stand_on_open_ground(kit.puzzle, walls)

  prove every i in 0..walls.size {
    every cell: Cell {
      if rules.covers(kit.puzzle, walls[i], cell) {
        rules.is_left_open(kit.puzzle, walls[..i], cell)
      }
    }
  } by {
    spot = kit.puzzle.grid.spot_at(cell)
    prove kit.depth(pieces[..i], spot) == 0 and kit.puzzle.grid.has_open(spot)
  }
}

proof fn walls_leave_open(kit: Kit, pieces: [Piece], walls: [Wall]) {
  require rules.is_well_formed(kit.puzzle), are_walls_of(kit, walls, pieces)
  claim every cell: Cell {
    rules.is_left_open(kit.puzzle, walls, cell)
      == (is_ground(kit.puzzle.grid, cell)
        and kit.depth(pieces, kit.puzzle.grid.spot_at(cell)) == 0)
  }
}
