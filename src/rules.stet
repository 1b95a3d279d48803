// The rules of the game, as the claims state them. None of this runs.
import ./grid { Cell, Grid }
import ./puzzle { Puzzle, Wall }

pub spec fn is_ground(grid: Grid, cell: Cell) -> Bool {
  0 <= cell.y < grid.rows.size
    and 0 <= cell.x < grid.rows[cell.y].size
    and grid.rows[cell.y][cell.x]
}

pub spec fn is_step(from: Cell, to: Cell) -> Bool {
  (from.x - to.x).abs() + (from.y - to.y).abs() == 1
}

pub spec fn is_walk(grid: Grid, cells: [Cell], from: Cell, to: Cell) -> Bool {
  cells.size > 0
    and cells[0] == from
    and cells[cells.size - 1] == to
    and every i in 0..cells.size { is_ground(grid, cells[i]) }
    and every i in 1..cells.size { is_step(cells[i - 1], cells[i]) }
}

pub spec fn is_shortest_walk(grid: Grid, cells: [Cell], from: Cell, to: Cell) -> Bool {
  is_walk(grid, cells, from, to) and every other: List<Cell> {
    if is_walk(grid, other, from, to) { other.size >= cells.size }
  }
}

pub spec fn is_stocked(puzzle: Puzzle, wall: Wall) -> Bool {
  wall.shape < puzzle.stock.size and wall.pose < puzzle.stock[wall.shape].poses.size
}

pub spec fn keeps_to_stock(puzzle: Puzzle, walls: [Wall]) -> Bool {
  every wall in walls { is_stocked(puzzle, wall) } and every index in 0..puzzle.stock.size {
    walls.count(wall => wall.shape == index) <= puzzle.stock[index].count
  }
}

pub spec fn covers(puzzle: Puzzle, wall: Wall, cell: Cell) -> Bool {
  is_stocked(puzzle, wall)
    and is_among(puzzle.stock[wall.shape].poses[wall.pose], wall.corner, cell)
}

pub spec fn is_among(offsets: [Cell], corner: Cell, cell: Cell) -> Bool {
  any offset in offsets {
    corner.x + offset.x == cell.x and corner.y + offset.y == cell.y
  }
}

pub spec fn is_left_open(puzzle: Puzzle, walls: [Wall], cell: Cell) -> Bool {
  is_ground(puzzle.grid, cell) and every wall in walls { not covers(puzzle, wall, cell) }
}

// No wall is off the map, on a rock or on an earlier wall.
pub spec fn stand_on_open_ground(puzzle: Puzzle, walls: [Wall]) -> Bool {
  every i in 0..walls.size {
    every cell: Cell {
      if covers(puzzle, walls[i], cell) { is_left_open(puzzle, walls[..i], cell) }
    }
  }
}

pub spec fn is_map_with_walls(grid: Grid, puzzle: Puzzle, walls: [Wall]) -> Bool {
  every cell: Cell { is_ground(grid, cell) == is_left_open(puzzle, walls, cell) }
}

pub spec fn leave_waypoints_open(puzzle: Puzzle, walls: [Wall]) -> Bool {
  every stop in puzzle.route { is_left_open(puzzle, walls, stop.cell) }
}

// The earlier walls have left one of its shape in stock, and room for it.
pub spec fn may_follow(puzzle: Puzzle, earlier: [Wall], wall: Wall) -> Bool {
  is_stocked(puzzle, wall)
    and earlier.count(other => other.shape == wall.shape) < puzzle.stock[wall.shape].count
    and (every stop in puzzle.route { not covers(puzzle, wall, stop.cell) })
    and every cell: Cell {
      if covers(puzzle, wall, cell) { is_left_open(puzzle, earlier, cell) }
    }
}

pub spec fn is_walk_among(
  puzzle: Puzzle,
  walls: [Wall],
  cells: [Cell],
  from: Cell,
  to: Cell,
) -> Bool {
  cells.size > 0
    and cells[0] == from
    and cells[cells.size - 1] == to
    and every i in 0..cells.size { is_left_open(puzzle, walls, cells[i]) }
    and every i in 1..cells.size { is_step(cells[i - 1], cells[i]) }
}

// The squares are a walk from waypoint number `leg` to the next.
pub spec fn is_way(puzzle: Puzzle, walls: [Wall], leg: Int, cells: [Cell]) -> Bool {
  0 <= leg < puzzle.route.size - 1
    and is_walk_among(puzzle, walls, cells, puzzle.route[leg].cell, puzzle.route[leg + 1].cell)
}

pub spec fn is_cut(puzzle: Puzzle, walls: [Wall], leg: Int) -> Bool {
  0 <= leg < puzzle.route.size - 1
    and every cells: List<Cell> { not is_way(puzzle, walls, leg, cells) }
}

pub spec fn is_legal(puzzle: Puzzle, walls: [Wall]) -> Bool {
  opaque

  keeps_to_stock(puzzle, walls)
    and stand_on_open_ground(puzzle, walls)
    and leave_waypoints_open(puzzle, walls)
    and every leg in 0..puzzle.route.size - 1 { not is_cut(puzzle, walls, leg) }
}

pub spec fn is_leg_length(puzzle: Puzzle, walls: [Wall], leg: Int, length: Int) -> Bool {
  opaque

  (any cells: List<Cell> {
    is_way(puzzle, walls, leg, cells) and cells.size - 1 == length
  })
    and every cells: List<Cell> {
      if is_way(puzzle, walls, leg, cells) { cells.size - 1 >= length }
    }
}

pub spec fn are_leg_lengths(puzzle: Puzzle, walls: [Wall], lengths: [Int]) -> Bool {
  lengths.size == max(puzzle.route.size - 1, 0)
    and every leg in 0..lengths.size { is_leg_length(puzzle, walls, leg, lengths[leg]) }
}

// There's a route through the waypoints in order, and the shortest is `score` steps long.
pub spec fn has_score(puzzle: Puzzle, walls: [Wall], score: Int) -> Bool {
  opaque

  any lengths: List<Int> {
    are_leg_lengths(puzzle, walls, lengths) and lengths.sum() == score
  }
}

// The search knows a square by its spot.
pub spec fn is_open_spot(puzzle: Puzzle, walls: [Wall], spot: Int) -> Bool {
  opaque

  any cell: Cell {
    is_left_open(puzzle, walls, cell) and puzzle.grid.spot_at(cell) == spot
  }
}

// What the search takes for granted.
pub spec fn is_well_formed(puzzle: Puzzle) -> Bool {
  (every row in puzzle.grid.rows { row.size == puzzle.grid.width })
    and (puzzle.grid.rows.size + 2) * (puzzle.grid.width + 1) <= u32.max_value()
    and (every stop in puzzle.route { is_ground(puzzle.grid, stop.cell) })
    and every shape in puzzle.stock { shape.count >= 0 }
}
