// The layout that a search is working on, which is quick to change and to measure.
import ./bitboard { Bitboard }
import ./flood { Flood }
import ./packed { Packed }
import ./puzzle { Puzzle, Wall }
import ./referee { Layout }

// Its walls are always in stock and on free ground, but they may cut off a waypoint.
pub type Maze {
  pub readonly walls: List<Wall>,
  pub readonly spare: List<Int>,  // For each shape, how many are still in stock.
  pub readonly open: Bitboard,
  buildable: Bitboard,  // The open squares of the bare map, apart from the waypoints.
  packed: Packed?,      // The same squares as `open`, if the map is small enough.
  flood: Flood,
}

pub fn Maze.new(puzzle: Puzzle) -> Maze {
  open = Bitboard.of(puzzle.grid)
  var buildable = open
  for stop in puzzle.route {
    if buildable.has(stop.cell) { buildable.flip(stop.cell) }
  }

  spare = puzzle.stock.map(shape => shape.count)
  Maze {
    walls: [],
    spare,
    open,
    buildable,
    packed: Packed.of(puzzle.grid),
    flood: Flood(puzzle.grid),
  }
}

// Returns false if the wall is out of stock or doesn't fit.
pub fn Maze.add(edit self, puzzle: Puzzle, wall: Wall) -> Bool {
  if @spare[wall.shape] == 0 or not @has_room_for(puzzle, wall) { return false }
  @spare[wall.shape] -= 1
  @walls.push(wall)
  @flip(puzzle, wall)
  true
}

// Puts a wall back in stock. The last wall takes its place in the list.
pub fn Maze.remove(edit self, puzzle: Puzzle, index: Int) -> Wall {
  wall = @walls.swap_remove(index)
  @spare[wall.shape] += 1
  @flip(puzzle, wall)
  wall
}

// Adds a wall that's known to fit.
pub fn Maze.restore(edit self, puzzle: Puzzle, wall: Wall) {
  if not @add(puzzle, wall) { panic("a wall no longer fits where it stood") }
}

// Returns none if a waypoint is cut off.
pub fn Maze.score(edit self, puzzle: Puzzle) -> Int? {
  var total = 0
  for next in 1..puzzle.route.size {
    (from, to) = (puzzle.route[next - 1].cell, puzzle.route[next].cell)
    distance = if @packed is some(packed) {
      packed.distance(from, to)
    } else {
      @flood.distance(@open, from, to)
    }

    total += try distance
  }

  total
}

fn Maze.has_room_for(self, puzzle: Puzzle, wall: Wall) -> Bool {
  puzzle.pose_of(wall).all(offset => {
    cell = wall.corner.plus(offset)
    is_on_map = 0 <= cell.x < puzzle.grid.width and 0 <= cell.y < puzzle.grid.height()
    is_on_map and @open.has(cell) and @buildable.has(cell)
  })
}

fn Maze.flip(edit self, puzzle: Puzzle, wall: Wall) {
  for offset in puzzle.pose_of(wall) {
    cell = wall.corner.plus(offset)
    @open.flip(cell)
    if edit @packed is some(packed) { packed.flip(cell) }
  }
}

// Returns how much the score would fall without each wall, if all the others stayed.
pub fn contributions(puzzle: Puzzle, layout: Layout) -> List<Int> {
  var maze = Maze.of(puzzle, layout)
  layout.walls.map(wall => layout.score - maze.score_without(puzzle, wall))
}

// Drops walls one at a time while the score stays the same, and returns the rest. One pass is
// enough, since dropping a wall never makes another matter less.
pub fn needed_walls(puzzle: Puzzle, layout: Layout) -> List<Wall> {
  var maze = Maze.of(puzzle, layout)
  for index, wall in reverse layout.walls {
    if maze.score_without(puzzle, wall) == layout.score { _ = maze.remove(puzzle, index) }
  }

  maze.walls
}

fn Maze.of(puzzle: Puzzle, layout: Layout) -> Maze {
  var maze = Maze(puzzle)
  for wall in layout.walls { maze.restore(puzzle, wall) }
  maze
}

fn Maze.score_without(edit self, puzzle: Puzzle, wall: Wall) -> Int {
  @flip(puzzle, wall)
  score = @score(puzzle) else panic("taking a wall away cut off a waypoint")
  @flip(puzzle, wall)
  score
}
