// A slow model of the game that calls none of the program's code, and puzzles to try it on.
import random
import ./grid { Cell }
import ./parse { parse }
import ./puzzle { Puzzle, Wall }

pub fn wall_at(shape: Size, pose: Size, x: Int, y: Int) -> Wall {
  Wall { shape, pose, corner: Cell { x, y } }
}

// Returns the squares that are left to walk on, or none if the walls can't be built.
pub fn ground_left(puzzle: Puzzle, walls: [Wall]) -> Set<Cell>? {
  var ground = Set<Cell>(), stock = puzzle.stock.map(shape => shape.count)
  for y, row in puzzle.grid.rows {
    for x, is_open in row {
      if is_open { ground.add(Cell { x, y }) }
    }
  }

  for wall in walls {
    if stock[wall.shape] == 0 { return none }
    stock[wall.shape] -= 1
    for offset in puzzle.stock[wall.shape].poses[wall.pose] {
      cell = Cell { x: wall.corner.x + offset.x, y: wall.corner.y + offset.y }
      if not ground.has(cell) or puzzle.route.any(stop => stop.cell == cell) { return none }
      _ = ground.swap_remove(cell)
    }
  }

  ground
}

pub fn distances(ground: Set<Cell>, from: Cell) -> Map<Cell, Int> {
  var found = Map<Cell, Int>(), ring: List<Cell> = [from], steps = 0
  while not ring.is_empty() {
    var next = List<Cell>()
    for cell in ring {
      if found.has(cell) or not ground.has(cell) { continue }
      found[cell] = steps
      for (dx, dy) in [(1, 0), (-1, 0), (0, 1), (0, -1)] {
        next.push(Cell { x: cell.x + dx, y: cell.y + dy })
      }
    }

    ring = next
    steps += 1
  }

  found
}

// Returns none if the walls break any rule.
pub fn score(puzzle: Puzzle, walls: [Wall]) -> Int? {
  ground = try ground_left(puzzle, walls)
  var total = 0
  for next in 1..puzzle.route.size {
    found = distances(ground, puzzle.route[next - 1].cell)
    total += try found.get(puzzle.route[next].cell)
  }

  total
}

// The map needs room for three waypoints, and its rocks may cut them off.
pub fn random_puzzle(edit rng: random.Rng, width: Size, height: Size) -> Puzzle {
  rock_percent = rng.below(30)
  var squares = List.filled_by(
    width * height - 3,
    _ => u8(if rng.below(100) < rock_percent { '#' } else { '.' }),
  )
  squares.extend("S1L")
  rng.shuffle(edit squares)
  var text = "map\n"
  for row in squares.chunks(width) { text.add("{row.utf8_lossy()}\n") }
  text.add("\nroute {["S 1 L", "S 1 1 L S", "S 1 L 1 S L S 1 L S"][rng.below(3)]}\n")
  for (name, drawing) in [
    ("dot", "#"),
    ("bar", "##"),
    ("hook", "###\n#.."),
    ("pair", "#.#"),
    ("block", "##\n##"),
    ("cup", "#.#\n###"),
  ] {
    text.add("\nwall {name} {rng.below(4)}\n{drawing}\n")
  }

  parse(text)
}

// The wall may break any of the rules.
pub fn random_wall(edit rng: random.Rng, puzzle: Puzzle) -> Wall {
  shape = rng.below(puzzle.stock.size)
  pose = rng.below(puzzle.stock[shape].poses.size)
  wall_at(shape, pose, rng.between(-1, puzzle.grid.width), rng.between(-1, puzzle.grid.rows.size))
}

// Returns walls that obey the rules, unless the bare map doesn't.
pub fn random_walls(edit rng: random.Rng, puzzle: Puzzle) -> List<Wall> {
  var walls = List<Wall>()
  for _ in 0..20 {
    walls.push(random_wall(edit rng, puzzle))
    if score(puzzle, walls) is none { _ = walls.pop() }
  }

  walls
}

// Opens and closes a few squares, without cutting off a waypoint. Returns the two lists.
pub fn change_ground(
  puzzle: Puzzle,
  edit ground: Set<Cell>,
  edit rng: random.Rng,
) -> (List<Cell>, List<Cell>) {
  var opened = List<Cell>(), closed = List<Cell>()
  for _ in 0..rng.below(7) {
    cell = Cell { x: rng.below(puzzle.grid.width), y: rng.below(puzzle.grid.rows.size) }
    if not puzzle.grid.rows[cell.y][cell.x] or opened.has(cell) or closed.has(cell) { continue }
    if not ground.has(cell) {
      ground.add(cell)
      opened.push(cell)
      continue
    }

    _ = ground.swap_remove(cell)
    reached = distances(ground, puzzle.route[0].cell)
    if puzzle.route.all(stop => reached.has(stop.cell)) {
      closed.push(cell)
    } else {
      ground.add(cell)
    }
  }

  (opened, closed)
}
