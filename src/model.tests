// A slow model of the game that calls none of the program's code, and puzzles to try it on.
import random
import ./grid { Cell }
import ./parse { parse }
import ./puzzle { Puzzle, Wall }

pub fn wall_at(shape: Size, pose: Size, x: Int, y: Int) -> Wall {
  Wall { shape, pose, corner: Cell { x, y } }
}

// Returns the squares that are left to walk on, or none if the walls can't be built.
pub fn ground_left(puzzle: Puzzle, walls: [Wall]) -> Set<Cell>? {
  var ground = Set<Cell>(), stock = puzzle.stock.map(shape => shape.count)
  for y, row in puzzle.grid.rows {
    for x, is_open in row {
      if is_open { ground.add(Cell { x, y }) }
    }
  }

  for wall in walls {
    if stock[wall.shape] == 0 { return none }
    stock[wall.shape] -= 1
    for offset in puzzle.stock[wall.shape].poses[wall.pose] {
      cell = Cell { x: wall.corner.x + offset.x, y: wall.corner.y + offset.y }
      if not ground.has(cell) or puzzle.route.any(stop => stop.cell == cell) { return none }
      _ = ground.swap_remove(cell)
    }
  }

  ground
}

pub fn distances(ground: Set<Cell>, from: Cell) -> Map<Cell, Int> {
  var found = Map<Cell, Int>(), ring: List<Cell> = [from], steps = 0
  while not ring.is_empty() {
    var next = List<Cell>()
    for cell in ring {
      if found.has(cell) or not ground.has(cell) { continue }
      found[cell] = steps
      for (dx, dy) in [(1, 0), (-1, 0), (0, 1), (0, -1)] {
        next.push(Cell { x: cell.x + dx, y: cell.y + dy })
      }
    }

    ring = next
    steps += 1
  }

  found
}

// Returns none if the walls break any rule.
pub fn score(puzzle: Puzzle, walls: [Wall]) -> Int? {
  ground = try ground_left(puzzle, walls)
  var total = 0
  for next in 1..puzzle.route.size {
    found = distances(ground, puzzle.route[next - 1].cell)
    total += try found.get(puzzle.route[next].cell)
  }

  total
}

// The map needs room for three waypoints, and its rocks may cut them off.
pub fn random_puzzle(edit rng: random.Rng, width: Size, height: Size) -> Puzzle {
  rock_percent = rng.below(30)
  var squares = List.filled_by(
    width * height - 3,
    _ => u8(if rng.below(100) < rock_percent { '#' } else { '.' }),
  )
  squares.extend("S1L")
  rng.shuffle(edit squares)
  var text = "map\n{as_rows(squares, width)}"
  text.add("\nroute {["S 1 L", "S 1 1 L S", "S 1 L 1 S L S 1 L S"][rng.below(3)]}\n")
  for (name, drawing) in [
    ("dot", "#"),
    ("bar", "##"),
    ("hook", "###\n#.."),
    ("pair", "#.#"),
    ("block", "##\n##"),
    ("cup", "#.#\n###"),
  ] {
    text.add("\nwall {name} {rng.below(4)}\n{drawing}\n")
  }

  parse(text)
}

// Up to sixteen different waypoints, which take three atlases, among a few rocks.
pub fn crowded_puzzle(edit rng: random.Rng, width: Size, height: Size) -> Puzzle {
  rock_percent = rng.below(15)
  squares =
    List.filled_by(width * height, _ => u8(if rng.below(100) < rock_percent { '#' } else { '.' }))
  waypoints = rng.between(2, 16)
  with_odd_stock(edit rng, squares, width, waypoints)
}

// One corridor, three squares wide, with its first two waypoints at its ends.
pub fn winding_puzzle(edit rng: random.Rng, width: Size, bends: Size) -> Puzzle {
  var squares = List.filled_by(width * (4 * bends + 3), at => {
    (x, y) = (at % width, at / width)
    u8(if (y % 8 == 3 and x < width - 3) or (y % 8 == 7 and x >= 3) { '#' } else { '.' })
  })

  squares[0] = 'A'
  squares[squares.size - if bends % 2 == 0 { 1 } else { width }] = 'B'
  waypoints = rng.between(2, 3)
  with_odd_stock(edit rng, squares, width, waypoints)
}

// Scatters the waypoints that aren't on the map yet. The shapes are on both sides of the largest
// that a window holds, which is 6 by 6, and some have holes or loose squares.
fn with_odd_stock(edit rng: random.Rng, map: [u8], width: Size, waypoints: Size) -> Puzzle {
  require waypoints <= map.count(square => square is '.' | '#')

  var squares = copy map, route = "route"
  for mark in "ABCDEFGHIJKLMNOP".bytes[..waypoints] {
    route.add(" {Char(mark)}")
    while not squares.has(mark) {
      at = rng.below(squares.size)
      if squares[at] is '.' | '#' { squares[at] = mark }
    }
  }

  var text = "map\n{as_rows(squares, width)}\n{route}\n\nwall dot 12\n#\n"
  for index, drawing in [
    "##", "##\n#.", "###\n.#.", "####", "#####", "######", "#######", "#########", "###\n#.#\n###",
    "######\n#\n#\n#\n#\n#", "#......#",
  ] {
    text.add("\nwall fixed{index} {rng.below(4)}\n{drawing}\n")
  }

  for index in 0..3 {
    (columns, rows) = (rng.between(1, 8), rng.between(1, 4))
    var drawing = List.filled_by(columns * rows, _ => u8(if rng.chance(0.4) { '#' } else { '.' }))
    drawing[0] = '#'
    text.add("\nwall drawn{index} 2\n{as_rows(drawing, columns)}")
  }

  parse(text)
}

fn as_rows(squares: [u8], width: Size) -> Text {
  squares.chunks(width).map(row => "{row.utf8_lossy()}\n").join("")
}

// The wall may break any of the rules.
pub fn random_wall(edit rng: random.Rng, puzzle: Puzzle) -> Wall {
  shape = rng.below(puzzle.stock.size)
  pose = rng.below(puzzle.stock[shape].poses.size)
  wall_at(shape, pose, rng.between(-1, puzzle.grid.width), rng.between(-1, puzzle.grid.rows.size))
}

// Returns walls that obey the rules, unless the bare map doesn't.
pub fn random_walls(edit rng: random.Rng, puzzle: Puzzle) -> List<Wall> {
  var walls = List<Wall>()
  for _ in 0..20 {
    walls.push(random_wall(edit rng, puzzle))
    if score(puzzle, walls) is none { _ = walls.pop() }
  }

  walls
}

// Writes a maze file with a line for each wall, whose squares are shuffled.
pub fn as_list(edit rng: random.Rng, puzzle: Puzzle, walls: [Wall]) -> Text {
  var text = ""
  for wall in walls {
    shape = puzzle.stock[wall.shape]
    var squares = shape.poses[wall.pose].map(offset => {
      "{wall.corner.x + offset.x + 1},{wall.corner.y + offset.y + 1}"
    })

    rng.shuffle(edit squares)
    text.add("{shape.name} {squares.join(" ")}\n")
  }

  text
}

// Opens and closes a few squares, without cutting off a waypoint. Returns the two lists.
pub fn change_ground(
  puzzle: Puzzle,
  edit ground: Set<Cell>,
  edit rng: random.Rng,
) -> (List<Cell>, List<Cell>) {
  var opened = List<Cell>(), closed = List<Cell>()
  for _ in 0..rng.below(7) {
    cell = Cell { x: rng.below(puzzle.grid.width), y: rng.below(puzzle.grid.rows.size) }
    if not puzzle.grid.rows[cell.y][cell.x] or opened.has(cell) or closed.has(cell) { continue }
    if not ground.has(cell) {
      ground.add(cell)
      opened.push(cell)
      continue
    }

    _ = ground.swap_remove(cell)
    reached = distances(ground, puzzle.route[0].cell)
    if puzzle.route.all(stop => reached.has(stop.cell)) {
      closed.push(cell)
    } else {
      ground.add(cell)
    }
  }

  (opened, closed)
}
