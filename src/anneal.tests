import ./cap { no_cap }
import ./model
import ./parse { parse }
import ./plain
import ./puzzle { Wall }
import ./referee { judge }

fn expect_plain_agrees(
  puzzle: Puzzle,
  rng: random.Rng,
  temperature: F64,
  trials: Size,
  start: [Wall] = [],
  cap: Cap = no_cap,
) {
  if model.score(puzzle, []) is none { return }
  var chain = Chain<u16>.new(puzzle, cap, rng), slow = plain.Chain(puzzle, rng, start, cap.walls)
  if not start.is_empty() { chain.start_from(judge(puzzle, start)) }
  for _ in 0..trials {
    chain.run_trial(temperature)
    slow.run_trial(temperature)
    expect chain.draft.maze.walls() == slow.walls and chain.draft.score == slow.score
  }
}

// What any trial keeps true

test "after every trial the layout is legal, its score is exact and the best hasn't fallen" (
  seed: u64,
  is_hot: Bool,
  style: Style,
) {
  var rng = random.new(seed)
  puzzle = model.random_puzzle(edit rng, 6, 5)
  var highest = model.score(puzzle, []) else return
  var chain = Chain<u16>.new(puzzle, no_cap, rng, style)
  for _ in 0..40 {
    chain.run_trial(if is_hot { 10.0 } else { 0.5 })
    highest = max(highest, chain.draft.score)
    expect model.score(puzzle, chain.draft.maze.walls()) == chain.draft.score
    expect chain.best.score == highest
  }

  expect model.score(puzzle, chain.best.walls) == highest
}

test "a chain's scores are exact on a map that's too wide to pack" {
  dots = ".".repeat(128)
  puzzle = parse("map\nS{dots}L\n.{dots}.\n.{dots}.\n\nroute S L\n\nwall bar 9\n##")
  var chain = Chain<u16>.new(puzzle, no_cap, random.new(1))
  for _ in 0..200 {
    chain.run_trial(0.5)
    expect model.score(puzzle, chain.draft.maze.walls()) == chain.draft.score
  }

  expect chain.best.score > 129
}

test "a loss that's ruled out beforehand would never have been kept" (
  bits: u64,
  scale: u8,
  heat: u16,
) {
  chance = F64(bits >> 11 >> (scale % 54)) / F64(1 << 53)
  temperature = F64(heat) / 64.0
  loss = greatest_loss(chance, temperature, 1 << 30) + 1
  expect loss > 1 << 30 or not (chance < (F64(-loss) / temperature).exp())
}

test "a chain that adopts another's layout carries on just as a copy of it would" (seed: u64) {
  var rng = random.new(seed)
  puzzle = model.random_puzzle(edit rng, 7, 6)
  if model.score(puzzle, []) is none { return }
  var leader = Chain<u16>.new(puzzle, no_cap, rng), follower = leader.fork(random.new(rng.next()))
  leader.run_trials(30, 0.5)
  follower.run_trials(30, 0.5)
  var twin = leader.fork(follower.rng)
  follower.adopt(leader)
  for _ in 0..30 {
    follower.run_trials(1, 0.5)
    twin.run_trials(1, 0.5)
    expect follower.draft.maze.walls() == twin.draft.maze.walls() and follower.best == twin.best
  }
}

// Where walls are aimed

test "aiming favors the few squares that every shortest route crosses" {
  puzzle = parse(
    "map\nS...#....\n....#....\n.........\n....#....\n....#...L\n\nroute S L\n\nwall dot 1\n#"
  )
  var chain = Chain<u16>.new(puzzle, no_cap, random.new(1)), in_the_gap = 0
  for _ in 0..1000 {
    if not chain.place_across_routes(0) { continue }
    Cell { x, y } = chain.draft.maze.placed[0].corner()
    chain.draft.undo()
    if y == 2 and 3 <= x <= 5 { in_the_gap += 1 }
  }

  // They're 3 of the 39 free squares.
  expect in_the_gap > 500
}

test "a careful chain moves a wall to where it still closes a gap" {
  rows = "S...#....\n....#....\n.........\n....#....\n....#...L"
  puzzle = parse("map\n{rows}\n\nroute S L\n\nwall dot 1\n#")
  style = each(Style.all)
  var chain = Chain<u16>.new(puzzle, no_cap, random.new(1), style), in_the_gap = 0
  plug = chain.draft.maze.kit.piece_of(model.wall_at(0, 0, 4, 2)) else panic("it's off the map")
  for _ in 0..1000 {
    if chain.place_near(0, plug, 1) and chain.draft.maze.placed[0].y == 2 { in_the_gap += 1 }
    chain.draft.undo()
  }

  // Of the six free squares around the gap, two close it.
  expect if style is :careful { in_the_gap > 950 } else { in_the_gap < 400 }
}

// The cap

test "a chain reaches its cap, never passes it, and still tries every shape" {
  puzzle =
    parse("map\nS.....\n......\n......\n.....L\n\nroute S L\n\nwall dot 3\n#\n\nwall bar 3\n##")
  cap = each(0..4)
  var chain = Chain<u16>.new(puzzle, Cap { walls: cap }, random.new(1), each(Style.all))
  var most = 0, shapes_at_cap = Set<Size>()
  for _ in 0..500 {
    chain.run_trial(10.0)
    walls = chain.draft.maze.walls()
    most = max(most, walls.size)
    if walls.size == cap { shapes_at_cap.extend(walls.map(wall => wall.shape)) }
  }

  expect most == cap and shapes_at_cap.size == if cap == 0 { 0 } else { 2 }
}

test "a cap of the whole stock changes none of a chain's choices" (seed: u64, style: Style) {
  puzzle = parse("map\nS....\n.....\n....L\n\nroute S L\n\nwall dot 1\n#\n\nwall bar 1\n##")
  var capped = Chain<u16>.new(puzzle, Cap { walls: 2 }, random.new(seed), style)
  var free = Chain<u16>.new(puzzle, no_cap, random.new(seed), style)
  for _ in 0..100 {
    capped.run_trial(2.0)
    free.run_trial(2.0)
    expect capped.draft.maze.walls() == free.draft.maze.walls()
  }
}

// Against the plain chain

test "a chain makes the same choices as the plain chain" (seed: u64, is_hot: Bool) {
  var rng = random.new(seed)
  (width, height) = (rng.between(2, 8), rng.between(2, 6))
  puzzle = model.random_puzzle(edit rng, width, height)
  expect_plain_agrees(puzzle, rng, if is_hot { 4.0 } else { 0.5 }, 40)
}

test "a chain chooses as the plain chain does on long and tall maps" {
  (width, height) = each((5, 70), (70, 5), (131, 4))
  var rng = random.new(each(0..3))
  puzzle = model.random_puzzle(edit rng, width, height)
  expect_plain_agrees(puzzle, rng, 1.0, 60)
}

test "a chain chooses as the plain chain does with many waypoints, large shapes and long legs" {
  var rng = random.new(each(0..3))
  puzzle = if each(true, false) {
    model.crowded_puzzle(edit rng, 13, 11)
  } else {
    model.winding_puzzle(edit rng, 40, 7)
  }

  expect model.score(puzzle, []) is not none
  expect_plain_agrees(puzzle, rng, 2.0, 120)
}

test "a chain that starts from a layout makes the same choices as the plain chain" (seed: u64) {
  var rng = random.new(seed)
  puzzle = model.random_puzzle(edit rng, 7, 6)
  walls = model.random_walls(edit rng, puzzle)
  expect_plain_agrees(puzzle, rng, 1.0, 15, walls)
}

test "from a layout, a chain chooses as the plain chain does on crowded and unpacked maps" {
  (width, height) = each((13, 11), (131, 6))
  var rng = random.new(each(0..3))
  puzzle = model.crowded_puzzle(edit rng, width, height)
  walls = model.random_walls(edit rng, puzzle)
  expect not walls.is_empty()
  expect_plain_agrees(puzzle, rng, 2.0, 30, walls)
}

test "a chain chooses as the plain chain does under a cap, which its first walls count toward" (
  seed: u64,
) {
  var rng = random.new(seed)
  puzzle = model.random_puzzle(edit rng, 7, 6)
  cap = rng.below(4)
  walls = model.random_walls(edit rng, puzzle)
  expect_plain_agrees(puzzle, rng, 2.0, 30, walls.first_items(rng.between(0, cap)), Cap {
    walls: cap,
  })
}
