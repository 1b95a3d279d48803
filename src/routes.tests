import ./model
import ./parse { parse }
import ./puzzle { Puzzle }

fn first_leg(puzzle: Puzzle) -> Routes {
  open = Bitboard.of(puzzle.grid)
  var routes = Routes(open), space = Flood(puzzle.grid)
  routes.trace(edit space, open, puzzle.route[0].cell, puzzle.route[1].cell)
  routes
}

fn expect_model_agrees(puzzle: Puzzle, edit rng: random.Rng) {
  (from, to) = (puzzle.route[0].cell, puzzle.route[1].cell)
  var ground = model.ground_left(puzzle, []) else panic("there are no walls to refuse")
  outward = model.distances(ground, from)
  homeward = model.distances(ground, to)
  length = outward.get(to) else return
  var open = Bitboard.of(puzzle.grid), routes = first_leg(puzzle)

  var expected = List.filled(open.words.size, u64(0)), found = List.filled(open.words.size, u64(0))
  for cell, steps in outward {
    square = open.locate(cell)
    if homeward.get(cell) == length - steps { expected[square.word] |= square.bits }
  }

  for wave in routes.waves { found[wave.word] |= wave.bits }
  expect found == expected and routes.layers.size == length + 2

  expect not routes.are_all_cut(open)
  for _ in 0..6 {
    cell = routes.random_cell(open, edit rng)
    expect outward.get(cell) is some(steps) and homeward.get(cell) == length - steps
    if not ground.has(cell) { continue }
    _ = ground.swap_remove(cell)
    open.flip(cell)
    expect routes.are_all_cut(open) == (model.distances(ground, from).get(to) != length)
  }
}

test "the routes, and what cuts them, agree with the model" (seed: u64) {
  var rng = random.new(seed)
  expect_model_agrees(model.random_puzzle(edit rng, 7, 7), edit rng)
}

test "they agree across bands too" {
  var rng = random.new(each(0..10))
  expect_model_agrees(model.random_puzzle(edit rng, 6, 140), edit rng)
}

test "a wall can cut every route without covering a whole layer" {
  puzzle = parse("map\nS....\n....L\n\nroute S L")
  var open = Bitboard.of(puzzle.grid), routes = first_leg(puzzle)
  open.flip(Cell { x: 2, y: 0 })
  expect not routes.are_all_cut(open)
  open.flip(Cell { x: 2, y: 1 })
  expect routes.are_all_cut(open)
}
