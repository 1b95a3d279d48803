import random
import ./model
import ./puzzle { Puzzle }

fn expect_model_agrees(puzzle: Puzzle) {
  from = puzzle.route[0].cell
  ground = model.ground_left(puzzle, []) else panic("there are no walls to refuse")
  outward = model.distances(ground, from)
  open = Bitboard.of(puzzle.grid)
  var space = Flood(puzzle.grid)
  for stop in puzzle.route {
    expect space.distance(open, from, stop.cell) == outward.get(stop.cell)
  }
}

test "the banded flood agrees with the model on small maps" (seed: u64) {
  var rng = random.new(seed)
  (width, height) = (rng.between(1, 9), rng.between(3, 9))
  expect_model_agrees(model.random_puzzle(edit rng, width, height))
}

test "the banded flood agrees with the model at the edges of words and bands" {
  (width, height) = each((130, 1), (1, 130), (5, 62), (5, 63), (5, 64), (6, 200), (66, 66))
  var rng = random.new(each(0..6))
  expect_model_agrees(model.random_puzzle(edit rng, width, height))
}

test "a corridor runs through the queue many times, in either direction" {
  grid = Grid { width: 1, rows: List.filled(200, [true]) }
  (top, bottom) = (Cell { x: 0, y: 0 }, Cell { x: 0, y: 199 })
  var space = Flood(grid)
  expect space.distance(Bitboard.of(grid), top, bottom) == 199
  expect space.distance(Bitboard.of(grid), bottom, top) == 199
}
