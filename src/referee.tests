import random
import ./model { wall_at }
import ./parse { parse }

const paddock = "map\nS...L\n....#\n.....\n\nroute S L\n\nwall dot 1\n#\n\nwall bar 2\n##"

test "a wall in the way makes the route longer" {
  expect judge(parse(paddock), []).score == 4
  expect judge(parse(paddock), [wall_at(1, 1, 2, 0)]).score == 8
}

test "a waypoint that's crossed early has to be visited again" {
  expect judge(parse("map\nS.L.1\n\nroute S 1 L"), []).score == 6
}

test "each foul is refused" {
  puzzle = parse(paddock)
  expect judge(puzzle, [wall_at(0, 0, 3, 0)]) fails :cut_off(1)
  expect judge(puzzle, [wall_at(0, 0, 1, 0), wall_at(0, 0, 2, 0)]) fails :out_of_stock
  expect judge(puzzle, [wall_at(2, 0, 1, 0)]) fails :out_of_stock
  expect judge(puzzle, [wall_at(0, 1, 1, 0)]) fails :out_of_stock
  expect judge(puzzle, [wall_at(0, 0, 0, 0)]) fails :misplaced
  expect judge(puzzle, [wall_at(0, 0, 4, 1)]) fails :misplaced
  expect judge(puzzle, [wall_at(1, 0, 4, 2)]) fails :misplaced
  expect judge(puzzle, [wall_at(1, 0, 0, 2), wall_at(1, 0, 1, 2)]) fails :misplaced
}

test "the referee accepts and scores the same layouts as the model" (seed: u64) {
  var rng = random.new(seed), walls = List<Wall>()
  puzzle = model.random_puzzle(edit rng, 6, 5)
  for _ in 0..20 {
    walls.push(model.random_wall(edit rng, puzzle))
    if model.score(puzzle, walls) is some(score) {
      expect judge(puzzle, walls).score == score
    } else {
      expect judge(puzzle, walls) fails _
      _ = walls.pop()
    }
  }
}
