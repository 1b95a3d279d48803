import random
import ./listing { read_listing }
import ./model
import ./parse { parse }

const courtyard = "map\nS.#..\n..1..\n....L\n\nroute S 1 L\n\nwall dot 2\n#\n\nwall bar 2\n##"

fn admit_text(text: Str) -> Layout {
  admit(parse(courtyard), read_listing(parse(courtyard), text))
}

fn mistake_in(text: Str) -> Mistake? {
  _ = admit_text(text) catch mistake { return mistake }
  none
}

test "each broken rule is named, with its line and its square" {
  (wall, message) = each(
    ("dot 0,1", "0,1 is off the map"),
    ("dot 1,-2", "1,-2 is off the map"),
    ("bar 5,1 6,1", "6,1 is off the map"),
    ("bar 1,4 1,3", "1,4 is off the map"),
    ("bar 2,1 3,1", "3,1 is on a rock"),
    ("bar 2,2 3,2", "3,2 is on a waypoint"),
    ("bar 1,3 2,3", "2,3 is on an earlier wall"),
    ("dot 5,1", "the stock of dot has run out"),
  )

  expect mistake_in("dot 4,1\n\ndot 2,3\n{wall}") == Mistake { line: 4, message }
}

test "the first bad line is told, whatever is wrong with it, and before a blocked route" {
  expect mistake_in("dot 3,1\nnonsense")?.line == 1
  expect mistake_in("nonsense\ndot 3,1")?.line == 1
  expect mistake_in("dot 2,1\ndot 1,2\n{each("nonsense", "dot 4,1")}")?.line == 3
}

test "the first blocked leg is told" {
  expect mistake_in("dot 5,2\ndot 4,3")
    == Mistake { line: none, message: "the walls leave no way from 1 to L" }
  expect mistake_in("dot 5,2\ndot 4,3\nbar 2,1 2,2\nbar 1,3 2,3")
    == Mistake { line: none, message: "the walls leave no way from S to 1" }
}

test "admit refuses the same mazes as the model, at the same line" (seed: u64) {
  var rng = random.new(seed)
  puzzle = model.random_puzzle(edit rng, 6, 5)
  var walls = model.random_walls(edit rng, puzzle)
  for _ in 0..rng.below(3) { walls.push(model.random_wall(edit rng, puzzle)) }
  rng.shuffle(edit walls)
  layout = admit(
    puzzle,
    read_listing(puzzle, model.as_list(edit rng, puzzle, walls)),
  ) catch mistake {
    lines = List.filled_by(walls.size, index => index + 1)
    first_bad = lines.first_where(line => model.ground_left(puzzle, walls[..line]) is none)
    expect model.score(puzzle, walls) is none and mistake.line == first_bad
    return
  }

  expect layout.walls == walls and model.score(puzzle, walls) == layout.score
}
