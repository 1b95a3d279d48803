import random
import ./model
import ./referee { judge }

test "it agrees with the model as walls come and go" (seed: u64) {
  var rng = random.new(seed)
  puzzle = model.random_puzzle(edit rng, 6, 5)
  var maze = Maze(puzzle)
  for _ in 0..30 {
    if not maze.walls.is_empty() and rng.below(8) == 0 {
      _ = maze.remove(puzzle, rng.below(maze.walls.size))
    } else {
      wall = model.random_wall(edit rng, puzzle)
      fits = model.ground_left(puzzle, maze.walls + [wall]) is not none
      added = maze.add(puzzle, wall)
      expect added == fits
    }

    score = maze.score(puzzle)
    expect score == model.score(puzzle, maze.walls)
  }
}

test "a contribution is what the model loses without that wall" (seed: u64) {
  var rng = random.new(seed)
  puzzle = model.random_puzzle(edit rng, 6, 5)
  layout = judge(puzzle, model.random_walls(edit rng, puzzle)) catch :cut_off(_) { return }
  found = contributions(puzzle, layout)
  expect found.size == layout.walls.size
  for index, steps in found {
    var others = copy layout.walls
    _ = others.remove(index)
    expect model.score(puzzle, others) == layout.score - steps
  }
}
