import random
import ./model

fn Maze.left_in_stock(self, shape: Int) -> Int {
  @spare[shape] + @lifted().count(it => it.shape == shape) - @placed.count(it => it.shape == shape)
}

fn Maze.add(edit self, wall: Wall) -> Bool {
  piece = @kit.piece_of(wall) else return false
  fits = @left_in_stock(wall.shape) > 0 and @has_room_for(piece)
  if fits { @place(piece) }
  fits
}

fn Maze.expect_model_agrees(edit self, puzzle: Puzzle) {
  score = @score()
  expect score == model.score(puzzle, @walls())
}

test "a maze agrees with the model as walls come and go" (seed: u64) {
  var rng = random.new(seed)
  puzzle = model.random_puzzle(edit rng, 6, 5)
  var maze = Maze(puzzle)
  var kept = List<Wall>()
  for _ in 0..30 {
    if not maze.standing().is_empty() and rng.below(8) == 0 {
      _ = maze.lift(rng.below(maze.standing().size))
    }

    for _ in 0..rng.below(3) {
      wall = model.random_wall(edit rng, puzzle)
      fits = model.ground_left(puzzle, maze.walls() + [wall]) is not none
      added = maze.add(wall)
      expect added == fits
    }

    if rng.chance(0.5) { maze.expect_model_agrees(puzzle) }
    if rng.chance(0.7) {
      maze.keep()
      kept = maze.walls()
    } else {
      maze.undo()
      expect Set.of(maze.walls()) == Set.of(kept)
    }
  }

  maze.expect_model_agrees(puzzle)
}
