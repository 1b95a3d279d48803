import random
import ./model
import ./puzzle { Puzzle }

// Lifts up to two walls, and tries to place up to two, half of them close to one that was lifted.
fn make_trial(puzzle: Puzzle, edit maze: Maze, edit rng: random.Rng) {
  for _ in 0..min(rng.below(5) % 3, maze.standing().size) {
    _ = maze.lift(rng.below(maze.standing().size))
  }

  wanted = [0, 1, 1, 1, 2][rng.below(5)]
  for _ in 0..12 {
    if maze.placed.size == wanted { return }
    var wall = model.random_wall(edit rng, puzzle)
    if maze.lifted().first() is some(piece) and rng.chance(0.5) {
      (wall.corner.x, wall.corner.y) = (piece.x + rng.between(-1, 1), piece.y + rng.between(-1, 1))
    }

    piece = maze.kit.piece_of(wall) else continue
    in_use = maze.walls().count(other => other.shape == wall.shape)
    if in_use < puzzle.stock[wall.shape].count and maze.has_room_for(piece) { maze.place(piece) }
  }
}

fn expect_model_agrees<T: Count>(puzzle: Puzzle, edit rng: random.Rng) {
  var kept_score = model.score(puzzle, []) else return
  var maze = Maze(puzzle), survey = Survey<T>.new(puzzle)
  var screen = Screen(survey)
  for _ in 0..40 {
    make_trial(puzzle, edit maze, edit rng)
    floor = kept_score - rng.below(6)
    found = screen.score(edit maze, edit survey, floor)
    score = model.score(puzzle, maze.walls()) else {
      expect found is none
      maze.undo()
      continue
    }

    expect found is some(ceiling) and (ceiling == score or score < ceiling < floor)
    var opened = List<u32>(), closed = List<u32>()
    maze.list_changes(spot => survey.is_open(spot), edit opened, edit closed)
    survey.update(opened, closed)
    maze.keep()
    kept_score = score
  }
}

test "a score is exact unless it's below the floor, and a cut is never missed" (seed: u64) {
  var rng = random.new(seed)
  (width, height) = (rng.between(2, 9), rng.between(2, 7))
  expect_model_agrees<u16>(model.random_puzzle(edit rng, width, height), edit rng)
}

test "that holds for wide numbers too" {
  var rng = random.new(each(0..20))
  expect_model_agrees<u32>(model.random_puzzle(edit rng, 7, 6), edit rng)
}
