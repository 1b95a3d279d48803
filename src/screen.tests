import random
import ./model
import ./puzzle { Puzzle, Wall }
import ./referee { judge }

// Lifts up to two walls, and tries to place up to two from `draw_wall`.
fn make_trial(
  puzzle: Puzzle,
  edit maze: Maze,
  edit rng: random.Rng,
  draw_wall: fn(Maze, edit random.Rng) -> Wall,
) {
  for _ in 0..min([0, 0, 1, 1, 2][rng.below(5)], maze.standing().size) {
    _ = maze.lift(rng.below(maze.standing().size))
  }

  wanted = [0, 1, 1, 1, 1, 2][rng.below(6)]
  for _ in 0..20 {
    if maze.placed.size == wanted { return }
    wall = draw_wall(maze, edit rng)
    place_if_legal(puzzle, edit maze, wall)
  }
}

// Half of these are close to a wall that was lifted.
fn scattered_wall(puzzle: Puzzle, maze: Maze, edit rng: random.Rng) -> Wall {
  var wall = model.random_wall(edit rng, puzzle)
  if maze.lifted().first() is some(piece) and rng.chance(0.5) {
    (wall.corner.x, wall.corner.y) = (piece.x + rng.between(-1, 1), piece.y + rng.between(-1, 1))
  }

  wall
}

// On a larger map most squares don't matter, so this lays its wall over a route.
fn aimed_wall<T: Count>(puzzle: Puzzle, survey: Survey<T>, edit rng: random.Rng) -> Wall {
  wall = model.random_wall(edit rng, puzzle)
  cells = puzzle.pose_of(wall)
  leg = rng.below(survey.legs.size)
  Wall { ..wall, corner: survey.legs[leg].aim(edit rng).cell.minus(cells[rng.below(cells.size)]) }
}

fn place_if_legal(puzzle: Puzzle, edit maze: Maze, wall: Wall) {
  piece = maze.kit.piece_of(wall) else return
  in_use = maze.walls().count(other => other.shape == wall.shape)
  if in_use < puzzle.stock[wall.shape].count and maze.has_room_for(piece) { maze.place(piece) }
}

fn expect_model_agrees<T: Count>(puzzle: Puzzle, edit rng: random.Rng) {
  var kept_score = model.score(puzzle, []) else return
  var maze = Maze(puzzle), survey = Survey<T>.new(puzzle)
  var screen = Screen(survey)
  for _ in 0..40 {
    make_trial(
      puzzle,
      edit maze,
      edit rng,
      (now, edit dice) => scattered_wall(puzzle, now, edit dice),
    )
    floor = kept_score - rng.below(6)
    found = screen.score(edit maze, edit survey, floor)
    score = model.score(puzzle, maze.walls()) else {
      expect found is none
      maze.undo()
      continue
    }

    expect found is some(ceiling) and (ceiling == score or score < ceiling < floor)
    keep(edit maze, edit survey)
    kept_score = score
  }
}

fn keep<T: Count>(edit maze: Maze, edit survey: Survey<T>) {
  var opened = List<u32>(), closed = List<u32>()
  maze.list_changes(edit opened, edit closed)
  closed.retain(spot => survey.is_open(spot))
  survey.update(opened, closed)
  maze.keep()
}

// A wrong bound seldom changes a score, so each is compared with its leg.
fn expect_bounds_hold<T: Count>(edit maze: Maze, edit survey: Survey<T>, lengths: [Int]) {
  for leg, length in lengths {
    var bounds = Bounds<T>.of(edit survey.atlases[leg / legs_per_atlas], maze)
    if maze.longest_bypass(bounds.is_beside_waypoint) is some(steps) { bounds.allow_bypass(steps) }
    lower = bounds.lower.lanes[leg % legs_per_atlas].int()
    expect lower <= length <= bounds.upper.lanes[leg % legs_per_atlas].int()
    flooded = maze.flood(leg, lower)
    expect flooded == length
  }
}

// The referee is proved right, and is quicker than the model.
fn expect_referee_agrees<T: Count>(puzzle: Puzzle, edit rng: random.Rng, trials: Size) {
  var kept_score = judge(puzzle, []).score catch :cut_off(_) { return }
  var maze = Maze(puzzle), survey = Survey<T>.new(puzzle)
  var screen = Screen(survey)
  for _ in 0..trials {
    make_trial(puzzle, edit maze, edit rng, (_, edit dice) => aimed_wall(puzzle, survey, edit dice))
    floor = kept_score - rng.below(6)
    found = screen.score(edit maze, edit survey, floor)
    layout = judge(puzzle, maze.walls()) catch :cut_off(_) {
      expect found is none
      maze.undo()
      continue
    }

    expect found is some(ceiling) and (ceiling == layout.score or layout.score < ceiling < floor)
    expect_bounds_hold(edit maze, edit survey, layout.legs.map(leg => leg.size - 1))
    if layout.score < floor {
      maze.undo()
    } else {
      keep(edit maze, edit survey)
      kept_score = layout.score
    }
  }
}

test "a score is exact unless it's below the floor, and a cut is never missed" (seed: u64) {
  var rng = random.new(seed)
  (width, height) = (rng.between(2, 9), rng.between(2, 7))
  expect_model_agrees<u16>(model.random_puzzle(edit rng, width, height), edit rng)
}

test "a trial's score agrees with the model when distances take 32 bits" {
  var rng = random.new(each(0..20))
  expect_model_agrees<u32>(model.random_puzzle(edit rng, 7, 6), edit rng)
}

test "scores and bounds are right with many waypoints and large shapes" (
  seed: u64,
  is_narrow: Bool,
) {
  var rng = random.new(seed)
  (width, height) = (rng.between(5, 16), rng.between(4, 12))
  puzzle = model.crowded_puzzle(edit rng, width, height)
  if is_narrow {
    expect_referee_agrees<u16>(puzzle, edit rng, 40)
  } else {
    expect_referee_agrees<u32>(puzzle, edit rng, 40)
  }
}

test "scores and bounds are right with each kind of flood" {
  (width, height) =
    each((30, 12), (64, 9), (9, 64), (7, 128), (128, 7), (65, 65), (130, 7), (7, 130))
  var rng = random.new(width + height)
  puzzle = model.crowded_puzzle(edit rng, width, height)
  expect judge(puzzle, []) succeeds
  expect_referee_agrees<u16>(puzzle, edit rng, 40)
}

test "scores and bounds are right on a long leg" {
  (width, bends) = each((40, 7), (16, 19), (132, 2))
  var rng = random.new(each(0..3))
  puzzle = model.winding_puzzle(edit rng, width, bends)
  expect judge(puzzle, []).legs[0].size - 1 > long_leg
  expect_referee_agrees<u16>(puzzle, edit rng, 150)
}
