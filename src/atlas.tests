import random
import ./model
import ./puzzle { Puzzle }

fn expect_model_agrees<T: Count>(puzzle: Puzzle, edit rng: random.Rng, changes: Size) {
  if model.score(puzzle, []) is none { return }
  var ground = model.ground_left(puzzle, []) else panic("there are no walls to refuse")
  stops = puzzle.route.first_items(lane_count).map(stop => stop.cell)
  var atlas = Atlas<T>.new(puzzle.grid, stops)
  for _ in 0..changes {
    (opened, closed) = model.change_ground(puzzle, edit ground, edit rng)
    stride = atlas.stride
    atlas.update(
      opened.map(cell => spot_of(cell, stride)),
      closed.map(cell => spot_of(cell, stride)),
    )
    for lane, stop in stops {
      distances = model.distances(ground, stop)
      puzzle.grid.each_open(cell => {
        steps = atlas.steps_to(spot_of(cell, stride)).lanes[lane].int()
        expect atlas.is_open(spot_of(cell, stride)) == ground.has(cell)
        expect min(steps, T.far.int() - 1) == (distances.get(cell) else T.far.int() - 1)
      })
    }
  }
}

test "an atlas's distances agree with the model as the map changes" (seed: u64, is_narrow: Bool) {
  var rng = random.new(seed)
  puzzle = model.random_puzzle(edit rng, 6, 5)
  if is_narrow {
    expect_model_agrees<u16>(puzzle, edit rng, 12)
  } else {
    expect_model_agrees<u32>(puzzle, edit rng, 12)
  }
}

test "an atlas's distances agree with the model when a change overflows the queue" {
  var rng = random.new(each(0..4))
  expect_model_agrees<u16>(model.random_puzzle(edit rng, 4, 150), edit rng, 15)
}
