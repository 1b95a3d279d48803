import random
import ./model

fn Packed.between(self, grid: Grid, from: Cell, to: Cell) -> Int? {
  @distance(spot_of(from, grid.stride()), spot_of(to, grid.stride()))
}

fn expect_model_agrees(edit rng: random.Rng, width: Size, height: Size) {
  puzzle = model.random_puzzle(edit rng, width, height)
  from = puzzle.route[0].cell
  ground = model.ground_left(puzzle, []) else panic("there are no walls to refuse")
  outward = model.distances(ground, from)
  packed = Packed.of(puzzle.grid) else panic("the map should fit")
  for stop in puzzle.route {
    expect packed.between(puzzle.grid, from, stop.cell) == outward.get(stop.cell)
  }
}

fn open_grid(width: Size, height: Size) -> Grid {
  Grid { width, rows: List.filled(height, List.filled(width, true)) }
}

test "the packed flood agrees with the model on small maps" (seed: u64) {
  var rng = random.new(seed)
  (width, height) = (rng.between(1, 9), rng.between(3, 9))
  expect_model_agrees(edit rng, width, height)
}

test "the packed flood agrees with the model when every word is full" {
  frame = each(Frame.all)
  (width, height) = (frame.width - each(0, 1), frame.height())
  var rng = random.new(width * height)
  expect_model_agrees(edit rng, width, height)

  // A step that spilled from one row to another would be a shortcut.
  grid = open_grid(width, height)
  packed = Packed.of(grid) else panic("the map should fit")
  (right, bottom) = (width - 1, height - 1)
  expect packed.frame == frame
  for (x, y) in [(0, 0), (right, 0), (0, bottom), (right, bottom)] {
    expect packed.between(grid, Cell { x, y }, Cell { x: right - x, y: bottom - y })
      == right + bottom
  }
}

test "a map that's too wide or too tall is left to the other flood" {
  expect Packed.of(open_grid(129, 1)) is none and Packed.of(open_grid(1, 129)) is none
}
