test "the referee's check refuses distances that miss a shortcut or a square" {
  grid = Grid { width: 2, rows: [[true, true], [true, true]] }
  from = Cell { x: 0, y: 0 }
  expect are_lower_bounds(grid, distances([0, 1], [1, 2]), from)
  expect not are_lower_bounds(grid, distances([0, 1], [3, 2]), from)
  expect not are_lower_bounds(grid, distances([0, 1], [1, unreached]), from)
  expect not are_lower_bounds(grid, distances([1, 2], [2, 3]), from)
}

fn distances(top: [u32; 2], bottom: [u32; 2]) -> Distances {
  Distances { stride: 3, steps: [0, 0, 0, top[0], top[1], 0, bottom[0], bottom[1], 0, 0, 0, 0] }
}
