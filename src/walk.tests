test "the check refuses distances that miss a shortcut or a square" {
  grid = Grid { width: 2, rows: [[true, true], [true, true]] }
  from = Cell { x: 0, y: 0 }
  expect are_lower_bounds(grid, [[0, 1], [1, 2]], from)
  expect not are_lower_bounds(grid, [[0, 1], [3, 2]], from)
  expect not are_lower_bounds(grid, [[0, 1], [1, none]], from)
  expect not are_lower_bounds(grid, [[1, 2], [2, 3]], from)
}
