fn cells(pairs: [(Int, Int)]) -> List<Cell> { pairs.map(((x, y)) => Cell { x, y }) }

test "a symmetric shape has fewer poses" {
  expect poses_of(cells([(0, 0)])).size == 1
  expect poses_of(cells([(0, 0), (1, 0), (0, 1), (1, 1)])).size == 1
  expect poses_of(cells([(0, 0), (1, 0), (0, 1)])).size == 4
  expect poses_of(cells([(0, 0), (1, 0), (1, 1), (2, 1)])).size == 4
  expect poses_of(cells([(0, 0), (1, 0), (2, 0), (0, 1)])).size == 8
}

test "a pose is measured from its own corner" {
  expect poses_of(cells([(4, 2), (3, 2)])) == [cells([(0, 0), (1, 0)]), cells([(0, 0), (0, 1)])]
}
