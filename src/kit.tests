fn quad(pairs: [(Int, Int)]) -> Quad { Quad(pairs.map(((x, y)) => Cell { x, y }), 10) }

test "a quad's squares are direct only while those between them are open" {
  tee = quad([(0, 0), (1, 0), (2, 0), (1, 1)])
  expect tee.is_direct(0b1111) and tee.is_direct(0b1010) and tee.is_direct(0b0100)
  expect not tee.is_direct(0b1101) and not tee.is_direct(0b1001)

  block = quad([(0, 0), (1, 0), (0, 1), (1, 1)])
  expect block.is_direct(0b1011) and not block.is_direct(0b1001)
  expect not quad([(0, 0), (2, 0)]).is_direct(0b1111)
}
