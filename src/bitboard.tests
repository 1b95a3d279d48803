fn Bitboard.has(self, cell: Cell) -> Bool {
  square = @locate(cell)
  @words[square.word] & square.bits != 0
}

test "each square has a bit of its own, which leads back to it" {
  width = each(1, 5, 62, 70)
  grid = Grid { width, rows: List.filled(130, List.filled(width, true)) }
  board = Bitboard.of(grid)
  expect board.words.sum(word => word.count_ones()) == width * 130
  grid.each_open(cell => {
    expect board.has(cell) and board.first_cell(board.locate(cell)) == cell
  })
}
