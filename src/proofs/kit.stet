// Which squares a piece covers, as a spot and as the rules see it. None of this runs.
part of kit

spec fn offset_of(cell: Cell, stride: Int) -> Int {
  opaque

  cell.y * stride + cell.x
}

spec fn cells_have(cells: [Cell], stride: Int, offset: Int) -> Bool {
  any cell in cells { offset_of(cell, stride) == offset }
}

spec fn Quad.has(self, offset: Int) -> Bool {
  offset == @offsets[0] or offset == @offsets[1] or offset == @offsets[2] or offset == @offsets[3]
}

spec fn are_quads_of(quads: [Quad], cells: [Cell], stride: Int) -> Bool {
  every offset: Int {
    cells_have(cells, stride, offset) == any quad in quads { quad.has(offset) }
  }
}

spec fn Form.is_laid_on(self, grid: Grid) -> Bool {
  @columns == 0
    or @rows == 0
    or (are_quads_of(@quads, @cells, grid.width + 1) and every cell in @cells {
      0 <= cell.x <= grid.width - @columns and 0 <= cell.y <= grid.rows.size - @rows
    })
}

spec fn Form.is_from(self, puzzle: Puzzle) -> Bool {
  @shape < puzzle.stock.size
    and @pose < puzzle.stock[@shape].poses.size
    and @cells == puzzle.stock[@shape].poses[@pose]
    and @is_laid_on(puzzle.grid)
}

// The piece is wholly on the map, and what it repeats of its form is right.
pub spec fn Kit.has_made(self, piece: Piece) -> Bool {
  opaque

  form = @forms.get(piece.form) else return false
  piece.x < form.columns
    and piece.y < form.rows
    and piece.shape == form.shape
    and piece.spot == @puzzle.grid.spot_at(Cell { x: piece.x, y: piece.y })
    and form.quads.size > 0
    and piece.has_more_quads == (form.quads.size > 1)
    and every k in 0..4 { piece.spots[k] == piece.spot + form.quads[0].offsets[k] }
}

pub spec fn Kit.covers(self, piece: Piece, spot: Int) -> Bool {
  opaque

  piece.form < @forms.size and cells_have(@forms[piece.form].cells, @stride, spot - piece.spot)
}

// How many of the pieces are on a square.
pub spec fn Kit.depth(self, pieces: [Piece], spot: Int) -> Int {
  pieces.count(piece => @covers(piece, spot))
}

// The square is in the piece's first quad, or in one of the others before `end`.
spec fn Kit.covers_before(self, piece: Piece, end: Int, spot: Int) -> Bool {
  form = @forms.get(piece.form) else return false
  spot == piece.spots[0]
    or spot == piece.spots[1]
    or spot == piece.spots[2]
    or spot == piece.spots[3]
    or any i in 1..min(end, form.quads.size) { form.quads[i].has(spot - piece.spot) }
}

proof fn quads_cover_the_piece(kit: Kit, piece: Piece) {
  require kit.has_made(piece)
  claim every spot: Int {
    kit.covers(piece, spot) == kit.covers_before(piece, kit.forms[piece.form].quads.size, spot)
  }
}

pub spec fn Kit.as_wall(self, piece: Piece) -> Wall {
  corner = Cell { x: piece.x, y: piece.y }
  form = @forms.get(piece.form) else return Wall { shape: 0, pose: 0, corner }
  Wall { shape: form.shape, pose: form.pose, corner }
}

// The wall is of the piece's shape, and has the same squares.
pub spec fn Kit.is_wall_of(self, wall: Wall, piece: Piece) -> Bool {
  rules.is_stocked(@puzzle, wall)
    and wall.shape == piece.shape
    and (every cell: Cell {
      if rules.covers(@puzzle, wall, cell) { 0 <= cell.y < @puzzle.grid.rows.size }
    })
    and every cell: Cell {
      rules.covers(@puzzle, wall, cell)
        == (@puzzle.grid.spans(cell) and @covers(piece, @puzzle.grid.spot_at(cell)))
    }
}

pub proof fn piece_is_its_wall(kit: Kit, piece: Piece) {
  require kit.has_made(piece)
  claim kit.is_wall_of(kit.as_wall(piece), piece)

  (grid, form) = (kit.puzzle.grid, kit.forms[piece.form])
  corner = Cell { x: piece.x, y: piece.y }
  prove every cell: Cell {
    every offset in form.cells {
      (corner.x + offset.x == cell.x and corner.y + offset.y == cell.y)
        == (grid.spans(cell) and offset_of(offset, kit.stride) == grid.spot_at(cell) - piece.spot)
    }
  } by {
    offset_leads_to(grid, corner, offset, cell)
  }
}

proof fn offset_leads_to(grid: Grid, corner: Cell, offset: Cell, cell: Cell) {
  require 0 <= corner.x + offset.x < grid.width, 0 <= corner.y + offset.y < grid.rows.size
  claim (corner.x + offset.x == cell.x and corner.y + offset.y == cell.y)
    == (grid.spans(cell)
      and offset_of(offset, grid.width + 1) == grid.spot_at(cell) - grid.spot_at(corner))
}
