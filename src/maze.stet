// The layout that a search is working on, which is quick to change and to measure. Walls are lifted
// and placed on trial, and then the trial is either kept or undone.
import ./bitboard { Bitboard }
import ./flood { Flood }
import ./grid { Cell, Spot, cell_of, spot_of }
import ./kit { Kit, Piece }
import ./packed { Packed }
import ./puzzle { Puzzle, Wall }
import ./referee { Layout }
import ./window { longest_bypass, read_window, window_side }

// What a square can be. The low bit says that it's open, and the next that a wall may go on it.
const closed: u8 = 0
const waypoint: u8 = 1
const free: u8 = 3

// The open squares, as a flood needs them.
type Board = packed(Packed) | banded(Bitboard, Flood)

// Its walls are always in stock and on free ground, but on trial they may cut off a waypoint.
pub type Maze {
  pub readonly kit: Frozen<Kit>,
  pieces: List<Piece>,  // As of the last trial that was kept, but with any that are lifted last.
  lifted_count: Size = 0,
  pub readonly placed: List<Piece> = [],
  pub readonly spare: List<Int>,  // For each shape, how many were in stock before this trial.
  stops: List<Spot>,
  ground: List<u8>,
  board: Board,
  is_trial_on_board: Bool = false,  // Most trials need no flood, so the board is changed late.
}

pub fn Maze.new(puzzle: Puzzle) -> Maze {
  grid = puzzle.grid
  var ground = List.filled(grid.spot_count() + window_side * (grid.stride() + 1), closed)
  grid.each_open(cell => { ground[spot_of(cell, grid.stride())] = free })
  for stop in puzzle.route { ground[spot_of(stop.cell, grid.stride())] = waypoint }

  Maze {
    kit: Frozen.of(Kit(puzzle)),
    pieces: [],
    spare: puzzle.stock.map(shape => shape.count),
    stops: puzzle.route.map(stop => spot_of(stop.cell, grid.stride())),
    ground,
    board: if Packed.of(grid) is some(packed) {
      :packed(packed)
    } else {
      :banded(Bitboard.of(grid), Flood(grid))
    },
  }
}

// Takes on the walls of another maze for the same puzzle, by a trial that replaces them all.
pub fn Maze.copy_from(edit self, other: Maze) {
  for index in reverse 0..@pieces.size { _ = @lift(index) }
  for piece in other.pieces { @place(piece) }
  @keep()
}

pub fn Maze.walls(self) -> List<Wall> { (@standing() + @placed).map(piece => @kit.wall_of(piece)) }

// The walls that this trial has left alone.
pub inline fn Maze.standing(self) -> [Piece] { @pieces[..@pieces.size - @lifted_count] }

pub inline fn Maze.lifted(self) -> [Piece] { @pieces[@pieces.size - @lifted_count..] }

pub inline fn Maze.is_open(self, spot: Int) -> Bool { @ground[spot] != closed }

pub inline fn Maze.has_room_for(self, piece: Piece) -> Bool {
  proved require @kit.has_made(piece)

  @kit.is_all_on(piece, @ground, free)
}

// Takes away one of the standing walls. The last of them takes its place in the list.
pub inline fn Maze.lift(edit self, index: Int) -> Piece {
  require @placed.is_empty(), not @is_trial_on_board

  piece = copy @standing()[index]
  @lifted_count += 1
  last = @pieces.size - @lifted_count
  @pieces[index] = @pieces[last]
  @pieces[last] = piece
  @kit.paint(piece, edit @ground, free)
  piece
}

// There has to be room for the wall, and it has to be spare or lifted.
pub inline fn Maze.place(edit self, piece: Piece) {
  require not @is_trial_on_board

  @placed.push(piece)
  @kit.paint(piece, edit @ground, closed)
}

pub fn Maze.keep(edit self) {
  @put_trial_on_board()
  if edit @board is :packed(packed) { packed.save() }
  for _ in 0..@lifted_count {
    @spare[(@pieces.pop() else panic("a lifted wall is missing")).shape] += 1
  }

  for piece in @placed {
    if @spare[piece.shape] == 0 { panic("a wall was out of stock") }
    @spare[piece.shape] -= 1
    @pieces.push(piece)
  }

  @end_trial()
}

// The walls that were lifted go to the end of the list, in the order that they were lifted.
pub inline fn Maze.undo(edit self) {
  if @board is :banded(_, _) and @is_trial_on_board { @flip_banded() }
  edit lifted = @pieces[@pieces.size - @lifted_count..]
  for piece in @placed { @kit.paint(piece, edit @ground, free) }
  for piece in lifted { @kit.paint(piece, edit @ground, closed) }
  if lifted.size > 1 { lifted.reverse() }
  @end_trial()
}

inline fn Maze.end_trial(edit self) {
  @placed.clear()
  (@lifted_count, @is_trial_on_board) = (0, false)
}

// Returns the most steps that any walk could gain by going around the placed wall in place of
// through it, if that can be told from the squares nearby.
pub inline fn Maze.longest_bypass(self, is_beside_waypoint: Bool) -> Int? {
  [piece] = @placed else return none
  form = @kit.forms[piece.form]
  if form.window == 0 { return none }

  // The window can't start before the first spot. It may run on into the next row or the padding.
  up = min(form.margin.y, Int(piece.y) + 1)
  left = min(form.margin.x, piece.spot - up * @kit.stride)
  open = read_window(@ground[piece.spot - up * @kit.stride - left..], @kit.stride)
  longest_bypass(open, form.window << (window_side * left + up), is_beside_waypoint)
}

// Lists the squares that the trial has opened, and those that it has closed.
pub fn Maze.list_changes(
  self,
  was_open: fn(Int) -> Bool,
  edit opened: List<Spot>,
  edit shut: List<Spot>,
) {
  opened.clear()
  shut.clear()
  for piece in @lifted() {
    for cell in @kit.forms[piece.form].cells {
      spot = spot_of(piece.corner().plus(cell), @kit.stride)
      if @is_open(spot) { opened.push(spot) }
    }
  }

  for piece in @placed {
    for cell in @kit.forms[piece.form].cells {
      spot = spot_of(piece.corner().plus(cell), @kit.stride)
      if was_open(spot) { shut.push(spot) }
    }
  }
}

inline fn Maze.put_trial_on_board(edit self) {
  if @is_trial_on_board { return }
  @is_trial_on_board = true
  if edit @board is :packed(packed) {
    packed.vary(@kit, @pieces[@pieces.size - @lifted_count..], @placed)
  } else {
    @flip_banded()
  }
}

// Puts the trial on a banded board, or takes it off.
fn Maze.flip_banded(edit self) {
  if edit @board is :banded(open, _) {
    for pieces in [@pieces[@pieces.size - @lifted_count..], @placed[..]] {
      for piece in pieces {
        for cell in @kit.forms[piece.form].cells { open.flip(piece.corner().plus(cell)) }
      }
    }
  }
}

// Floods a leg, and returns its length or none if there's no way through.
pub simd fn Maze.flood(edit self, leg: Int, at_least: Int = 0) -> Int? {
  @put_trial_on_board()
  (from, to) = (@stops[leg], @stops[leg + 1])
  match edit @board {
    :packed(packed) => packed.distance(from, to, at_least)
    :banded(open, flood) =>
      flood.distance(open, cell_of(from, @kit.stride), cell_of(to, @kit.stride))
  }
}

// Returns none if a waypoint is cut off.
pub fn Maze.score(edit self) -> Int? {
  var total = 0
  for leg in 0..@stops.size - 1 { total += try @flood(leg) }
  total
}

// Drops walls one at a time while the score stays the same, and returns the rest. One pass is
// enough, since dropping a wall never makes another matter less.
pub fn needed_walls(puzzle: Puzzle, layout: Layout) -> List<Wall> {
  var maze = Maze.of(puzzle, layout)
  for index in reverse 0..layout.walls.size {
    if maze.score_without(index) == layout.score { maze.keep() } else { maze.undo() }
  }

  maze.walls()
}

fn Maze.of(puzzle: Puzzle, layout: Layout) -> Maze {
  var maze = Maze(puzzle)
  for wall in layout.walls {
    maze.place(maze.kit.piece_of(wall) else panic("a wall is off the map"))
  }

  maze.keep()
  maze
}

fn Maze.score_without(edit self, index: Int) -> Int {
  _ = @lift(index)
  @score() else panic("taking a wall away cut off a waypoint")
}
