// The layout that a search is working on, which is quick to change and to measure. Walls are lifted
// and placed on trial, and then the trial is either kept or undone.
import ./bitboard { Bitboard }
import ./flood { Flood }
import ./grid { Cell, Spot, cell_of, is_listed, spot_of }
import ./kit { Kit, Piece, piece_is_its_wall }
import ./packed { Packed }
import ./puzzle { Puzzle, Wall }
import ./rules { is_ground }
import ./window { longest_bypass, read_window, window_side }

part proofs/maze

// What a square can be. The low bit says that it's open, and the next that a wall may go on it.
const closed: u8 = 0
const waypoint: u8 = 1
const free: u8 = 3

// The open squares, as a flood needs them.
type Board = packed(Packed) | banded(Bitboard, Flood)

// Its walls are always on free ground, and those that it keeps are in stock. It doesn't know
// whether they cut off a waypoint.
pub type Maze {
  pub readonly kit: Frozen<Kit>,
  pieces: List<Piece>,  // As of the last trial that was kept, but with any that are lifted last.
  lifted_count: Size = 0,
  pub readonly placed: List<Piece> = [],
  pub readonly spare: List<Int>,  // For each shape, how many were in stock before this trial.
  stops: List<Spot>,
  ground: List<u8>,
  board: Board,
  is_trial_on_board: Bool = false,  // Most trials need no flood, so the board is changed late.
}
  claim rules.is_well_formed(@kit.puzzle)
  claim @lifted_count <= @pieces.size
  claim (every piece in @pieces { @kit.has_made(piece) })
    and every piece in @placed { @kit.has_made(piece) }
  // There's room for the walls that it last kept, and for those of this trial.
  claim every spot: Int { @kit.depth(@pieces, spot) <= room_at(@kit.puzzle, spot) }
  claim every spot: Int {
    bare(@kit.puzzle, spot) == closed or 0 <= spot < @ground.size
  }
  claim has_walls(@ground, @kit, @pieces[..@pieces.size - @lifted_count], @placed)
  claim are_spare(@spare, @kit.puzzle, @pieces)

pub fn Maze.new(puzzle: Puzzle) -> Maze {
  require puzzle.is_well_formed()
  claim result.kit.puzzle == puzzle
  claim result.kept_walls().size == 0 and result.wall_count() == 0

  grid = puzzle.grid
  Maze {
    kit: Frozen.of(Kit(puzzle)),
    pieces: [],
    spare: puzzle.stock.map(shape => shape.count),
    stops: puzzle.route.map(stop => spot_of(stop.cell, grid.stride())),
    ground: bare_ground(puzzle),
    board: if Packed.of(grid) is some(packed) {
      :packed(packed)
    } else {
      :banded(Bitboard.of(grid), Flood(grid))
    },
  }
}

fn bare_ground(puzzle: Puzzle) -> List<u8> {
  proved require rules.is_well_formed(puzzle)
  claim every spot: Int { square_at(result, spot) == bare(puzzle, spot) }

  grid = puzzle.grid
  var ground = grid.by_spot(grid.spot_count() + window_side * (grid.stride() + 1), closed, free)
  spec unmarked = ground
  for at, stop in puzzle.route {
    invariant every spot in 0..ground.size {
      ground[spot]
        == if (any i in 0..at { grid.spot_at(puzzle.route[i].cell) == spot }) {
          waypoint
        } else {
          unmarked[spot]
        }
    }

    spot = spot_of(stop.cell, grid.stride())
    ground[spot] = waypoint
  }

  ground
}

pub fn Maze.walls(self) -> List<Wall> {
  claim if @is_at_rest() { result == @kept_walls() }

  (@standing() + @placed).map(piece => @kit.wall_of(piece))
}

// The walls that this trial has left alone.
pub inline fn Maze.standing(self) -> [Piece] { @pieces[..@pieces.size - @lifted_count] }

pub inline fn Maze.lifted(self) -> [Piece] { @pieces[@pieces.size - @lifted_count..] }

// How many walls there are, as this trial has left them so far.
pub inline fn Maze.wall_count(self) -> Int { @standing().size + @placed.size }

pub inline fn Maze.is_open(self, spot: Int) -> Bool { @ground[spot] != closed }

pub inline fn Maze.has_room_for(self, piece: Piece) -> Bool {
  proved require @kit.has_made(piece)
  claim if result { @fits(piece) }

  @kit.is_all_on(piece, @ground, free)
}

// Takes away one of the standing walls. The last of them takes its place in the list.
pub inline fn Maze.lift(edit self, index: Int) -> Piece {
  require @placed.is_empty(), not @is_trial_on_board
  claim @is_trial_of(old self)

  piece = copy @standing()[index]
  @lifted_count += 1
  last = @pieces.size - @lifted_count
  @pieces[index] = @pieces[last]
  @pieces[last] = piece

  @kit.paint(piece, edit @ground, free)
  piece
}

// The wall has to be spare or lifted, if the trial is to be kept.
pub inline fn Maze.place(edit self, piece: Piece) {
  require not @is_trial_on_board
  proved require @fits(piece)
  claim @is_trial_of(old self)

  @placed.push(piece)

  @kit.paint(piece, edit @ground, closed)
}

pub fn Maze.place_all(edit self, walls: [Wall]) {
  claim @is_trial_of(old self)
  claim @wall_count() == (old self).wall_count() + walls.size

  for wall in walls {
    piece = @kit.piece_of(wall) else panic("a wall is off the map")
    if not @has_room_for(piece) { panic("a wall has no room") }
    @place(piece)
  }
}

pub fn Maze.keep(edit self) {
  claim @is_at_rest() and @kit == old @kit and @wall_count() == (old self).wall_count()
  claim every spot: Int { @had_open(spot) == (old self).has_open(spot) }

  @put_trial_on_board()
  if edit @board is :packed(packed) { packed.save() }
  spec standing = @pieces[..@pieces.size - @lifted_count]
  for done in 0..@lifted_count {
    invariant @pieces == (old @pieces)[..old @pieces.size - done]

    @spare[(@pieces.pop() else panic("a lifted wall is missing")).shape] += 1
  }

  for piece in @placed {
    if @spare[piece.shape] == 0 { panic("a wall was out of stock") }
    @spare[piece.shape] -= 1
    @pieces.push(piece)
  }

  prove every spot: Int {
    @kit.depth(@pieces, spot) == @kit.depth(standing, spot) + @kit.depth(@placed, spot)
  }

  @placed.clear()
  (@lifted_count, @is_trial_on_board) = (0, false)
}

// The walls that were lifted go to the end of the list, in the order that they were lifted.
pub inline fn Maze.undo(edit self) {
  claim @is_trial_of(old self)

  if @board is :banded(_, _) and @is_trial_on_board { @flip_banded() }
  first = @pieces.size - @lifted_count

  @kit.paint_all(@placed, edit @ground, free)
  @kit.paint_all(@pieces[first..], edit @ground, closed)
  if @lifted_count > 1 { reverse_from(edit @pieces, first) }
  @placed.clear()
  (@lifted_count, @is_trial_on_board) = (0, false)
}

inline fn reverse_from(edit pieces: [Piece], first: Int) {
  claim is_permutation(pieces, old pieces)

  pieces[first..].reverse()
}

// Returns the most steps that any walk could gain by going around the placed wall in place of
// through it, if that can be told from the squares nearby.
pub inline fn Maze.longest_bypass(self, is_beside_waypoint: Bool) -> Int? {
  [piece] = @placed else return none
  @bypass_of(piece, is_beside_waypoint)
}

// Returns false if the squares nearby show a way around the wall, which needn't have been placed.
pub inline fn Maze.may_close_gap(self, piece: Piece) -> Bool { @bypass_of(piece, false) is none }

inline fn Maze.bypass_of(self, piece: Piece, is_beside_waypoint: Bool) -> Int? {
  form = @kit.forms[piece.form]
  if form.window == 0 { return none }

  // The window can't start before the first spot. It may run on into the next row or the padding.
  up = min(form.margin.y, Int(piece.y) + 1)
  left = min(form.margin.x, piece.spot - up * @kit.stride)
  open = read_window(@ground[piece.spot - up * @kit.stride - left..], @kit.stride)
  wall = form.window << (window_side * left + up)
  longest_bypass(open & ~wall, wall, is_beside_waypoint)
}

// Lists the squares that the trial has opened, and those that it has put walls on. Some of the
// latter may have been under a wall that it lifted.
pub fn Maze.list_changes(self, edit opened: List<Spot>, edit shut: List<Spot>) {
  claim every spot: Int {
    if is_listed(opened, spot) { not @had_open(spot) }
  }

  claim every spot: Int {
    if is_listed(shut, spot) { not @has_open(spot) }
  }

  claim every spot: Int {
    @has_open(spot) == (is_listed(opened, spot) or (@had_open(spot) and not is_listed(shut, spot)))
  }

  @kit.list_spots(@lifted(), edit opened)
  opened.retain(spot => @is_open(spot))

  @kit.list_spots(@placed, edit shut)
}

inline fn Maze.put_trial_on_board(edit self) {
  if @is_trial_on_board { return }
  @is_trial_on_board = true
  if edit @board is :packed(packed) {
    packed.vary(@kit, @pieces[@pieces.size - @lifted_count..], @placed)
  } else {
    @flip_banded()
  }
}

// Puts the trial on a banded board, or takes it off.
fn Maze.flip_banded(edit self) {
  if edit @board is :banded(open, _) {
    for pieces in [@pieces[@pieces.size - @lifted_count..], @placed[..]] {
      for piece in pieces {
        for cell in @kit.forms[piece.form].cells { open.flip(piece.corner().plus(cell)) }
      }
    }
  }
}

// Floods a leg, and returns its length or none if there's no way through.
pub simd fn Maze.flood(edit self, leg: Int, at_least: Int = 0) -> Int? {
  claim @is_trial_of(old self)

  @put_trial_on_board()
  (from, to) = (@stops[leg], @stops[leg + 1])
  match edit @board {
    :packed(packed) => packed.distance(from, to, at_least)
    :banded(open, flood) =>
      flood.distance(open, cell_of(from, @kit.stride), cell_of(to, @kit.stride))
  }
}

// Returns none if a waypoint is cut off.
pub fn Maze.score(edit self) -> Int? {
  var total = 0
  for leg in 0..@stops.size - 1 { total += try @flood(leg) }
  total
}
