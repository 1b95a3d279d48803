// One chain of simulated annealing. Each trial changes a wall or two and scores the result. A
// change that loses steps is sometimes kept, less often as the temperature falls.
import random
import ./cap { Cap }
import ./grid { Cell, Spot, is_listed }
import ./kit { Kit, Piece }
import ./maze { Maze, kept_walls_obey_the_rules }
import ./proposal { Proposal }
import ./puzzle { Puzzle, Wall }
import ./referee { Layout }
import ./rules
import ./screen { Screen }
import ./steps { Count }
import ./survey { Survey }

// How many placements a move looks through for one that cuts across all of a leg's shortest routes.
const aim_attempts = 4

// How many placements a move looks through for one that fits.
const fit_attempts = 8

table Move | weight: Int {
  add      | 1  // Take a wall from stock, and aim it at the routes.
  remove   | 1  // Put a wall back in stock.
  jump     | 8  // Lift a wall, and aim it at the routes.
  nudge    | 6  // Lift a wall, and put it down close by.
  extend   | 3  // Put a spare or lifted wall beside another, to lengthen a barrier.
  exchange | 1  // Have two walls trade places.
}

const weighted_moves: List<Move> = Move.all.flat_map(move => List.filled(move.weight, move))

// In a good maze most walls are links in a barrier, and can only move to where they still close it.
// So a careful chain looks through `gap_attempts` placements for one that does. It also has walls
// trade places more often, which frees a large wall from a small gap.
pub table Style | gap_attempts: Int | extra_exchange_weight: Int {
  quick         | 0                 | 0
  careful       | 16                | 5
}

pub type Chain<T: Count> {
  maze: Maze,
  accepted: ProofOnly<List<Wall>>,  // The maze's walls, which even a refused trial may reorder.
  pub readonly score: Int,
  pub readonly best: Proposal,
  survey: Survey<T>,  // As of the last trial that was kept.
  rng: random.Rng,
  style: Style,
  cap: Cap,
  screen: Screen<T>,
  opened: List<Spot> = [],  // This and `closed` are working space.
  closed: List<Spot> = [],
}
  // Every layout that a chain accepts obeys the rules, and its score is exact.
  claim rules.is_legal(@maze.kit.puzzle, @accepted)
    and rules.has_score(@maze.kit.puzzle, @accepted, @score)
  // The survey and the maze both hold that layout.
  claim @survey.shows(@maze.kit.puzzle, @accepted)
  claim is_permutation(@accepted, @maze.kept_walls())
  claim every spot: Int {
    @maze.had_open(spot) == rules.is_open_spot(@maze.kit.puzzle, @accepted, spot)
  }
  // Its best layout obeys the rules too, and only gets worse if the chain adopts another's.
  claim rules.is_legal(@maze.kit.puzzle, @best.walls)
    and rules.has_score(@maze.kit.puzzle, @best.walls, @best.score)
  claim every method except [adopt] {
    @maze.kit.puzzle == old @maze.kit.puzzle and @best.score >= old @best.score
  }
  claim @best.score >= @score
  // It never has more walls than its cap, even partway through a trial.
  claim @maze.wall_count() <= @cap.walls
    and @accepted.size <= @cap.walls
    and @best.walls.size <= @cap.walls

// The bare map mustn't cut off a waypoint.
pub fn Chain.new(
  puzzle: Puzzle,
  cap: Cap,
  take rng: random.Rng,
  style: Style = :quick,
) -> Chain<T> {
  claim result.maze.kit.puzzle == puzzle and result.cap == cap

  maze = Maze(puzzle)
  survey = Survey<T>.new(puzzle)
  prove rules.is_well_formed(maze.kit.puzzle)
  score = survey.score(proof_only(puzzle), proof_only([]))
  Chain {
    screen: Screen(survey),
    maze,
    accepted: proof_only([]),
    score,
    best: Proposal { walls: [], score },
    survey,
    rng,
    style,
    cap,
  }
}

// Puts a whole layout on a new chain's map, as one trial that's kept.
pub fn Chain.start_from(edit self, layout: Layout) {
  require @maze.wall_count() + layout.walls.size <= @cap.walls
  claim @score == layout.score

  @maze.place_all(layout.walls)
  @keep(layout.score)
}

// Returns the score with some spare walls added, if they fit, keep to the cap, cut off no waypoint
// and beat a score. The layout is left as it was.
pub simd fn Chain.score_with(edit self, walls: [Wall], to_beat: Int) -> Int? {
  score = if @place_all(walls) {
    @screen.score(edit @maze, edit @survey, to_beat + 1)
  } else {
    none
  }

  @maze.undo()
  if score is some(steps) and steps > to_beat { steps } else { none }
}

pub inline fn Chain.has_spare(self, shape: Size) -> Bool { @maze.spare[shape] > 0 }

// Adds a spare wall, if it may go there and raises the score.
pub fn Chain.add_if_better(edit self, wall: Wall) {
  score = @score_with([wall], @score) else return
  if not @place_all([wall]) { panic("a wall lost its room") }
  @keep(score)
}

// Returns false if a wall has no room or would be over the cap, which may leave others placed.
inline fn Chain.place_all(edit self, walls: [Wall]) -> Bool {
  for wall in walls {
    piece = @maze.kit.piece_of(wall) else return false
    if @maze.wall_count() >= @cap.walls or not @maze.has_room_for(piece) { return false }
    @maze.place(piece)
  }

  true
}

// `heat` is the temperature, as a share of the best score per wall.
pub simd fn Chain.run_trials(edit self, count: Size, heat: F64) {
  for _ in 0..count {
    @run_trial(heat * F64(@best.score) / F64(@best.walls.size + 1))
  }
}

pub inline fn Chain.run_trial(edit self, temperature: F64) {
  drawn = @rng.below(weighted_moves.size + @style.extra_exchange_weight)
  move = weighted_moves.get(drawn) else Move.exchange
  if @make(move) and @judge(temperature) is some(score) { @keep(score) } else { @maze.undo() }
}

// Carries on from another chain's layout, with this one's own random numbers.
pub fn Chain.adopt(edit self, leader: Chain<T>) {
  require leader.cap == @cap

  (@maze, @accepted) = (leader.maze, leader.accepted)
  @survey.copy_from(leader.survey)
  (@score, @best) = (leader.score, leader.best)
}

// Returns a chain with the same layout, and other random numbers.
pub fn Chain.fork(self, take rng: random.Rng) -> Chain<T> { Chain { ..self, rng } }

// Returns the trial's score if it's to be kept. A loss is kept by chance, and knowing that chance
// beforehand spares most losses from being measured.
inline fn Chain.judge(edit self, temperature: F64) -> Int? {
  var rng = copy @rng
  chance = rng.float()
  floor = @score - greatest_loss(chance, temperature, @score)
  score = try @screen.score(edit @maze, edit @survey, floor)
  if score >= @score { return score }

  // Only a loss uses up the random number.
  @rng = rng
  if score >= floor and chance < (F64(score - @score) / temperature).exp() { score } else { none }
}

// No greater loss could be kept. That takes the chance's logarithm, which is at least what a
// straight line between powers of 2 gives, and those are in a float's bits. 0.7 is a little over
// ln 2.
inline fn greatest_loss(chance: F64, temperature: F64, score: Int) -> Int {
  if chance == 0.0 { return score }
  halvings = F64(Int(F64(1.0).bits() - chance.bits())) / F64(1 << 52)
  (0.7 * halvings * temperature).to_int_clamped(0, score)
}

// The score came from bounds and floods, and the mended distances have to confirm it.
fn Chain.keep(edit self, score: Int) {
  @maze.list_changes(edit @opened, edit @closed)
  spec covered = @closed
  @closed.retain(spot => @survey.is_open(spot))
  prove every spot: Int {
    if @maze.had_open(spot) { is_listed(@closed, spot) == is_listed(covered, spot) }
  }

  @maze.keep()
  @accepted = proof_only(@maze.kept_walls())
  proof kept_walls_obey_the_rules(@maze)
  prove every spot: Int {
    if is_listed(@closed, spot) { not @maze.had_open(spot) }
  }

  prove every stop in @maze.kit.puzzle.route {
    rules.is_open_spot(@maze.kit.puzzle, @accepted, @maze.kit.puzzle.grid.spot_at(stop.cell))
  }

  @survey.update(@opened, @closed)
  if @survey.score(@maze.kit.puzzle, @accepted) != score { panic("a trial was scored wrongly") }
  @score = score
  if score > @best.score { @best = Proposal { walls: @maze.walls(), score } }
}

// Returns false if the move couldn't be finished, which may leave it half made.
inline fn Chain.make(edit self, move: Move) -> Bool {
  match move {
    :add => {
      if @maze.spare.is_empty() { return false }
      shape = @rng.below(@maze.spare.size)
      @maze.spare[shape] > 0 and @make_room() and @place_across_routes(shape)
    }
    :remove => @lift() is not none
    :jump => @lift() is some(piece) and @place_across_routes(piece.shape)
    :nudge => @lift() is some(piece) and @place_near(piece.shape, piece, 1)
    :extend => {
      if @maze.standing().is_empty() { return false }
      barrier = @maze.standing()[@rng.below(@maze.standing().size)]
      shape = @rng.below(@maze.spare.size)
      if @maze.spare[shape] > 0 { return @make_room() and @place_near(shape, barrier, 1) }
      @lift() is some(piece) and @place_near(piece.shape, barrier, 1)
    }
    :exchange => {
      first = @lift() else return false
      second = @lift() else return false
      first.shape != second.shape
        and @place_near(first.shape, second, 0)
        and @place_near(second.shape, first, 0)
    }
  }
}

// At the cap, a spare wall can only come in if another is lifted for it. That's how a chain chooses
// its shapes. A cap of the whole stock changes nothing, since by then no wall is spare.
inline fn Chain.make_room(edit self) -> Bool {
  claim if result { @maze.wall_count() < @cap.walls }

  @maze.wall_count() < @cap.walls or @lift() is not none
}

inline fn Chain.lift(edit self) -> Piece? {
  claim @maze.wall_count() == (old self).maze.wall_count() - Int(result is not none)

  if @maze.standing().is_empty() { return none }
  @maze.lift(@rng.below(@maze.standing().size))
}

// Prefers a placement that cuts all of a leg's shortest routes. It settles for one that cuts only
// some, since on open ground it takes several walls to cut them all.
fn Chain.place_across_routes(edit self, shape: Size) -> Bool {
  proved require @maze.wall_count() < @cap.walls

  // In a corridor, a wall that cuts every route often cuts off the waypoint too, and it's the other
  // placements that prepare the next detour. Always insisting scored a third less on open maps.
  strict_attempts = if @rng.chance(0.5) { aim_attempts } else { 0 }
  for attempt in 0..strict_attempts + fit_attempts {
    leg = @rng.below(@survey.legs.size)
    target = @survey.legs[leg].aim(edit @rng)
    piece = piece_over(@maze.kit, shape, target.cell, edit @rng) else continue
    if not @maze.has_room_for(piece) { continue }
    is_good_enough = (attempt >= strict_attempts) | target.is_on_every_route
    if is_good_enough or @survey.would_cut(leg, @maze.kit, [piece]) {
      @maze.place(piece)
      return true
    }
  }

  false
}

// Places a wall within `reach` squares of another, which may have been lifted.
fn Chain.place_near(edit self, shape: Size, other: Piece, reach: Size) -> Bool {
  proved require @maze.wall_count() < @cap.walls
  claim @maze.wall_count() <= (old self).maze.wall_count() + 1

  for attempt in 0..@style.gap_attempts + fit_attempts {
    cells = @maze.kit.forms[other.form].cells[..]
    shift = Cell { x: @rng.between(-reach, reach), y: @rng.between(-reach, reach) }
    target = other.corner().plus(cells[@rng.below(cells.size)]).plus(shift)
    piece = piece_over(@maze.kit, shape, target, edit @rng) else continue
    if ((piece.form != other.form) | (piece.spot != other.spot)) & @maze.has_room_for(piece) {
      if attempt < @style.gap_attempts and not @maze.may_close_gap(piece) { continue }
      @maze.place(piece)
      return true
    }
  }

  false
}

// Picks a way to lay the shape so that it covers the target. Returns none if that's off the map.
inline fn piece_over(kit: Kit, shape: Size, target: Cell, edit rng: random.Rng) -> Piece? {
  first = kit.first_forms[shape]
  form = first + rng.below(kit.first_forms[shape + 1] - first)
  cells = kit.forms[form].cells[..]
  kit.piece(form, target.minus(cells[rng.below(cells.size)]))
}
