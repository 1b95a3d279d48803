// One chain of simulated annealing. Each trial changes a wall or two and scores the result. A
// change that loses steps is sometimes kept, less often as the temperature falls.
import random
import ./cap { Cap }
import ./draft { Draft }
import ./grid { Cell }
import ./kit { Kit, Piece }
import ./proposal { Proposal }
import ./puzzle { Puzzle }
import ./referee { Layout }
import ./rules
import ./steps { Count }

// How many placements a move looks through for one that cuts across all of a leg's shortest routes.
const aim_attempts = 4

// How many placements a move looks through for one that fits.
const fit_attempts = 8

table Move | weight: Int {
  add      | 1  // Take a wall from stock, and aim it at the routes.
  remove   | 1  // Put a wall back in stock.
  jump     | 8  // Lift a wall, and aim it at the routes.
  nudge    | 6  // Lift a wall, and put it down close by.
  extend   | 3  // Put a spare or lifted wall beside another, to lengthen a barrier.
  exchange | 1  // Have two walls trade places.
}

const weighted_moves: List<Move> = Move.all.flat_map(move => List.filled(move.weight, move))

// In a good maze most walls are links in a barrier, and can only move to where they still close it.
// So a careful chain looks through `gap_attempts` placements for one that does. It also has walls
// trade places more often, which frees a large wall from a small gap.
pub table Style | gap_attempts: Int | extra_exchange_weight: Int {
  quick         | 0                 | 0
  careful       | 16                | 5
}

pub type Chain<T: Count> {
  pub readonly draft: Draft<T>,
  pub readonly best: Proposal,
  rng: random.Rng,
  style: Style,
}
  // Like its draft, its best layout obeys the rules and keeps to the cap.
  claim rules.is_legal(@draft.maze.kit.puzzle, @best.walls)
    and rules.has_score(@draft.maze.kit.puzzle, @best.walls, @best.score)
  claim @best.walls.size <= @draft.cap.walls
  // That only gets worse if the chain adopts another's.
  claim every method except [adopt] {
    @draft.maze.kit.puzzle == old @draft.maze.kit.puzzle and @best.score >= old @best.score
  }
  claim @best.score >= @draft.score

// The bare map mustn't cut off a waypoint.
pub fn Chain.new(
  puzzle: Puzzle,
  cap: Cap,
  take rng: random.Rng,
  style: Style = :quick,
) -> Chain<T> {
  claim result.draft.maze.kit.puzzle == puzzle and result.draft.cap == cap

  draft = Draft<T>.new(puzzle, cap)
  Chain { best: draft.proposal(), draft, rng, style }
}

// Puts a whole layout on a new chain's map.
pub fn Chain.start_from(edit self, layout: Layout) {
  require @draft.maze.wall_count() + layout.walls.size <= @draft.cap.walls
  claim @draft.score == layout.score

  @draft.start_from(layout)
  if layout.score > @best.score { @best = @draft.proposal() }
}

// `heat` is the temperature, as a share of the best score per wall.
pub simd fn Chain.run_trials(edit self, count: Size, heat: F64) {
  for _ in 0..count {
    @run_trial(heat * F64(@best.score) / F64(@best.walls.size + 1))
  }
}

pub inline fn Chain.run_trial(edit self, temperature: F64) {
  drawn = @rng.below(weighted_moves.size + @style.extra_exchange_weight)
  move = weighted_moves.get(drawn) else Move.exchange
  if @make(move) and @score_if_accepted(temperature) is some(score) {
    @keep(score)
  } else {
    @draft.undo()
  }
}

// Carries on from another chain's layout, with this one's own random numbers.
pub fn Chain.adopt(edit self, leader: Chain<T>) {
  require leader.draft.cap == @draft.cap

  @draft.copy_from(leader.draft)
  @best = leader.best
}

// Returns a chain with the same layout, and other random numbers.
pub fn Chain.fork(self, take rng: random.Rng) -> Chain<T> { Chain { ..self, rng } }

// Returns the trial's score if it's to be kept. A loss is kept by chance, and knowing that chance
// beforehand spares most losses from being measured.
inline fn Chain.score_if_accepted(edit self, temperature: F64) -> Int? {
  var rng = copy @rng
  chance = rng.float()
  floor = @draft.score - greatest_loss(chance, temperature, @draft.score)
  score = try @draft.score_trial(floor)
  if score >= @draft.score { return score }

  // Only a loss uses up the random number.
  @rng = rng
  if score >= floor and chance < (F64(score - @draft.score) / temperature).exp() {
    score
  } else {
    none
  }
}

// No greater loss could be kept. That takes the chance's logarithm, which is at least what a
// straight line between powers of 2 gives, and those are in a float's bits. 0.7 is a little over
// ln 2.
inline fn greatest_loss(chance: F64, temperature: F64, score: Int) -> Int {
  if chance == 0.0 { return score }
  halvings = F64(Int(F64(1.0).bits() - chance.bits())) / F64(1 << 52)
  (0.7 * halvings * temperature).to_int_clamped(0, score)
}

fn Chain.keep(edit self, score: Int) {
  @draft.keep(score)
  if score > @best.score { @best = @draft.proposal() }
}

// Returns false if the move couldn't be finished, which may leave it half made.
inline fn Chain.make(edit self, move: Move) -> Bool {
  match move {
    :add => {
      if @draft.maze.spare.is_empty() { return false }
      shape = @rng.below(@draft.maze.spare.size)
      @draft.maze.spare[shape] > 0 and @make_room() and @place_across_routes(shape)
    }
    :remove => @lift() is not none
    :jump => @lift() is some(piece) and @place_across_routes(piece.shape)
    :nudge => @lift() is some(piece) and @place_near(piece.shape, piece, 1)
    :extend => {
      if @draft.maze.standing().is_empty() { return false }
      barrier = @draft.maze.standing()[@rng.below(@draft.maze.standing().size)]
      shape = @rng.below(@draft.maze.spare.size)
      if @draft.maze.spare[shape] > 0 { return @make_room() and @place_near(shape, barrier, 1) }
      @lift() is some(piece) and @place_near(piece.shape, barrier, 1)
    }
    :exchange => {
      first = @lift() else return false
      second = @lift() else return false
      first.shape != second.shape
        and @place_near(first.shape, second, 0)
        and @place_near(second.shape, first, 0)
    }
  }
}

// At the cap, a spare wall can only come in if another is lifted for it. That's how a chain chooses
// its shapes. A cap of the whole stock changes nothing, since by then no wall is spare.
inline fn Chain.make_room(edit self) -> Bool {
  claim if result { @draft.maze.wall_count() < @draft.cap.walls }

  @draft.is_under_cap() or @lift() is not none
}

inline fn Chain.lift(edit self) -> Piece? {
  claim @draft.maze.wall_count() == (old self).draft.maze.wall_count() - Int(result is not none)

  if @draft.maze.standing().is_empty() { return none }
  @draft.lift(@rng.below(@draft.maze.standing().size))
}

// Prefers a placement that cuts all of a leg's shortest routes. It settles for one that cuts only
// some, since on open ground it takes several walls to cut them all.
fn Chain.place_across_routes(edit self, shape: Size) -> Bool {
  proved require @draft.maze.wall_count() < @draft.cap.walls

  // In a corridor, a wall that cuts every route often cuts off the waypoint too, and it's the other
  // placements that prepare the next detour. Always insisting scored a third less on open maps.
  strict_attempts = if @rng.chance(0.5) { aim_attempts } else { 0 }
  for attempt in 0..strict_attempts + fit_attempts {
    leg = @rng.below(@draft.survey.legs.size)
    target = @draft.survey.legs[leg].aim(edit @rng)
    piece = piece_over(@draft.maze.kit, shape, target.cell, edit @rng) else continue
    if not @draft.maze.has_room_for(piece) { continue }
    is_good_enough = (attempt >= strict_attempts) | target.is_on_every_route
    if is_good_enough or @draft.would_cut(leg, piece) {
      @draft.place(piece)
      return true
    }
  }

  false
}

// Places a wall within `reach` squares of another, which may have been lifted.
fn Chain.place_near(edit self, shape: Size, other: Piece, reach: Size) -> Bool {
  proved require @draft.maze.wall_count() < @draft.cap.walls
  claim @draft.maze.wall_count() <= (old self).draft.maze.wall_count() + 1

  for attempt in 0..@style.gap_attempts + fit_attempts {
    cells = @draft.maze.kit.forms[other.form].cells[..]
    shift = Cell { x: @rng.between(-reach, reach), y: @rng.between(-reach, reach) }
    target = other.corner().plus(cells[@rng.below(cells.size)]).plus(shift)
    piece = piece_over(@draft.maze.kit, shape, target, edit @rng) else continue
    if ((piece.form != other.form) | (piece.spot != other.spot)) & @draft.maze.has_room_for(piece) {
      if attempt < @style.gap_attempts and not @draft.maze.may_close_gap(piece) { continue }
      @draft.place(piece)
      return true
    }
  }

  false
}

// Picks a way to lay the shape so that it covers the target. Returns none if that's off the map.
inline fn piece_over(kit: Kit, shape: Size, target: Cell, edit rng: random.Rng) -> Piece? {
  first = kit.first_forms[shape]
  form = first + rng.below(kit.first_forms[shape + 1] - first)
  cells = kit.forms[form].cells[..]
  kit.piece(form, target.minus(cells[rng.below(cells.size)]))
}
