// A legal layout and its exact score, which change one trial at a time. Walls are lifted and
// placed, the trial is scored, and then it's kept or undone. Annealing and polishing each choose
// their own trials.
import ./cap { Cap }
import ./grid { Spot, is_listed }
import ./kit { Piece }
import ./maze { Maze, kept_walls_obey_the_rules }
import ./proposal { Proposal }
import ./puzzle { Puzzle, Wall }
import ./referee { Layout }
import ./rules
import ./screen { Screen }
import ./steps { Count }
import ./survey { Survey }

pub type Draft<T: Count> {
  pub readonly maze: Maze,
  accepted: ProofOnly<List<Wall>>,  // The maze's walls, which even a refused trial may reorder.
  pub readonly score: Int,
  pub readonly survey: Survey<T>,  // As of the last trial that was kept.
  pub readonly cap: Cap,
  screen: Screen<T>,
  opened: List<Spot> = [],  // This and `closed` are working space.
  closed: List<Spot> = [],
}
  // Every layout that a draft accepts obeys the rules, and its score is exact.
  claim rules.is_legal(@maze.kit.puzzle, @accepted)
    and rules.has_score(@maze.kit.puzzle, @accepted, @score)
  // The survey and the maze both hold that layout.
  claim @survey.shows(@maze.kit.puzzle, @accepted)
  claim is_permutation(@accepted, @maze.kept_walls())
  claim every spot: Int {
    @maze.had_open(spot) == rules.is_open_spot(@maze.kit.puzzle, @accepted, spot)
  }
  claim every method except [copy_from] { @maze.kit.puzzle == old @maze.kit.puzzle }
  // It never has more walls than its cap, even partway through a trial.
  claim @maze.wall_count() <= @cap.walls and @accepted.size <= @cap.walls

// No trial has begun since the last one was kept.
pub spec fn Draft.is_settled(self) -> Bool {
  @maze.is_at_rest() and @accepted == @maze.kept_walls()
}

// Starts from the bare map, which mustn't cut off a waypoint.
pub fn Draft.new(puzzle: Puzzle, cap: Cap) -> Draft<T> {
  claim result.maze.kit.puzzle == puzzle and result.cap == cap

  maze = Maze(puzzle)
  survey = Survey<T>.new(puzzle)
  prove rules.is_well_formed(maze.kit.puzzle)
  score = survey.score(proof_only(puzzle), proof_only([]))
  Draft { screen: Screen(survey), maze, accepted: proof_only([]), score, survey, cap }
}

// Puts a whole layout on a new draft's map, as one trial that's kept.
pub fn Draft.start_from(edit self, layout: Layout) {
  require @maze.wall_count() + layout.walls.size <= @cap.walls
  claim @score == layout.score and @is_settled()

  @maze.place_all(layout.walls)
  @keep(layout.score)
}

// Takes on the layout of another draft of the same puzzle.
pub fn Draft.copy_from(edit self, other: Draft<T>) {
  require other.cap == @cap

  (@maze, @accepted, @score) = (other.maze, other.accepted, other.score)
  @survey.copy_from(other.survey)
}

// No trial may be under way.
pub fn Draft.proposal(self) -> Proposal {
  claim result.score == @score
  claim if @is_settled() {
    rules.is_legal(@maze.kit.puzzle, result.walls)
      and rules.has_score(@maze.kit.puzzle, result.walls, result.score)
  }

  Proposal { walls: @maze.walls(), score: @score }
}

pub inline fn Draft.is_under_cap(self) -> Bool { @maze.wall_count() < @cap.walls }

pub inline fn Draft.lift(edit self, index: Int) -> Piece { @maze.lift(index) }

pub inline fn Draft.place(edit self, piece: Piece) {
  proved require @maze.fits(piece), @maze.wall_count() < @cap.walls

  @maze.place(piece)
}

// Returns false if a wall has no room or would be over the cap, which may leave others placed.
pub inline fn Draft.try_to_place(edit self, walls: [Wall]) -> Bool {
  for wall in walls {
    piece = @maze.kit.piece_of(wall) else return false
    if not @is_under_cap() or not @maze.has_room_for(piece) { return false }
    @maze.place(piece)
  }

  true
}

// Says whether the wall would cut all of the leg's shortest routes in the layout that was last
// kept.
pub inline fn Draft.would_cut(edit self, leg: Int, piece: Piece) -> Bool {
  @survey.would_cut(leg, @maze.kit, [piece])
}

// Returns none if the trial cuts off a waypoint. A score below `floor` may be given as any higher
// number that's still below it.
pub inline fn Draft.score_trial(edit self, floor: Int) -> Int? {
  @screen.score(edit @maze, edit @survey, floor)
}

pub inline fn Draft.undo(edit self) { @maze.undo() }

// The score came from bounds and floods, and the mended distances have to confirm it.
pub fn Draft.keep(edit self, score: Int) {
  claim @score == score and @is_settled()

  @maze.list_changes(edit @opened, edit @closed)
  spec covered = @closed
  @closed.retain(spot => @survey.is_open(spot))
  prove every spot: Int {
    if @maze.had_open(spot) { is_listed(@closed, spot) == is_listed(covered, spot) }
  }

  @maze.keep()
  @accepted = proof_only(@maze.kept_walls())
  proof kept_walls_obey_the_rules(@maze)
  prove every spot: Int {
    if is_listed(@closed, spot) { not @maze.had_open(spot) }
  }

  prove every stop in @maze.kit.puzzle.route {
    rules.is_open_spot(@maze.kit.puzzle, @accepted, @maze.kit.puzzle.grid.spot_at(stop.cell))
  }

  @survey.update(@opened, @closed)
  if @survey.score(@maze.kit.puzzle, @accepted) != score { panic("a trial was scored wrongly") }
  @score = score
}

// Returns the score with some spare walls added, if they fit, keep to the cap, cut off no waypoint
// and beat a score. The layout is left as it was.
pub simd fn Draft.score_with(edit self, walls: [Wall], to_beat: Int) -> Int? {
  score = if @try_to_place(walls) { @score_trial(to_beat + 1) } else { none }
  @undo()
  if score is some(steps) and steps > to_beat { steps } else { none }
}
