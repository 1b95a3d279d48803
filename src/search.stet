// Cools several chains side by side, in rounds, and saves the best layout after each round.
import random
import ./anneal { Chain, Style }
import ./best { Best }
import ./cap { Cap }
import ./gates { best_filled_gate }
import ./grid { Cell }
import ./proposal { Proposal }
import ./puzzle { Puzzle }
import ./referee { Layout, is_fair }
import ./removal { judge_rest }
import ./spares { with_spare_walls }
import ./steps { Count }
import ./turns { run_in_turns }

// This is fixed, so that a seed gives the same maze on any number of cores.
const chain_count = 8
const round_count = 100
const rebuild_rounds = 70

// Each stage cools its chains once, and a fresh search has only one. Heat alone seldom changes a
// maze's plan, so a search from a maze first clears a patch of it and rebuilds that. Then it
// refines the best maze so far, which may still be the given one.
//
// `first_heat` is the temperature in the stage's first round, as a share of the score per wall.
// Measuring it that way suits maps and stocks of any size.
table Stage | first_round: Int | end_round: Int | first_heat: F64 | style: Style {
  fresh     | 0                | round_count    | 0.6             | :quick
  rebuild   | 0                | rebuild_rounds | 0.6             | :careful
  refine    | rebuild_rounds   | round_count    | 0.12            | :careful
}

// The temperature in a stage's last round, in steps. However large the score is, a wall may add
// only 2, and this is cold enough to keep it.
const last_temperature = 0.2

const rounds_between_culls = 2

// A shorter search isn't polished, since that could take longer than its trials.
const least_trials_to_polish = 1_000_000

// A batch floods at most about this many squares for each chain, so that it's over in a moment.
const squares_per_batch = 50_000_000

// However small the map is, a trial counts as this many, since making it takes time too.
const least_squares_per_trial = 500

pub type Search<T: Count> {
  chains: List<Chain<T>>,
  stage: Stage,
  trials: Size,
  seed: Int,
  pub readonly cap: Cap,
  rounds_done: Size = 0,
  done_this_round: Size = 0,
  pub readonly trials_done: Size = 0,
  pub readonly best: Best,
}
  // The saved best score never falls as the search continues.
  claim every method { @best.layout.score >= old @best.layout.score }
  // It never saves a layout with more walls than the cap that it was given.
  claim @best.layout.walls.size <= @cap.walls
  claim every method { @cap == old @cap }

// `start` is the layout to beat, which has no walls in a fresh search.
pub fn Search.new(puzzle: Puzzle, start: Layout, trials: Size, seed: Int, cap: Cap) -> Search<T> {
  require start.walls.size <= cap.walls
  claim result.best.layout == start and result.cap == cap

  stage: Stage = if start.walls.is_empty() { :fresh } else { :rebuild }
  layout = if stage is :fresh { start } else { clear_patch(puzzle, start, seed) }
  Search {
    chains: chains_from<T>(puzzle, layout, stage, seed, cap),
    stage,
    trials,
    seed,
    cap,
    best: Best(start),
  }
}

fn chains_from<T: Count>(
  puzzle: Puzzle,
  layout: Layout,
  stage: Stage,
  seed: Int,
  cap: Cap,
) -> List<Chain<T>> {
  var chains: List<Chain<T>> = [Chain<T>.new(puzzle, cap, random.stream(seed, 0), stage.style)]
  if not layout.walls.is_empty() { chains[0].start_from(layout) }
  for index in 1..chain_count { chains.push(chains[0].fork(random.stream(seed, index))) }
  chains
}

// Picks a wall, and takes away those nearest to it: from a quarter to three quarters of them all.
fn clear_patch(puzzle: Puzzle, layout: Layout, seed: Int) -> Layout {
  require not layout.walls.is_empty()

  var rng = random.stream(seed, chain_count)
  middle = layout.walls[rng.below(layout.walls.size)].corner
  walls = layout.walls.sorted_by(wall => {
    Cell { x, y } = wall.corner.minus(middle)
    x * x + y * y
  })

  cleared = rng.between(walls.size / 4, (3 * walls.size).ceil_div(4))
  judge_rest(puzzle, walls[cleared..])
}

pub fn Search.is_done(self) -> Bool { @trials_done == @trials }

pub fn Search.has_earned_polish(self) -> Bool { @is_done() and @trials >= least_trials_to_polish }

// Runs the rest of a round, or on a large map a part of it.
pub fn Search.run_batch(edit self, puzzle: Puzzle) {
  require not @is_done()
  claim @best.layout.score >= old @best.layout.score

  squares = puzzle.grid.width * puzzle.grid.height() * (puzzle.route.size - 1)
  squares_per_trial = max(squares, least_squares_per_trial)
  @run_at_most(puzzle, chain_count * squares_per_batch.ceil_div(squares_per_trial))
}

fn Search.run_at_most(edit self, puzzle: Puzzle, limit: Size) {
  left_in_round = share(@trials, round_count, @rounds_done) - @done_this_round
  trials = min(left_in_round, limit)
  heat = heat_in(@stage, @rounds_done, @best.layout)
  run_in_turns(
    edit @chains,
    List.filled_by(chain_count, index => share(trials, chain_count, index)),
    heat,
  )

  @trials_done += trials
  @done_this_round += trials
  if trials == left_in_round { @end_round(puzzle) }
}

fn Search.end_round(edit self, puzzle: Puzzle) {
  // A cull never throws away a better layout than the one that's saved.
  claim every chain in old @chains { @best.layout.score >= chain.best.score }

  @save_best(puzzle)
  @rounds_done += 1
  @done_this_round = 0
  if @rounds_done % rounds_between_culls == 0 { cull(edit @chains) }
  if @stage is :rebuild and @rounds_done == rebuild_rounds {
    @stage = :refine
    @chains.clear()  // This frees their memory for the new ones.
    @chains = chains_from<T>(puzzle, @best.layout, @stage, @seed, @cap)
  }
}

// Follows the trials with what a player would try first, for as long as it may go on.
pub fn Search.polish(edit self, puzzle: Puzzle, may_go_on: fn() -> Bool) {
  claim @best.layout.score >= old @best.layout.score
  claim every chain in old @chains { @best.layout.score >= chain.best.score }

  @save_best(puzzle)
  @chains.truncate(1)  // This frees their memory for the drafts that polishing uses.
  if best_filled_gate<T>(puzzle, @best.layout.score, @cap, may_go_on) is some(gate) {
    @save(puzzle, gate)
  }

  // A new wall can make a place for another. It can also leave others idle, and dropping those
  // frees their stock and their ground. So this only ends when a layout with no idle walls gains
  // nothing.
  while may_go_on() {
    @best.drop_idle_walls(puzzle)
    grown = with_spare_walls<T>(puzzle, @best.layout, @cap, may_go_on)
    if grown.score <= @best.layout.score { break }
    @save(puzzle, grown)
  }
}

// Readies the best layout for printing, whether or not all of the trials have run.
pub fn Search.finish(edit self, puzzle: Puzzle) {
  claim @best.layout.score >= old @best.layout.score
  claim every chain in @chains { @best.layout.score >= chain.best.score }
  claim is_fair(puzzle, @best.layout)

  @save_best(puzzle)
  @best.drop_idle_walls(puzzle)
}

fn Search.save_best(edit self, puzzle: Puzzle) {
  leader = @chains.max_by(chain => chain.best.score) else panic("there are no chains")
  @save(puzzle, leader.best)
}

fn Search.save(edit self, puzzle: Puzzle, proposal: Proposal) {
  if proposal.walls.size > @cap.walls { panic("the search went over its cap") }
  @best.offer(puzzle, proposal)
}

// Returns a round's temperature, as a share of the score per wall.
fn heat_in(stage: Stage, round: Size, best: Layout) -> F64 {
  score_per_wall = F64(max(best.score, 1)) / F64(best.walls.size + 1)
  last_heat = last_temperature / score_per_wall
  progress = F64(round - stage.first_round) / F64(stage.end_round - stage.first_round - 1)
  stage.first_heat * (last_heat / stage.first_heat).pow(progress)
}

// The chain that's furthest behind gives up its layout for the leader's.
fn cull<T: Count>(edit chains: [Chain<T>]) {
  last = chains.find_min_by(chain => chain.draft.score) else panic("there are no chains")
  leader = chains.find_max_by(chain => chain.draft.score) else panic("there are no chains")
  if last != leader {
    chains.edit_two(last, leader, (edit behind, edit ahead) => behind.adopt(ahead))
  }
}

// Splits a total as evenly as it can be, and returns one of the parts.
fn share(total: Size, parts: Size, index: Size) -> Size {
  require parts > 0

  total / parts + Int(index < total % parts)
}
