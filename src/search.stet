// Cools several chains side by side, in rounds, and saves the best layout after each round.
import random
import ./anneal { Chain, Style }
import ./best { Best }
import ./puzzle { Puzzle }
import ./referee { Layout, is_fair }
import ./steps { Count }
import ./turns { run_in_turns }

// This is fixed, so that a seed gives the same maze on any number of cores.
const chain_count = 8
const round_count = 100

// The temperature in the first round, as a share of the score per wall. Measuring it that way suits
// maps and stocks of any size.
const first_heat = 0.6

// The temperature in the last round, in steps. However large the score is, a wall may add only 2,
// and this is cold enough to keep it.
const last_temperature = 0.2

const rounds_between_culls = 2

// A batch floods at most about this many squares for each chain, so that it's over in a moment.
const squares_per_batch = 50_000_000

// However small the map is, a trial counts as this many, since making it takes time too.
const least_squares_per_trial = 500

pub type Search<T: Count> {
  chains: List<Chain<T>>,
  trials: Size,
  rounds_done: Size = 0,
  done_this_round: Size = 0,
  pub readonly trials_done: Size = 0,
  pub readonly best: Best,
}
  // The saved best score never falls as the search continues.
  claim every method { @best.layout.score >= old @best.layout.score }

// Every chain begins with `start`, which has no walls in a fresh search.
pub fn Search.new(puzzle: Puzzle, start: Layout, trials: Size, seed: Int) -> Search<T> {
  claim result.best.layout == start

  style: Style = if start.walls.is_empty() { :quick } else { :careful }
  var chains: List<Chain<T>> = [Chain<T>.new(puzzle, random.stream(seed, 0), style)]
  if not start.walls.is_empty() { chains[0].start_from(start) }
  for index in 1..chain_count { chains.push(chains[0].fork(random.stream(seed, index))) }
  Search { chains, trials, best: Best(start) }
}

pub fn Search.is_done(self) -> Bool { @trials_done == @trials }

// Runs the rest of a round, or on a large map a part of it.
pub fn Search.run_batch(edit self, puzzle: Puzzle) {
  require not @is_done()
  claim @best.layout.score >= old @best.layout.score

  squares = puzzle.grid.width * puzzle.grid.height() * (puzzle.route.size - 1)
  squares_per_trial = max(squares, least_squares_per_trial)
  @run_at_most(puzzle, chain_count * squares_per_batch.ceil_div(squares_per_trial))
}

fn Search.run_at_most(edit self, puzzle: Puzzle, limit: Size) {
  left_in_round = share(@trials, round_count, @rounds_done) - @done_this_round
  trials = min(left_in_round, limit)
  heat = heat_in(@rounds_done, @best.layout)
  run_in_turns(
    edit @chains,
    List.filled_by(chain_count, index => share(trials, chain_count, index)),
    heat,
  )

  @trials_done += trials
  @done_this_round += trials
  if trials == left_in_round { @end_round(puzzle) }
}

fn Search.end_round(edit self, puzzle: Puzzle) {
  // A cull never throws away a better layout than the one that's saved.
  claim every chain in old @chains { @best.layout.score >= chain.best.score }

  @save_best(puzzle)
  @rounds_done += 1
  @done_this_round = 0
  if @rounds_done % rounds_between_culls == 0 { cull(edit @chains) }
}

// Readies the best layout for printing, whether or not all of the trials have run.
pub fn Search.finish(edit self, puzzle: Puzzle) {
  claim @best.layout.score >= old @best.layout.score
  claim every chain in @chains { @best.layout.score >= chain.best.score }
  claim is_fair(puzzle, @best.layout)

  @save_best(puzzle)
  @best.tidy(puzzle)
}

fn Search.save_best(edit self, puzzle: Puzzle) {
  leader = @chains.max_by(chain => chain.best.score) else panic("there are no chains")
  @best.offer(puzzle, leader.best)
}

// Returns a round's temperature, as a share of the score per wall.
fn heat_in(round: Size, best: Layout) -> F64 {
  score_per_wall = F64(max(best.score, 1)) / F64(best.walls.size + 1)
  last_heat = last_temperature / score_per_wall
  first_heat * (last_heat / first_heat).pow(F64(round) / F64(round_count - 1))
}

// The chain that's furthest behind gives up its layout for the leader's.
fn cull<T: Count>(edit chains: [Chain<T>]) {
  last = chains.find_min_by(chain => chain.score) else panic("there are no chains")
  leader = chains.find_max_by(chain => chain.score) else panic("there are no chains")
  if last != leader {
    chains.edit_two(last, leader, (edit behind, edit ahead) => behind.adopt(ahead))
  }
}

// Splits a total as evenly as it can be, and returns one of the parts.
fn share(total: Size, parts: Size, index: Size) -> Size {
  require parts > 0

  total / parts + Int(index < total % parts)
}
