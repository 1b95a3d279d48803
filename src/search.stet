// Cools several chains side by side, in rounds, and saves the best layout after each round.
import random
import ./anneal { Chain }
import ./best { Best }
import ./puzzle { Puzzle }
import ./referee { Layout }

// This is fixed, so that a seed gives the same maze on any number of cores.
const chain_count = 8
pub const round_count = 100

// The temperature in the first and last rounds, as a share of the score per wall. Measuring it that
// way lets one schedule suit maps and stocks of any size.
const first_heat = 0.6
const last_heat = 0.06

const rounds_between_culls = 2

pub type Search {
  chains: List<Chain>,
  trials: Size,
  pub readonly rounds_done: Size,
  pub readonly best: Best,
}

// `bare` is the layout with no walls.
pub fn Search.new(puzzle: Puzzle, bare: Layout, trials: Size, seed: Int) -> Search {
  chains = List.filled_by(chain_count, index => Chain(puzzle, random.stream(seed, index)))
  Search { chains, trials, rounds_done: 0, best: Best(bare) }
}

pub fn Search.is_done(self) -> Bool { @rounds_done >= round_count }

pub fn Search.run_round(edit self, puzzle: Puzzle) {
  claim @best.layout.score >= old @best.layout.score

  trials = share(@trials, round_count, @rounds_done)
  heat = first_heat * (last_heat / first_heat).pow(F64(@rounds_done) / F64(round_count - 1))
  @chains.parallel_each((index, edit chain) => {
    temperature = heat * F64(chain.best.score) / F64(chain.best.walls.size + 1)
    for _ in 0..share(trials, chain_count, index) { chain.run_trial(puzzle, temperature) }
  })

  for chain in @chains { @best.offer(puzzle, chain.best) }
  @rounds_done += 1
  if @rounds_done % rounds_between_culls == 0 { cull(edit @chains) }
}

pub fn Search.finish(edit self, puzzle: Puzzle) {
  claim @best.layout.score >= old @best.layout.score

  @best.tidy(puzzle)
}

// The chain that's furthest behind gives up its layout for the leader's.
fn cull(edit chains: [Chain]) {
  last = chains.find_min_by(chain => chain.score) else panic("there are no chains")
  leader = chains.find_max_by(chain => chain.score) else panic("there are no chains")
  if last != leader { chains[last].adopt(chains[leader]) }
}

// Splits a total as evenly as it can be, and returns one of the parts.
fn share(total: Size, parts: Size, index: Size) -> Size {
  require parts > 0

  total / parts + Int(index < total % parts)
}
