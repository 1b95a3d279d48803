// Runs chains on all cores, in short turns. Some chains' trials cost more than others', so with one
// turn each, most cores would wait for the slowest. A chain's result doesn't depend on its turns.
import parallel
import ./anneal { Chain }
import ./steps { Count }

const turns_per_chain = 6

// A shorter turn isn't worth handing to another core.
const shortest_turn = 16

type Task<T: Count> { index: Size, chain: Chain<T>, trials_left: Size, turn: Size }

// Runs `trials[i]` trials of chain i.
pub fn run_in_turns<T: Count>(edit chains: List<Chain<T>>, trials: [Size], heat: F64) {
  var tasks = List<Task<T>>()
  for index, chain in take replace(edit chains, []) {
    turn = max(trials[index].ceil_div(turns_per_chain), shortest_turn)
    tasks.push(Task { index, chain, trials_left: trials[index], turn })
  }

  var done = parallel.work_through(
    tasks,
    at_once: trials.size,
    next: (edit waiting) => take_furthest_behind(edit waiting),
    run: (take task) => take_turn(task, heat),
    finish: (edit waiting, take task) => waiting.push(task),
  )

  done.sort_by(task => task.index)
  for task in take done { chains.push(task.chain) }
}

fn take_furthest_behind<T: Count>(edit waiting: List<Task<T>>) -> Task<T>? {
  at = try waiting.find_max_by(task => task.trials_left)
  if waiting[at].trials_left == 0 { none } else { waiting.swap_remove(at) }
}

fn take_turn<T: Count>(take task: Task<T>, heat: F64) -> Task<T> {
  var next = task
  count = min(next.turn, next.trials_left)
  next.chain.run_trials(count, heat)
  next.trials_left -= count
  next
}
