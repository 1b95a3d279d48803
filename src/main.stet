// detour [PUZZLE] [--trials N] [--seed N] [--walls N] [--score MAZE | --from MAZE]
import cli
import io
import sockets
import system
import tasks
import ./admit { admit }
import ./cap { Cap, Choice, choose, cut_down, no_cap }
import ./contribution { contributions }
import ./listing { read_listing }
import ./parse { Mistake, parse }
import ./proposal { in_reading_order }
import ./puzzle { Puzzle }
import ./referee { Layout, is_fair, judge }
import ./report { Origin, report }
import ./rules { is_cut }
import ./search { Search }
import ./steps { Count }

// Places walls from a limited stock to make the route through a maze as long as it can.
data Options {
  file: cli.File?,            // the puzzle, or standard input if there's none
  trials: Size = 10_000_000,  // how many changes to try
  seed: Int = 1,              // another seed gives another search
  walls: Cap?,                // use at most this many walls in all
  score: cli.File?,           // score this maze, and don't search
  from: cli.File?,            // search on from this maze
} where score is none or from is none, "--score and --from can't be used together"

Options is cli.Cli {
  file as "PUZZLE",
  trials as "-n --trials",
  seed as "-s --seed",
  walls as "--walls N",
  score as "--score MAZE",
  from as "--from MAZE"
}

type BadMaze { file: Text, mistake: Mistake }

// How a search ended.
type Outcome { best: Layout, trials_done: Size }

// Signals are caught all the way from parsing the puzzle to printing its report.
claim before parse(_) inside sockets.until_signal { true }
claim before io.write_stdout(_) inside sockets.until_signal { parse returned _ }

// No report has a lower score than the maze that was given, even if the search was interrupted.
claim before report(_, layout, _, _, _) {
  every admit returned given { layout.score >= given.score }
}

fn bare_layout(puzzle: Puzzle) -> Layout {
  claim if succeeds { result.walls.is_empty() and is_fair(puzzle, result) }

  // The user is only told that there's no way through if there really is none.
  claim if fails {
    any leg in 0..puzzle.route.size { is_cut(puzzle, [], leg) }
  }

  judge(puzzle, []) catch foul {
    :cut_off(next) = foul else panic("only a wall can be misplaced or out of stock")
    leg = puzzle.leg_name(next - 1)
    fail Mistake { line: none, message: "there's no way from {leg}, even with no walls" }
  }
}

// Its walls are sorted, so that the order they came in makes no difference.
fn given_layout(puzzle: Puzzle, file: cli.File) -> Layout {
  claim if succeeds { is_fair(puzzle, result) }

  bytes = tasks.uncanceled(forever, () => io.read(file.path()))
  layout = admit(puzzle, read_listing(puzzle, bytes.utf8_lossy())) catch mistake {
    fail BadMaze { file: file.text(), mistake }
  }

  in_reading_order(puzzle, layout.walls, layout.score)
}

// A signal only cuts the trials short, and the program ends by it once the report is out.
fn read_and_solve(options: Options) -> u8 {
  input = io.reader_or_stdin(options.file?.path()).read_all()
  (exit_code, received) =
    sockets.until_signal([:int, :term, :hup], forever, () => solve(input, options))
  if exit_code == 0 and received is some(signal) { Signals.exit_with_signal(signal) }
  exit_code
}

fn solve(input: [u8], options: Options) -> u8 {
  // A report is within the cap, unless it keeps the score of a given maze that was over it too.
  claim before print_report(_, layout, _, _) {
    if options.walls is some(limit) and layout.walls.size > limit.walls {
      any given_layout returned start {
        start.walls.size >= layout.walls.size and start.score == layout.score
      }
    }
  }

  puzzle = parse(input.utf8() else fail Mistake { line: none, message: "the puzzle isn't UTF-8" })
  bare = bare_layout(puzzle)
  if options.score is some(file) {
    return print_report(puzzle, given_layout(puzzle, file), bare, :given)
  }

  if options.from is some(file) {
    return search_and_report(puzzle, bare, given_layout(puzzle, file), options)
  }

  search_and_report(puzzle, bare, bare, options)
}

// `given` is the maze to beat, which is the bare map in a fresh search.
fn search_and_report(puzzle: Puzzle, bare: Layout, given: Layout, options: Options) -> u8 {
  proved require bare.walls.is_empty() and is_fair(puzzle, bare)

  cap = options.walls else no_cap
  outcome = search_from(puzzle, cut_down(puzzle, given, cap), cap, options)
  choice = choose(puzzle, given, outcome.best, cap)
  origin: Origin = if options.from is none { :fresh_search } else { :search_from(given.score) }
  exit_code = print_report(puzzle, choice.layout, bare, origin)
  if exit_code == 0 { print_warnings(choice, outcome, options) }
  exit_code
}

fn search_from(puzzle: Puzzle, start: Layout, cap: Cap, options: Options) -> Outcome {
  // No walk is longer than the map is large, and narrower numbers take less time and memory.
  is_small = puzzle.grid.rows.sum(row => row.count(is_open => is_open)) < u16.max_value() - 1
  if is_small {
    run_search<u16>(puzzle, start, cap, options)
  } else {
    run_search<u32>(puzzle, start, cap, options)
  }
}

fn run_search<T: Count>(puzzle: Puzzle, start: Layout, cap: Cap, options: Options) -> Outcome {
  claim is_fair(puzzle, result.best) and result.best.score >= start.score
  claim result.best.walls.size <= cap.walls

  var search = Search<T>.new(puzzle, start, options.trials, options.seed, cap)
  run_trials(puzzle, edit search)
  if search.has_earned_polish() { search.polish(puzzle, tasks.yield_now) }
  search.finish(puzzle)
  Outcome { best: search.best.layout, trials_done: search.trials_done }
}

// It stops early if the task is canceled.
fn run_trials<T: Count>(puzzle: Puzzle, edit search: Search<T>) {
  claim search.best.layout.score >= old search.best.layout.score and search.cap == old search.cap

  shows_progress = Terminal.is_terminal(:error)
  while not search.is_done() and tasks.yield_now() {
    before = search.best.layout.score
    search.run_batch(puzzle)
    score = search.best.layout.score
    if shows_progress and score > before {
      io.print_error("{score} after {search.trials_done.with_commas()} trials")
    }
  }
}

fn print_warnings(choice: Choice, outcome: Outcome, options: Options) {
  if choice.warning is some(warning) { io.print_error("detour: {warning}") }
  if outcome.trials_done < options.trials {
    io.print_error("detour: stopped after {outcome.trials_done.with_commas()} trials")
  }
}

fn print_report(puzzle: Puzzle, layout: Layout, bare: Layout, origin: Origin) -> u8 {
  proved require is_fair(puzzle, layout), rules.has_score(puzzle, [], bare.score)
  proved require if origin is :search_from(start_score) { layout.score >= start_score }

  adds = contributions(puzzle, layout)
  if origin is not :given and adds.any(steps => steps <= 0) {
    panic("a wall that adds nothing was kept")
  }

  text = report(puzzle, layout, adds, bare.score, origin)
  tasks.uncanceled(forever, () => io.write_stdout(text)) catch e {
    return io.report(3, "detour: output was lost: {e}")
  }

  0
}

fn describe(mistake: Mistake) -> Text {
  if mistake.line is some(number) { "line {number}: {mistake.message}" } else { mistake.message }
}

fn refuse(message: Str) -> u8 { io.report(1, "detour: {system.unquoted_line(message)}") }

fn main() -> u8 {
  options = cli.read<Options>("detour") catch e { return cli.report(e) }
  read_and_solve(options) catch e {
    match e {
      Mistake(mistake) => refuse(describe(mistake))
      BadMaze(bad) => refuse("{bad.file}: {describe(bad.mistake)}")
      io.Error(reason) => io.report(2, "detour: {reason}")
    }
  }
}
