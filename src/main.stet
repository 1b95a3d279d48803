// detour [PUZZLE] [--trials N] [--seed N]
import cli
import io
import system
import ./parse { Mistake, parse }
import ./puzzle { Puzzle }
import ./referee { Layout, judge }
import ./report { report }
import ./search { Search }

// Places walls from a limited stock to make the route through a maze as long as it can.
data Options {
  file: cli.File?,            // the puzzle, or standard input if there's none
  trials: Size = 10_000_000,  // how many changes to try
  seed: Int = 1,              // another seed gives another search
}

Options is cli.Cli {
  file as "PUZZLE", trials as "-n --trials", seed as "-s --seed"
}

fn bare_layout(puzzle: Puzzle) -> Layout {
  judge(puzzle, []) catch foul {
    :cut_off(next) = foul else panic("only a wall can be misplaced or out of stock")
    (from, to) = (puzzle.route[next - 1].mark, puzzle.route[next].mark)
    fail Mistake { line: none, message: "there's no way from {from} to {to}, even with no walls" }
  }
}

fn solve(options: Options) -> Text {
  input = io.reader_or_stdin(options.file?.path()).read_all()
  puzzle = parse(input.utf8() else fail Mistake { line: none, message: "the puzzle isn't UTF-8" })
  bare = bare_layout(puzzle)
  var search = Search(puzzle, bare, options.trials, options.seed)
  while not search.is_done() { search.run_round(puzzle) }
  search.finish(puzzle)
  report(puzzle, search.best.layout, bare.score)
}

fn main() -> u8 {
  options = cli.read<Options>("detour") catch e { return cli.report(e) }
  text = solve(options) catch e {
    return match e {
      Mistake(mistake) => {
        place = if mistake.line is some(number) { "line {number}: " } else { "" }
        io.report(1, "detour: {system.unquoted_line(place + mistake.message)}")
      }
      io.Error(reason) => io.report(2, "detour: {reason}")
    }
  }

  io.write_stdout(text) catch e { return io.report(3, "detour: output was lost: {e}") }
  0
}
