// A cap on how many walls a search may use in all, and the rule for a given maze that's over it.
//
// A search never goes over the cap, so it starts from a part of such a maze (`cut_down`). But a
// given score is never lost, so the maze itself is printed if the search falls short (`choose`).
import ./contribution { contributions }
import ./puzzle { Puzzle }
import ./referee { Layout, is_fair }
import ./removal { judge_rest, without_idle_walls }

pub data Cap { walls: Size }

// No maze could reach this one.
pub const no_cap = Cap { walls: Size.largest() }

// Any whole number will do. One that's too large for a Size is more walls than any map holds.
pub Cap is FromText {
  misfit = "must be a whole number, 0 or more"

  fn read(text: Str) -> Cap? {
    Cap { walls: try text.trim_prefix("+").parse_size_clamped() }
  }
}

pub Cap is Shown {
  fn text(self) -> Text { "{@walls}" }
}

// Returns the part of a given maze that a search can start from. If the maze is over the cap, the
// walls that add nothing go first, and then those that add the least.
pub fn cut_down(puzzle: Puzzle, given: Layout, cap: Cap) -> Layout {
  claim result.walls.size <= cap.walls
  claim if given.walls.size <= cap.walls { result == given }

  if given.walls.size <= cap.walls { return given }
  needed = without_idle_walls(puzzle, given)
  adds = contributions(puzzle, needed)
  strongest_first = List.filled_by(adds.size, index => index).sorted_by(index => -adds[index])
  judge_rest(puzzle, strongest_first.first_items(cap.walls).map(index => needed.walls[index]))
}

// The maze to print, and a warning if it's over the cap.
pub data Choice { layout: Layout, warning: Text? }

// `found` is the best that a search found within the cap. It wins a tie.
pub fn choose(puzzle: Puzzle, given: Layout, found: Layout, cap: Cap) -> Choice {
  claim result.layout.score == max(found.score, given.score)
  claim if is_fair(puzzle, found) { is_fair(puzzle, result.layout) }
  claim if found.score >= given.score {
    result.layout == found
  } else {
    result.layout.walls.size <= given.walls.size
  }

  layout = if found.score >= given.score { found } else { without_idle_walls(puzzle, given) }
  if layout.walls.size <= cap.walls { return Choice { layout, warning: none } }
  warning = "this is the given maze, which has more walls than --walls {cap} allows. "
    + "The best that was found within the cap scores only {found.score}"
  Choice { layout, warning }
}
