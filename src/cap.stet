// A cap on how many walls a search may use in all.
import ./best { tidied }
import ./contribution { contributions }
import ./puzzle { Puzzle }
import ./referee { Layout, judge }

pub data Cap { walls: Size }

// No maze could reach this one.
pub const no_cap = Cap { walls: Size.largest() }

// Any whole number will do. One that's too large for a Size is more walls than any map holds.
pub Cap is FromText {
  misfit = "must be a whole number, 0 or more"

  fn read(text: Str) -> Cap? {
    Cap { walls: try text.trim_prefix("+").parse_size_clamped() }
  }
}

pub Cap is Shown {
  fn text(self) -> Text { "{@walls}" }
}

// Returns the part of a given maze that a search can start from. If the maze is over the cap, the
// walls that add nothing go first, and then those that add the least.
pub fn cut_down(puzzle: Puzzle, given: Layout, cap: Cap) -> Layout {
  claim result.walls.size <= cap.walls
  claim if given.walls.size <= cap.walls { result == given }

  if given.walls.size <= cap.walls { return given }
  needed = tidied(puzzle, given)
  adds = contributions(puzzle, needed)
  strongest_first = List.filled_by(adds.size, index => index).sorted_by(index => -adds[index])
  walls = strongest_first.first_items(cap.walls).map(index => needed.walls[index])
  judge(puzzle, walls) catch _ { panic("taking walls away broke a rule") }
}
