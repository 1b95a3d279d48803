// A cap on how many walls a search may use in all.
import ./best { tidied }
import ./contribution { contributions }
import ./puzzle { Puzzle }
import ./referee { Layout, judge }

// Returns the part of a given maze that a search can start from. If the maze is over the cap, the
// walls that add nothing go first, and then those that add the least.
pub fn cut_down(puzzle: Puzzle, given: Layout, cap: Size) -> Layout {
  claim result.walls.size <= cap
  claim if given.walls.size <= cap { result == given }

  if given.walls.size <= cap { return given }
  needed = tidied(puzzle, given)
  adds = contributions(puzzle, needed)
  strongest_first = List.filled_by(adds.size, index => index).sorted_by(index => -adds[index])
  walls = strongest_first.first_items(cap).map(index => needed.walls[index])
  judge(puzzle, walls) catch _ { panic("taking walls away broke a rule") }
}
