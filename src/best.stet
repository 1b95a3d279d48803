// The best layout that the search has saved.
import ./anneal { Proposal }
import ./maze { needed_walls }
import ./puzzle { Puzzle, Wall }
import ./referee { Layout, is_fair, judge }

pub type Best { pub readonly layout: Layout }
  // The saved best score never falls.
  claim every method { @layout.score >= old @layout.score }

pub fn Best.new(take layout: Layout) -> Best { Best { layout } }

// Saves a proposal if it scores more.
pub fn Best.offer(edit self, puzzle: Puzzle, proposal: Proposal) {
  claim @layout.score == max(old @layout.score, proposal.score)
  claim if proposal.score <= old @layout.score { @layout == old @layout }
  claim if proposal.score > old @layout.score { @layout.walls == proposal.walls }
  claim if is_fair(puzzle, old @layout) { is_fair(puzzle, @layout) }

  if proposal.score > @layout.score { @layout = confirm(puzzle, proposal) }
}

pub fn Best.tidy(edit self, puzzle: Puzzle) {
  claim @layout.score == old @layout.score and is_fair(puzzle, @layout)
  claim @layout.walls.size <= old @layout.walls.size

  @layout = tidied(puzzle, @layout)
}

// Puts the walls that add nothing back in stock, and the rest in reading order.
pub fn tidied(puzzle: Puzzle, layout: Layout) -> Layout {
  claim result.score == layout.score and is_fair(puzzle, result)
  claim result.walls.size <= layout.walls.size

  in_reading_order(puzzle, needed_walls(puzzle, layout), layout.score)
}

// The walls have to be legal, and have that score.
pub fn in_reading_order(puzzle: Puzzle, walls: [Wall], score: Int) -> Layout {
  claim result.score == score and is_fair(puzzle, result) and is_permutation(result.walls, walls)

  sorted = walls.sorted_by(wall => {
    first = wall.corner.plus(puzzle.pose_of(wall)[0])
    (first.y, first.x)
  })

  confirm(puzzle, Proposal { walls: sorted, score })
}

// A proposal that the referee disputes can only come from a bug.
fn confirm(puzzle: Puzzle, proposal: Proposal) -> Layout {
  claim result.score == proposal.score and is_fair(puzzle, result)

  layout = judge(puzzle, proposal.walls) catch _ { panic("the search broke a rule") }
  if layout.score != proposal.score { panic("the search got a score wrong") }
  layout
}
