// How walls that the referee hasn't seen become a layout that may be saved or printed.
import ./puzzle { Puzzle, Wall }
import ./referee { Layout, is_fair, judge }

// Walls, and what they're said to score.
pub data Proposal { walls: List<Wall>, score: Int }

// A proposal that the referee disputes can only come from a bug.
pub fn confirm(puzzle: Puzzle, proposal: Proposal) -> Layout {
  claim result.score == proposal.score and is_fair(puzzle, result)

  layout = judge(puzzle, proposal.walls) catch _ { panic("the search broke a rule") }
  if layout.score != proposal.score { panic("the search got a score wrong") }
  layout
}

// The walls have to be legal, and have that score.
pub fn in_reading_order(puzzle: Puzzle, walls: [Wall], score: Int) -> Layout {
  claim result.score == score and is_fair(puzzle, result) and is_permutation(result.walls, walls)

  sorted = walls.sorted_by(wall => {
    first = wall.corner.plus(puzzle.pose_of(wall)[0])
    (first.y, first.x)
  })

  confirm(puzzle, Proposal { walls: sorted, score })
}
