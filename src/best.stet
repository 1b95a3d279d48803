// The best layout that the search has saved.
import ./anneal { Proposal }
import ./puzzle { Puzzle }
import ./referee { Layout, judge }

pub type Best { pub readonly layout: Layout }

pub fn Best.new(take layout: Layout) -> Best { Best { layout } }

// Saves a proposal if it scores more. One that the referee disputes can only come from a bug.
pub fn Best.offer(edit self, puzzle: Puzzle, proposal: Proposal) {
  claim @layout.score == max(old @layout.score, proposal.score)

  if proposal.score <= @layout.score { return }
  layout = judge(puzzle, proposal.walls) catch _ { panic("the search broke a rule") }
  if layout.score != proposal.score { panic("the search got a score wrong") }
  @layout = layout
}
