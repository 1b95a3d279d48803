// The best layout that the search has saved.
import ./proposal { Proposal, confirm }
import ./puzzle { Puzzle }
import ./referee { Layout, is_fair }
import ./removal { without_idle_walls }

pub type Best { pub readonly layout: Layout }
  // The saved best score never falls.
  claim every method { @layout.score >= old @layout.score }

pub fn Best.new(take layout: Layout) -> Best { Best { layout } }

// Saves a proposal if it scores more.
pub fn Best.offer(edit self, puzzle: Puzzle, proposal: Proposal) {
  claim @layout.score == max(old @layout.score, proposal.score)
  claim if proposal.score <= old @layout.score { @layout == old @layout }
  claim if proposal.score > old @layout.score { @layout.walls == proposal.walls }
  claim if is_fair(puzzle, old @layout) { is_fair(puzzle, @layout) }

  if proposal.score > @layout.score { @layout = confirm(puzzle, proposal) }
}

pub fn Best.drop_idle_walls(edit self, puzzle: Puzzle) {
  claim @layout.score == old @layout.score and is_fair(puzzle, @layout)
  claim @layout.walls.size <= old @layout.walls.size

  @layout = without_idle_walls(puzzle, @layout)
}
