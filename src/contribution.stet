// What each wall adds to the score, by the referee's count.
import ./puzzle { Puzzle, Wall }
import ./referee { Layout }
import ./removal { judge_rest }
import ./rules { has_score }

// Each number is how much the score would fall without that wall, if all the others stayed.
pub spec fn are_contributions(puzzle: Puzzle, layout: Layout, losses: [Int]) -> Bool {
  losses.size == layout.walls.size and every i in 0..losses.size {
    has_score(puzzle, layout.walls.without(i), layout.score - losses[i])
  }
}

pub fn contributions(puzzle: Puzzle, layout: Layout) -> List<Int> {
  claim are_contributions(puzzle, layout, result)

  var losses = List<Int>()
  for index in 0..layout.walls.size {
    losses.push(layout.score - score_without(puzzle, layout.walls, index))
  }

  losses
}

fn score_without(puzzle: Puzzle, walls: [Wall], index: Size) -> Int {
  require index < walls.size
  claim has_score(puzzle, walls.without(index), result)

  var others = copy walls
  _ = others.remove(index)
  judge_rest(puzzle, others).score
}
