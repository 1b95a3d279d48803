// Annealing only adds walls at random, so it can leave a place where a spare one would add steps.
import random
import ./anneal { Chain }
import ./cap { Cap }
import ./grid { Cell }
import ./proposal { Proposal }
import ./puzzle { Puzzle, Wall }
import ./referee { Layout }
import ./steps { Count }

// Tries each pose of each spare shape once on every square, for as long as it may go on, and keeps
// those that raise the score.
pub fn with_spare_walls<T: Count>(
  puzzle: Puzzle,
  layout: Layout,
  cap: Cap,
  may_go_on: fn() -> Bool,
) -> Proposal {
  require layout.walls.size <= cap.walls

  var chain = Chain<T>.new(puzzle, cap, random.new(0))
  chain.start_from(layout)
  for shape, stocked in puzzle.stock {
    for pose in 0..stocked.poses.size {
      for y in 0..puzzle.grid.height() {
        for x in 0..puzzle.grid.width {
          if not chain.has_spare(shape) { break }
          if not may_go_on() { return chain.best }
          chain.add_if_better(Wall { shape, pose, corner: Cell { x, y } })
        }
      }
    }
  }

  chain.best
}
