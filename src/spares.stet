// Annealing only adds walls at random, so it can leave a place where a spare one would add steps.
import ./cap { Cap }
import ./draft { Draft }
import ./grid { Cell }
import ./proposal { Proposal }
import ./puzzle { Puzzle, Wall }
import ./referee { Layout }
import ./steps { Count }

// Tries each pose of each spare shape once on every square, for as long as it may go on, and keeps
// those that raise the score.
pub fn with_spare_walls<T: Count>(
  puzzle: Puzzle,
  layout: Layout,
  cap: Cap,
  may_go_on: fn() -> Bool,
) -> Proposal {
  require layout.walls.size <= cap.walls

  var draft = Draft<T>.new(puzzle, cap)
  draft.start_from(layout)
  for shape, stocked in puzzle.stock {
    for pose in 0..stocked.poses.size {
      for y in 0..puzzle.grid.height() {
        for x in 0..puzzle.grid.width {
          if draft.maze.spare[shape] == 0 { break }
          if not may_go_on() { return draft.proposal() }
          add_if_better(edit draft, Wall { shape, pose, corner: Cell { x, y } })
        }
      }
    }
  }

  draft.proposal()
}

// Adds a spare wall, if it may go there and raises the score.
fn add_if_better<T: Count>(edit draft: Draft<T>, wall: Wall) {
  score = draft.score_with([wall], draft.score) else return
  if not draft.try_to_place([wall]) { panic("a wall lost its room") }
  draft.keep(score)
}
