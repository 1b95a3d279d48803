// Takes walls away from a legal layout, which can never break a rule or raise the score.
import ./maze { Maze }
import ./proposal { in_reading_order }
import ./puzzle { Puzzle, Wall }
import ./referee { Layout, is_fair, judge }

// `rest` has to be some of a legal layout's walls.
pub fn judge_rest(puzzle: Puzzle, rest: [Wall]) -> Layout {
  claim result.walls == rest and is_fair(puzzle, result)

  judge(puzzle, rest) catch _ { panic("taking walls away broke a rule") }
}

// Drops walls one at a time, from the last, while the score stays the same. One pass is enough,
// since dropping a wall never makes another matter less. The rest are put in reading order.
pub fn without_idle_walls(puzzle: Puzzle, layout: Layout) -> Layout {
  claim result.score == layout.score and is_fair(puzzle, result)
  claim result.walls.size <= layout.walls.size

  var maze = Maze(puzzle)
  maze.place_all(layout.walls)
  maze.keep()
  for index in reverse 0..layout.walls.size {
    invariant maze.is_at_rest() and maze.wall_count() <= layout.walls.size

    _ = maze.lift(index)
    score = maze.score() else panic("taking a wall away cut off a waypoint")
    if score == layout.score { maze.keep() } else { maze.undo() }
  }

  in_reading_order(puzzle, maze.walls(), layout.score)
}
