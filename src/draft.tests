import runtime
import sim
import tasks
import ./cap { no_cap }
import ./model
import ./parse { parse }

fn dots(squares: [(Int, Int)]) -> List<Wall> { squares.map(((x, y)) => model.wall_at(0, 0, x, y)) }

test "a trial is never kept with a wrong score, a blocked route or too many walls" {
  puzzle = parse("map\nS.L.\n....\n\nroute S L\n\nwall dot 2\n#")
  (walls, score, message) = each(
    (dots([(1, 0)]), 2, "a trial was scored wrongly"),
    (dots([(1, 0)]), 6, "a trial was scored wrongly"),
    (dots([(1, 0), (1, 1)]), 4, "a waypoint was cut off"),
    (dots([(1, 0), (3, 0), (3, 1)]), 4, "a wall was out of stock"),
  )

  sim.allow_panics(1)
  outcome = tasks.isolated(() => {
    var draft = Draft<u16>.new(puzzle, no_cap)
    for wall in walls {
      draft.maze.place(draft.maze.kit.piece_of(wall) else panic("it's off the map"))
    }

    draft.keep(score)
    "kept {score}"
  }) catch _ {
    runtime.last_stop()?.message else ""
  }

  expect outcome.contains(message)
}
