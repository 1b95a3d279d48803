import sim
import tasks
import ./model { wall_at }
import ./parse { parse }
import ./referee { judge }

const two_rows = "map\nS.L\n...\n\nroute S L\n\nwall dot 2\n#"

test "only a higher score replaces the saved layout" {
  puzzle = parse(two_rows)
  var best = Best(judge(puzzle, []))
  best.offer(puzzle, Proposal { walls: [wall_at(0, 0, 1, 1)], score: 2 })
  expect best.layout.walls.is_empty()
  best.offer(puzzle, Proposal { walls: [wall_at(0, 0, 1, 0)], score: 4 })
  best.offer(puzzle, Proposal { walls: [], score: 2 })
  expect best.layout.score == 4 and best.layout.walls == [wall_at(0, 0, 1, 0)]
}

test "a wrong score or a blocked route is never saved" {
  puzzle = parse(two_rows)
  bare = judge(puzzle, [])
  walls = [wall_at(0, 0, 1, 0), wall_at(0, 0, 1, 1)]
  proposal = Proposal { walls: walls[..each(1, 2)], score: 6 }
  sim.allow_panics(1)
  expect tasks.isolated(() => {
    var best = Best(bare)
    best.offer(puzzle, proposal)
  }) fails tasks.StopReport { .. }
}
