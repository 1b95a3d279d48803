import random
import ./cap { no_cap }
import ./model
import ./parse { parse }

const ridge = "map\nS...L\n.....\n.....\n.....\n..#..\n.....\n\nroute S L\n"

// Lays each pose end to end from each square that follows a rock or an edge, until it meets
// another.
fn best_by_model(puzzle: Puzzle, cap: Cap) -> Int? {
  var best = try model.score(puzzle, [])
  ground = try model.ground_left(puzzle, [])
  for first in ground {
    for (dx, dy) in [(1, 0), (0, 1)] {
      if ground.has(Cell { x: first.x - dx, y: first.y - dy }) { continue }
      for index, shape in puzzle.stock {
        for pose, cells in shape.poses {
          if not cells.all(
            cell => cell.x * dy + cell.y * dx == 0 and cell.x + cell.y < cells.size
          ) {
            continue
          }

          var walls = List<Wall>(), next = first
          while ground.has(next) {
            walls.push(model.wall_at(index, pose, next.x, next.y))
            next = Cell { x: next.x + dx * cells.size, y: next.y + dy * cells.size }
          }

          if walls.size > min(cap.walls, shape.count) { continue }
          if model.score(puzzle, walls) is some(score) { best = max(best, score) }
        }
      }
    }
  }

  best
}

fn expect_best_gate(puzzle: Puzzle, cap: Cap) {
  bare = model.score(puzzle, []) else return
  found = best_filled_gate<u16>(puzzle, bare, cap, () => true)
    else Proposal { walls: [], score: bare }
  expect found.score == best_by_model(puzzle, cap)
  expect found.score == model.score(puzzle, found.walls) and found.walls.size <= cap.walls
}

test "the best gate that the stock and the cap can fill is found" (seed: u64, is_crowded: Bool) {
  var rng = random.new(seed)
  puzzle = if is_crowded {
    model.crowded_puzzle(edit rng, 7, 6)
  } else {
    model.random_puzzle(edit rng, 6, 5)
  }

  expect_best_gate(puzzle, Cap { walls: [0, 1, 2, 3, no_cap.walls][rng.below(5)] })
}

test "the best gate is found on maps that are too large to pack" {
  rows = each(
    "S{".".repeat(129)}L\n{".".repeat(131)}\n.{"#".repeat(129)}.\n{".".repeat(131)}",
    "S...\n{"..#.\n".repeat(129)}L...",
  )

  puzzle = parse("map\n{rows}\n\nroute S L\n\nwall dot 2\n#")
  expect best_by_model(puzzle, no_cap) == 136
  expect_best_gate(puzzle, no_cap)
}

test "a gate is filled with the fewest walls, of whichever shape there's enough of" {
  (stock, cap, shapes) = each(
    ("wall dot 4\n#\n\nwall bar 2\n#\n#", 9, "bar bar"),
    ("wall dot 4\n#\n\nwall bar 1\n##", 9, "dot dot dot dot"),
    ("wall few 1\n##\n\nwall bar 2\n.##\n\nwall none 0\n##", 2, "bar bar"),
    ("wall dot 4\n#", 3, ""),
    ("wall dot 1\n#\n\nwall beam 2\n###", 9, ""),
    ("wall pair 2\n#.#\n\nwall block 2\n##\n##", 9, ""),
  )

  puzzle = parse("{ridge}\n{stock}")
  walls = best_filled_gate<u16>(puzzle, 4, Cap { walls: cap }, () => true)?.walls else []
  expect walls.map(wall => puzzle.stock[wall.shape].name).join(" ") == shapes
}
