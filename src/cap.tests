import random
import ./model { wall_at }
import ./parse { parse }
import ./referee { judge }

test "a maze that's over the cap keeps the walls that add the most" {
  puzzle = parse("map\nS...1.L\n.....#.\n.......\n\nroute S 1 L\n\nwall dot 3\n#")
  (weak, strong, idle) = (wall_at(0, 0, 1, 0), wall_at(0, 0, 5, 0), wall_at(0, 0, 0, 2))
  given = judge(puzzle, [weak, strong, idle])
  expect cut_down(puzzle, given, Cap { walls: 0 }).walls == []
  expect cut_down(puzzle, given, Cap { walls: 1 }).walls == [strong]
  expect cut_down(puzzle, given, Cap { walls: 3 }) == given
}

test "of two walls that stand in for each other, one is kept ahead of a weaker wall" {
  puzzle = parse("map\nS..1...L\n.##.....\n.##.####\n....####\n\nroute S 1 L\n\nwall dot 3\n#")
  (first, second, weak) = (wall_at(0, 0, 1, 0), wall_at(0, 0, 2, 0), wall_at(0, 0, 5, 0))
  given = judge(puzzle, [first, second, weak])
  expect cut_down(puzzle, given, Cap { walls: 2 }).score == given.score
  expect cut_down(puzzle, given, Cap { walls: 1 }).walls == [first]
}

test "cutting a maze down only takes walls away" (seed: u64) {
  var rng = random.new(seed)
  puzzle = model.random_puzzle(edit rng, 6, 5)
  walls = model.random_walls(edit rng, puzzle)
  given = judge(puzzle, walls) catch :cut_off(_) { return }
  cap = rng.between(0, walls.size)
  layout = cut_down(puzzle, given, Cap { walls: cap })
  expect layout.walls.size <= cap and layout.walls.all(wall => walls.has(wall))
  expect model.score(puzzle, layout.walls) == layout.score
}
