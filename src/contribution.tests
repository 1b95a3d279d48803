import random
import ./model
import ./referee { judge }

test "a contribution is what the model loses without that wall" (seed: u64) {
  var rng = random.new(seed)
  puzzle = model.random_puzzle(edit rng, 6, 5)
  layout = judge(puzzle, model.random_walls(edit rng, puzzle)) catch :cut_off(_) { return }
  found = contributions(puzzle, layout)
  expect found.size == layout.walls.size
  for index, steps in found {
    var others = copy layout.walls
    _ = others.remove(index)
    expect model.score(puzzle, others) == layout.score - steps
  }
}
