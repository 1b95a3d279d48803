import ./grid { spot_of }
import ./kit { Kit }
import ./model
import ./parse { parse }
import ./plain
import ./puzzle { Puzzle }
import ./survey { Survey }

fn Routes.as_plain(self) -> List<plain.Layer> {
  List.filled_by(@length() + 1, layer => @layer(layer).map(wave => {
    var cells = List<Cell>()
    for row in 0..64 {
      bits = wave.bits & (u64(1) << row)
      if bits != 0 { cells.push(@squares.first_cell(Squares { ..wave, bits })) }
    }

    cells
  }))
}

fn expect_model_agrees(puzzle: Puzzle, edit rng: random.Rng, changes: Size) {
  if model.score(puzzle, []) is none { return }
  var ground = model.ground_left(puzzle, []) else panic("there are no walls to refuse")
  var survey = Survey<u16>.new(puzzle)
  for _ in 0..changes {
    for leg, routes in survey.legs {
      (from, to) = (puzzle.route[leg].cell, puzzle.route[leg + 1].cell)
      expect routes.as_plain() == plain.routes(ground, from, to)
    }

    expect_cuts_agree(puzzle, ground, edit survey, edit rng)
    (opened, closed) = model.change_ground(puzzle, edit ground, edit rng)
    survey.update(spots_of(puzzle, opened), spots_of(puzzle, closed))
  }
}

fn expect_cuts_agree(
  puzzle: Puzzle,
  ground: Set<Cell>,
  edit survey: Survey<u16>,
  edit rng: random.Rng,
) {
  leg = rng.below(survey.legs.size)
  (from, to) = (puzzle.route[leg].cell, puzzle.route[leg + 1].cell)
  (outward, homeward) = (model.distances(ground, from), model.distances(ground, to))
  length = outward.get(to) else panic("a waypoint is cut off")
  var left = copy ground, closed = List<Cell>()
  expect not would_cut(puzzle, edit survey, leg, [])
  for _ in 0..6 {
    Target { cell, is_on_every_route } = survey.legs[leg].aim(edit rng)
    expect outward.get(cell) is some(steps) and homeward.get(cell) == length - steps
    if not left.has(cell) or cell == from or cell == to { continue }
    expect is_on_every_route == would_cut(puzzle, edit survey, leg, [cell])
    _ = left.swap_remove(cell)
    closed.push(cell)
    is_cut = would_cut(puzzle, edit survey, leg, closed)
    expect is_cut == (model.distances(left, from).get(to) != length)
  }
}

// The puzzle's first shape has to be one square.
fn would_cut(puzzle: Puzzle, edit survey: Survey<u16>, leg: Int, cells: [Cell]) -> Bool {
  kit = Kit(puzzle)
  survey.would_cut(leg, kit, cells.map(cell => kit.piece(0, cell) else panic("it's off the map")))
}

fn spots_of(puzzle: Puzzle, cells: [Cell]) -> List<u32> {
  cells.map(cell => spot_of(cell, puzzle.grid.stride()))
}

test "the routes, and what cuts them, agree with the model as the map changes" (seed: u64) {
  var rng = random.new(seed)
  expect_model_agrees(model.random_puzzle(edit rng, 7, 7), edit rng, 12)
}

test "the routes, and what cuts them, agree with the model across bands" {
  var rng = random.new(each(0..10))
  expect_model_agrees(model.random_puzzle(edit rng, 6, 140), edit rng, 8)
}

test "a wall can cut every route without covering a whole layer" {
  puzzle = parse("map\nS....\n....L\n\nroute S L\n\nwall dot 2\n#")
  var survey = Survey<u16>.new(puzzle)
  wall = [Cell { x: 2, y: 0 }, Cell { x: 2, y: 1 }]
  expect not would_cut(puzzle, edit survey, 0, wall[..1])
  expect would_cut(puzzle, edit survey, 0, wall)
}
