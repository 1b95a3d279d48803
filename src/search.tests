import ./cap { no_cap }
import ./model
import ./parse { parse }
import ./puzzle { Wall }
import ./referee { judge }

const field = "map\nS.....\n......\n...1..\n.....L\n\nroute S 1 L\n\nwall bar 3\n##"

fn finished_search(
  puzzle: Puzzle,
  trials: Size,
  seed: Int,
  start: [Wall] = [],
  cap: Cap = no_cap,
) -> Layout {
  var search = Search<u16>.new(puzzle, judge(puzzle, start), trials, seed, cap)
  while not search.is_done() {
    before = search.best.layout.score
    search.run_batch(puzzle)
    expect search.best.layout.score >= before
    expect search.chains.all(chain => chain.best.score <= search.best.layout.score)
    expect search.chains.all(chain => chain.best.walls.size <= cap.walls)
  }

  search.finish(puzzle)
  search.best.layout
}

// Each pose of each shape, with its corner on each square, whether or not it fits there.
fn every_wall(puzzle: Puzzle) -> List<Wall> {
  var walls = List<Wall>()
  for index, shape in puzzle.stock {
    for pose in 0..shape.poses.size {
      for y, row in puzzle.grid.rows {
        for x in 0..row.size { walls.push(model.wall_at(index, pose, x, y)) }
      }
    }
  }

  walls
}

// Tries every way to add some of the choices to the walls.
fn highest_score(puzzle: Puzzle, walls: [Wall], choices: [Wall], cap: Cap = no_cap) -> Int? {
  var highest = try model.score(puzzle, walls)
  if walls.size == cap.walls { return highest }
  for index, wall in choices {
    if walls.count(other => other.shape == wall.shape) == puzzle.stock[wall.shape].count {
      continue
    }

    if highest_score(puzzle, walls + [wall], choices[index + 1..], cap) is some(score) {
      highest = max(highest, score)
    }
  }

  highest
}

fn expect_every_wall_matters(puzzle: Puzzle, trials: Size, seed: Int) {
  layout = finished_search(puzzle, trials, seed) catch :cut_off(_) { return }
  expect_no_idle_walls(puzzle, layout)
}

fn expect_no_idle_walls(puzzle: Puzzle, layout: Layout) {
  expect model.score(puzzle, layout.walls) == layout.score
  for index in 0..layout.walls.size {
    others = layout.walls[..index] + layout.walls[index + 1..]
    expect model.score(puzzle, others) is some(lower) and lower < layout.score
  }
}

// Twelve bays, with a stone in each of the first eleven.
fn nearly_solved_corridor() -> (Puzzle, Layout) {
  puzzle = parse("map\n{corridor(12, 1).join("\n")}\n\nroute S L\n\nwall stone 12\n#")
  start = judge(puzzle, List.filled_by(11, bay => model.wall_at(0, 0, 4 * bay + 2, 0)))
  (puzzle, start)
}

fn polished(puzzle: Puzzle, start: [Wall], cap: Cap = no_cap, may_go_on: Bool = true) -> Layout {
  var search = Search<u16>.new(puzzle, judge(puzzle, start), 0, 1, cap)
  search.polish(puzzle, () => may_go_on)
  search.finish(puzzle)
  search.best.layout
}

// A corridor with a row of bays. A stone in each bay adds 2 steps, and nothing else adds any.
fn corridor(bays: Size, gap: Size) -> List<Text> {
  ["S{".".repeat((3 + gap) * bays)}L", "#{"...{"#".repeat(gap)}".repeat(bays)}#"]
}

// Bends a corridor's end back to its start, so that it's only walked if a stone shuts the shortcut.
fn with_way_around(rows: [Text]) -> List<Text> {
  width = rows[0].size
  ["L{".".repeat(width - 1)}", ".{"#".repeat(width - 2)}.", rows[0].replace("L", "."), rows[1]]
}

// What any search keeps true

test "the model agrees with what a search saves, and every wall matters" (seed: Int, trials: u8) {
  var rng = random.new(seed)
  puzzle = model.random_puzzle(edit rng, 6, 5)
  expect_every_wall_matters(puzzle, trials, seed)
}

test "every wall matters with many waypoints and large shapes, and on maps too large to pack" {
  (width, height) = each((13, 11), (130, 7), (7, 130))
  var rng = random.new(width + height)
  puzzle = model.crowded_puzzle(edit rng, width, height)
  expect model.score(puzzle, []) is not none
  expect_every_wall_matters(puzzle, 800, 1)
}

test "a capped search keeps to its cap and its stock, and to the score it began with" (
  seed: Int,
  trials: u8,
) {
  var rng = random.new(seed)
  puzzle = model.random_puzzle(edit rng, 6, 5)
  cap = Cap { walls: rng.below(4) }
  walls = model.random_walls(edit rng, puzzle)
  start = walls.first_items(rng.between(0, cap.walls))
  start_score = model.score(puzzle, start) else return
  layout = finished_search(puzzle, trials, seed, start, cap)
  expect layout.walls.size <= cap.walls
  expect model.score(puzzle, layout.walls) == layout.score and layout.score >= start_score
}

test "a cull copies the leader to the chain that's furthest behind, and to no other" {
  puzzle = parse("map\nS.L\n...\n\nroute S L\n\nwall dot 1\n#")
  var chains = List.filled_by(3, index => Chain<u16>.new(puzzle, no_cap, random.new(index)))
  for _ in 0..200 { chains[1].run_trial(0.01) }
  cull(edit chains)
  expect chains.map(chain => chain.draft.score) == [4, 4, 2]
}

test "no trial is lost in the sharing" (total: Size) {
  expect List.filled_by(round_count, round => share(total, round_count, round)).sum() == total
}

test "the size of a batch doesn't change the maze" {
  puzzle = parse(field)
  var search = Search<u16>.new(puzzle, judge(puzzle, []), 3_210, 5, no_cap)
  while not search.is_done() { search.run_at_most(puzzle, chain_count) }
  search.finish(puzzle)
  expect search.best.layout == finished_search(puzzle, 3_210, 5)
}

test "stopping partway through a round keeps what it has found" {
  puzzle = parse(field)
  var search = Search<u16>.new(puzzle, judge(puzzle, []), 1_000_000, 5, no_cap)
  search.run_at_most(puzzle, 800)
  search.finish(puzzle)
  expect search.rounds_done == 0 and search.best.layout.score > 8
  expect search.chains.map(chain => chain.best.score).max() == search.best.layout.score
}

// How good its mazes are

test "a search finds the highest score there is on small puzzles" {
  map = each("S....\n..1..\n.....\n....L", "S.#..\n....1\n.....\nL....", "..1..\n.S.L.\n.....")
  puzzle = parse("map\n{map}\n\nroute S 1 L\n\nwall dot 2\n#\n\nwall corner 1\n##\n#.")
  expect highest_score(puzzle, [], every_wall(puzzle)) == finished_search(puzzle, 20_000, 1).score
}

test "a search finds the highest score there is within a cap, even from a maze that fills it" {
  map = each("S....\n..1..\n.....\n....L", "S.#..\n....1\n.....\nL....")
  puzzle = parse("map\n{map}\n\nroute S 1 L\n\nwall dot 2\n#\n\nwall bar 1\n###")
  cap = Cap { walls: each(0..3) }
  highest = highest_score(puzzle, [], every_wall(puzzle), cap)
  dots = [model.wall_at(0, 0, 3, 0), model.wall_at(0, 0, 4, 0)]
  for start in [dots[..0], dots[..cap.walls]] {
    expect highest == finished_search(puzzle, 5_000, 1, start, cap).score
  }
}

test "a search puts a stone in every bay of a long corridor" {
  puzzle = parse("map\n{corridor(12, 6).join("\n")}\n\nroute S L\n\nwall stone 12\n#")
  expect finished_search(puzzle, 200_000, 1).score == judge(puzzle, []).score + 2 * 12
}

test "no wall that's left in stock would beat the score, however little it adds to a large one" {
  (rows, route) = each(
    (corridor(8, 1), "S L"),
    (corridor(8, 12), "S L"),                  // The map is long.
    (corridor(8, 1), "S L S L S L"),           // The route is long.
    (with_way_around(corridor(8, 6)), "S L"),  // One wall adds most of the score.
  )

  puzzle = parse("map\n{rows.join("\n")}\n\nroute {route}\n\nwall stone 12\n#")
  layout = finished_search(puzzle, 100_000, each(1, 2))
  missed = every_wall(puzzle).filter(wall => {
    rival = judge(puzzle, layout.walls + [wall]) catch _ { return false }
    rival.score > layout.score
  })

  expect missed == []
}

// A search from a maze

test "a search from a maze either beats it or only drops walls from it" (seed: Int, trials: u8) {
  var rng = random.new(seed)
  puzzle = model.random_puzzle(edit rng, 6, 5)
  start = model.random_walls(edit rng, puzzle)
  start_score = model.score(puzzle, start) else return
  layout = finished_search(puzzle, trials, seed, start)
  expect model.score(puzzle, layout.walls) == layout.score and layout.score >= start_score
  expect layout.score > start_score or layout.walls.all(wall => start.has(wall))
}

test "of two walls that stand in for each other, one is kept" {
  puzzle = parse("map\nS..L\n.##.\n....\n\nroute S L\n\nwall dot 2\n#")
  start = [model.wall_at(0, 0, 1, 0), model.wall_at(0, 0, 2, 0)]
  expect finished_search(puzzle, each(0, 500), 1, start).walls == [start[0]]
}

test "the chains rebuild from a part of the given maze, and refine the best so far" {
  (puzzle, start) = nearly_solved_corridor()
  var search = Search<u16>.new(puzzle, start, 100, each(0..5), no_cap)
  for chain in search.chains {
    expect 2 <= chain.best.walls.size <= 9 and chain.best.walls.all(wall => start.walls.has(wall))
  }

  while search.stage is :rebuild { search.run_batch(puzzle) }
  expect search.chains.all(chain => chain.draft.score == search.best.layout.score)
}

test "stopping at any stage never loses the given maze's score" {
  (puzzle, start) = nearly_solved_corridor()
  var search = Search<u16>.new(puzzle, start, 1000, 1, no_cap)
  stop_at = each(0, 5, 695, 700, 705)
  while search.trials_done < stop_at { search.run_at_most(puzzle, 5) }
  search.finish(puzzle)
  expect search.best.layout.score > start.score or search.best.layout == start
}

// Polishing

test "polishing fills a gate, unless it's stopped or the maze so far is as good" {
  puzzle = parse("map\nS...L\n.....\n.#.#.\n.....\n\nroute S L\n\nwall dot 2\n#")
  gate = [model.wall_at(0, 0, 1, 0), model.wall_at(0, 0, 1, 1)]
  rival = [model.wall_at(0, 0, 3, 0), model.wall_at(0, 0, 3, 1)]
  expect polished(puzzle, []).walls == gate
  expect polished(puzzle, [], may_go_on: false).walls == []
  expect polished(puzzle, rival).walls == rival
}

test "once a maze is polished, every wall matters and no spare one would add a step" (
  seed: u64,
  is_crowded: Bool,
) {
  var rng = random.new(seed)
  puzzle = if is_crowded {
    model.crowded_puzzle(edit rng, 6, 5)
  } else {
    model.random_puzzle(edit rng, 6, 5)
  }

  cap = Cap { walls: [0, 1, 2, 3, no_cap.walls, no_cap.walls][rng.below(6)] }
  walls = model.random_walls(edit rng, puzzle)
  start_score = model.score(puzzle, walls.first_items(cap.walls)) else return
  layout = polished(puzzle, walls.first_items(cap.walls), cap)
  expect layout.walls.size <= cap.walls and layout.score >= start_score
  expect_no_idle_walls(puzzle, layout)
  if layout.walls.size == cap.walls { return }
  for wall in every_wall(puzzle) {
    if model.score(puzzle, layout.walls + [wall]) is some(score) { expect score <= layout.score }
  }
}

test "an idle wall's stock and its share of the cap go to a wall that adds something" {
  (stock, cap) = each((3, no_cap), (9, Cap { walls: 3 }))
  puzzle = parse("map\n{corridor(3, 1).join("\n")}\n\nroute S L\n\nwall stone {stock}\n#")
  start = [model.wall_at(0, 0, 2, 0), model.wall_at(0, 0, 6, 0), model.wall_at(0, 0, 9, 1)]
  expect polished(puzzle, start, cap).walls == start[..2] + [model.wall_at(0, 0, 10, 0)]
}

test "polishing a map that's too large to pack can be stopped partway, and keeps what it has" {
  puzzle = parse("map\n{corridor(40, 1).join("\n")}\n\nroute S L\n\nwall stone 99\n#")
  (limit, least, most) = each((300, 1, 39), (9999, 40, 40))
  var search = Search<u16>.new(puzzle, judge(puzzle, []), 0, 1, no_cap), asked = 0
  search.polish(puzzle, () => {
    asked += 1
    asked <= limit
  })

  search.finish(puzzle)
  expect least <= search.best.layout.walls.size <= most and asked <= limit + 2
}
