// The search's chain as it was before it was tuned. It floods every leg in every trial, and traces
// every route afresh. The tuned one has to make the same choices, from the same random numbers.
import random
import ./grid { Cell }
import ./model
import ./puzzle { Puzzle, Wall }

// Squares on one diagonal, from the top down, that a flood reached at the same moment.
pub type Wave = List<Cell>

// The waves that are equally far along, in the order that a flood makes them.
pub type Layer = List<Wave>

// A bitboard has a band for each 64 rows, and the first has the map's border.
fn band(cell: Cell) -> Int { (cell.y + 1) / 64 }

// Returns the waves of all shortest routes, from the start to the goal.
pub fn routes(ground: Set<Cell>, from: Cell, to: Cell) -> List<Layer> {
  homeward = model.distances(ground, to)
  length = homeward.get(from) else panic("there's no way through")
  var dry = copy ground, layers: List<Layer> = [[[from]]]
  _ = dry.swap_remove(from)
  for steps in 0..length { layers.push(next_layer(layers[steps], edit dry)) }
  List.filled_by(layers.size, steps => {
    layers[steps]
      .map(wave => wave.filter(cell => homeward.get(cell) == length - steps))
      .filter(wave => not wave.is_empty())
  })
}

fn next_layer(layer: Layer, edit dry: Set<Cell>) -> Layer {
  var next: Layer = []
  for wave in layer {
    for (sign, bands) in [(1, 0), (-1, 0), (1, 1), (-1, -1)] {
      var fresh: Wave = []
      for cell in wave {
        for beside in [Cell { ..cell, x: cell.x + sign }, Cell { ..cell, y: cell.y + sign }] {
          if band(beside) != band(cell) + bands or not dry.has(beside) { continue }
          _ = dry.swap_remove(beside)
          fresh.push(beside)
        }
      }

      if not fresh.is_empty() { next.push(fresh.sorted_by(cell => cell.y)) }
    }
  }

  next
}

pub fn random_cell(layers: [Layer], edit rng: random.Rng) -> Cell {
  layer = layers[layers.size - 1 - rng.below(layers.size)]
  wave = layer[layer.size - 1 - rng.below(layer.size)]
  wave[rng.below(wave.size)]
}

pub fn are_all_cut(layers: [Layer], closed: [Cell]) -> Bool {
  var reached = layers[0].flatten().filter(cell => not closed.has(cell))
  for layer in layers[1..] {
    reached = layer.flatten().filter(cell => {
      not closed.has(cell)
        and reached.any(before => (before.x - cell.x).abs() + (before.y - cell.y).abs() == 1)
    })
  }

  reached.is_empty()
}

pub data Chain {
  puzzle: Puzzle,
  rng: random.Rng,
  score: Int,
  cap: Size,
  walls: List<Wall> = [],
  lifted: List<Wall> = [],
  legs: List<List<Layer>> = [],
}

pub fn Chain.new(puzzle: Puzzle, take rng: random.Rng, walls: [Wall], cap: Size) -> Chain {
  score = model.score(puzzle, walls) else panic("the first walls break a rule")
  var chain = Chain { puzzle, rng, score, cap, walls }
  chain.trace_routes()
  chain
}

pub fn Chain.run_trial(edit self, temperature: F64) {
  wall_count = @walls.size
  @lifted.clear()
  if @make_move()
      and model.score(@puzzle, @walls) is some(score)
      and (score >= @score or @rng.float() < (F64(score - @score) / temperature).exp()) {
    @score = score
    @trace_routes()
  } else {
    @walls.truncate(wall_count - @lifted.size)
    @walls.extend(@lifted)
  }
}

fn Chain.trace_routes(edit self) {
  ground = model.ground_left(@puzzle, @walls) else panic("the walls can't be built")
  route = @puzzle.route
  @legs =
    List.filled_by(route.size - 1, leg => { routes(ground, route[leg].cell, route[leg + 1].cell) })
}

fn Chain.make_move(edit self) -> Bool {
  match @rng.below(20) {
    0 => {
      if @puzzle.stock.is_empty() { return false }
      shape = @rng.below(@puzzle.stock.size)
      @has_spare(shape) and @may_add_one() and @place_across_routes(shape)
    }
    1 => @lift() is not none
    2..=9 => @lift() is some(wall) and @place_across_routes(wall.shape)
    10..=15 => @lift() is some(wall) and @place_near(wall.shape, wall, 1)
    16..=18 => {
      if @walls.is_empty() { return false }
      barrier = @walls[@rng.below(@walls.size)]
      shape = @rng.below(@puzzle.stock.size)
      if @has_spare(shape) { return @may_add_one() and @place_near(shape, barrier, 1) }
      @lift() is some(wall) and @place_near(wall.shape, barrier, 1)
    }
    else => {
      first = @lift() else return false
      second = @lift() else return false
      first.shape != second.shape
        and @place_near(first.shape, second, 0)
        and @place_near(second.shape, first, 0)
    }
  }
}

fn Chain.has_spare(self, shape: Size) -> Bool {
  @walls.count(wall => wall.shape == shape) < @puzzle.stock[shape].count
}

// A wall counts as one, whatever its size, and one that's in use may be traded for it.
fn Chain.may_add_one(edit self) -> Bool {
  if @walls.size == @cap { _ = @lift() }
  @walls.size + 1 <= @cap
}

fn Chain.add(edit self, wall: Wall) -> Bool {
  fits = model.ground_left(@puzzle, @walls + [wall]) is not none
  if fits { @walls.push(wall) }
  fits
}

fn Chain.lift(edit self) -> Wall? {
  if @walls.is_empty() { return none }
  wall = @walls.swap_remove(@rng.below(@walls.size))
  @lifted.push(wall)
  wall
}

fn Chain.place_across_routes(edit self, shape: Size) -> Bool {
  strict_attempts = if @rng.chance(0.5) { 4 } else { 0 }
  for attempt in 0..strict_attempts + 8 {
    leg = @rng.below(@legs.size)
    wall = @wall_over(shape, random_cell(@legs[leg], edit @rng))
    if not @add(wall) { continue }
    if attempt >= strict_attempts or are_all_cut(@legs[leg], @puzzle.cells_of(wall)) { return true }
    _ = @walls.pop()
  }

  false
}

fn Chain.place_near(edit self, shape: Size, other: Wall, reach: Size) -> Bool {
  cells = @puzzle.cells_of(other)
  for _ in 0..8 {
    shift = Cell { x: @rng.between(-reach, reach), y: @rng.between(-reach, reach) }
    target = cells[@rng.below(cells.size)].plus(shift)
    wall = @wall_over(shape, target)
    if wall != other and @add(wall) { return true }
  }

  false
}

fn Chain.wall_over(edit self, shape: Size, target: Cell) -> Wall {
  poses = @puzzle.stock[shape].poses
  pose = @rng.below(poses.size)
  Wall { shape, pose, corner: target.minus(poses[pose][@rng.below(poses[pose].size)]) }
}
