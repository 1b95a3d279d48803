// One chain of simulated annealing. Each trial changes a wall or two and floods the result. A
// change that loses steps is sometimes kept, less often as the temperature falls.
import random
import ./atlas { Spot, spot_of }
import ./grid { Cell }
import ./maze { Maze }
import ./puzzle { Puzzle, Wall }
import ./steps { Count }
import ./survey { Survey }

// How many placements a move looks through for one that cuts across all of a leg's shortest routes.
const aim_attempts = 4

// How many placements a move looks through for one that fits.
const fit_attempts = 8

table Move | weight: Int {
  add      | 1  // Take a wall from stock, and aim it at the routes.
  remove   | 1  // Put a wall back in stock.
  jump     | 8  // Lift a wall, and aim it at the routes.
  nudge    | 6  // Lift a wall, and put it down close by.
  extend   | 3  // Put a spare or lifted wall beside another, to lengthen a barrier.
  exchange | 1  // Have two walls trade places.
}

const weighted_moves: List<Move> = Move.all.flat_map(move => List.filled(move.weight, move))

// Walls, and what the search says that they score.
pub data Proposal { walls: List<Wall>, score: Int }

pub type Chain<T: Count> {
  maze: Maze,
  pub readonly score: Int,
  pub readonly best: Proposal,
  survey: Survey<T>,  // As of the last trial that was kept.
  rng: random.Rng,
  lifted: List<Wall>,  // The walls that this trial has taken away.
}

// The bare map mustn't cut off a waypoint.
pub fn Chain.new(puzzle: Puzzle, take rng: random.Rng) -> Chain<T> {
  var maze = Maze(puzzle)
  score = maze.score(puzzle) else panic("the bare map cuts off a waypoint")
  best = Proposal { walls: [], score }
  Chain { maze, score, best, survey: Survey<T>.new(puzzle), rng, lifted: [] }
}

pub fn Chain.run_trial(edit self, puzzle: Puzzle, temperature: F64) {
  wall_count = @maze.walls.size
  @lifted.clear()
  move = weighted_moves[@rng.below(weighted_moves.size)]
  if @make(puzzle, move) and @maze.score(puzzle) is some(score) and @accepts(score, temperature) {
    @score = score
    @follow_move(puzzle, wall_count - @lifted.size)
    if score > @best.score { @best = Proposal { walls: @maze.walls, score } }
    return
  }

  // A move lifts walls before it adds any, so the new ones are last.
  while @maze.walls.size > wall_count - @lifted.size {
    _ = @maze.remove(puzzle, @maze.walls.size - 1)
  }

  for wall in @lifted { @maze.restore(puzzle, wall) }
}

// Carries on from another chain's layout, with this one's own random numbers.
pub fn Chain.adopt(edit self, take leader: Chain<T>) { self = Chain { ..leader, rng: @rng } }

fn Chain.accepts(edit self, score: Int, temperature: F64) -> Bool {
  score >= @score or @rng.float() < (F64(score - @score) / temperature).exp()
}

// The walls from `first_new` on are the ones that the move placed.
fn Chain.follow_move(edit self, puzzle: Puzzle, first_new: Int) {
  lifted = spots_of(puzzle, @lifted)
  placed = spots_of(puzzle, @maze.walls[first_new..])
  @survey.update(
    lifted.filter(spot => not placed.has(spot)),
    placed.filter(spot => not lifted.has(spot)),
  )
}

fn spots_of(puzzle: Puzzle, walls: [Wall]) -> List<Spot> {
  walls.flat_map(wall => puzzle.cells_of(wall)).map(cell => spot_of(cell, puzzle.grid.width + 1))
}

// Returns false if the move couldn't be finished, which may leave it half made.
fn Chain.make(edit self, puzzle: Puzzle, move: Move) -> Bool {
  match move {
    :add => {
      if puzzle.stock.is_empty() { return false }
      shape = @rng.below(puzzle.stock.size)
      @maze.spare[shape] > 0 and @place_across_routes(puzzle, shape)
    }
    :remove => @lift(puzzle) is not none
    :jump => @lift(puzzle) is some(wall) and @place_across_routes(puzzle, wall.shape)
    :nudge => @lift(puzzle) is some(wall) and @place_near(puzzle, wall.shape, wall, 1)
    :extend => {
      if @maze.walls.is_empty() { return false }
      barrier = @maze.walls[@rng.below(@maze.walls.size)]
      shape = @rng.below(puzzle.stock.size)
      if @maze.spare[shape] > 0 { return @place_near(puzzle, shape, barrier, 1) }
      @lift(puzzle) is some(wall) and @place_near(puzzle, wall.shape, barrier, 1)
    }
    :exchange => {
      first = @lift(puzzle) else return false
      second = @lift(puzzle) else return false
      first.shape != second.shape
        and @place_near(puzzle, first.shape, second, 0)
        and @place_near(puzzle, second.shape, first, 0)
    }
  }
}

fn Chain.lift(edit self, puzzle: Puzzle) -> Wall? {
  if @maze.walls.is_empty() { return none }
  wall = @maze.remove(puzzle, @rng.below(@maze.walls.size))
  @lifted.push(wall)
  wall
}

// Prefers a placement that cuts all of a leg's shortest routes. It settles for one that cuts only
// some, since on open ground it takes several walls to cut them all.
fn Chain.place_across_routes(edit self, puzzle: Puzzle, shape: Size) -> Bool {
  // In a corridor, a wall that cuts every route often cuts off the waypoint too, and it's the other
  // placements that prepare the next detour. Always insisting scored a third less on open maps.
  strict_attempts = if @rng.chance(0.5) { aim_attempts } else { 0 }
  for attempt in 0..strict_attempts + fit_attempts {
    leg = @rng.below(@survey.leg_count())
    target = @survey.random_cell(leg, edit @rng)
    wall = wall_over(puzzle, shape, target, edit @rng)
    if not @maze.add(puzzle, wall) { continue }
    if attempt >= strict_attempts or @survey.would_cut(leg, spots_of(puzzle, [wall])) {
      return true
    }

    _ = @maze.remove(puzzle, @maze.walls.size - 1)
  }

  false
}

// Places a wall within `reach` squares of another, which may have been lifted.
fn Chain.place_near(edit self, puzzle: Puzzle, shape: Size, other: Wall, reach: Size) -> Bool {
  pose = puzzle.pose_of(other)
  for _ in 0..fit_attempts {
    shift = Cell { x: @rng.between(-reach, reach), y: @rng.between(-reach, reach) }
    target = other.corner.plus(pose[@rng.below(pose.size)]).plus(shift)
    wall = wall_over(puzzle, shape, target, edit @rng)
    if wall != other and @maze.add(puzzle, wall) { return true }
  }

  false
}

// Returns a random way to lay the shape so that it covers the target.
fn wall_over(puzzle: Puzzle, shape: Size, target: Cell, edit rng: random.Rng) -> Wall {
  poses = puzzle.stock[shape].poses
  pose = rng.below(poses.size)
  Wall { shape, pose, corner: target.minus(poses[pose][rng.below(poses[pose].size)]) }
}
