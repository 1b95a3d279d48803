// A gate is a stretch of ground along one row or column, between rocks or the map's edges. The
// walls that fill one may add nothing until the last is in, so annealing can't be relied on to find
// them.
import ./cap { Cap }
import ./draft { Draft }
import ./grid { Cell, Grid }
import ./proposal { Proposal }
import ./puzzle { Puzzle, Wall }
import ./shape { Pose }
import ./steps { Count }

// Tries filling each gate of the bare map with one straight shape, for as long as it may go on.
// Returns the best of those mazes that beat a score.
pub fn best_filled_gate<T: Count>(
  puzzle: Puzzle,
  to_beat: Int,
  cap: Cap,
  may_go_on: fn() -> Bool,
) -> Proposal? {
  shapes = straight_shapes(puzzle)
  var draft = Draft<T>.new(puzzle, cap), best: Proposal? = none
  for gate in gates_of(puzzle.grid) {
    if not may_go_on() { break }
    walls = filling(puzzle, shapes, gate) else continue
    if draft.score_with(walls, best?.score else to_beat) is some(score) {
      best = Proposal { walls, score }
    }
  }

  best
}

// `step` leads from each of its squares to the next.
type Gate { first: Cell, step: Cell, length: Size }

const across = Cell { x: 1, y: 0 }
const down = Cell { x: 0, y: 1 }

fn Gate.square(self, index: Int) -> Cell {
  Cell { x: @first.x + index * @step.x, y: @first.y + index * @step.y }
}

fn gates_of(grid: Grid) -> List<Gate> {
  var gates = List<Gate>()
  grid.each_open(first => {
    for step in [across, down] {
      if grid.is_open(first.minus(step)) { continue }
      var gate = Gate { first, step, length: 1 }
      while grid.is_open(gate.square(gate.length)) { gate.length += 1 }
      gates.push(gate)
    }
  })

  gates
}

// For each length, the position in the stock of the straight shape that there's most of.
fn straight_shapes(puzzle: Puzzle) -> Map<Int, Size> {
  var shapes = Map<Int, Size>()
  for index, shape in puzzle.stock {
    length = shape.poses[0].size
    if not shape.poses.has(straight_pose(across, length)) { continue }
    edit most = shapes.get_or_insert(length, index)
    if shape.count > puzzle.stock[most].count { most = index }
  }

  shapes
}

fn straight_pose(step: Cell, length: Size) -> Pose {
  List.filled_by(length, index => Cell { x: index * step.x, y: index * step.y })
}

// Every way to fill a gate scores the same, so this returns the one with the fewest walls.
fn filling(puzzle: Puzzle, shapes: Map<Int, Size>, gate: Gate) -> List<Wall>? {
  for count in 1..=gate.length {
    if gate.length % count != 0 { continue }
    length = gate.length / count
    shape = shapes.get(length) else continue
    if puzzle.stock[shape].count < count { continue }
    pose = puzzle.stock[shape].poses.find(straight_pose(gate.step, length))
      else panic("a straight shape can't be turned")
    return List.filled_by(count, index => Wall { shape, pose, corner: gate.square(index * length) })
  }

  none
}
