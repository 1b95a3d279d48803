// The shapes of walls, and the ways that each can be laid.
import ./grid { Cell }

// The squares of a shape that's laid one way, in reading order. They're measured from the top left
// corner of the box around them.
pub type Pose = List<Cell>

// Returns each different way to turn and flip the squares, starting with the way they're given.
pub fn poses_of(squares: [Cell]) -> List<Pose> {
  require not squares.is_empty()

  var poses = List<Pose>(), laid = copy squares
  for _side in 0..2 {
    for _turn in 0..4 {
      poses.push_unique(to_pose(laid))
      laid = laid.map(cell => Cell { x: -cell.y, y: cell.x })
    }

    laid = laid.map(cell => Cell { x: -cell.x, y: cell.y })
  }

  poses
}

pub fn to_pose(squares: [Cell]) -> Pose {
  corner = corner_of(squares)
  squares.map(cell => cell.minus(corner)).sorted_by(cell => (cell.y, cell.x))
}

// Returns the top left corner of the box around the squares.
pub fn corner_of(squares: [Cell]) -> Cell {
  var corner = squares[0]
  for cell in squares {
    corner = Cell { x: min(corner.x, cell.x), y: min(corner.y, cell.y) }
  }

  corner
}
