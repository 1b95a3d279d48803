// What the designer gives, and the walls that answer it.
import ./grid { Cell, Grid, Spot }
import ./rules
import ./shape { Pose }

pub data Waypoint { mark: Char, cell: Cell }

// One kind of wall, and how many of it may be used.
pub data Shape { name: Text, count: Int, poses: List<Pose> }

// The route has the waypoints in the order that they're visited.
pub data Puzzle { grid: Grid, route: List<Waypoint>, stock: List<Shape> }

// `shape` is a position in the stock, and `pose` is a position in that shape's poses.
pub data Wall { shape: Size, pose: Size, corner: Cell }

pub inline fn Puzzle.pose_of(self, wall: Wall) -> [Cell] { @stock[wall.shape].poses[wall.pose] }

pub fn Puzzle.cells_of(self, wall: Wall) -> List<Cell> {
  @pose_of(wall).map(offset => wall.corner.plus(offset))
}

// Names a leg by its two marks, as in "S to 1". The first leg is number 0.
pub fn Puzzle.leg_name(self, leg: Int) -> Text { "{@route[leg].mark} to {@route[leg + 1].mark}" }

pub fn Puzzle.is_well_formed(self) -> Bool {
  claim result == rules.is_well_formed(self)

  @grid.is_rectangular()
    and @grid.spot_count() <= Spot.max_value()
    and @route.all(stop => @grid.is_open(stop.cell))
    and @stock.all(shape => shape.count >= 0)
}
