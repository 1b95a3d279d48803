// Eight by eight squares around a wall, in one word. Each byte is a column, with a bit for each
// row.
import ./grid { Cell }

pub const window_side = 8

const top_row: u64 = 0x0101_0101_0101_0101
const bottom_row: u64 = top_row << 7
const edges: u64 = top_row | bottom_row | 0xff00_0000_0000_00ff

pub inline fn window_bit(cell: Cell) -> u64 { u64(1) << (window_side * cell.x + cell.y) }

// Gathers the low bit of each square's byte.
pub inline fn read_window(squares: [u8], stride: Size) -> u64 {
  var window: u64 = 0
  for row in 0..window_side { window |= (squares.load_le64(row * stride) & top_row) << row }
  window
}

inline fn beside(squares: u64) -> u64 {
  ((squares <<% 1) & ~top_row) | ((squares >> 1) & ~bottom_row) | (squares <<% 8) | (squares >> 8)
}

// Returns the most steps that any walk could gain by going around the wall in place of through it,
// or none if the window is too small to tell.
pub inline fn longest_bypass(open: u64, wall: u64, is_beside_waypoint: Bool) -> Int? {
  // A walk can't come from a square that the wall shuts in, unless it starts there.
  reachable = if is_beside_waypoint { open } else { open & (beside(open) | edges) }
  rim = beside(wall) & reachable
  var wet = rim & (0 -% rim), steps = 0
  while rim & ~wet != 0 {
    next = (wet | beside(wet)) & open
    if next == wet { return none }
    (wet, steps) = (next, steps + 1)
  }

  // Any two squares on the rim are joined by way of the first, and were at least 2 steps apart.
  max(2 * steps - 2, 0)
}
