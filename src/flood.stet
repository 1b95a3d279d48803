// Measures distances by flooding a bitboard, up to 64 squares at a time. Only the words that the
// front is in are visited, so a long corridor on a large map is as cheap as on a small one.
import ./bitboard { Bitboard }
import ./grid { Cell, Grid }

// The squares in one word that a flood first reached after `steps` steps.
type Wave { bits: u64, word: u32, steps: u32 }

// Working space, which is reused so that a flood doesn't allocate. `waves` is the flood's queue.
pub type Flood { marks: List<u64>, waves: List<Wave> }

pub fn Flood.new(grid: Grid) -> Flood {
  // Each wave has a square of its own, and one more is written past the end of the queue.
  capacity = grid.width * grid.height() + 1
  Flood {
    marks: Bitboard.of(grid).words,
    waves: List.filled(capacity, Wave { bits: 0, word: 0, steps: 0 }),
  }
}

// Returns the fewest steps between two open squares, or none if there's no way through.
pub fn Flood.distance(edit self, open: Bitboard, from: Cell, to: Cell) -> Int? {
  last = try flood(open, from, to, edit @marks, edit @waves)
  @waves[last].steps
}

// Lists the waves in order of their steps, and returns the position of the one that reaches `to`.
fn flood(open: Bitboard, from: Cell, to: Cell, edit dry: [u64], edit waves: [Wave]) -> Int? {
  start = open.locate(from)
  goal = open.locate(to)
  dry.copy_from(open.words)
  dry[start.word] &= ~start.bits
  waves[0] = Wave { bits: start.bits, word: start.word, steps: 0 }

  var head = 0, tail = 1
  while head < tail {
    Wave { bits, word, steps } = waves[head]
    if (word == goal.word) & (bits & goal.bits != 0) { return head }
    open.spread(word, bits, (next, touched) => {
      fresh = dry[next] & touched
      dry[next] ^= fresh

      // An empty wave is written and then overwritten, since a branch here can't be predicted.
      waves[tail] = Wave { bits: fresh, word: u32(next), steps: steps + 1 }
      tail += Int(fresh != 0)
    })

    head += 1
  }

  none
}
