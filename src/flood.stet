// Measures distances by flooding a bitboard, up to 64 squares at a time. Only the words that the
// front is in are visited, so a long corridor on a large map is as cheap as on a small one.
import ./bitboard { Bitboard, Squares }
import ./grid { Cell, Grid }

// The squares in one word that a flood first reached after `steps` steps.
type Wave { squares: Squares, steps: u32 }

// Working space, which is reused so that a flood seldom allocates. `waves` is the flood's queue.
pub type Flood { dry: Bitboard, waves: List<Wave> }

const no_wave = Wave { squares: Squares { bits: 0, word: 0 }, steps: 0 }

pub fn Flood.new(grid: Grid) -> Flood {
  Flood { dry: Bitboard.empty(grid), waves: List.filled(64, no_wave) }
}

// Returns the fewest steps between two open squares, or none if there's no way through.
pub fn Flood.distance(edit self, open: Bitboard, from: Cell, to: Cell) -> Int? {
  @dry.words.copy_from(open.words)
  @dry.flip(from)
  @waves[0] = Wave { squares: open.locate(from), steps: 0 }
  goal = open.locate(to)

  var head = 0, tail = 1
  while head < tail {
    // Make room, by dropping the waves that have spread.
    @waves.copy_items(head, 0, tail - head)
    (head, tail) = (0, tail - head)
    @waves.grow_to(16 * tail, no_wave)

    edit waves = @waves[..]
    while head < tail and tail <= waves.size - 4 {
      Wave { squares, steps } = copy waves[head]
      if (squares.word == goal.word) & (squares.bits & goal.bits != 0) { return steps }

      // An empty wave is written and then overwritten, since a branch here can't be predicted.
      @dry.flow(squares, (word, bits) => {
        waves[tail] = Wave { squares: Squares { bits, word: u32.wrap(word) }, steps: steps + 1 }
        tail += Int(bits != 0)
      })

      head += 1
    }
  }

  none
}
