// All of the shortest routes between two squares. A wall can only make a marcher walk farther if it
// cuts across every one of them, so this is what the search aims by.
import random
import ./bitboard { Bitboard, Squares }
import ./flood { Flood, Wave }
import ./grid { Cell }

// `waves` has each square that's on some shortest route, from the goal back to the start. A layer
// is the squares that are equally far along, and layer i is `waves[layers[i]..layers[i + 1]]`.
// `marks` is working space.
pub type Routes { waves: List<Wave>, layers: List<Size>, marks: List<u64> }

// It has no routes until `trace` is called.
pub fn Routes.new(open: Bitboard) -> Routes { Routes { waves: [], layers: [], marks: open.words } }

// Finds the routes, by going back through a flood's waves and keeping what leads to the goal.
pub fn Routes.trace(edit self, edit flood: Flood, open: Bitboard, from: Cell, to: Cell) {
  goal = open.locate(to)
  @marks.fill(0)
  @marks[goal.word] = goal.bits
  @waves.clear()
  @layers.clear()

  var layer_steps = -1
  flood.each_wave_back(open, from, to, wave => {
    bits = wave.bits & @marks[wave.word]
    if bits == 0 { return }
    if wave.steps != layer_steps { @layers.push(@waves.size) }
    layer_steps = wave.steps
    @waves.push(Wave { ..wave, bits })
    open.spread(wave.word, bits, (next, touched) => { @marks[next] |= touched })
  })

  @layers.push(@waves.size)
}

// Picks a square on a route. Every layer is as likely as any other, so a square is likelier where
// the routes run close together, which is where a wall can cut them all.
pub fn Routes.random_cell(self, open: Bitboard, edit rng: random.Rng) -> Cell {
  layer = rng.below(@layers.size - 1)
  wave = @waves[rng.between(@layers[layer], @layers[layer + 1] - 1)]
  var bits = wave.bits
  for _ in 0..rng.below(bits.count_ones()) { bits &= bits - 1 }
  open.first_cell(Squares { word: wave.word, bits })
}

// Returns true if every route has a square that's no longer open.
pub fn Routes.are_all_cut(edit self, open: Bitboard) -> Bool {
  first = @waves.find_where(wave => is_hit(wave, open)) else return false
  last = @waves.find_last_where(wave => is_hit(wave, open)) else panic("a hit was just found")

  // A route gets as far as the first layer that's hit, and is safe once it's past the last.
  length = @waves[0].steps
  (first_steps, last_steps) = (@waves[first].steps, @waves[last].steps)
  @marks.fill(0)
  for wave in @waves[@layers[length - first_steps]..@layers[length - last_steps + 1]] {
    reached = if wave.steps == first_steps { wave.bits } else { wave.bits & @marks[wave.word] }
    bits = reached & open.words[wave.word]
    if wave.steps == last_steps and bits != 0 { return false }
    open.spread(wave.word, bits, (next, touched) => { @marks[next] |= touched })
  }

  true
}

inline fn is_hit(wave: Wave, open: Bitboard) -> Bool { wave.bits & ~open.words[wave.word] != 0 }
