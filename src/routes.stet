// All of the shortest routes between two squares. A wall can only make a marcher walk farther if it
// cuts across every one of them, so this is what the search aims by.
import random
import ./bitboard { Bitboard, Squares }
import ./grid { Cell, Grid }

// `squares` has each square that's on some shortest route, and `waves` has them in the order that a
// flood from the start reaches them. A layer is the squares that are equally far along, and layer i
// is `waves[layers[i]..layers[i + 1]]`.
pub type Routes {
  squares: Bitboard,
  waves: List<Squares>,
  layers: List<u32>,
  stale: List<Int> = [],  // Layers that may be the first to differ, since squares joined or left.
}

// Working space, which all of a maze's legs share.
pub type Tracer { marks: List<u64>, waves: List<Squares> = [], layers: List<u32> = [] }

pub fn Tracer.new(grid: Grid) -> Tracer { Tracer { marks: Bitboard.empty(grid).words } }

// It has no routes until their squares, including the start, are flipped on and it's mended.
pub fn Routes.new(grid: Grid, start: Cell) -> Routes {
  squares = Bitboard.empty(grid)
  Routes { waves: [squares.locate(start)], layers: [0, 1], squares }
}

pub inline fn Routes.length(self) -> Int { @layers.size - 2 }

// Records that a square has joined the routes or left them.
pub inline fn Routes.flip(edit self, cell: Cell) { @squares.flip(cell) }

// Records that a layer may have gained or lost a square.
pub inline fn Routes.mark_stale(edit self, layer: Int) { @stale.push(layer) }

// Brings the waves up to date. A layer depends only on the two before it and on which squares
// beside them are on a route, so each stale stretch is flooded until it's back in step with the old
// waves.
pub fn Routes.mend(edit self, length: Int, edit tracer: Tracer) {
  var next = 1
  loop {
    var first = length + 1
    for layer in @stale {
      first = min(first, if layer >= next { layer } else { first })
    }

    if first > length { break }
    next = @retrace(first, length, edit tracer)
  }

  @stale.clear()
}

// Floods the routes from layer `first` on, and returns the layer after the last that it replaced.
fn Routes.retrace(edit self, first: Int, length: Int, edit tracer: Tracer) -> Int {
  edit fresh = tracer.waves
  edit starts = tracer.layers
  kept = Int(@layers[first])

  // The flood takes squares out of `squares` as it wets them, and it mustn't turn back.
  behind = Int(@layers[max(first - 2, 0)])
  for wave in @waves[behind..kept] { @squares.words[wave.word] ^= wave.bits }
  fresh.clear()
  fresh.extend(@waves[@layers[first - 1]..kept])
  starts.clear()

  // If the length has changed, the old layers that are still good are counted from the goal.
  growth = length - @length()
  seeds = fresh.size
  var head = 0, layer = first, was_in_step = growth == 0
  loop {
    front = fresh.size
    starts.push(u32(kept + front - seeds))
    spread_layer(edit @squares, edit fresh, head)
    head = front
    is_in_step = layer - growth >= first and fresh[front..] == @layer(layer - growth)
    if layer == length or (is_in_step and was_in_step) { break }
    (layer, was_in_step) = (layer + 1, is_in_step)
  }

  for wave in @waves[behind..kept] { @squares.words[wave.word] ^= wave.bits }
  for wave in fresh[seeds..] { @squares.words[wave.word] ^= wave.bits }

  old_end = layer - growth + 1
  replaced = Int(@layers[old_end]) - kept
  splice(edit @waves, kept, replaced, fresh[seeds..])
  shift = u32.wrap(fresh.size - seeds - replaced)
  for edit start in @layers[old_end..] { start = start +% shift }
  splice(edit @layers, first, old_end - first, starts)
  layer + 1
}

inline fn Routes.layer(self, layer: Int) -> [Squares] { @waves[@layers[layer]..@layers[layer + 1]] }

// Adds the waves that follow those from `head` on.
inline fn spread_layer(edit dry: Bitboard, edit waves: List<Squares>, head: Int) {
  for index in head..waves.size {
    wave = copy waves[index]
    dry.flow(wave, (word, bits) => {
      if bits != 0 { waves.push(Squares { word, bits }) }
    })
  }
}

// Replaces `count` items, starting at `at`.
inline fn splice<T: Plain>(edit items: List<T>, at: Int, count: Int, with_items: [T]) {
  (after, size) = (items.size - at - count, items.size - count + with_items.size)
  items.grow_to(size, with_items[0])
  if count != with_items.size { items.copy_items(at + count, at + with_items.size, after) }
  items.truncate(size)
  items[at..at + with_items.size].copy_from(with_items)
}

// Picks a square on a route. Every layer is as likely as any other, so a square is likelier where
// the routes run close together, which is where a wall can cut them all.
pub inline fn Routes.random_cell(self, edit rng: random.Rng) -> Cell {
  layer = @layer(@length() - rng.below(@layers.size - 1))
  wave = layer[layer.size - 1 - rng.below(layer.size)]
  var bits = wave.bits
  for _ in 0..rng.below(bits.count_ones()) { bits &= bits - 1 }
  @squares.first_cell(Squares { ..wave, bits })
}

// Returns true if every route has a square that's been flipped off, given the first and last layers
// that have one. A route gets as far as the first, and is safe once it's past the last.
pub fn Routes.are_all_cut(self, first: Int, last: Int, edit tracer: Tracer) -> Bool {
  edit marks = tracer.marks[..]
  (second, final, end) = (@layers[first + 1], @layers[last], @layers[last + 1])
  for wave in @waves[second..end] { marks[wave.word] = 0 }

  var through: u64 = 0
  for index in @layers[first]..end {
    wave = @waves[index]
    reached = marks[wave.word] | (u64(0) -% u64(index < second))
    bits = wave.bits & reached & @squares.words[wave.word]
    through |= bits & (u64(0) -% u64(index >= final))
    @squares.spread(wave.word, bits, (next, touched) => { marks[next] |= touched })
  }

  through == 0
}
