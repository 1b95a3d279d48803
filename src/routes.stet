// All of the shortest routes between two squares. A wall can only make a marcher walk farther if it
// cuts across every one of them, so this is what the search aims by.
import random
import ./bitboard { Bitboard, Squares }
import ./grid { Cell, Grid }

// `squares` has each square that's on some shortest route, and `waves` has them in the order that a
// flood from the start reaches them. A layer is the squares that are equally far along, and layer i
// is `waves[layers[i]..layers[i + 1]]`.
pub type Routes {
  squares: Bitboard,
  waves: List<Squares>,
  layers: List<u32>,
  stale: List<u64> = [0],  // A bit for each layer that may have gained or lost a square.
}

// Working space, which all of a maze's legs share.
pub type Tracer { marks: List<u64>, waves: List<Squares> = [], layers: List<u32> = [] }

pub fn Tracer.new(grid: Grid) -> Tracer { Tracer { marks: Bitboard.empty(grid).words } }

// It has no routes until their squares, including the start, are flipped on and it's mended.
pub fn Routes.new(grid: Grid, start: Cell) -> Routes {
  squares = Bitboard.empty(grid)
  Routes { waves: [squares.locate(start)], layers: [0, 1], squares }
}

pub fn Routes.copy_from(edit self, other: Routes) {
  @squares.words.copy_from(other.squares.words)
  splice(edit @waves, 0, @waves.size, other.waves)
  splice(edit @layers, 0, @layers.size, other.layers)
}

pub inline fn Routes.length(self) -> Int { @layers.size - 2 }

// Records that a square has joined the routes or left them.
pub inline fn Routes.flip(edit self, cell: Cell) { @squares.flip(cell) }

// Records that a layer may have gained or lost a square.
pub inline fn Routes.mark_stale(edit self, layer: Int) {
  @stale.grow_to((layer >> 6) + 1, 0)
  @stale[layer >> 6] |= u64(1) << (layer & 63)
}

// Brings the waves up to date. A layer depends only on the two before it and on which squares
// beside them are on a route, so each stale stretch is flooded until it's back in step with the old
// waves.
pub fn Routes.mend(edit self, length: Int, edit tracer: Tracer) {
  var next = 1
  for index in 0..@stale.size {
    var bits = replace(edit @stale[index], 0)
    while bits != 0 {
      layer = index * 64 + bits.trailing_zeros()
      bits &= bits - 1
      if next <= layer <= length { next = @retrace(layer, length, edit tracer) }
    }
  }
}

// Floods the routes from layer `first` on, and returns the layer after the last that it replaced.
fn Routes.retrace(edit self, first: Int, length: Int, edit tracer: Tracer) -> Int {
  edit fresh = tracer.waves
  edit starts = tracer.layers
  starts.clear()

  // The flood takes squares out of `squares` as it wets them. It starts with the two layers before,
  // so that it can't turn back.
  (behind, kept) = (Int(@layers[max(first - 2, 0)]), Int(@layers[first]))
  seeds = kept - behind
  grow(edit fresh, seeds, @waves[0])
  for index, wave in @waves[behind..kept] {
    fresh[index] = wave
    @squares.words[wave.word] ^= wave.bits
  }

  // If the length has changed, the old layers that are still good are counted from the goal.
  growth = length - @length()
  var head = @layers[first - 1] - behind, tail = seeds, layer = first, was_in_step = growth == 0
  loop {
    starts.push(u32(behind + tail))
    grow(edit fresh, tail + 4 * (tail - head), @waves[0])
    (head, tail) = (tail, spread_layer(edit @squares, edit fresh, head, tail))
    is_in_step = layer - growth >= first and are_same(fresh[head..tail], @layer(layer - growth))
    if (layer == length) | (is_in_step & was_in_step) { break }
    (layer, was_in_step) = (layer + 1, is_in_step)
  }

  for wave in fresh[..tail] { @squares.words[wave.word] ^= wave.bits }

  old_end = layer - growth + 1
  replaced = Int(@layers[old_end]) - kept
  splice(edit @waves, kept, replaced, fresh[seeds..tail])
  shift = u32.wrap(tail - seeds - replaced)
  if shift != 0 {
    for edit start in @layers[old_end..] { start = start +% shift }
  }

  splice(edit @layers, first, old_end - first, starts)
  layer + 1
}

inline fn Routes.layer(self, layer: Int) -> [Squares] { @waves[@layers[layer]..@layers[layer + 1]] }

// Writes the waves that follow `waves[head..tail]` after them, and returns where they end.
inline fn spread_layer(edit dry: Bitboard, edit waves: [Squares], head: Int, tail: Int) -> Int {
  var end = tail
  for index in head..tail {
    wave = copy waves[index]

    // An empty wave is written and then overwritten, since a branch here can't be predicted.
    dry.flow(wave, (word, bits) => {
      waves[end] = Squares { word: u32.wrap(word), bits }
      end += Int(bits != 0)
    })
  }

  end
}

// This takes fewer branches than `==`, which pays when they can't be predicted.
inline fn are_same(a: [Squares], b: [Squares]) -> Bool {
  var differences = u64(a.size ^ b.size)
  for index in 0..min(a.size, b.size) {
    differences |= (a[index].bits ^ b[index].bits) | (a[index].word ^ b[index].word)
  }

  differences == 0
}

// Replaces `count` items, starting at `at`.
inline fn splice<T: Plain>(edit items: List<T>, at: Int, count: Int, with_items: [T]) {
  (after, size) = (items.size - at - count, items.size - count + with_items.size)
  grow(edit items, size, with_items[0])
  if count != with_items.size { items.copy_items(at + count, at + with_items.size, after) }
  items.truncate(size)
  items[at..at + with_items.size].copy_from(with_items)
}

// Capacity costs no memory until it's used, but each block that's outgrown does. So this reserves
// in steps of 32 times, where a list would only double.
inline fn grow<T: Plain>(edit items: List<T>, size: Int, filler: T) {
  if size <= items.size { return }
  items.reserve_exact((1 << size.bit_width().round_up(5)) - items.size)
  items.grow_to(size, filler)
}

pub data Target { cell: Cell, is_on_every_route: Bool }

// Picks a square on a route. Every layer is as likely as any other, so a square is likelier where
// the routes run close together, which is where a wall can cut them all. Counting the layers or
// their waves in another order would change the maze that each seed gives.
pub inline fn Routes.aim(self, edit rng: random.Rng) -> Target {
  layer = @layer(@length() - rng.below(@layers.size - 1))
  wave = layer[layer.size - 1 - rng.below(layer.size)]
  var bits = wave.bits
  for _ in 0..rng.below(bits.count_ones()) { bits &= bits - 1 }
  Target {
    cell: @squares.first_cell(Squares { ..wave, bits }),
    is_on_every_route: layer.size + wave.bits.count_ones() == 2,
  }
}

// Returns true if every route has a square that's been flipped off, given the first and last layers
// that have one. A route gets as far as the first, and is safe once it's past the last.
pub fn Routes.are_all_cut(self, first: Int, last: Int, edit tracer: Tracer) -> Bool {
  edit marks = tracer.marks[..]
  (second, final, end) = (@layers[first + 1], @layers[last], @layers[last + 1])
  for wave in @waves[second..end] { marks[wave.word] = 0 }

  var through: u64 = 0
  for index in @layers[first]..end {
    wave = @waves[index]
    reached = marks[wave.word] | (u64(0) -% u64(index < second))
    bits = wave.bits & reached & @squares.words[wave.word]
    through |= bits & (u64(0) -% u64(index >= final))
    @squares.spread(wave.word, bits, (next, touched) => { marks[next] |= touched })
  }

  through == 0
}
