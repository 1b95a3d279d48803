// Draws a maze, and lists what each of its walls contributes.
import unicode
import ./contribution { are_contributions }
import ./grid { Cell }
import ./puzzle { Puzzle }
import ./referee { Layout, is_fair }
import ./rules { has_score }
import ./wording { Usage, heading, score_line, square_name, used_line }

// Where a report's maze came from.
pub type Origin = given | fresh_search | search_from(start_score: Int)

pub fn report(
  puzzle: Puzzle,
  layout: Layout,
  adds: [Int],
  bare_score: Int,
  origin: Origin,
) -> Text {
  proved require is_fair(puzzle, layout), has_score(puzzle, [], bare_score)
  proved require are_contributions(puzzle, layout, adds)
  proved require origin is :given or every steps in adds { steps > 0 }
  proved require if origin is :search_from(start_score) { layout.score >= start_score }

  var text = drawing(puzzle, layout)
  text.add("\n{score_line(layout.score, bare_score)}\n")
  if origin is :search_from(start_score) {
    gain = layout.score - start_score
    text.add("Start: {start_score} ({if gain > 0 { "beaten by {gain}" } else { "not beaten" }})\n")
  }

  text.add("Legs: {legs(puzzle, layout).join(", ")}\n")
  if not puzzle.stock.is_empty() { text.add("{used_line(stock_used(puzzle, layout))}\n") }
  if not layout.walls.is_empty() { text.add("\n{wall_table(puzzle, layout, adds)}") }
  text
}

// How to draw open ground, for each set of the sides by which the route leaves it.
const tracks: List<Text> = [
  " · ", "─╴ ", " ╶─", "───", " ╵ ", "─┘ ", " └─", "─┴─",
  " ╷ ", "─┐ ", " ┌─", "─┬─", " │ ", "─┤ ", " ├─", "─┼─",
]

// Returns the bit for the side of a cell that its neighbor is on: left, right, top or bottom.
fn side(cell: Cell, neighbor: Cell) -> u8 {
  if neighbor.x < cell.x { return 1 }
  if neighbor.x > cell.x { return 2 }
  if neighbor.y < cell.y { 4 } else { 8 }
}

fn drawing(puzzle: Puzzle, layout: Layout) -> Text {
  var sides = puzzle.grid.rows.map(row => List.filled(row.size, u8(0)))
  for leg in layout.legs {
    for step in 1..leg.size {
      (from, to) = (leg[step - 1], leg[step])
      sides[from.y][from.x] |= side(from, to)
      sides[to.y][to.x] |= side(to, from)
    }
  }

  // What stands on a square, if it's neither rock nor bare ground.
  var symbols = Map<Cell, Text>()
  for stop in puzzle.route { symbols[stop.cell] = draw_mark(stop.mark) }
  for index, wall in layout.walls {
    for cell in puzzle.cells_of(wall) { symbols[cell] = "▒{label(index)}▒" }
  }

  var text = ""
  for y, row in puzzle.grid.rows {
    var line = ""
    for x, is_open in row {
      if symbols.get(Cell { x, y }) is some(symbol) {
        line.add(symbol)
      } else if is_open {
        line.add(tracks[sides[y][x]])
      } else {
        line.add("███")
      }
    }

    text.add("{line.trim_end()}\n")
  }

  text
}

// Like every square, it takes three columns.
fn draw_mark(mark: Char) -> Text {
  match unicode.char_width(mark) {
    0 => "( {mark})"
    1 => "({mark})"
    else => " {mark}"
  }
}

// The letters start again after z.
fn label(index: Size) -> Char { Char(u8(index % 26) + 'a') }

fn legs(puzzle: Puzzle, layout: Layout) -> List<Text> {
  List.filled_by(layout.legs.size, leg => "{puzzle.leg_name(leg)} is {layout.legs[leg].size - 1}")
}

fn stock_used(puzzle: Puzzle, layout: Layout) -> List<Usage> {
  List.filled_by(puzzle.stock.size, index => {
    shape = puzzle.stock[index]
    used = layout.walls.count(wall => wall.shape == index)
    Usage { used, stocked: shape.count, name: shape.name }
  })
}

fn wall_table(puzzle: Puzzle, layout: Layout, adds: [Int]) -> Text {
  var rows: List<List<Text>> = [heading()]
  for index, steps in adds {
    wall = layout.walls[index]
    squares = puzzle.cells_of(wall).map(square_name)
    rows.push(["{label(index)}", puzzle.stock[wall.shape].name, "{steps}", squares.join(" ")])
  }

  unicode.format_table(rows, [:left, :left, :right])
}
