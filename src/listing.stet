// Reads a maze file, which is a list of walls or a saved report. README.md has both forms.
import ./grid { Cell }
import ./parse { Line, Mistake }
import ./puzzle { Puzzle, Wall }
import ./shape { corner_of, to_pose }
import ./wording {
  column_titles, is_digits, is_heading, is_score_line, is_square_name, is_used_line,
}

pub data Entry { line: Int, wall: Wall }

// A file's walls, as far as its first line that isn't a wall. That line's mistake is held back,
// since an earlier wall may break a rule of the game.
pub data Listing { entries: List<Entry>, mistake: Mistake? = none }

pub fn Listing.walls(self) -> List<Wall> { @entries.map(entry => entry.wall) }

const outside_table = "this row is outside the table, which starts at `{column_titles.join(" ")}`"

pub fn read_listing(puzzle: Puzzle, text: Str) -> Listing {
  // No row is skipped silently. Wherever it is, it's read as a wall or the file is refused.
  claim if result.mistake is none {
    every line in lines_of(text) {
      if is_row(line) {
        any entry in result.entries { entry.line == line.number }
      }
    }
  }

  lines = lines_of(text)
  is_report = lines.any(line => is_score_line(line.text.words().list()))
  var shapes = Map<Text, Size>(), entries = List<Entry>(), is_above_table = is_report
  for index, shape in puzzle.stock { shapes[shape.name] = index }
  for line in lines {
    if is_above_table {
      if is_row(line) {
        return Listing { entries, mistake: line.mistake(outside_table) }
      }

      is_above_table = not is_heading(line.text.words().list())
      continue
    }

    wall = read_wall(puzzle, shapes, line, is_report) catch mistake {
      return Listing { entries, mistake }
    }

    entries.push(Entry { line: line.number, wall })
  }

  Listing { entries }
}

fn lines_of(text: Str) -> List<Line> {
  var lines = List<Line>()
  for index, line in text.lines() {
    if line.is_blank() or line.starts_with("//") { continue }
    lines.push(Line { number: index + 1, text: line })
  }

  lines
}

// A row ends in a square. So may the Used line, since a shape's name can look like one.
fn is_row(line: Line) -> Bool {
  words = line.text.words().list()
  words.last() is some(last) and is_square_name(last) and not is_used_line(words)
}

// `shapes` has each name's position in the stock.
fn read_wall(puzzle: Puzzle, shapes: Map<Text, Size>, line: Line, is_report: Bool) -> Wall {
  words = if is_report { shape_and_squares(line) } else { line.text.words().list() }
  if words.size < 2 {
    form = if is_report { "LETTER SHAPE ADDS COLUMN,ROW..." } else { "SHAPE COLUMN,ROW..." }
    fail line.mistake("this line can't be understood: expected `{form}`")
  }

  name = words[0]
  shape = shapes.get(name) else fail line.mistake("the puzzle has no such shape as {name}")
  squares = read_squares(line, words[1..])
  pose = puzzle.stock[shape].poses.find(to_pose(squares))
    else fail line.mistake("the squares aren't the shape {name}, however it's turned or flipped")
  Wall { shape, pose, corner: corner_of(squares) }
}

// Leaves out a row's letter and its Adds. If Adds is blank, the third word is already a square.
fn shape_and_squares(row: Line) -> List<Str> {
  var words = row.text.words().list()
  if words.size > 2 and not words[2].has(',') { _ = words.remove(2) }
  _ = words.remove(0)
  words
}

fn read_squares(line: Line, words: [Str]) -> List<Cell> {
  var squares = Set<Cell>()
  for word in words {
    (column, row) = word.cut(',')
    cell = Cell { x: read_position(line, word, column), y: read_position(line, word, row else "") }
    if squares.has(cell) { fail line.mistake("the square {word} is repeated") }
    squares.add(cell)
  }

  squares.keys()
}

// Reads a square's column or row, and counts it from 0. No map has a side too long for an i32.
fn read_position(line: Line, square: Str, digits: Str) -> Int {
  if not is_digits(digits.trim_prefix("-")) {
    fail line.mistake("{square} can't be understood: expected `COLUMN,ROW`")
  }

  if digits.to_int() is some(number) and i32.of(number) is not none { return number - 1 }
  fail line.mistake("{square} is off the map")
}
