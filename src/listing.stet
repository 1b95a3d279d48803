// Reads a maze file, which is a list of walls or a saved report. README.md has both forms.
//
// A word is taken for a square in three ways, which differ on purpose:
// - Above a report's table, any text is allowed. So only a square as a report prints it, such as
//   `6,4`, shows that a line is a stray row (`is_row`).
// - In a wall, a square may also have minus signs, so that `6,-4` is refused for being off the map
//   and not as nonsense (`read_position`).
// - Under Adds, any word with a comma is meant for a square, so that a mistyped one such as `6,x`
//   is refused and not skipped as the Adds (`without_letter_and_adds`).
import ./grid { Cell }
import ./parse { Mistake }
import ./puzzle { Puzzle, Wall }
import ./shape { corner_of, to_pose }
import ./wording {
  column_titles, is_digits, is_heading, is_score_line, is_square_name, is_used_line,
}

pub data Entry { line: Int, wall: Wall }

// A file's walls, as far as its first line that isn't a wall. That line's mistake is held back,
// since an earlier wall may break a rule of the game.
pub data Listing { entries: List<Entry>, mistake: Mistake? = none }

pub fn Listing.walls(self) -> List<Wall> { @entries.map(entry => entry.wall) }

spec fn Listing.has_line(self, number: Int) -> Bool {
  any entry in @entries { entry.line == number }
}

// A line that's neither blank nor a comment.
type Line { number: Int, words: List<Str> }

fn Line.mistake(self, message: Str) -> Mistake { Mistake { line: @number, message } }

const outside_table = "this row is outside the table, which starts at `{column_titles.join(" ")}`"

pub fn read_listing(puzzle: Puzzle, text: Str) -> Listing {
  // No row is skipped silently. Wherever it is, it's read as a wall or the file is refused.
  claim if result.mistake is none {
    every line in lines_of(text) {
      if is_row(line) {
        any entry in result.entries { entry.line == line.number }
      }
    }
  }

  lines = lines_of(text)
  if lines.any(line => is_score_line(line.words)) {
    read_report(puzzle, lines)
  } else {
    read_list(puzzle, lines, "SHAPE COLUMN,ROW...")
  }
}

fn lines_of(text: Str) -> List<Line> {
  texts = text.lines()
  var lines = List<Line>()
  lines.reserve(texts.size)
  for index, line in texts {
    if line.is_blank() or line.starts_with("//") { continue }
    lines.push(Line { number: index + 1, words: line.words().list() })
  }

  lines
}

// A report's table is a list with two more columns. With no heading, there's no table.
fn read_report(puzzle: Puzzle, lines: [Line]) -> Listing {
  claim if result.mistake is none {
    every line in lines {
      if is_row(line) { result.has_line(line.number) }
    }
  }

  table_start = lines.find_where(line => is_heading(line.words)).map(at => at + 1) else lines.size
  if lines[..table_start].first_where(is_row) is some(stray) {
    return Listing { entries: [], mistake: stray.mistake(outside_table) }
  }

  rows = lines[table_start..].map(without_letter_and_adds)
  read_list(puzzle, rows, "LETTER SHAPE ADDS COLUMN,ROW...")
}

// A row ends in a square. So may the Used line, since a shape's name can look like one.
fn is_row(line: Line) -> Bool {
  line.words.last() is some(last) and is_square_name(last) and not is_used_line(line.words)
}

// If Adds is blank, the third word is already a square.
fn without_letter_and_adds(row: Line) -> Line {
  var words = copy row.words
  if words.size > 2 and not words[2].has(',') { _ = words.remove(2) }
  _ = words.remove(0)
  Line { number: row.number, words }
}

// Each line has a shape's name and then its squares. `expected` is the form that a
// mistake asks for.
fn read_list(puzzle: Puzzle, lines: [Line], expected: Str) -> Listing {
  claim if result.mistake is none {
    every line in lines { result.has_line(line.number) }
  }

  var shapes = Map<Text, Size>(), entries = List<Entry>()
  for index, shape in puzzle.stock { shapes[shape.name] = index }
  for line in lines {
    wall = read_wall(puzzle, shapes, line, expected) catch mistake {
      return Listing { entries, mistake }
    }

    entries.push(Entry { line: line.number, wall })
  }

  Listing { entries }
}

// `shapes` has each name's position in the stock.
fn read_wall(puzzle: Puzzle, shapes: Map<Text, Size>, line: Line, expected: Str) -> Wall {
  if line.words.size < 2 {
    fail line.mistake("this line can't be understood: expected `{expected}`")
  }

  name = line.words[0]
  shape = shapes.get(name) else fail line.mistake("the puzzle has no such shape as {name}")
  squares = read_squares(line)
  pose = puzzle.stock[shape].poses.find(to_pose(squares))
    else fail line.mistake("the squares aren't the shape {name}, however it's turned or flipped")
  Wall { shape, pose, corner: corner_of(squares) }
}

fn read_squares(line: Line) -> List<Cell> {
  var squares = Set<Cell>()
  for word in line.words[1..] {
    (column, row) = word.cut(',')
    cell = Cell { x: read_position(line, word, column), y: read_position(line, word, row else "") }
    if squares.has(cell) { fail line.mistake("the square {word} is repeated") }
    squares.add(cell)
  }

  squares.keys()
}

// Reads a square's column or row, and counts it from 0. No map has a side too long for an i32.
fn read_position(line: Line, square: Str, digits: Str) -> Int {
  if not is_digits(digits.trim_prefix("-")) {
    fail line.mistake("{square} can't be understood: expected `COLUMN,ROW`")
  }

  if digits.to_int() is some(number) and i32.of(number) is not none { return number - 1 }
  fail line.mistake("{square} is off the map")
}
