// Reads a puzzle file, whose format is in README.md.
import ./grid { Cell, Grid }
import ./puzzle { Puzzle, Shape, Waypoint }
import ./shape { poses_of }

// The line is none if something is missing from the whole file.
pub data Mistake { line: Int?, message: Text }

type Line { number: Int, text: Str }

// A heading, and the drawing that follows it as far as the next blank line.
type Section { heading: Line, drawing: List<Line> }

pub fn parse(text: Str) -> Puzzle {
  var map: Section? = none, route: Section? = none, stock = List<Shape>(), names = Set<Text>()
  for section in sections_of(text) {
    heading = section.heading
    match heading.text.words().list() {
      ["map"] => {
        if map is not none { fail heading.mistake("there's already a map") }
        map = section
      }
      ["route", ..] => {
        if route is not none { fail heading.mistake("there's already a route") }
        route = section
      }
      ["wall", name, count] => {
        if names.has(name) { fail heading.mistake("there's already a wall named {name}") }
        names.add(name)
        stock.push(read_shape(section, name, count))
      }
      else => fail heading.mistake("expected `map`, `route MARK MARK...` or `wall NAME COUNT`")
    }
  }

  (grid, marks) = read_map(map else fail Mistake { line: none, message: "there's no map" })
  order = route else fail Mistake { line: none, message: "there's no route" }
  Puzzle { grid, route: read_route(order, marks), stock }
}

fn Line.mistake(self, message: Str) -> Mistake { Mistake { line: @number, message } }

fn sections_of(text: Str) -> List<Section> {
  var sections = List<Section>(), is_after_blank = true
  for index, untrimmed in text.lines() {
    line = Line { number: index + 1, text: untrimmed.trim_end() }
    if line.text.starts_with("//") { continue }
    if line.text.is_empty() {
      is_after_blank = true
    } else if is_after_blank {
      sections.push(Section { heading: line, drawing: [] })
      is_after_blank = false
    } else {
      sections[sections.size - 1].drawing.push(line)
    }
  }

  sections
}

// The report labels walls with small letters, and a slash could start a comment.
fn is_mark(symbol: Char) -> Bool {
  symbol is not 'a'..='z' | '/' and not symbol.is_space() and not symbol.is_unsafe_to_print()
}

fn read_map(section: Section) -> (Grid, Map<Char, Cell>) {
  first = section.drawing.first() else fail section.heading.mistake("the map has no rows")
  width = first.text.char_count()
  var rows = List<List<Bool>>(), marks = Map<Char, Cell>()
  for y, line in section.drawing {
    symbols = line.text.char_list()
    if symbols.size != width {
      fail line.mistake("this row is {symbols.size} wide, and the first is {width}")
    }

    for x, symbol in symbols {
      if symbol is '.' | '#' { continue }
      if not is_mark(symbol) { fail line.mistake("'{symbol}' can't be used on a map") }
      if marks.has(symbol) { fail line.mistake("{symbol} is on the map twice") }
      marks[symbol] = Cell { x, y }
    }

    rows.push(symbols.map(symbol => symbol != '#'))
  }

  (Grid { width, rows }, marks)
}

fn read_route(section: Section, marks: Map<Char, Cell>) -> List<Waypoint> {
  if section.drawing.first() is some(line) {
    fail line.mistake("expected a blank line after the route")
  }

  heading = section.heading
  var route = List<Waypoint>()
  for word in heading.text.words().list()[1..] {
    [mark] = word.char_list() else fail heading.mistake("{word} is more than one mark")
    cell = marks.get(mark) else fail heading.mistake("{mark} isn't on the map")
    route.push(Waypoint { mark, cell })
  }

  if route.size < 2 { fail heading.mistake("a route needs at least two waypoints") }
  visited = Set.of(route.map(waypoint => waypoint.mark))
  for mark, _ in marks {
    if not visited.has(mark) {
      fail heading.mistake("{mark} is on the map, but not on the route")
    }
  }

  route
}

fn read_shape(section: Section, name: Str, digits: Str) -> Shape {
  heading = section.heading
  if name.char_list().any(symbol => symbol.is_unsafe_to_print()) {
    fail heading.mistake("a name can't have control characters")
  }

  if name.starts_with("//") {
    fail heading.mistake("a name can't start with //, which would make a comment in a list")
  }

  count = digits.to_int() else fail heading.mistake("{digits} isn't a count")
  if count < 0 { fail heading.mistake("a count can't be negative") }

  var squares = List<Cell>()
  for y, line in section.drawing {
    for x, symbol in line.text.bytes {
      match symbol {
        '#' => squares.push(Cell { x, y })
        '.' => {}
        else => fail line.mistake("draw a wall with # and . only")
      }
    }
  }

  if squares.is_empty() { fail heading.mistake("the wall {name} has no squares") }
  Shape { name, count, poses: poses_of(squares) }
}
