import random
import ./model { wall_at }
import ./parse { parse }

const strip =
  "map\nS...L\n.....\n\nroute S L\n\nwall dot 1\n#\n\nwall bar 2\n##\n\nwall Score: 1\n#"

const summary = "(S)───(L)\n\nScore: 9 (4 with no walls)\nLegs: S to L is 9\n"
const heading = "Wall  Shape  Adds  Squares (column,row)\n"

const name_parts: List<Text> = ["/", "//", "#", "a", "1,1", "Score:", "Used:", "Wall", "\u{a0}"]

fn walls_in(text: Str) -> List<Wall> {
  listing = read_listing(parse(strip), text)
  expect listing.mistake is none
  listing.entries.map(entry => entry.wall)
}

// Lines of a report, as it was printed or as it might be edited.
table Fragment   | text: Str                                 | is_row: Bool {
  drawing        | "(S)─┐ ▒a▒(1)(,)(2)"                      | false
  used           | "Used: 1 of 1 dot, 0 of 2 4,2"            | false
  heading        | "Wall  Shape  Adds  Squares (column,row)" | false
  edited_heading | "Wall  Shape  Squares (column,row)"       | false
  joined_heading | "Wall Shape Adds Squares a dot 2 2,1"     | true
  joined_used    | "Used: 1 of 1 dot a dot 2 2,1"            | true
  row            | "a     bar       4  3,1 3,2"              | true
  spaced_row     | "\tb dot 02,1 \r"                         | true
  listed_wall    | "dot 2,1"                                 | true
  used_as_name   | "Used: 2,1"                               | true
  far_square     | "99999999999999999999,1"                  | true
  comment        | "// it was at 2,1"                        | false
  progress       | "4 after 100,000 trials"                  | false
  prose          | "at 2,1, or 3,1,1 or 4,"                  | false
  blank          | ""                                        | false
}

test "a list may have comments, blank lines, extra spaces and Windows line endings" {
  expect walls_in(each("", " \n// nothing\n")) == []
  expect walls_in("\u{feff}// mine\r\n\r\n bar\t3,2   3,1 \r\ndot 2,1")
    == [wall_at(1, 1, 2, 0), wall_at(0, 0, 1, 0)]
}

test "only the shapes and squares in a report's table count" {
  row = each("a     bar       4  3,1 3,2", "? bar ? 3,2 3,1", "dot bar 3,1 3,2")
  expect walls_in("{summary}dot at 2,1?\n{heading}\n// b dot 2 2,1\n{row}\n")
    == [wall_at(1, 1, 2, 0)]
  expect walls_in(summary + each("", heading)) == []
}

test "only a whole Score line makes a report" {
  expect walls_in("// Score: 9 (4 with no walls)\nScore: 2,1") == [wall_at(2, 0, 1, 0)]
  expect read_listing(parse(strip), "Score: x (4 with no walls)").mistake?.line == 1
}

test "reading stops at the first line that isn't a wall" {
  (line, message) = each(
    ("dot", "this line can't be understood: expected `SHAPE COLUMN,ROW...`"),
    ("dot 2", "2 can't be understood: expected `COLUMN,ROW`"),
    ("dot 2, 1", "2, can't be understood: expected `COLUMN,ROW`"),
    ("dot 2,1,1", "2,1,1 can't be understood: expected `COLUMN,ROW`"),
    ("Dot 2,1", "the puzzle has no such shape as Dot"),
    ("bar 2,1", "the squares aren't the shape bar, however it's turned or flipped"),
    ("bar 2,1 3,2", "the squares aren't the shape bar, however it's turned or flipped"),
    ("bar 2,1 3,1 2,1", "the square 2,1 is repeated"),
    ("dot 1,-9223372036854775808", "1,-9223372036854775808 is off the map"),
    ("dot 99999999999999999999,1", "99999999999999999999,1 is off the map"),
  )

  expect read_listing(parse(strip), "// mine\ndot 2,2\n\n{line}\ndot 3,2\n?") == Listing {
    entries: [Entry { line: 2, wall: wall_at(0, 0, 1, 1) }],
    mistake: Mistake { line: 4, message },
  }
}

test "a bad row is known by its line in the whole report" {
  row = each("a", "a dot 2", "a dot 2 x", "a cat 2 2,1")
  expect read_listing(parse(strip), "{summary}\n{heading}{row}").mistake?.line == 7
}

test "what counts as a square depends on where it is in a report" {
  (rest, message) = each(
    ("it went from 1,-2\n{heading}a dot 2 2,1", ""),
    ("it went from 1,2\n{heading}a dot 2 2,1", outside_table),
    ("{heading}a dot 2 1,-9999999999", "1,-9999999999 is off the map"),
    ("{heading}a dot 2x 2,1", ""),
    ("{heading}a dot 2,x 2,1", "2,x can't be understood: expected `COLUMN,ROW`"),
    (
      "{heading}a dot 2",
      "this line can't be understood: expected `LETTER SHAPE ADDS COLUMN,ROW...`",
    ),
  )

  expect (read_listing(parse(strip), summary + rest).mistake?.message else "") == message
}

test "however a report is edited, each row is read or refused" (fragments: List<Fragment>) {
  lines = ["Score: 9 (4 with no walls)"] + fragments.map(fragment => fragment.text)
  listing = read_listing(parse(strip), lines.join("\n"))
  for index, fragment in fragments {
    number = index + 2
    if listing.mistake?.line == number {
      // Other text is only refused in the table.
      expect fragment.is_row or fragments[..index].has(:heading)
      return
    }

    expect listing.entries.any(entry => entry.line == number) == fragment.is_row
  }

  expect listing.mistake is none
}

test "a shape's name is either refused in the puzzle or can be listed" {
  name = "{each(name_parts)}{each(name_parts + [""])}{each("", "/", "b")}"
  puzzle = parse("map\nS.L\n...\n\nroute S L\n\nwall {name} 1\n#") catch mistake {
    expect mistake.line == 7 and name.starts_with("//")
    return
  }

  expect read_listing(puzzle, "{name} 2,1")
    == Listing { entries: [Entry { line: 1, wall: wall_at(0, 0, 1, 0) }] }
}

test "a list's first line loses a byte order mark, even if it's part of a name" {
  puzzle = parse("map\nS.L\n...\n\nroute S L\n\nwall \u{feff}dot 1\n#\n\nwall \u{feff}//x 1\n#")
  expect read_listing(puzzle, "\u{feff}dot 2,1").mistake?.message
    == "the puzzle has no such shape as dot"
  expect read_listing(puzzle, "\u{feff}//x 2,1") == Listing { entries: [] }
  expect read_listing(puzzle, "\n\u{feff}//x 2,1").walls() == [wall_at(1, 0, 1, 0)]
}

test "any wall reads back from its squares, in any order" (seed: u64) {
  var rng = random.new(seed)
  puzzle = model.crowded_puzzle(edit rng, 6, 5)
  walls = List.filled_by(5, _ => model.random_wall(edit rng, puzzle))
  listing = read_listing(puzzle, model.as_list(edit rng, puzzle, walls))
  expect listing.mistake is none and listing.entries.map(entry => entry.wall) == walls
}
