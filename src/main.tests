// These tests run the real main on a simulated machine.
import server/scenarios { CommandResult, run_command, write_file }

const yard = "map\nS.L\n...\n...\n\nroute S L\n\nwall bar 1\n##\n"

const solved_yard = """
  (S)▒a▒(L)
   │ ▒a▒ │
   └─────┘

  Score: 6 (2 with no walls)
  Legs: S to L is 6
  Used: 1 of 1 bar

  Wall  Shape  Adds  Squares (column,row)
  a     bar       4  2,1 2,2

  """

fn with_tool(scene: fn()) {
  scenarios.run(main, autostart: false, files: [("yard", yard)], scene)
}

fn refusal(exit_code: u8, message: Str) -> CommandResult {
  CommandResult { exit_code, stderr: "detour: {message}\n" }
}

test "it solves a puzzle from a file or from standard input" with scenarios {
  with_tool(() => {
    expect run_command("yard -n 2000") == CommandResult { stdout: solved_yard }
    expect run_command("-n 2000 --seed -7", input: yard) == CommandResult { stdout: solved_yard }
  })
}

test "with nothing to place, it prints the bare route" with scenarios {
  stock = each("", "wall dot 0\n#", "wall dot 9223372036854775807\n#", "wall long 1\n#####")
  with_tool(() => {
    result = run_command("-n 500", input: "map\nS.L\n\nroute S L\n\n{stock}")
    expect result.exit_code == 0
    expect result.stdout.starts_with("(S)───(L)\n\nScore: 2 (2 with no walls)\n")
  })
}

test "a route that goes nowhere scores 0" with scenarios {
  with_tool(() => {
    result = run_command("-n 500", input: "map\nS.\n\nroute S S\n\nwall dot 1\n#")
    expect result.stdout.starts_with("(S) ·\n\nScore: 0 (0 with no walls)\n")
  })
}

test "a shape's squares needn't touch, and one that fits nowhere stays in stock" with scenarios {
  level = "map\nS.......L\n#...#...#\n\nroute S L S\n\n"
    + "wall pair 1\n#...#\n\nwall block 1\n###\n###\n###\n"
  stdout = """
    (S)─┐ ▒a▒ ┌─────┐ ▒a▒ ┌─(L)
    ███ └─────┘ ███ └─────┘ ███

    Score: 24 (16 with no walls)
    Legs: S to L is 12, L to S is 12
    Used: 1 of 1 pair, 0 of 1 block

    Wall  Shape  Adds  Squares (column,row)
    a     pair      8  3,1 7,1

    """

  with_tool(() => {
    expect run_command("--trials 100000 --seed -3", input: level) == CommandResult { stdout }
  })
}

test "bad input is refused" with scenarios {
  with_tool(() => {
    write_file("binary", [u8(0xff)])
    expect run_command("binary") == refusal(1, "the puzzle isn't UTF-8")
    expect run_command("-n 9", input: "map\nS.L\n..")
      == refusal(1, "line 3: this row is 2 wide, and the first is 3")
    expect run_command("-n 9", input: "map\nS.1#L\n\nroute S 1 L")
      == refusal(1, "there's no way from 1 to L, even with no walls")
    expect run_command("x") == refusal(2, "\"x\": no such file or folder")
    expect run_command("yard -n -1").exit_code == 2
  })
}

const lawn = "map\nS.....\n......\n....L.\n\nroute S L\n\nwall plank 2\n##\n\nwall stone 1\n#\n"
const lawn_entry = "// an entry\nstone 6,1\n\nplank 4,3 4,2\nplank  2,1  2,2\n"

const rockery = "map\nS....#.\n.......\n..#..1.\n.......\nL......\n\nroute S 1 L\n\n"
  + "wall stone 2\n#\n\nwall corner 1\n##\n#.\n"

// The options can name the maze as maze.txt.
fn run_with(level: Str, maze: Str, options: Str) -> CommandResult {
  write_file("level.txt", level)
  write_file("maze.txt", maze)
  run_command("level.txt {options}")
}

test "--score shows exactly the given walls, whatever the trials and seed" with scenarios {
  stdout = """
    (S)▒a▒ ┌─────┐ ▒b▒
     │ ▒a▒ │ ▒c▒ │  ·
     └─────┘ ▒c▒(L) ·

    Score: 10 (6 with no walls)
    Legs: S to L is 10
    Used: 2 of 2 plank, 1 of 1 stone

    Wall  Shape  Adds  Squares (column,row)
    a     plank     4  2,1 2,2
    b     stone     0  6,1
    c     plank     4  4,2 4,3

    """

  options = each("", "--trials 0", "--trials 99999999999 --seed 5")
  with_tool(() => {
    expect run_with(lawn, lawn_entry, "--score maze.txt {options}") == CommandResult { stdout }
  })
}

test "a saved report is scored afresh on a changed level" with scenarios {
  saved = """
    (S)▒a▒ ┌─────┐
     │ ▒a▒ │ ▒b▒ │
     └─────┘ ▒b▒(L)

    Score: 10 (6 with no walls)
    Legs: S to L is 10
    Used: 2 of 2 plank

    Wall  Shape  Adds  Squares (column,row)
    a     plank     4  2,1 2,2
    b     plank     4  4,2 4,3

    """

  stdout = """
    (S)▒a▒ ┌─────┐  ·
     │ ▒a▒ │ ▒b▒ │  ·
     └─────┘ ▒b▒(L) ·

    Score: 20 (12 with no walls)
    Legs: S to L is 10, L to S is 10
    Used: 2 of 2 plank, 0 of 1 stone

    Wall  Shape  Adds  Squares (column,row)
    a     plank     8  2,1 2,2
    b     plank     8  4,2 4,3

    """

  level = lawn.replace("route S L", "route S L S")
  with_tool(() => {
    expect run_with(level, saved, "--score maze.txt") == CommandResult { stdout }
  })
}

const bays = "map\nS.......L\n#...#...#\n\nroute S L\n\nwall stone 3\n#\n"

test "an empty maze file is a maze with no walls" with scenarios {
  stdout = """
    (S)─────────────────────(L)
    ███ ·  ·  · ███ ·  ·  · ███

    Score: 8 (8 with no walls)
    Legs: S to L is 8
    Used: 0 of 3 stone

    """

  with_tool(() => {
    expect run_with(bays, "", "--score maze.txt") == CommandResult { stdout }
  })
}

test "a row can be added to a report that has Windows line endings" with scenarios {
  edited = """
    (S)─┐ ▒a▒ ┌─────────────(L)
    ███ └─────┘ ███ ·  ·  · ███

    Score: 10 (8 with no walls)
    Legs: S to L is 10
    Used: 1 of 3 stone

    Wall  Shape  Adds  Squares (column,row)
    a     stone     2  3,1
    new   stone        7,1

    """

  stdout = """
    (S)─┐ ▒a▒ ┌─────┐ ▒b▒ ┌─(L)
    ███ └─────┘ ███ └─────┘ ███

    Score: 12 (8 with no walls)
    Legs: S to L is 12
    Used: 2 of 3 stone

    Wall  Shape  Adds  Squares (column,row)
    a     stone     2  3,1
    b     stone     2  7,1

    """

  with_tool(() => {
    expect run_with(bays, edited.replace("\n", "\r\n"), "--score maze.txt")
      == CommandResult { stdout }
  })
}

test "a report scores as itself, whatever its shapes are called" with scenarios {
  name = each("bar", "/", "a//", "Score:", "Used:", "Shape", "1,1", "7", "石", "\u{a0}", "\u{feff}")
  level = yard.replace("bar 1", "{name} {each(0, 1)}")
  with_tool(() => {
    found = run_with(level, "", "-n 200")
    expect found.exit_code == 0 and run_with(level, found.stdout, "--score maze.txt") == found
  })
}

test "a shape's name can't start a comment" with scenarios {
  with_tool(() => {
    expect run_with(rockery.replace("stone", "//"), "// 6,4\n", "--score maze.txt")
      == refusal(1, "line 10: a name can't start with //, which would make a comment in a list")
  })
}

test "a bad maze is refused by its file and line" with scenarios {
  (maze, message) = each(
    (
      "stone 6,4\n// two more\nstone 2,5\nstone 2,2\ncorner 9,9\n",
      "line 4: the stock of stone has run out",
    ),
    ("stone 6,4\ncorner 1,4 2,4 2,5\n", "the walls leave no way from 1 to L"),
    (
      "stone 6,4\ncorner 2,2 3,2 4,2\n",
      "line 2: the squares aren't the shape corner, however it's turned or flipped",
    ),
  )

  option = each("--score", "--from")
  with_tool(() => {
    expect run_with(rockery, maze, "{option} maze.txt") == refusal(1, "maze.txt: {message}")
  })
}

test "a wall is refused for its first blocked square, ahead of its stock" with scenarios {
  level = "map\nS...\n.#1.\n...L\n\nroute S 1 L\n\nwall plank 0\n###\n"
  with_tool(() => {
    expect run_with(level, "plank 4,2 3,2 2,2\n", "--score maze.txt")
      == refusal(1, "maze.txt: line 1: 2,2 is on a rock")
  })
}

const rockery_summary = """
  (S)─┐  ·  ·  · ███ ·
   ·  │  · ▒a▒▒a▒ ·  ·
   ·  │ ███ · ▒a▒(1)─┐
   ┌──┴────────┐ ▒b▒ │
  (L)▒c▒ ·  ·  └─────┘

  Score: 24 (14 with no walls)
  Legs: S to 1 is 13, 1 to L is 11
  Used: 2 of 2 stone, 1 of 1 corner

  """

const bare_rockery = """
  (S)──────────┐ ███ ·
   ·  ·  ·  ·  └──┐  ·
   ·  · ███ ┌────(1) ·
   ┌────────┘  ·  ·  ·
  (L) ·  ·  ·  ·  ·  ·

  Score: 14 (14 with no walls)
  Legs: S to 1 is 7, 1 to L is 7
  Used: 0 of 2 stone, 0 of 1 corner

  """

test "a report's row that's outside its table is refused" with scenarios {
  (a, b, c) =
    ("a     corner    10  4,2 5,2 5,3\n", "b     stone      8  6,4\n", "c     stone      2  2,5\n")
  (maze, line) = each(
    ("{rockery_summary}\n{a}{b}{c}", 11),
    ("{rockery_summary}\nWall  Shape   Squares (column,row)\n{a}{b}{c}", 12),
    ("{bare_rockery}\n// my entry, at 6,4\na     stone      0  6,4\n", 12),
    ("stone 6,4\n{rockery_summary}\nWall  Shape   Adds  Squares (column,row)\n{a}{c}", 1),
  )

  option = each("--score", "--from")
  with_tool(() => {
    expect run_with(rockery, maze, "{option} maze.txt -n 0")
      == refusal(1, "maze.txt: line {line}: {outside_table}")
  })
}

const outside_table = "this row is outside the table, which starts at `Wall Shape Adds Squares`"

test "comments, the Used line and other text above the table are skipped" with scenarios {
  level = "map\nS.L\n...\n\nroute S L\n\nwall a//b 1\n#\n\nwall 4,2 1\n##\n"
  stdout = """
    (S)▒a▒(L)
     └─────┘

    Score: 4 (2 with no walls)
    Legs: S to L is 4
    Used: 1 of 1 a//b, 0 of 1 4,2

    Wall  Shape  Adds  Squares (column,row)
    a     a//b      2  2,1

    """

  with_tool(() => {
    expect run_with(level, "4 after 100,000 trials\n// it was at 2,1\n{stdout}", "--score maze.txt")
      == CommandResult { stdout }
  })
}

test "a mistake in the puzzle is told before any in the maze" with scenarios {
  options = "{each("--score", "--from")} {each("maze.txt", "missing")}"
  with_tool(() => {
    expect run_with("map\nS.L", "?", options) == refusal(1, "there's no route")
    expect run_with("map\nS#L\n\nroute S L", "?", options)
      == refusal(1, "there's no way from S to L, even with no walls")
    expect run_with("map\nS.1#L\n\nroute S 1 L\n", "?", options)
      == refusal(1, "there's no way from 1 to L, even with no walls")
  })
}

test "a maze file that's missing exits with 2, and one that isn't text with 1" with scenarios {
  option = each("--score", "--from")
  with_tool(() => {
    expect run_command("yard {option} x") == refusal(2, "\"x\": no such file or folder")
    write_file("binary", [u8('/'), '/', 0xff, '\n', 0xff])
    expect run_command("yard {option} binary")
      == refusal(1, "binary: line 2: this line can't be understood: expected `SHAPE COLUMN,ROW...`")
  })
}

test "--score and --from don't go together" with scenarios {
  (level, maze) = each((yard, ""), (bays, "stone 3,1\n"))
  with_tool(() => {
    result = run_with(level, maze, "--score maze.txt --from maze.txt")
    expect result.exit_code == 2 and result.stdout == ""
    expect result.stderr.contains("--score and --from can't be used together")
  })
}

test "with no trials, --from prints the given maze without its idle walls" with scenarios {
  stdout = """
    (S)▒a▒ ┌─────┐  ·
     │ ▒a▒ │ ▒b▒ │  ·
     └─────┘ ▒b▒(L) ·

    Score: 10 (6 with no walls)
    Start: 10 (not beaten)
    Legs: S to L is 10
    Used: 2 of 2 plank, 0 of 1 stone

    Wall  Shape  Adds  Squares (column,row)
    a     plank     4  2,1 2,2
    b     plank     4  4,2 4,3

    """

  with_tool(() => {
    expect run_with(lawn, lawn_entry, "--from maze.txt --trials 0") == CommandResult { stdout }
  })
}

test "--from moves walls and adds spare ones" with scenarios {
  level = "map\nS....\n.....\n....L\n\nroute S L\n\nwall plank 2\n##\n"
  stdout = """
    (S)▒a▒ ┌─────┐
     │ ▒a▒ │ ▒b▒ │
     └─────┘ ▒b▒(L)

    Score: 10 (6 with no walls)
    Start: 6 (beaten by 4)
    Legs: S to L is 10
    Used: 2 of 2 plank

    Wall  Shape  Adds  Squares (column,row)
    a     plank     4  2,1 2,2
    b     plank     4  4,2 4,3

    """

  with_tool(() => {
    expect run_with(level, "plank 3,2 4,2\n", "--from maze.txt --trials 100000")
      == CommandResult { stdout }
  })
}

test "--from keeps the given maze when another only ties" with scenarios {
  level = "map\nS.......L\n#...#...#\n\nroute S L\n\nwall stone 1\n#\n"
  stdout = """
    (S)─┐ ▒a▒ ┌─────────────(L)
    ███ └─────┘ ███ ·  ·  · ███

    Score: 10 (8 with no walls)
    Start: 10 (not beaten)
    Legs: S to L is 10
    Used: 1 of 1 stone

    Wall  Shape  Adds  Squares (column,row)
    a     stone     2  3,1

    """

  with_tool(() => {
    expect run_with(level, "stone 3,1\n", "--from maze.txt --trials 100000")
      == CommandResult { stdout }
  })
}

test "the form and order of the walls don't change the report" with scenarios {
  options = "--from maze.txt --trials {each(0, 500)}"
  list = "stone 2,1\nstone 3,2\ncorner 5,3 5,4 6,4"
  with_tool(() => {
    first = run_with(rockery, list, options)
    expect first.exit_code == 0
    expect run_with(rockery, "corner 6,4 5,3 5,4\nstone 3,2\nstone 2,1", options) == first
    expect run_with(rockery, run_with(rockery, list, "--score maze.txt").stdout, options) == first
  })
}

const patio = "map\nS.1.L.#\n..#....\n.....#.\n...#...\n\nroute S 1 L\n\n"
  + "wall stone 2\n#\n\nwall plank 1\n###\n"

const patio_with_plank = """
  (S)▒a▒(1)─┬─(L) · ███
   │ ▒a▒███ │  ·  ·  ·
   │ ▒a▒ ┌──┘  · ███ ·
   └─────┘ ███ ·  ·  ·

  Score: 12 (4 with no walls)
  Legs: S to 1 is 10, 1 to L is 2
  Used: 0 of 2 stone, 1 of 1 plank

  Wall  Shape  Adds  Squares (column,row)
  a     plank     8  2,1 2,2 2,3

  """

const patio_with_stones = """
  (S)─┬─(1)▒a▒(L)─┐ ███
   ·  │ ███ · ▒b▒ └──┐
   ·  └────────┐ ███ │
   ·  ·  · ███ └─────┘

  Score: 16 (4 with no walls)
  Legs: S to 1 is 2, 1 to L is 14
  Used: 2 of 2 stone, 0 of 1 plank

  Wall  Shape  Adds  Squares (column,row)
  a     stone    12  4,1
  b     stone     6  5,2

  """

test "--walls has the search choose the best shapes for its cap" with scenarios {
  with_tool(() => {
    expect run_with(patio, "", "--walls 1 -n 20000") == CommandResult { stdout: patio_with_plank }
    expect run_with(patio, "", "--walls 2 -n 20000") == CommandResult { stdout: patio_with_stones }
  })
}

test "--walls 0 prints the bare route" with scenarios {
  stdout = """
    (S)───(1)───(L) · ███
     ·  · ███ ·  ·  ·  ·
     ·  ·  ·  ·  · ███ ·
     ·  ·  · ███ ·  ·  ·

    Score: 4 (4 with no walls)
    Legs: S to 1 is 2, 1 to L is 2
    Used: 0 of 2 stone, 0 of 1 plank

    """

  with_tool(() => {
    expect run_with(patio, "", "--walls 0 -n 20000") == CommandResult { stdout }
  })
}

test "a cap above the stock lets the search use it all" with scenarios {
  stdout = """
    (S)▒a▒(1)───(L)─┐ ███
     │ ▒a▒███▒b▒▒c▒ └──┐
     │ ▒a▒ ┌─────┐ ███ │
     └─────┘ ███ └─────┘

    Score: 20 (4 with no walls)
    Legs: S to 1 is 18, 1 to L is 2
    Used: 2 of 2 stone, 1 of 1 plank

    Wall  Shape  Adds  Squares (column,row)
    a     plank    16  2,1 2,2 2,3
    b     stone     8  4,2
    c     stone     6  5,2

    """

  with_tool(() => {
    expect run_with(patio, "", "--walls 9 -n 20000") == CommandResult { stdout }
  })
}

test "a cap of at least the whole stock gives the same report as none" with scenarios {
  cap = each("3", "+3", "004", "9223372036854775807", "9".repeat(40))
  options = "-n 300 {each("", "--from maze.txt")}"
  with_tool(() => {
    uncapped = run_with(rockery, "stone 2,1", options)
    expect uncapped.exit_code == 0
    expect run_with(rockery, "stone 2,1", "{options} --walls {cap}") == uncapped
  })
}

test "--walls makes no difference to --score" with scenarios {
  with_tool(() => {
    expect run_with(patio, "stone 4,1\nstone 5,2\n", "--score maze.txt --walls {each(0, 1, 2)}")
      == CommandResult { stdout: patio_with_stones }
  })
}

test "a cap that isn't a whole number exits with 2" with scenarios {
  option = each("--walls -1", "--walls 1.5", "--walls five", "--walls 1e3", "--walls=", "--walls")
  with_tool(() => {
    result = run_with(patio, "", "{each("", "--score maze.txt ")}{option}")
    expect result.exit_code == 2 and result.stdout == "" and result.stderr.contains("--walls")
  })
}

test "--help lists --walls" with scenarios {
  with_tool(() => { expect run_command("--help").stdout.contains("--walls N") })
}

fn with_start(report: Str, start: Str) -> Text { report.replace("Legs:", "Start: {start}\nLegs:") }

test "--from trades the given walls for other shapes" with scenarios {
  with_tool(() => {
    expect run_with(patio, "plank 2,1 2,2 2,3\n", "--from maze.txt --walls 2 -n 20000")
      == CommandResult { stdout: with_start(patio_with_stones, "12 (beaten by 4)") }
  })
}

test "it does so when they already fill the cap" with scenarios {
  level = "map\n.S.....\n.......\n#1....L\n....#..\n\nroute S 1 L\n\n"
    + "wall stone 2\n#\n\nwall plank 1\n###\n"
  stdout = """
     · (S)───────┐  ·  ·
     · ▒a▒▒a▒▒a▒ │  ·  ·
    ███(1)───────┴────(L)
     ·  ·  ·  · ███ ·  ·

    Score: 13 (7 with no walls)
    Start: 9 (beaten by 4)
    Legs: S to 1 is 8, 1 to L is 5
    Used: 0 of 2 stone, 1 of 1 plank

    Wall  Shape  Adds  Squares (column,row)
    a     plank     6  2,2 3,2 4,2

    """

  with_tool(() => {
    expect run_with(level, "stone 2,2\n", "--from maze.txt --walls 1 -n 20000")
      == CommandResult { stdout }
  })
}

test "a given maze that's over the cap is kept, with a warning, if the search falls short"
    with scenarios {
  (options, found) = each(("1 -n 2000", 12), ("1 -n 0", 10), ("0 -n 2000", 4))
  cap = options.cut(' ').0
  with_tool(() => {
    expect run_with(patio, "stone 4,1\nstone 5,2\n", "--from maze.txt --walls {options}")
      == CommandResult {
        stdout: with_start(patio_with_stones, "16 (not beaten)"),
        stderr: "detour: this is the given maze, which has more walls than --walls {cap} allows. "
          + "The best that was found within the cap scores only {found}\n",
      }
  })
}

test "it gives way to a maze within the cap that scores at least as much" with scenarios {
  (maze, trials, start) = each(
    ("stone 2,1\nstone 7,4", 2000, "10 (beaten by 2)"),
    ("stone 2,1\nstone 2,3", 2000, "12 (not beaten)"),
    ("plank 2,1 2,2 2,3\nstone 7,4", 0, "12 (not beaten)"),  // The stone adds nothing.
  )

  with_tool(() => {
    expect run_with(patio, maze, "--from maze.txt --walls 1 -n {trials}")
      == CommandResult { stdout: with_start(patio_with_plank, start) }
  })
}
