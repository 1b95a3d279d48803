// What --score and --from both refuse.
import server/scenarios { run_command, write_file }
import ../main { refusal, run_with, with_tool }
import ./samples { bays, nook, yard }

const yard_summary = """
  (S)─┐  ·  ·  · ███ ·
   ·  │  · ▒a▒▒a▒ ·  ·
   ·  │ ███ · ▒a▒(1)─┐
   ┌──┴────────┐ ▒b▒ │
  (L)▒c▒ ·  ·  └─────┘

  Score: 24 (14 with no walls)
  Legs: S to 1 is 13, 1 to L is 11
  Used: 2 of 2 stone, 1 of 1 corner

  """

const bare_yard = """
  (S)──────────┐ ███ ·
   ·  ·  ·  ·  └──┐  ·
   ·  · ███ ┌────(1) ·
   ┌────────┘  ·  ·  ·
  (L) ·  ·  ·  ·  ·  ·

  Score: 14 (14 with no walls)
  Legs: S to 1 is 7, 1 to L is 7
  Used: 0 of 2 stone, 0 of 1 corner

  """

const outside_table = "this row is outside the table, which starts at `Wall Shape Adds Squares`"

test "--score and --from don't go together" with scenarios {
  (level, maze) = each((nook, ""), (bays, "stone 3,1\n"))
  with_tool(() => {
    result = run_with(level, maze, "--score maze.txt --from maze.txt")
    expect result.exit_code == 2 and result.stdout == ""
    expect result.stderr.contains("--score and --from can't be used together")
  })
}

test "a mistake in the puzzle is told before any in the maze" with scenarios {
  options = "{each("--score", "--from")} {each("maze.txt", "missing")}"
  with_tool(() => {
    expect run_with("map\nS.L", "?", options) == refusal(1, "there's no route")
    expect run_with("map\nS#L\n\nroute S L", "?", options)
      == refusal(1, "there's no way from S to L, even with no walls")
    expect run_with("map\nS.1#L\n\nroute S 1 L\n", "?", options)
      == refusal(1, "there's no way from 1 to L, even with no walls")
  })
}

test "a maze file that's missing exits with 2, and one that isn't text with 1" with scenarios {
  option = each("--score", "--from")
  with_tool(() => {
    expect run_command("nook {option} x") == refusal(2, "\"x\": no such file or folder")
    write_file("binary", [u8('/'), '/', 0xff, '\n', 0xff])
    expect run_command("nook {option} binary")
      == refusal(1, "binary: line 2: this line can't be understood: expected `SHAPE COLUMN,ROW...`")
  })
}

test "a bad maze is refused by its file and line" with scenarios {
  (maze, message) = each(
    (
      "stone 6,4\n// two more\nstone 2,5\nstone 2,2\ncorner 9,9\n",
      "line 4: the stock of stone has run out",
    ),
    ("stone 6,4\ncorner 1,4 2,4 2,5\n", "the walls leave no way from 1 to L"),
    (
      "stone 6,4\ncorner 2,2 3,2 4,2\n",
      "line 2: the squares aren't the shape corner, however it's turned or flipped",
    ),
  )

  option = each("--score", "--from")
  with_tool(() => {
    expect run_with(yard, maze, "{option} maze.txt") == refusal(1, "maze.txt: {message}")
  })
}

test "a wall is refused for its first blocked square, ahead of its stock" with scenarios {
  level = "map\nS...\n.#1.\n...L\n\nroute S 1 L\n\nwall plank 0\n###\n"
  with_tool(() => {
    expect run_with(level, "plank 4,2 3,2 2,2\n", "--score maze.txt")
      == refusal(1, "maze.txt: line 1: 2,2 is on a rock")
  })
}

test "a report's row that's outside its table is refused" with scenarios {
  (a, b, c) =
    ("a     corner    10  4,2 5,2 5,3\n", "b     stone      8  6,4\n", "c     stone      2  2,5\n")
  (maze, line) = each(
    ("{yard_summary}\n{a}{b}{c}", 11),
    ("{yard_summary}\nWall  Shape   Squares (column,row)\n{a}{b}{c}", 12),
    ("{bare_yard}\n// my entry, at 6,4\na     stone      0  6,4\n", 12),
    ("stone 6,4\n{yard_summary}\nWall  Shape   Adds  Squares (column,row)\n{a}{c}", 1),
  )

  option = each("--score", "--from")
  with_tool(() => {
    expect run_with(yard, maze, "{option} maze.txt -n 0")
      == refusal(1, "maze.txt: line {line}: {outside_table}")
  })
}
