// --walls, alone and with a given maze.
import server/scenarios { CommandResult, run_command }
import ../main { run_with, with_tool }
import ./samples { yard }

const patio = "map\nS.1.L.#\n..#....\n.....#.\n...#...\n\nroute S 1 L\n\n"
  + "wall stone 2\n#\n\nwall plank 1\n###\n"

const patio_with_plank = """
  (S)▒a▒(1)─┬─(L) · ███
   │ ▒a▒███ │  ·  ·  ·
   │ ▒a▒ ┌──┘  · ███ ·
   └─────┘ ███ ·  ·  ·

  Score: 12 (4 with no walls)
  Legs: S to 1 is 10, 1 to L is 2
  Used: 0 of 2 stone, 1 of 1 plank

  Wall  Shape  Adds  Squares (column,row)
  a     plank     8  2,1 2,2 2,3

  """

const patio_with_stones = """
  (S)─┬─(1)▒a▒(L)─┐ ███
   ·  │ ███ · ▒b▒ └──┐
   ·  └────────┐ ███ │
   ·  ·  · ███ └─────┘

  Score: 16 (4 with no walls)
  Legs: S to 1 is 2, 1 to L is 14
  Used: 2 of 2 stone, 0 of 1 plank

  Wall  Shape  Adds  Squares (column,row)
  a     stone    12  4,1
  b     stone     6  5,2

  """

fn with_start(report: Str, start: Str) -> Text { report.replace("Legs:", "Start: {start}\nLegs:") }

test "--help lists --walls" with scenarios {
  with_tool(() => { expect run_command("--help").stdout.contains("--walls N") })
}

test "a cap that isn't a whole number exits with 2" with scenarios {
  option = each("--walls -1", "--walls 1.5", "--walls five", "--walls 1e3", "--walls=", "--walls")
  with_tool(() => {
    result = run_with(patio, "", "{each("", "--score maze.txt ")}{option}")
    expect result.exit_code == 2 and result.stdout == "" and result.stderr.contains("--walls")
  })
}

test "--walls has the search choose the best shapes for its cap" with scenarios {
  with_tool(() => {
    expect run_with(patio, "", "--walls 1 -n 20000") == CommandResult { stdout: patio_with_plank }
    expect run_with(patio, "", "--walls 2 -n 20000") == CommandResult { stdout: patio_with_stones }
  })
}

test "--walls 0 prints the bare route" with scenarios {
  stdout = """
    (S)───(1)───(L) · ███
     ·  · ███ ·  ·  ·  ·
     ·  ·  ·  ·  · ███ ·
     ·  ·  · ███ ·  ·  ·

    Score: 4 (4 with no walls)
    Legs: S to 1 is 2, 1 to L is 2
    Used: 0 of 2 stone, 0 of 1 plank

    """

  with_tool(() => {
    expect run_with(patio, "", "--walls 0 -n 20000") == CommandResult { stdout }
  })
}

test "a cap above the stock lets the search use it all" with scenarios {
  stdout = """
    (S)▒a▒(1)───(L)─┐ ███
     │ ▒a▒███▒b▒▒c▒ └──┐
     │ ▒a▒ ┌─────┐ ███ │
     └─────┘ ███ └─────┘

    Score: 20 (4 with no walls)
    Legs: S to 1 is 18, 1 to L is 2
    Used: 2 of 2 stone, 1 of 1 plank

    Wall  Shape  Adds  Squares (column,row)
    a     plank    16  2,1 2,2 2,3
    b     stone     8  4,2
    c     stone     6  5,2

    """

  with_tool(() => {
    expect run_with(patio, "", "--walls 9 -n 20000") == CommandResult { stdout }
  })
}

test "a cap of at least the whole stock gives the same report as none" with scenarios {
  cap = each("3", "+3", "004", "9223372036854775807", "9".repeat(40))
  options = "-n 300 {each("", "--from maze.txt")}"
  with_tool(() => {
    uncapped = run_with(yard, "stone 2,1", options)
    expect uncapped.exit_code == 0
    expect run_with(yard, "stone 2,1", "{options} --walls {cap}") == uncapped
  })
}

test "--walls makes no difference to --score" with scenarios {
  with_tool(() => {
    expect run_with(patio, "stone 4,1\nstone 5,2\n", "--score maze.txt --walls {each(0, 1, 2)}")
      == CommandResult { stdout: patio_with_stones }
  })
}

test "--from trades the given walls for other shapes" with scenarios {
  with_tool(() => {
    expect run_with(patio, "plank 2,1 2,2 2,3\n", "--from maze.txt --walls 2 -n 20000")
      == CommandResult { stdout: with_start(patio_with_stones, "12 (beaten by 4)") }
  })
}

test "--from trades shapes even when the given walls fill the cap" with scenarios {
  level = "map\n.S.....\n.......\n#1....L\n....#..\n\nroute S 1 L\n\n"
    + "wall stone 2\n#\n\nwall plank 1\n###\n"
  stdout = """
     · (S)───────┐  ·  ·
     · ▒a▒▒a▒▒a▒ │  ·  ·
    ███(1)───────┴────(L)
     ·  ·  ·  · ███ ·  ·

    Score: 13 (7 with no walls)
    Start: 9 (beaten by 4)
    Legs: S to 1 is 8, 1 to L is 5
    Used: 0 of 2 stone, 1 of 1 plank

    Wall  Shape  Adds  Squares (column,row)
    a     plank     6  2,2 3,2 4,2

    """

  with_tool(() => {
    expect run_with(level, "stone 2,2\n", "--from maze.txt --walls 1 -n 20000")
      == CommandResult { stdout }
  })
}

test "a given maze that's over the cap is kept, with a warning, if the search falls short"
    with scenarios {
  (options, found) = each(("1 -n 2000", 12), ("1 -n 0", 10), ("0 -n 2000", 4))
  cap = options.cut(' ').0
  with_tool(() => {
    expect run_with(patio, "stone 4,1\nstone 5,2\n", "--from maze.txt --walls {options}")
      == CommandResult {
        stdout: with_start(patio_with_stones, "16 (not beaten)"),
        stderr: "detour: this is the given maze, which has more walls than --walls {cap} allows. "
          + "The best that was found within the cap scores only {found}\n",
      }
  })
}

test "a given maze that's over the cap gives way to one within it that's as good" with scenarios {
  (maze, trials, start) = each(
    ("stone 2,1\nstone 7,4", 2000, "10 (beaten by 2)"),
    ("stone 2,1\nstone 2,3", 2000, "12 (not beaten)"),
    ("plank 2,1 2,2 2,3\nstone 7,4", 0, "12 (not beaten)"),  // The stone adds nothing.
  )

  with_tool(() => {
    expect run_with(patio, maze, "--from maze.txt --walls 1 -n {trials}")
      == CommandResult { stdout: with_start(patio_with_plank, start) }
  })
}
