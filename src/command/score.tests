// --score, which reports on a given maze.
import server/scenarios { CommandResult }
import ../main { run_with, with_tool }
import ./samples { bays, lawn, lawn_entry, nook }

test "--score shows exactly the given walls, whatever the trials and seed" with scenarios {
  stdout = """
    (S)▒a▒ ┌─────┐ ▒b▒
     │ ▒a▒ │ ▒c▒ │  ·
     └─────┘ ▒c▒(L) ·

    Score: 10 (6 with no walls)
    Legs: S to L is 10
    Used: 2 of 2 plank, 1 of 1 stone

    Wall  Shape  Adds  Squares (column,row)
    a     plank     4  2,1 2,2
    b     stone     0  6,1
    c     plank     4  4,2 4,3

    """

  options = each("", "--trials 0", "--trials 99999999999 --seed 5")
  with_tool(() => {
    expect run_with(lawn, lawn_entry, "--score maze.txt {options}") == CommandResult { stdout }
  })
}

test "an empty maze file is a maze with no walls" with scenarios {
  stdout = """
    (S)─────────────────────(L)
    ███ ·  ·  · ███ ·  ·  · ███

    Score: 8 (8 with no walls)
    Legs: S to L is 8
    Used: 0 of 3 stone

    """

  with_tool(() => {
    expect run_with(bays, "", "--score maze.txt") == CommandResult { stdout }
  })
}

test "a report scores as itself, whatever its shapes are called" with scenarios {
  name = each("bar", "/", "a//", "Score:", "Used:", "Shape", "1,1", "7", "石", "\u{a0}", "\u{feff}")
  level = nook.replace("bar 1", "{name} {each(0, 1)}")
  with_tool(() => {
    found = run_with(level, "", "-n 200")
    expect found.exit_code == 0 and run_with(level, found.stdout, "--score maze.txt") == found
  })
}

test "a saved report is scored afresh on a changed level" with scenarios {
  saved = """
    (S)▒a▒ ┌─────┐
     │ ▒a▒ │ ▒b▒ │
     └─────┘ ▒b▒(L)

    Score: 10 (6 with no walls)
    Legs: S to L is 10
    Used: 2 of 2 plank

    Wall  Shape  Adds  Squares (column,row)
    a     plank     4  2,1 2,2
    b     plank     4  4,2 4,3

    """

  stdout = """
    (S)▒a▒ ┌─────┐  ·
     │ ▒a▒ │ ▒b▒ │  ·
     └─────┘ ▒b▒(L) ·

    Score: 20 (12 with no walls)
    Legs: S to L is 10, L to S is 10
    Used: 2 of 2 plank, 0 of 1 stone

    Wall  Shape  Adds  Squares (column,row)
    a     plank     8  2,1 2,2
    b     plank     8  4,2 4,3

    """

  level = lawn.replace("route S L", "route S L S")
  with_tool(() => {
    expect run_with(level, saved, "--score maze.txt") == CommandResult { stdout }
  })
}

test "a row can be added to a report that has Windows line endings" with scenarios {
  edited = """
    (S)─┐ ▒a▒ ┌─────────────(L)
    ███ └─────┘ ███ ·  ·  · ███

    Score: 10 (8 with no walls)
    Legs: S to L is 10
    Used: 1 of 3 stone

    Wall  Shape  Adds  Squares (column,row)
    a     stone     2  3,1
    new   stone        7,1

    """

  stdout = """
    (S)─┐ ▒a▒ ┌─────┐ ▒b▒ ┌─(L)
    ███ └─────┘ ███ └─────┘ ███

    Score: 12 (8 with no walls)
    Legs: S to L is 12
    Used: 2 of 3 stone

    Wall  Shape  Adds  Squares (column,row)
    a     stone     2  3,1
    b     stone     2  7,1

    """

  with_tool(() => {
    expect run_with(bays, edited.replace("\n", "\r\n"), "--score maze.txt")
      == CommandResult { stdout }
  })
}

test "comments, the Used line and other text above the table are skipped" with scenarios {
  level = "map\nS.L\n...\n\nroute S L\n\nwall a//b 1\n#\n\nwall 4,2 1\n##\n"
  stdout = """
    (S)▒a▒(L)
     └─────┘

    Score: 4 (2 with no walls)
    Legs: S to L is 4
    Used: 1 of 1 a//b, 0 of 1 4,2

    Wall  Shape  Adds  Squares (column,row)
    a     a//b      2  2,1

    """

  with_tool(() => {
    expect run_with(level, "4 after 100,000 trials\n// it was at 2,1\n{stdout}", "--score maze.txt")
      == CommandResult { stdout }
  })
}
