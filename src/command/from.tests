// --from, which searches on from a given maze.
import server/scenarios { CommandResult }
import ../main { run_with, with_tool }
import ./samples { lawn, lawn_entry, yard }

test "with no trials, --from prints the given maze without its idle walls" with scenarios {
  stdout = """
    (S)▒a▒ ┌─────┐  ·
     │ ▒a▒ │ ▒b▒ │  ·
     └─────┘ ▒b▒(L) ·

    Score: 10 (6 with no walls)
    Start: 10 (not beaten)
    Legs: S to L is 10
    Used: 2 of 2 plank, 0 of 1 stone

    Wall  Shape  Adds  Squares (column,row)
    a     plank     4  2,1 2,2
    b     plank     4  4,2 4,3

    """

  with_tool(() => {
    expect run_with(lawn, lawn_entry, "--from maze.txt --trials 0") == CommandResult { stdout }
  })
}

test "--from moves walls and adds spare ones" with scenarios {
  level = "map\nS....\n.....\n....L\n\nroute S L\n\nwall plank 2\n##\n"
  stdout = """
    (S)▒a▒ ┌─────┐
     │ ▒a▒ │ ▒b▒ │
     └─────┘ ▒b▒(L)

    Score: 10 (6 with no walls)
    Start: 6 (beaten by 4)
    Legs: S to L is 10
    Used: 2 of 2 plank

    Wall  Shape  Adds  Squares (column,row)
    a     plank     4  2,1 2,2
    b     plank     4  4,2 4,3

    """

  with_tool(() => {
    expect run_with(level, "plank 3,2 4,2\n", "--from maze.txt --trials 100000")
      == CommandResult { stdout }
  })
}

test "--from keeps the given maze when another only ties" with scenarios {
  level = "map\nS.......L\n#...#...#\n\nroute S L\n\nwall stone 1\n#\n"
  stdout = """
    (S)─┐ ▒a▒ ┌─────────────(L)
    ███ └─────┘ ███ ·  ·  · ███

    Score: 10 (8 with no walls)
    Start: 10 (not beaten)
    Legs: S to L is 10
    Used: 1 of 1 stone

    Wall  Shape  Adds  Squares (column,row)
    a     stone     2  3,1

    """

  with_tool(() => {
    expect run_with(level, "stone 3,1\n", "--from maze.txt --trials 100000")
      == CommandResult { stdout }
  })
}

test "the form and order of the walls don't change the report" with scenarios {
  options = "--from maze.txt --trials {each(0, 500)}"
  list = "stone 2,1\nstone 3,2\ncorner 5,3 5,4 6,4"
  with_tool(() => {
    first = run_with(yard, list, options)
    expect first.exit_code == 0
    expect run_with(yard, "corner 6,4 5,3 5,4\nstone 3,2\nstone 2,1", options) == first
    expect run_with(yard, run_with(yard, list, "--score maze.txt").stdout, options) == first
  })
}
