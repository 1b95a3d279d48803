// A fresh search, and the mistakes that any run refuses.
import server/scenarios { CommandResult, run_command, write_file }
import ../main { refusal, run_with, with_tool }
import ./samples { nook, yard }

const solved_nook = """
  (S)▒a▒(L)
   │ ▒a▒ │
   └─────┘

  Score: 6 (2 with no walls)
  Legs: S to L is 6
  Used: 1 of 1 bar

  Wall  Shape  Adds  Squares (column,row)
  a     bar       4  2,1 2,2

  """

test "a puzzle is solved from a file or from standard input" with scenarios {
  with_tool(() => {
    expect run_command("nook -n 2000") == CommandResult { stdout: solved_nook }
    expect run_command("-n 2000 --seed -7", input: nook) == CommandResult { stdout: solved_nook }
  })
}

test "with nothing to place, the bare route is printed" with scenarios {
  stock = each("", "wall dot 0\n#", "wall dot 9223372036854775807\n#", "wall long 1\n#####")
  with_tool(() => {
    result = run_command("-n 500", input: "map\nS.L\n\nroute S L\n\n{stock}")
    expect result.exit_code == 0
    expect result.stdout.starts_with("(S)───(L)\n\nScore: 2 (2 with no walls)\n")
  })
}

test "a route that goes nowhere scores 0" with scenarios {
  with_tool(() => {
    result = run_command("-n 500", input: "map\nS.\n\nroute S S\n\nwall dot 1\n#")
    expect result.stdout.starts_with("(S) ·\n\nScore: 0 (0 with no walls)\n")
  })
}

test "a shape's squares needn't touch, and one that fits nowhere stays in stock" with scenarios {
  level = "map\nS.......L\n#...#...#\n\nroute S L S\n\n"
    + "wall pair 1\n#...#\n\nwall block 1\n###\n###\n###\n"
  stdout = """
    (S)─┐ ▒a▒ ┌─────┐ ▒a▒ ┌─(L)
    ███ └─────┘ ███ └─────┘ ███

    Score: 24 (16 with no walls)
    Legs: S to L is 12, L to S is 12
    Used: 1 of 1 pair, 0 of 1 block

    Wall  Shape  Adds  Squares (column,row)
    a     pair      8  3,1 7,1

    """

  with_tool(() => {
    expect run_command("--trials 100000 --seed -3", input: level) == CommandResult { stdout }
  })
}

test "bad input is refused" with scenarios {
  with_tool(() => {
    write_file("binary", [u8(0xff)])
    expect run_command("binary") == refusal(1, "the puzzle isn't UTF-8")
    expect run_command("-n 9", input: "map\nS.L\n..")
      == refusal(1, "line 3: this row is 2 wide, and the first is 3")
    expect run_command("-n 9", input: "map\nS.1#L\n\nroute S 1 L")
      == refusal(1, "there's no way from 1 to L, even with no walls")
    expect run_command("x") == refusal(2, "\"x\": no such file or folder")
    expect run_command("nook -n -1").exit_code == 2
  })
}

test "a shape's name can't start a comment" with scenarios {
  with_tool(() => {
    expect run_with(yard.replace("stone", "//"), "// 6,4\n", "--score maze.txt")
      == refusal(1, "line 10: a name can't start with //, which would make a comment in a list")
  })
}
