// These tests run the real main on a simulated machine.
import server/scenarios { CommandResult, run_command, write_file }

const yard = "map\nS.L\n...\n...\n\nroute S L\n\nwall bar 1\n##\n"

const solved_yard = """
  (S)▒a▒(L)
   │ ▒a▒ │
   └─────┘

  Score: 6 (2 with no walls)
  Legs: S to L is 6
  Used: 1 of 1 bar

  Wall  Shape  Adds  Squares (column,row)
  a     bar       4  2,1 2,2

  """

fn with_tool(scene: fn()) {
  scenarios.run(main, autostart: false, files: [("yard", yard)], scene)
}

fn refusal(exit_code: u8, message: Str) -> CommandResult {
  CommandResult { exit_code, stderr: "detour: {message}\n" }
}

test "it solves a puzzle from a file or from standard input" with scenarios {
  with_tool(() => {
    expect run_command("yard -n 2000") == CommandResult { stdout: solved_yard }
    expect run_command("-n 2000 --seed -7", input: yard) == CommandResult { stdout: solved_yard }
  })
}

test "with nothing to place, it prints the bare route" with scenarios {
  stock = each("", "wall dot 0\n#", "wall dot 9223372036854775807\n#", "wall long 1\n#####")
  with_tool(() => {
    result = run_command("-n 500", input: "map\nS.L\n\nroute S L\n\n{stock}")
    expect result.exit_code == 0
    expect result.stdout.starts_with("(S)───(L)\n\nScore: 2 (2 with no walls)\n")
  })
}

test "a route that goes nowhere scores 0" with scenarios {
  with_tool(() => {
    result = run_command("-n 500", input: "map\nS.\n\nroute S S\n\nwall dot 1\n#")
    expect result.stdout.starts_with("(S) ·\n\nScore: 0 (0 with no walls)\n")
  })
}

test "bad input is refused" with scenarios {
  with_tool(() => {
    write_file("binary", [u8(0xff)])
    expect run_command("binary") == refusal(1, "the puzzle isn't UTF-8")
    expect run_command("-n 9", input: "map\nS.L\n..")
      == refusal(1, "line 3: this row is 2 wide, and the first is 3")
    expect run_command("-n 9", input: "map\nS.1#L\n\nroute S 1 L")
      == refusal(1, "there's no way from 1 to L, even with no walls")
    expect run_command("x") == refusal(2, "\"x\": no such file or folder")
    expect run_command("yard -n -1").exit_code == 2
  })
}
