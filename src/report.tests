import unicode
import ./contribution { contributions }
import ./model { wall_at }
import ./parse { parse }
import ./referee { judge }

test "a report draws the maze and lists each wall's contribution" {
  puzzle = parse("map\nS...L\n....#\n#....\n\nroute S L\n\nwall dot 1\n#\n\nwall bar 2\n##")
  layout = judge(puzzle, [wall_at(1, 1, 2, 0), wall_at(0, 0, 4, 2)])
  expect report(puzzle, layout, contributions(puzzle, layout), 4, :given).lines() == [
    "(S)─┐ ▒a▒ ┌─(L)",
    " ·  │ ▒a▒ │ ███",
    "███ └─────┘ ▒b▒",
    "",
    "Score: 8 (4 with no walls)",
    "Legs: S to L is 8",
    "Used: 1 of 1 dot, 1 of 2 bar",
    "",
    "Wall  Shape  Adds  Squares (column,row)",
    "a     bar       4  3,1 3,2",
    "b     dot       0  5,3",
  ]
}

test "legs that cross are both drawn" {
  puzzle = parse("map\n#1#\nS.2\n#L#\n\nroute S 1 2 L")
  expect drawing(puzzle, judge(puzzle, [])) == "███(1)███\n(S)─┼─(2)\n███(L)███\n"
}

test "a mark that's two columns wide doesn't push its row out of line" {
  puzzle = parse("map\n🐌#🥬\n...\n\nroute 🐌 🥬")
  expect drawing(puzzle, judge(puzzle, [])).lines() == [" 🐌███ 🥬", " └─────┘"]
}

test "every square is drawn three columns wide, whatever its mark" (drawn: Char) {
  mark = each(drawn, 'S', '始', '\u{301}')
  puzzle = parse("map\n{mark}#\n\nroute {mark} {mark}") catch _ { return }
  expect drawing(puzzle, judge(puzzle, [])).lines().map(unicode.display_width) == [6]
}
