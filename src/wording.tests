test "a Score line, a Used line and the heading are each known as themselves and no other" (
  score: u32,
  count: u32,
) {
  usage = Usage { used: score, stocked: count, name: each("dot", "4,2", "Used:", "of") }
  lines = [score_line(score, count), used_line([usage, usage]), heading().join("  ")]
  for index, line in lines {
    words = line.words().list()
    expect (is_score_line(words), is_used_line(words), is_heading(words))
      == (index == 0, index == 1, index == 2)
  }
}

test "any square of a map is known by its name" (x: u32, y: u32) {
  expect is_square_name(square_name(Cell { x, y }))
}
