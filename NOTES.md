# Notes

## Open questions about the spec
None.

## Rules that must always hold
1. Every accepted layout is legal. It cuts off no waypoint, uses no more walls of a shape than are in
   stock, and has no wall off the map or on a rock, a waypoint or another wall.
2. The score is exactly the length of the shortest route through the waypoints in order.
3. The saved best score never falls during a run. So a search from a maze never prints a lower score
   than that maze's, even when it's interrupted.
4. A wall's contribution is exactly what the score would lose if that wall alone were taken away.
   Every wall that a search prints adds something, and only `--score` shows one that doesn't.
5. A well-formed maze is refused if, and only if, it's illegal. A map is refused for having no way
   through if, and only if, it cuts off a waypoint with no walls.
6. Any report, given back to `--score` with its puzzle, gives the same walls, score and
   contributions.
7. No row of a report is skipped silently. A line whose last word is a square is refused unless it's
   under the table's heading, or is a comment or the Used line.
8. A search never builds a maze with more walls than the cap, and a cap of at least the whole stock
   gives exactly the report that no cap gives. A report is only over the cap if it shows the given
   maze, for the sake of rule 3 or with `--score`.
9. An uninterrupted search of a million trials or more can't be beaten, within the stock and the cap,
   by adding one spare wall to its maze. Nor can it be beaten by a legal maze that just fills one
   gate with walls of one straight shape, end to end.

## Other rules that a user would notice

### Shapes and the report
- A shape's squares needn't touch. A shape that fits nowhere is left in stock, and isn't an error.
- Walls are lettered in reading order, starting again after z.
- A mark that's two columns wide, such as an emoji, is drawn without its brackets.

### A search
- The same puzzle, options and given walls give the same report, on any number of cores, and
  whichever form and order the walls came in.
- The saved best lasts one run. Nothing is written to disk.
- A trial counts even if its wall finds nowhere to fit.
- Cooling is spread over the trials that were asked for. So a longer run is a different search, and
  can end lower than a shorter one.
- After each hundredth of the trials, a new best score is shown on standard error, if that's a
  terminal.
- Walls that add nothing are dropped from the last in reading order, when a maze is given to
  `--from`.
- A straight shape is one unbroken row of squares. A waypoint doesn't end a gate, so a gate that has
  one can't be filled.
- `--from` spends 70% of its trials on rebuilding a patch of the maze, and the rest on refining the
  best so far. So a run that's stopped early may not have tried small changes to the given maze.
  From a maze with no walls, it's the same search as a fresh one.
- A given maze that's over the cap first loses its walls that add nothing. If it's still over, the
  search starts from those that add the most, and the scores that it shows as it goes are its own.
- `--walls` takes a whole number of any size. A bad one exits with 2, even with `--score`.
- SIGINT, SIGTERM and SIGHUP are caught once the puzzle has been read, and the program ends by that
  signal when its whole report is out. One that comes after the last trial stops the gates and spare
  walls from being tried.

### A maze file
- It isn't opened until the puzzle has passed, which includes having a way through. So a bad puzzle
  with a missing maze file exits with 1.
- An empty file is a maze with no walls.
- A report's table is all that follows its `Wall Shape Adds Squares` heading. A row needs some word
  under Wall, and its Adds may be left blank.
- The Used line is known by its whole form, `Used: N of N NAME, …`. So `Used: 6,4`, or a row that's
  been joined to the end of that line or of the heading, is a row outside the table.
- A line with several faults is refused for its first bad word, then for not being that shape, then
  for its first blocked square in reading order, and then for its stock. A repeated square is a bad
  word, and so is one that's too far off for any map.
- Bytes that aren't UTF-8 only matter in a shape's name or a square.
- A shape's name may begin with a byte order mark, but a list's first line loses that mark. So that
  line is read as the rest of the name, which makes it a comment if the rest starts with `//`.
