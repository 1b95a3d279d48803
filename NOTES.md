# Notes

## Open questions about the spec
None.

## Rules that must always hold
1. No accepted layout cuts off a waypoint.
2. No accepted layout uses more walls of a shape than are in stock.
3. Walls stand on open ground: never off the map, or on a rock, a waypoint or another wall.
4. The score is exactly the length of the shortest route through the waypoints in order.
5. The saved best score never falls as the search continues.
6. A wall's contribution is exactly what the score would lose if that wall alone were taken away.
7. Every wall that a search prints adds something, so some stock may be left over. Only `--score`
   shows a wall that adds nothing.
8. A map is refused for having no way through if, and only if, it cuts off a waypoint with no walls.
9. A search from a maze never prints a lower score than that maze's, even when it's interrupted.
10. A well-formed maze is refused if, and only if, it breaks a rule of the game.
11. Any report, given back to `--score` with its puzzle, gives the same walls, score and
    contributions.
12. A search never builds a maze with more walls than the cap. A report only has more if it shows
    the given maze, for the sake of rule 9 or with `--score`.
13. A cap that's at least the whole stock gives exactly the report that no cap gives.
14. An uninterrupted search of a million trials or more scores at least as much as any legal maze
    within the cap that just fills one gate with walls of one straight shape, end to end.
15. No one spare wall that the stock and the cap allow raises the score of an uninterrupted search
    of a million trials or more.
16. No row of a report is skipped silently. A line whose last word is a square is refused unless
    it's under the table's heading, or is a comment or the Used line.

## Other rules that a user would notice
- Marchers step up, down, left or right, and each step scores 1.
- Marchers may cross any waypoint at any time, but it only counts when its turn has come.
- A shape's squares needn't touch. A shape that fits nowhere is left in stock, and isn't an error.
- Walls are lettered in reading order, starting again after z. Columns and rows count from 1.
- A mark that's two columns wide, such as an emoji, is drawn without its brackets.
- The same puzzle, seed and number of trials give the same maze, on any number of cores.
- A straight shape is one unbroken row of squares. A waypoint doesn't end a gate, so a gate that has
  one can't be filled.
- The saved best lasts one run. Nothing is written to disk.
- A trial counts even if its wall finds nowhere to fit.
- Cooling is spread over the trials that were asked for. So a longer run is a different search, and
  can end lower than a shorter one. Rule 5 is about one run.
- After each hundredth of the trials, a new best score is shown on standard error, if that's a
  terminal.
- Once the puzzle has been read, SIGINT, SIGTERM or SIGHUP only cuts the search short. It prints its
  whole report, and then ends by that signal. A second SIGINT ends it at once. A signal that comes
  after the last trial stops the gates and spare walls from being tried.
- With `--from`, the same puzzle, walls, seed and trials give the same report, whichever form and
  order the walls came in. Walls that add nothing are dropped from the last in reading order.
- An empty maze file is a maze with no walls.
- The maze file isn't opened until the puzzle has passed, including rule 8. So a bad puzzle with a
  missing maze file exits with 1.
- A report's table is all that follows its `Wall Shape Adds Squares` heading. A row needs some word
  under Wall, and its Adds may be left blank.
- The Used line is known by its whole form, `Used: N of N NAME, …`. So `Used: 6,4`, or a row that's
  been joined to the end of that line or of the heading, is a row outside the table.
- A line with several faults is refused for its first bad word, then for not being that shape, then
  for its first blocked square in reading order, and then for its stock. A repeated square is a bad
  word, and so is one that's too far off for any map.
- Bytes in a maze file that aren't UTF-8 only matter in a shape's name or a square.
- `--from` spends 70% of its trials on rebuilding a patch of the maze, and the rest on refining the
  best so far. So a run that's stopped early may not have tried small changes to the given maze.
  From a maze with no walls, it's the same search as a fresh one.
- A given maze that's over the cap first loses its walls that add nothing. If it's still over, the
  search starts from those that add the most, and the scores that it shows as it goes are its own.
- `--walls` takes a whole number of any size. A bad one exits with 2, even with `--score`.
