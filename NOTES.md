# Notes

## Open questions about the spec
- May a wall be turned? The spec only says "wall shapes". Here each may be turned and flipped.
- How do marchers move? Here they step up, down, left or right, and each step scores 1.
- Is the "saved best" a file? Here it's the record that one run keeps. Nothing is written to disk.

## Rules that must always hold
1. No accepted layout cuts off a waypoint.
2. No accepted layout uses more walls of a shape than are in stock.
3. Walls stand on open ground: never off the map, or on a rock, a waypoint or another wall.
4. The score is exactly the length of the shortest route through the waypoints in order.
5. The saved best score never falls as the search continues.
6. A wall's contribution is exactly what the score would lose if that wall alone were taken away.
7. Every printed wall adds something, so some stock may be left over.
8. A map is refused for having no way through if, and only if, it cuts off a waypoint with no walls.

## Other rules that a user would notice
- Marchers may cross any waypoint at any time, but it only counts when its turn has come.
- A shape's squares needn't touch. A shape that fits nowhere is left in stock, and isn't an error.
- Walls are lettered in reading order, starting again after z. Columns and rows count from 1.
- A mark that's two columns wide, such as an emoji, is drawn without its brackets.
- The same puzzle, seed and number of trials give the same maze, on any number of cores.
- A trial counts even if its wall finds nowhere to fit.
- Cooling is spread over the trials that were asked for. So a longer run is a different search, and
  can end lower than a shorter one. Rule 5 is about one run.
- After each hundredth of the trials, a new best score is shown on standard error, if that's a
  terminal.
- Once the puzzle has been read, SIGINT or SIGTERM only cuts the trials short. It prints its whole
  report, and then ends by that signal. A second SIGINT ends it at once.
