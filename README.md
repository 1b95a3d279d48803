# detour

Places a limited stock of walls so that a maze game's marchers walk as far as possible. It anneals
the layout through millions of trials, measures routes by bitboard floods, and prints its best maze
with each wall's contribution.

    stet build
    tmp/main puzzles/yard.txt

```text
(S)─┐  ·  ·  · ███ ·
 ·  │  · ▒a▒▒a▒ ·  ·
 ·  │ ███ · ▒a▒(1)─┐
 ┌──┴────────┐ ▒b▒ │
(L)▒c▒ ·  ·  └─────┘

Score: 24 (14 with no walls)
Legs: S to 1 is 13, 1 to L is 11
Used: 2 of 2 stone, 1 of 1 corner

Wall  Shape   Adds  Squares (column,row)
a     corner    10  4,2 5,2 5,3
b     stone      8  6,4
c     stone      2  2,5
```

The line is one shortest route. "Adds" is what the score would lose without that wall alone. Walls
work together, so these needn't add up to the gain.

    tmp/main --trials 30000000 --seed 7 < puzzles/garden.txt

By default it runs ten million trials, with seed 1. The score is one to beat, and may not be the
highest there is, so on a hard map try several seeds. Ctrl-C prints the best maze so far, and a second
one quits without it. It exits with 1 for a mistake in the puzzle, 2 for a bad option or an
unreadable file, and 3 if output is lost.

## A puzzle

```text
map
S....#.
.......
..#..1.
.......
L......

route S 1 L

wall stone 2
#

wall corner 1
##
#.
```

Blank lines separate the sections, and a line that starts with `//` is a comment.
- `map` has `.` for ground and `#` for rock. Any other character marks a waypoint, apart from `a` to
  `z`, `/`, spaces and control characters.
- `route` lists the waypoints in order. It has to name each one, and may return to one.
- `wall NAME COUNT` stocks a shape that's drawn with `#`. It may be turned and flipped.

## Speed

There's no limit on a map's size, but ask for fewer trials on a large one. These are on four cores
with AVX-512, with a tenth of the squares rock. With only AVX2, the first four take 15 to 50% longer.

| Map | Legs | Walls | Trials a second | Memory |
|-|-:|-:|-:|-:|
| 20 by 15 | 3 | 20 | 5,500,000 | 3 MB |
| 27 by 19 | 5 | 40 | 5,500,000 | 3.5 MB |
| 64 by 64 | 4 | 80 | 1,900,000 | 5.5 MB |
| 128 by 128 | 4 | 150 | 360,000 | 12 MB |
| 256 by 256 | 3 | 250 | 28,000 | 27 MB |
| 1000 by 1000 | 3 | 250 | 900 | 300 MB |

Memory grows with the map's area times its legs, so 256 by 256 with 69 legs takes 120 MB. The report
measures every leg again for each wall, which takes 12 s at that size with 9 legs and 2,000 walls.

Each chain keeps every square's distance from each waypoint. Those bound what a trial can score, so a
leg is flooded unless its length is already certain or the trial is sure to be refused. To time the
first four rows, run `PROGRAM=tmp/main test/levels.py --time`.

## What's proved and what's tested

src/rules.stet states the rules. The proofs start from the puzzle as it was read, and are about runs
that don't panic. They don't show that a run ends.

**Proved:**
- The saved best score never falls. At the end of each round, and before it's printed, it's at
  least every chain's best.
- In every layout that a chain accepts, no wall is off the map, or on a rock, a waypoint or another
  wall. Its spare walls and those in use add up to the stock.
- A leg's length, as read off a chain's kept distances, is exactly that of its shortest walk,
  however the walls have moved.
- The referee, which uses no bitboards, passes just the legal layouts, and each foul that it names
  is real. So you're only told that there's no way through if there's none. Its score is exactly the
  length of the shortest route through the waypoints in order. Its own distances are checked on
  every call, and these proofs rest on that check.
- The flood for maps of up to 128 by 128 gives the fewest steps between two open squares of its
  board, and finds no way only if there's none, provided that the lower bound it's given is true.
  Each frame's rows fit its lanes, and each square has a bit of its own. Putting the map and the
  walls on that board is only tested.

**Checked at run time,** with a panic if it fails. It's proved that none of these is skipped, and
that each is enough for its rule.
- Whenever a chain accepts a trial: no shape is used more often than it's stocked, no waypoint is
  cut off, and the score is exact. So a wrong bound or flood could stop the program or refuse a good
  trial, but can't get a bad one accepted.
- Before a layout is saved as the best or printed, the referee has to pass it with the same score.
- The referee works out each wall's contribution, by judging the layout without that wall, and each
  has to be more than 0.

**Only tested,** mostly against a slow model or the referee:
- that those checks never fail, and that a chain accepts the trials that it should
- the flood for larger maps, the bounds that spare a flood, and the routes that walls are aimed at.
  The tests have up to 16 waypoints, shapes up to 9 long, legs of over 250 steps and every frame
- reading the puzzle, turning its shapes, dropping walls that add nothing, and the report's text
- how good the mazes are, which is compared with trying every layout on small maps, and with
  adding one more wall in long corridors
- that Ctrl-C gives a whole report. It's only proved that parsing and printing are both inside the
  call that catches it

A chain is also compared, trial by trial, with a plain one that measures every leg afresh. The
scripts in test/ work out the built program's reports again, on maps of up to 1000 by 1000.

## The code

| In src/ | What it has |
|-|-|
| grid, shape, puzzle, parse | The puzzle, and how it's read |
| bitboard, flood | A flood for maps of any size, with a diagonal in each word |
| packed | A quicker flood in vectors, for maps of up to 128 by 128 |
| steps, queue, mending, atlas | Each square's distance from eight waypoints at once, mended as walls move |
| routes, survey | All of each leg's shortest routes, and whether a wall cuts across them |
| kit, maze | The stock's poses laid out for the map, and the working layout |
| window, bounds, screen | Bounds on a trial's legs, and the floods that settle the rest |
| anneal, turns, search | One chain's trials, and eight chains that share the cores |
| rules, walk, referee, best, contribution | The rules, the referee, the saved best and what each wall adds |
| report, main | The output and the command |
| reach, proofs/ | Terms and lemmas for the proofs, none of which runs |
