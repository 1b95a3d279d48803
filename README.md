# detour

detour is a command for people who design levels for a maze-building game. You give it a level, and
it searches for a maze that sets a score worth beating. It can also score a maze that a player built.

In the game, *marchers* such as snails walk across a map, and visit its *waypoints* in order. The
player has a limited stock of walls, and places them to make that walk as long as possible.
- Marchers step up, down, left or right, and always take a shortest way. Each step scores 1.
- They may cross any waypoint at any time, but it only counts when its turn has come.
- A wall has to stand on open ground, and the walls may never cut off a waypoint.

## Finding a maze

Build the program and give it a puzzle, which is a text file that describes a level.

    stet build
    tmp/main puzzles/yard.txt

After a few seconds, it prints this report.

```text
(S)─┐  ·  ·  · ███ ·
 ·  │  · ▒a▒▒a▒ ·  ·
 ·  │ ███ · ▒a▒(1)─┐
 ┌──┴────────┐ ▒b▒ │
(L)▒c▒ ·  ·  └─────┘

Score: 24 (14 with no walls)
Legs: S to 1 is 13, 1 to L is 11
Used: 2 of 2 stone, 1 of 1 corner

Wall  Shape   Adds  Squares (column,row)
a     corner    10  4,2 5,2 5,3
b     stone      8  6,4
c     stone      2  2,5
```

The line is one shortest route from S through 1 to L, and a *leg* is its part from one waypoint to
the next. Solid blocks are rocks, and lettered ones are walls. The table gives each wall's squares,
counting from 1 at the top left. "Adds" is what the score would lose without that wall alone. Walls
work together, so these needn't add up to the gain.

The search makes millions of small changes to a maze, which are called *trials*. By default it runs
ten million, with seed 1. **The score is one to beat, and may not be the highest there is,** so on a
hard map try several seeds. The puzzle can also come from standard input.

    tmp/main --trials 30000000 --seed 7 < puzzles/garden.txt

The program exits with 1 for a mistake in the puzzle or a given maze, 2 for a bad option or an
unreadable file, and 3 if output is lost.

Ctrl-C prints the best maze so far, and a second one quits without it. SIGTERM and SIGHUP print it
too, so a report that's sent to a file survives a closed terminal. Under `nohup`, the search carries
on. **An interrupted run may score well below a shorter one that finished,** because a search *cools*
as it goes: it makes bold changes at first, and only settles near its end.

## Writing a puzzle

This is puzzles/yard.txt.

```text
map
S....#.
.......
..#..1.
.......
L......

route S 1 L

wall stone 2
#

wall corner 1
##
#.
```

Blank lines separate the sections, and a line that starts with `//` is a comment.
- `map` has `.` for ground and `#` for rock. Any other character marks a waypoint, apart from `a` to
  `z`, `/`, spaces and control characters.
- `route` lists the waypoints in order. It has to name each one, and may return to one.
- `wall NAME COUNT` stocks a shape that's drawn with `#`. It may be turned and flipped. Its name
  can't start with `//`.

## Scoring a maze, or searching on from one

A maze file is a saved report, of which only the table's shapes and squares count, or else a list of
walls. Each line of a list has a shape, and then its squares as column,row in any order. Blank lines
and lines that start with `//` are skipped.

    printf 'corner 4,2 5,2 5,3\nstone 6,4\n' > tmp/entry.txt
    tmp/main puzzles/yard.txt --score tmp/entry.txt

`--score` doesn't search. It reports on exactly the given walls, even those that add nothing.

    tmp/main puzzles/garden.txt > tmp/first.txt
    tmp/main puzzles/garden.txt --from tmp/first.txt --seed 2 > tmp/second.txt

`--from` searches on from the given walls, and adds a line such as `Start: 20 (beaten by 4)`. If it
says `not beaten`, the maze is the given one, less any walls that add nothing, unless that's over a
cap (see below). Give each run a new seed, and send it to a new file, since `>` empties a file before
it's read.

The two options can't be used together. A bad maze is refused with its first bad line, or else its
first blocked leg.

In a report, a line that ends in a square, such as `6,4`, is refused unless it's under the table's
`Wall Shape Adds Squares` heading. Comments, the Used line and other text above the table are
skipped. **Rows that were cut off the end can't be told from rows that you removed,** so the rest
are still scored, with no warning.

## Capping the walls

    tmp/main puzzles/garden.txt --walls 5 > tmp/five.txt
    tmp/main puzzles/garden.txt --walls 5 --from tmp/five.txt --seed 2 > tmp/better.txt

`--walls N` has the search use at most N walls in all, and choose their shapes. A wall counts as one,
whatever its size, and each shape's own stock still applies. N may be 0. A cap of at least the whole
stock changes nothing, and nor does any cap with `--score`.

With `--from`, the given walls count toward N, and may be traded for other shapes. **A given maze
that's already over the cap may be printed as it is,** since `--from` never lowers a score. That
happens, with a warning on standard error, unless the search finds a maze within the cap that scores
at least as much. So to set a challenge with fewer walls, start without `--from`.

## What a search may miss

A *gate* is a stretch of ground along one row or column, between rocks or the map's edges. After a
million trials or more, a search tries filling each gate of the bare map with walls of one straight
shape, end to end. So it scores at least as much as any such maze that's legal and within the cap.

Then it tries each spare wall in every place, adds those that raise the score and drops any that are
left idle, until no one wall that the stock and the cap allow would raise it. A shorter or
interrupted search promises neither of these.

It may still miss a gain that takes moving a wall, and other barriers that add nothing until their
last wall is in. More seeds may not help with these:
- two or more wide gates at once, or a wide gate together with the best use of the other walls
- a gate that takes a mix of shapes, or shapes that aren't straight
- a barrier that bends or runs diagonally, or that ends at another wall

If you can see such a maze, give it to `--from`.

## What's proved and what's tested

In short, it's proved that every maze that's printed obeys the game's rules, and that its score and
its Adds are exact. That proof relies on checks that run each time, and stop the program if they
fail. It's also proved that the best score never falls during a search. How good the mazes are is
only tested, and so are reading the puzzle and writing the report's text.

The rest of this section has the details. A search runs eight *chains*, each of which improves a
layout of its own by simulated annealing, and saves the best that they find. A chain measures a leg
by a *flood*, which spreads from a waypoint over a bitboard, many squares at a time. A separate
*referee*, which uses no bitboards, judges each maze that's given, saved or printed.

src/rules.stet states the rules. The proofs start from the puzzle, the options and any given walls as
they were read, and are about runs that don't panic. They don't show that a run ends.

**These are proved.**
- The saved best score never falls. When the search ends, it's at least every chain's best. That the
  report shows this saved maze is only tested.
- No report has a lower score than the given maze, even if the search is interrupted.
- The check of a given maze refuses it if, and only if, it breaks a rule of the game. It names the
  line of the first wall that's misplaced or out of stock. That the command then accepts or refuses
  the maze accordingly is only tested.
- Each line of a maze file that's taken for a row is read as a wall, or else reading gives a
  mistake. Telling a row from a comment, the Used line or other text is only tested.
- In every layout that a chain accepts, no wall is off the map, or on a rock, a waypoint or another
  wall. Its spare walls and those in use add up to the stock.
- A chain never has more walls than its cap, even partway through a trial. That each chain gets the
  cap from `--walls` is only tested.
- The distances that a chain keeps give each leg's exact length, however the walls have moved.
- On maps of up to 128 by 128, a flood gives the fewest steps between two open squares, and finds no
  way only if there's none. It has to be given the right open squares and a true lower bound on the
  steps, and that's only tested.

**These are checked at run time,** with a panic if one fails. It's proved that none of them is
skipped, and that each is enough for its rule.
- The referee checks its own distances on every call. So it passes just the legal layouts, and its
  score is exactly the length of the shortest route through the waypoints in order. If it finds no
  way through, there's none, and it names the first such leg.
- Whenever a chain accepts a trial: no shape is used more often than it's stocked, no waypoint is
  cut off, and the score is exact. So a wrong bound or flood could stop the program or refuse a good
  trial, but can't get a bad one accepted.
- Before a layout is saved as the best or printed, the referee has to pass it with the same score.
- Before a chain's layout is saved as the best, it has to be within `--walls`. So a search's report
  can only be over the cap if the given maze was. It then has that maze's score, and no more walls.
- The referee works out each wall's contribution, by judging the layout without that wall, and each
  has to be more than 0, except with `--score`.

**These are only tested,** mostly against a slow model or the referee.
- Those checks never fail, and a chain accepts the trials that it should.
- The flood for larger maps is right, and so are the bounds that spare a flood and the routes that
  walls are aimed at. The tests have up to 16 waypoints, shapes up to 9 long, legs of over 250 steps
  and every size of bitboard.
- The puzzle is read correctly, its shapes are turned correctly, walls that add nothing are dropped,
  and the report's text is right.
- A maze file is read correctly, a refusal gives the right square and reason, and a report scores as
  itself when it's given back.
- A given maze's form and order make no difference, one that isn't beaten is the one printed, and a
  search builds on it.
- `--walls` is read correctly, a cap of the whole stock changes nothing, and shapes are traded. The
  right maze and warning are printed when the given one is over the cap.
- No one filled gate or spare wall beats a search of a million trials. The tests try each of them.
- The mazes are good. They're compared with trying every layout on small maps, and with adding one
  more wall in long corridors.
- Ctrl-C, SIGTERM and SIGHUP give a whole report. It's only proved that parsing and printing are both
  inside the call that catches them.

A fresh search's chain is also compared, trial by trial, with a plain one that measures every leg
afresh. With `--from`, only its layouts and scores are checked against the model. The scripts in
test/ work out the built program's reports again, on maps of up to 1000 by 1000.

## How well it searches

A search from a maze clears a patch of it and rebuilds that, and then refines the best maze so far.
These are its scores on ten levels that it wasn't tuned on, each 64 by 64 with 4 legs and 80 walls.
Each pair is for seeds 1 to 10 and 11 to 20, and slow/carry_on.py measures them again.

| Level | Best of ten fresh runs of a million | Ten in a row, each from the last | One run of ten million |
|-|-:|-:|-:|
| 11 | 1533, 1419 | 1417, 1547 | 1419, 1429 |
| 12 | 1712, 1680 | 1822, 1818 | 1824, 1778 |
| 13 | 1745, 1603 | 1779, 1779 | 1879, 1713 |
| 14 | 1772, 1812 | 1830, 1790 | 1844, 1902 |
| 15 | 1545, 1571 | 1779, 1737 | 1701, 1715 |
| 16 | 1779, 1751 | 1859, 1839 | 1757, 1759 |
| 17 | 1716, 1634 | 1776, 1824 | 1800, 1766 |
| 18 | 1797, 1795 | 1833, 1839 | 1831, 1921 |
| 19 | 1775, 1705 | 1837, 1869 | 1891, 1863 |
| 20 | 1650, 1704 | 1778, 1832 | 1864, 1792 |

Ten in a row beat the best fresh run 18 times out of 20, and averaged 94 steps more.

On ten 20 by 15 levels with 20 walls, which it wasn't tuned on, one default run of `--walls 5` always
equaled the best of the 121 ways to cut the stock down to five, at a million trials each.
slow/cut_stocks.py measures that again.

## Speed

There's no limit on a map's size, but ask for fewer trials on a large one. These are on four cores
with AVX-512, with a tenth of the squares rock. With only AVX2, the first four take 15 to 50% longer.

| Map | Legs | Walls | Trials a second | Memory |
|-|-:|-:|-:|-:|
| 20 by 15 | 3 | 20 | 5,500,000 | 3 MB |
| 27 by 19 | 5 | 40 | 5,500,000 | 3.5 MB |
| 64 by 64 | 4 | 80 | 1,900,000 | 5.5 MB |
| 128 by 128 | 4 | 150 | 360,000 | 12 MB |
| 256 by 256 | 3 | 250 | 28,000 | 27 MB |
| 1000 by 1000 | 3 | 250 | 900 | 300 MB |

Memory grows with the map's area times its legs, so 256 by 256 with 69 legs takes 120 MB. The report
measures every leg again for each wall, which takes 12 s at that size with 9 legs and 2,000 walls.

Trying the gates and spare walls takes under 1% of a default run on the first five of these. It's
slower when a maze has thousands of walls and more to spare: about 4 s at 128 by 128, and a minute
at 256 by 256.

Each chain keeps every square's distance from each waypoint. Those bound what a trial can score, so a
leg is flooded unless its length is already certain or the trial is sure to be refused. To time the
first four rows, run `PROGRAM=tmp/main test/report_digests.py --time`.

## Working on the code

Run `stet test` after an edit. Before a change lands, it has to pass `stet prove --thorough` and
`stet test --thorough --scripts`. Keep `--thorough` with `--scripts`, since the scripts take many
times as long without it. NOTES.md has the rules that a change has to keep.

| In src/ | What it has |
|-|-|
| grid, shape, puzzle, parse | The puzzle, and how it's read |
| cap | The cap on the walls, and the rule for a given maze that's over it |
| listing, admit | How a maze file is read, and why it may be refused |
| bitboard, flood | A flood for maps of any size, with a diagonal in each word |
| packed | A quicker flood in vectors, for maps of up to 128 by 128 |
| steps, queue, mending, atlas | Each square's distance from eight waypoints at once, mended as walls move |
| routes, survey | All of each leg's shortest routes, and whether a wall cuts across them |
| kit, maze | The stock's poses laid out for the map, and the working layout |
| window, bounds, screen | Bounds on a trial's legs, and the floods that settle the rest |
| draft | A legal layout with an exact score, on which annealing and polishing make their trials |
| anneal, turns, search | One chain's trials, and eight chains that share the cores |
| gates, spares | The polish that follows the trials: filling one gate, and adding spare walls |
| rules, walk, referee | The rules, and the referee that applies them |
| proposal, best | Walls that the referee has yet to confirm, and the saved best |
| removal, contribution | Taking walls away, and what each wall adds |
| report, wording | The output, and the parts of it that a maze file is known by |
| main | The command |
| reach, proofs/ | Terms and lemmas for the proofs, none of which runs |
| model, plain, command/ | The slow models that tests compare with, and the tests of the whole command |

The scripts in test/ try the built program, and those in slow/ measure how well it searches. They
start it through test/program.py, make levels with test/sample_levels.py, and check its reports with
test/report_check.py.
