# Reviews

## 2027-01-08, at a5f2e3c: no bug found

### What I tried
All of it went through the built program.
- **16,800 random puzzles, against a checker written for this review.** They had sides of 1 to 300,
  repeated waypoints, scattered shapes, odd names and marks, stocks of 0 to 10^18, and 0 to 30,000
  trials. Each that had a way through was searched with and without a cap. Reports were piped back to
  `--score` and `--from`, as were shuffled lists and random mazes. Walls, scores, contributions, caps
  and refusals all agreed, and nothing panicked.
- **How good a capped maze is.** `--walls 1` equaled trying every wall on four levels, and
  `--walls 3` equaled the best cut-down stock of odd shapes on three. From four stones, `--walls 4`
  traded its way to a fresh run's score on four levels.
- **Size.** 1000 by 1000 (open, rocky and winding), corridors of about 65,535 squares, 399 legs, a
  shape of 900 squares, and 1,003 shapes.
- **Files and options.** Byte order marks, CRLF, UTF-16, two reports in one file, a puzzle as a maze
  and the reverse, a link, a file cut short or emptied during a run, a full disk, and odd `--walls`.
- **Signals and cores.** SIGINT and SIGTERM kept a given maze's score. One core and four gave the
  same report.

### For the owner to decide
The tickets, README.md or NOTES.md allow each of these, but each could hurt. The worst is first.

1. **Should `--from` with a maze that's over the cap be refused?** Save garden.txt's default report,
   and run `--from` it with `--walls 5`. It prints 11 walls and `Score: 140`, and exits with 0, where
   its best five walls score 100. Only standard error says so, and the saved report would set a
   five-wall challenge at 140. This is NOTES.md's open question.
2. **Should a damaged report be refused?** yard.txt's default report scores 24. Delete its
   `Wall Shape Adds Squares` line, or just the word `Adds`, and `--score` skips all three rows and
   says 14. Rows added to a report that had no walls are skipped too. Cut off its last two rows, and
   it says 16. Each exits with 0 and no warning, so a player's entry could be scored too low.
3. **Should an empty maze file get a warning?** `--from best.txt > best.txt` loses the maze, as
   README.md warns. With garden.txt and 1,000 trials, a maze of 140 became one of 116, whose report
   says `Start: 30 (beaten by 86)`.
4. **Should a search end by trying its spare walls?** With hundreds of walls, a player can often beat
   the score by adding one. On `level(64, 64, 2, 9999, {"stone": "#"}, seed=5)` from
   test/sample_levels.py, the default run scores 1939, and one more stone at 16,47 makes it 1943.
   Seeds 2 to 4 left 2 to 6 steps in the same way. The same level scores 2043 with `--walls 1365`, so
   a challenge's score to beat can also be higher than the full game's.
5. **Should a shape's name be allowed to start with `//`?** `wall // 2` is accepted, but a list's
   lines for that shape are comments, so its walls are left out with no warning.

## 2027-01-08, at a6aba4e: no bug found

This one looked where the review above didn't. Its first question is close to being a bug.

### What I tried
All of it went through the built program.
- **Longer searches on designed maps.** 2,608 puzzles had rooms, pillars, braided mazes, moats or
  diagonal ridges, up to 16 waypoints, and shapes of up to 13 squares. Each was searched, and then
  carried on for 60,000 to a million trials, mostly with a cap. My own checker agreed with every
  report's walls and score, and with its contributions (the first three, on the larger maps).
- **Puzzles built from a known answer.** On ten rows of doors, each closed by 1 to 5 stones, the
  default run found the best score on five, and was within 7% on the rest. Wider gates are below.
- **Choosing shapes.** On four 20 by 15 levels, scores rose with the cap from 2 to 19. Adding 200
  shapes that are out of stock, or fit nowhere, didn't change the scores of `--walls 5`.
- **Unchanged answers.** 200 puzzles gave the same reports as the builds from before `--walls` and
  before `--from`. Forty gave the same reports without AVX-512, under valgrind.
- **Names.** 40,736 Unicode characters were each tried as a shape's name, and inside one. Every name
  that was accepted came back through a list and a report.
- **Signals at random moments,** sent to 250 runs of `--from` with `--walls`, of which 147 were still
  running. Some were suspended first. Reports were whole, no given score was lost, progress on a
  terminal only rose, and the warning came just when the report was over the cap. `timeout` with
  SIGINT or SIGTERM kept the maze too.
- **Odd sizes and streams.** 200,000 by 2 and 2 by 200,000, eight waypoints in one winding corridor,
  the smallest and largest seeds, and closed standard input, output and error.

### For the owner to decide
README.md or NOTES.md allows each of these, but each could hurt. The worst is first.

1. **Should the search be able to close a wide gate?** It can miss the first maze that a player would
   try. This prints a 40 by 40 field with a ridge down the middle, which has a gate of eight squares
   at the top and a gap of one at the bottom:

   ```python
   r = ["." * 20 + ("#" if 8 <= y < 39 else ".") + "." * 19 for y in range(40)]
   r[0], r[7] = "S" + r[0][1:], r[7][:-1] + "L"
   print("map", *r, "", "route S L", "", "wall stone 8", "#", sep="\n")
   ```

   It scores 46 with no walls. Filling the gate, with stones at 21,1 to 21,8, scores **110** by
   `--score`. The search prints **60**.
   - README.md says to try several seeds, but seeds 1 to 20 all give 60, as do 100 million trials.
   - `--from` the first seven of those stones also gives 60, though the spare one would make it 110.
   - A stock of 10 stones gets 112, but a stock of 12 gets only 68.
   - At 27 by 19, with a gate of seven and seven stones, it prints 44 where filling the gate scores 56.
     Gates of four to six were found every time.
2. **Should a run that's stopped early cool down first?** Cooling is spread over the trials that were
   asked for, so asking for plenty and pressing Ctrl-C gives a weak score. On
   `level(64, 64, 5, 80, seed=11)` from test/sample_levels.py, `--trials 10000000000` stopped after
   19 million trials scored 1257. The default ten million score 1419.
3. **Should SIGHUP print the best maze too?** It ends a search with nothing printed, so a closed
   terminal or a dropped connection loses a long run, even one whose output goes to a file.
