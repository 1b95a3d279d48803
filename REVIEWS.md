# Reviews

## 2027-01-08, at a5f2e3c: no bug found

### What I tried
All of it went through the built program.
- **16,800 random puzzles, against a checker written for this review.** They had sides of 1 to 300,
  repeated waypoints, scattered shapes, odd names and marks, stocks of 0 to 10^18, and 0 to 30,000
  trials. Each that had a way through was searched with and without a cap. Reports were piped back to
  `--score` and `--from`, as were shuffled lists and random mazes. Walls, scores, contributions, caps
  and refusals all agreed, and nothing panicked.
- **How good a capped maze is.** `--walls 1` equaled trying every wall on four levels, and
  `--walls 3` equaled the best cut-down stock of odd shapes on three. From four stones, `--walls 4`
  traded its way to a fresh run's score on four levels.
- **Size.** 1000 by 1000 (open, rocky and winding), corridors of about 65,535 squares, 399 legs, a
  shape of 900 squares, and 1,003 shapes.
- **Files and options.** Byte order marks, CRLF, UTF-16, two reports in one file, a puzzle as a maze
  and the reverse, a link, a file cut short or emptied during a run, a full disk, and odd `--walls`.
- **Signals and cores.** SIGINT and SIGTERM kept a given maze's score. One core and four gave the
  same report.

### For the owner to decide
The tickets, README.md or NOTES.md allow each of these, but each could hurt. The worst is first.

1. **Should `--from` with a maze that's over the cap be refused?** Save garden.txt's default report,
   and run `--from` it with `--walls 5`. It prints 11 walls and `Score: 140`, and exits with 0, where
   its best five walls score 100. Only standard error says so, and the saved report would set a
   five-wall challenge at 140. This is NOTES.md's open question.
2. **Should a damaged report be refused?** yard.txt's default report scores 24. Delete its
   `Wall Shape Adds Squares` line, or just the word `Adds`, and `--score` skips all three rows and
   says 14. Rows added to a report that had no walls are skipped too. Cut off its last two rows, and
   it says 16. Each exits with 0 and no warning, so a player's entry could be scored too low.
3. **Should an empty maze file get a warning?** `--from best.txt > best.txt` loses the maze, as
   README.md warns. With garden.txt and 1,000 trials, a maze of 140 became one of 116, whose report
   says `Start: 30 (beaten by 86)`.
4. **Should a search end by trying its spare walls?** With hundreds of walls, a player can often beat
   the score by adding one. On `level(64, 64, 2, 9999, {"stone": "#"}, seed=5)` from
   test/sample_levels.py, the default run scores 1939, and one more stone at 16,47 makes it 1943.
   Seeds 2 to 4 left 2 to 6 steps in the same way. The same level scores 2043 with `--walls 1365`, so
   a challenge's score to beat can also be higher than the full game's.
5. **Should a shape's name be allowed to start with `//`?** `wall // 2` is accepted, but a list's
   lines for that shape are comments, so its walls are left out with no warning.
