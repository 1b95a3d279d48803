import random
import ./cap { no_cap }
import ./parse { parse }

test "taking turns gives each chain the trials that it would have run alone" {
  puzzle = parse("map\nS.....\n......\n...1..\n.....L\n\nroute S 1 L\n\nwall bar 3\n##")
  trials: List<Size> = [0, 1, 17, 250, 251]
  var chains =
    List.filled_by(trials.size, index => Chain<u16>.new(puzzle, no_cap, random.new(index)))
  run_in_turns(edit chains, trials, 0.3)
  expect chains.size == trials.size
  for index, chain in chains {
    var alone = Chain<u16>.new(puzzle, no_cap, random.new(index))
    alone.run_trials(trials[index], 0.3)
    expect chain.best == alone.best and chain.draft.score == alone.draft.score
  }
}
