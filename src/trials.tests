import ./garden_helpers { garden_of }

fn settled(rounds: Int) -> Outcome { Outcome { ending: :settled, rounds } }
fn stopped(rounds: Int) -> Outcome { Outcome { ending: :unsettled, rounds } }

// The seeds are 1, 2, 3 and so on.
fn summary_of(outcomes: [Outcome]) -> Summary {
  summarize(List.filled_by(outcomes.size, i => Trial { seed: i + 1, outcome: outcomes[i] }))
}

test "the median of an even number is the lower middle one" {
  expect summary_of([settled(9), settled(3), settled(7)]).median == settled(7)
  expect summary_of([settled(9), settled(3), settled(7), settled(5)]).median == settled(5)
}

test "one that didn't settle ranks above one that settled on the last round" {
  expect summary_of([settled(9), stopped(9), settled(9), stopped(9)]) == Summary {
    trials: 4,
    settled: 2,
    fewest: settled(9),
    median: settled(9),
    slowest: Trial { seed: 2, outcome: stopped(9) },
  }
}

test "of the slowest, the lowest seed is named" {
  expect summary_of([settled(3), settled(8), settled(8), settled(4)]).slowest.seed == 2
}

test "each seed has a trial, in order" {
  newcomers = Newcomers { count: 6, first_seed: 1, last_seed: 20 }
  trials = run(Garden.new(), 75, newcomers, none)
  expect trials.filter_map(trial => trial.seed) == List.filled_by(20, i => i + 1)
  expect summarize(trials) == Summary {
    trials: 20,
    settled: 20,
    fewest: settled(8),
    median: settled(13),
    slowest: Trial { seed: 11, outcome: settled(14) },
  }
}

test "the last seed can be the largest number" {
  last = Int.max_value()
  newcomers = Newcomers { count: 2, first_seed: last - 1, last_seed: last }
  expect run(Garden.new(), 75, newcomers, 1).filter_map(trial => trial.seed) == [last - 1, last]
}

test "without newcomers there's one trial, which has no seed" {
  garden = garden_of([0, 0])
  expect run(garden, 75, none, none) == [Trial { seed: none, outcome: settled(8) }]
  expect run(garden, 75, none, 7) == [Trial { seed: none, outcome: stopped(7) }]
}
