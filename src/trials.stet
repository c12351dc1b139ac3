// Tries a strength on copies of a garden, and sums up how long they took to settle.
import random
import ./garden { Count, Delay, Garden, random_delays }
import ./settling { Outcome }
import ./timing { Strength }

// There's a trial for each seed, which adds `count` lanterns at that seed's random delays.
pub data Newcomers { count: Int, first_seed: Int, last_seed: Int }

// It has no seed if it had no newcomers.
pub data Trial { seed: Int?, outcome: Outcome }

// Only one copy of the garden is held at a time.
pub fn run(
  garden: Garden,
  strength: Strength,
  newcomers: Newcomers?,
  limit: Count?,
) -> List<Trial> {
  adding =
    newcomers else return [Trial { seed: none, outcome: run_one(copy garden, strength, [], limit) }]

  var trials = List<Trial>()
  for seed in adding.first_seed..=adding.last_seed {
    var rng = random.new(seed)
    delays = random_delays(edit rng, adding.count)
    trials.push(Trial { seed, outcome: run_one(copy garden, strength, delays, limit) })
  }

  trials
}

// The strength comes first, since it decides how many newcomers there's room for.
fn run_one(take garden: Garden, strength: Strength, delays: [Delay], limit: Count?) -> Outcome {
  garden.set_strength(strength)
  garden.add(delays)
  settling.settle(edit garden, limit, (_, _) => {})
}

pub data Summary { trials: Int, settled: Int, fewest: Outcome, median: Outcome, slowest: Trial }

// A trial that didn't settle ranks above all that did, even one that settled on the last round.
fn Trial.rank(self) -> (Bool, Int) { (@outcome.ending is not :settled, @outcome.rounds) }

// The order that the claims ask for. It's kept apart from the code's own ranking.
spec fn is_faster(a: Outcome, b: Outcome) -> Bool {
  a_settled = a.ending is :settled
  b_settled = b.ending is :settled
  if a_settled == b_settled { a.rounds < b.rounds } else { a_settled }
}

// Of trials that tie as the slowest, it picks the first.
pub fn summarize(trials: [Trial]) -> Summary {
  require trials.size > 0

  claim trials.any(trial => trial.outcome == result.fewest)
  claim every trial in trials { not is_faster(trial.outcome, result.fewest) }
  claim every trial in trials { not is_faster(result.slowest.outcome, trial.outcome) }
  claim trials.first_where(trial => trial.outcome == result.slowest.outcome) == result.slowest

  ranked = trials.sorted_by(trial => trial.rank())
  Summary {
    trials: trials.size,
    settled: trials.count(trial => trial.outcome.ending is :settled),
    fewest: ranked[0].outcome,
    median: ranked[(ranked.size - 1) / 2].outcome,
    slowest: trials.max_by(trial => trial.rank()) else panic("there's a trial"),
  }
}
