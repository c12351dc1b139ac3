// Runs a garden until it has settled.
import ./evenness { has_flashed_and_settled, is_after_even_run, is_settled }
import ./garden { Count, Garden }
import ./spacing
import ./turns

// One even round isn't enough, since a nudge from before it may still be on its way. After two,
// every later gap is a weighted average of gaps that were even.
pub const even_rounds_needed = 2

pub type Ending =
  | settled
  | too_soon_to_tell  // Every round was even, but the limit allowed too few of them.
  | unsettled         // It reached the limit, and at least one round was uneven.

pub data Outcome { ending: Ending, rounds: Int }

// Runs until the garden has settled, or for `limit` rounds if that's sooner. It calls `on_round`
// with the number of each round but the last.
pub fn settle(edit garden: Garden, limit: Count?, on_round: fn(Int, Garden)) -> Outcome {
  require garden.size() > 0

  // It only gives up at the limit. That it does return without one is only tested.
  claim if result.ending is :settled {
    has_flashed_and_settled(garden)
  } else {
    limit == result.rounds
  }

  // A garden that had settled has no uneven round, so it takes no more than two. Even rounds only
  // fall short if there's just one.
  spec had_settled = has_flashed_and_settled(old garden)
  claim if had_settled {
    result.ending is not :unsettled and result.rounds <= 2 and is_settled(garden)
  }

  claim if result.ending is :too_soon_to_tell { limit == 1 }

  claim if limit is some(most) { result.rounds <= most }
  claim garden.flash_count == old garden.flash_count + result.rounds * garden.size()
  claim garden.ran_on_from(old garden)

  var rounds = 0, even_rounds = 0
  loop {
    invariant garden.ran_on_from(old garden) and 0 <= even_rounds < 2
    invariant even_rounds == 0
      or (garden.flash_count > 0 and is_after_even_run(garden, garden.size() - 1))

    // A garden that had settled stays so, and its count of even rounds never starts again.
    invariant if had_settled { even_rounds == rounds and is_settled(garden) }

    even_rounds = if is_next_round_even(edit garden) { even_rounds + 1 } else { 0 }
    rounds += 1
    if even_rounds == even_rounds_needed { return Outcome { ending: :settled, rounds } }
    if limit == rounds {
      ending: Ending = if even_rounds == rounds { :too_soon_to_tell } else { :unsettled }
      return Outcome { ending, rounds }
    }

    on_round(rounds, garden)
  }
}

// Runs a round, and returns whether the gap before each of its flashes was within the tolerance.
fn is_next_round_even(edit garden: Garden) -> Bool {
  proved require garden.size() > 0
  spec size = (old garden).size()
  claim garden.ran_on_from(old garden) and garden.flash_count == old garden.flash_count + size

  // The garden's very first flash has no gap, so a round's run may be a flash short.
  claim if result { is_after_even_run(garden, size - 1) }
  spec follows_even_round = old garden.flash_count > 0 and is_after_even_run(old garden, size - 1)
  claim if result and follows_even_round { is_settled(garden) }
  spec had_settled = has_flashed_and_settled(old garden)
  claim if had_settled { result and is_settled(garden) }

  count = garden.size()
  var is_even = true
  for done in 0..count {
    invariant if is_even { is_after_even_run(garden, done - 1) }
    invariant if is_even and follows_even_round { is_after_even_run(garden, count - 1 + done) }
    invariant if had_settled { is_even and is_settled(garden) }

    spec before = garden
    flash = garden.flash()
    prove turns.is_one_flash(before, garden)

    // A settled garden's next gap is even. Without this step, the proof takes over a minute.
    prove if had_settled { evenness.is_even(garden.now - before.now, count) }
    if flash.gap is some(gap) and spacing.error(gap, count).abs() > spacing.tolerance {
      is_even = false
    }

    // An even gap lengthens this round's run, and any that began before it.
    proof if is_even and before.flash_count > 0 {
      evenness.run_grows(before, garden, done - 1)
      if follows_even_round { evenness.run_grows(before, garden, count - 1 + done) }
      if had_settled { evenness.run_grows(before, garden, count + 1) }
    }
  }

  is_even
}
