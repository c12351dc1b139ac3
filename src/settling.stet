// Runs a garden until it has settled.
import ./garden { Garden }
import ./spacing

// One even round isn't enough, since a nudge from before it may still be on its way. After two,
// every later gap is a weighted average of gaps that were even.
const even_rounds_needed = 2

// Calls `on_round` with the number of each round that leaves the garden unsettled.
pub fn settle(edit garden: Garden, on_round: fn(Int, Garden)) {
  require garden.size() > 0

  var rounds = 0, even_rounds = 0
  loop {
    even_rounds = if is_next_round_even(edit garden) { even_rounds + 1 } else { 0 }
    if even_rounds == even_rounds_needed { return }
    rounds += 1
    on_round(rounds, garden)
  }
}

// Runs a round, and returns whether the gap before each of its flashes was within the tolerance.
fn is_next_round_even(edit garden: Garden) -> Bool {
  count = garden.size()
  var is_even = true
  for _ in 0..count {
    flash = garden.flash()
    if flash.gap is some(gap) and spacing.error(gap, count).abs() > spacing.tolerance {
      is_even = false
    }
  }

  is_even
}
