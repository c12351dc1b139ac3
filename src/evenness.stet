// Says when a garden has settled, and proves that it then stays so. Nothing here runs.
//
// A lantern's next gap is a weighted average of three gaps that were just seen. So each even flash
// leaves one more even gap at the back of the queue, until there are no others.
import ./garden { Garden, capacity }
import ./spacing
import ./timing { Strength, period }
import ./turns { is_in_turn, is_one_flash }

// Whether a gap is within 1% of an even share. It's kept apart from `spacing`, which the code uses.
pub spec fn is_even(gap: Int, count: Int) -> Bool {
  99 * period <= 100 * gap * count <= 101 * period
}

// The gap that will come before the timer at this place in the queue.
spec fn gap_ahead_of(garden: Garden, place: Int) -> Int {
  timers = garden.queue.items()
  if not (0 <= place < timers.size) { return 0 }
  timers[place].at - if place == 0 { garden.now } else { timers[place - 1].at }
}

// What's known of the back of the queue, when the latest `run` flashes each followed an even gap.
pub spec fn is_after_even_run(garden: Garden, run: Int) -> Bool {
  count = garden.queue.items().size
  last = count - 1
  if run <= 0 { return true }
  if count == 1 { return gap_ahead_of(garden, 0) == period }
  watcher = garden.watcher else return false

  // The watcher's gap has had only one of its two nudges. It will end up halfway between this and
  // another even gap.
  half_done = 2 * gap_ahead_of(garden, last) - watcher.gap_before
  is_in_turn(garden)
    and is_even(watcher.gap_before, count)
    and (run < 2 or is_even(half_done, count))
    and every place in 0..last {
      place <= count - run or is_even(gap_ahead_of(garden, place), count)
    }
}

// Every gap that's to come is even, and so is every gap that a nudge still depends on.
pub spec fn is_settled(garden: Garden) -> Bool { is_after_even_run(garden, garden.size() + 1) }

// What `settle` leaves, and every later flash keeps. The garden has to have flashed, since its very
// first flash has no gap before it that could be even.
pub spec fn has_flashed_and_settled(garden: Garden) -> Bool {
  garden.flash_count > 0 and is_settled(garden)
}

proof fn between_is_even(a: Int, between: Int, b: Int, count: Int) {
  require count > 0, is_even(a, count), is_even(b, count)
  require a <= between <= b or b <= between <= a
  claim is_even(between, count)
}

// A flash that follows an even gap makes the run one longer.
pub proof fn run_grows(before: Garden, after: Garden, run: Int) {
  require is_one_flash(before, after), is_after_even_run(before, run)
  require before.flash_count > 0, is_even(after.now - before.now, before.size())
  claim is_after_even_run(after, run + 1)

  count = before.size()
  last = count - 1
  gap = after.now - before.now
  if count > 1 {
    // The lantern that flashed goes to the back, and the other gaps each move up a place.
    turns.gets_in_turn(before, after)
    if run >= 1 and before.watcher is some(watcher) {
      turns.keeps_turns(before, after)
      shift = after.queue.items()[last - 1].at - (before.now + period)

      // The nudge is at most half of the difference between two even gaps, so twice the nudge
      // leaves each of them even.
      between_is_even(watcher.gap_before, gap - 2 * shift, gap, count)
      between_is_even(watcher.gap_before, watcher.gap_before + 2 * shift, gap, count)

      // The old watcher's gap has now had its second nudge.
      prove gap_ahead_of(after, last - 1) == gap_ahead_of(before, last) + shift
      prove every place in 0..last - 1 {
        gap_ahead_of(after, place) == gap_ahead_of(before, place + 1)
      }
    }
  }
}

// Left alone, a garden that has settled stays so. However many flashes follow, and whichever
// allowed strength is set before each, it comes after an even gap.
pub fn stays_settled(take garden: Garden, strengths: [Strength]) -> ProofOnly<Bool> {
  proved require garden.size() > 0 and has_flashed_and_settled(garden)
  proved require every strength in strengths { garden.size() <= capacity(strength) }
  claim result

  spec count = garden.size()
  spec var were_even = true
  for strength in strengths {
    invariant were_even and has_flashed_and_settled(garden) and garden.size() == count

    garden.set_strength(strength)
    spec before = garden
    flash = garden.flash()
    prove is_one_flash(before, garden)
    proof run_grows(before, garden, count + 1)
    spec were_even = were_even and is_even(flash.at - before.now, count)
  }

  proof_only(were_even)
}

// The figure that's shown as "off by" is then at most 1%.
pub proof fn looks_even(garden: Garden) {
  require garden.size() > 0, is_settled(garden)
  claim if spacing.gaps(garden) returns measured and spacing.worst_error(measured) returns worst {
    worst is some(error) and 100 * error <= period
  }

  count = garden.size()
  prove every place in 0..count { is_even(gap_ahead_of(garden, place), count) }
  if spacing.gaps(garden) returns gaps {
    prove gaps.size == count and every i in 0..count {
      gaps[i] == gap_ahead_of(garden, if i + 1 < count { i + 1 } else { 0 })
    }
  }
}
