// The clock's units, and the rule by which a lantern nudges its own timer.

// Every lantern's period, in ticks. If a period is a second, a tick is a picosecond.
pub const period = 1_000_000_000_000

// Ticks since the garden was made. At this fineness 64 bits would last only nine million periods,
// which a few lanterns get through in under a second.
pub type Time = i128

// The ticks from one flash to the next. Nobody waits longer than a period to flash.
pub type Gap = Int where 0 <= it <= period

// Returns how many ticks later a lantern flashes next time, given the gaps that it saw before and
// after its own flash. It's negative for earlier.
//
// The midpoint of the two neighboring flashes is (after - before) / 2 away, and the lantern goes
// three quarters of the way there. Going all the way would let alternating gaps swap forever.
pub fn nudge(before: Gap, after: Gap) -> Int {
  // It goes towards the midpoint, and never past it.
  claim if after >= before {
    0 <= 2 * result <= after - before
  } else {
    after - before <= 2 * result <= 0
  }

  // It's within a tick of three quarters of the way.
  claim -8 < 8 * result - 3 * (after - before) < 8

  // The lantern only learns `after` at the following flash. Its new time mustn't be before that
  // flash, or more than a period after it.
  claim after <= period + result <= after + period

  3 * (after - before) / 8
}

test nudge {
  400, 400  => 0
  100, 900  => 300
  900, 100  => -300
  0, period => 375_000_000_000
  period, 0 => -375_000_000_000
  5, 7      => 0
  7, 5      => 0
}
