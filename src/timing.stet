// The clock's units, and the rule by which a lantern nudges its own timer.

// Every lantern's period, in ticks. If a period is a second, a tick is a picosecond.
pub const period = 1_000_000_000_000

// Ticks since the garden was made. At this fineness 64 bits would last only nine million periods,
// which a few lanterns get through in under a second.
pub type Time = i128

// The ticks from one flash to the next. Nobody waits longer than a period to flash.
pub type Gap = Int where 0 <= it <= period

// A percentage of a period. With this many places, its last digit is one tick.
pub type Percent = Decimal(10)

// How far a lantern goes towards the midpoint, as a percentage of the way. Going all the way would
// let alternating gaps swap forever.
pub type Strength = Int where 1 <= it <= 99

// Returns how many ticks later a lantern flashes next time, given the gaps that it saw before and
// after its own flash. It's negative for earlier.
//
// The midpoint of the two neighboring flashes is (after - before) / 2 away.
pub fn nudge(before: Gap, after: Gap, strength: Strength) -> Int {
  // It goes towards the midpoint, and never past it.
  claim if after >= before {
    0 <= 2 * result <= after - before
  } else {
    after - before <= 2 * result <= 0
  }

  // It's within a tick of `strength` percent of the way.
  claim -200 < 200 * result - strength * (after - before) < 200

  // The lantern only learns `after` at the following flash. Its new time mustn't be before that
  // flash, or more than a period after it.
  claim after <= period + result <= after + period

  strength * (after - before) / 200
}

test nudge {
  400, 400, 75  => 0
  100, 900, 75  => 300
  900, 100, 75  => -300
  0, period, 75 => 375_000_000_000
  period, 0, 75 => -375_000_000_000
  5, 7, 75      => 0
  7, 5, 75      => 0
  100, 900, 20  => 80
  0, period, 99 => 495_000_000_000
  period, 0, 1  => -5_000_000_000
  0, 199, 1     => 0
  399, 0, 1     => -1
}
