// Proves that rounding can't stall a garden outside the tolerance. Nothing here runs.
//
// A nudge is only lost between gaps that are nearly equal. If all are lost, the gaps can only drift
// a little from each to the next, and the limits on lanterns keep the ring too short to drift far.
import ./evenness { is_even }
import ./garden { capacity }
import ./timing { Gap, Strength, period }

spec fn is_near(a: Int, b: Int, distance: Int) -> Bool { a - distance <= b <= a + distance }

spec fn drifts_by(gaps: [Gap], step: Int) -> Bool {
  every i in 1..gaps.size { is_near(gaps[i - 1], gaps[i], step) }
}

// If gaps fill a period, and every nudge between neighbors rounds to nothing, they're all even.
pub proof fn stalls_only_when_even(gaps: [Gap], strength: Strength, place: Int) {
  require 0 <= place < gaps.size <= capacity(strength), gaps.sum() == period
  require every i in 1..gaps.size { timing.nudge(gaps[i - 1], gaps[i], strength) == 0 }
  require timing.nudge(gaps[gaps.size - 1], gaps[0], strength) == 0
  claim is_even(gaps[place], gaps.size)

  // A nudge is strength * difference / 200 ticks, so it's lost only if that product is at most 199.
  // The worst case for each limit on lanterns is the weakest strength that has it. At a strength of
  // 1, neighboring gaps can differ by 199 ticks, and at 50 by 3, which is 199 / 50 rounded down.
  //
  // A gap can then be about step * count / 4 ticks from even. That's 0.5% of an even share for
  // 10,000 lanterns and a step of 199, and 0.75% for 100,000 and a step of 3.
  step = if strength < 50 { 199 } else { 3 }
  prove drifts_by(gaps, step) and is_near(gaps[gaps.size - 1], gaps[0], step)

  // Cut the ring at this gap, so that both ends are near it.
  ring = gaps[place..] + gaps[..place]
  prove ring.sum() == period
  sum_is_near(ring, step, gaps[place], step)
}

// Works inwards from both ends, where each pair may be a step further from `level` than the last.
proof fn sum_is_near(gaps: [Gap], step: Int, level: Int, distance: Int) {
  require step >= 0, drifts_by(gaps, step)
  require gaps.size == 0
    or (is_near(gaps[0], level, distance) and is_near(gaps[gaps.size - 1], level, distance))

  spec count = gaps.size
  claim is_near(
    4 * gaps.sum(),
    4 * count * level,
    4 * count * distance + step * (count - 1) * (count - 1),
  )

  if count >= 2 {
    inner = gaps[1..count - 1]
    sum_is_near(inner, step, level, distance + step)
  }
}
