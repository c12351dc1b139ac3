// Measures how evenly a garden's flashes are spaced.
import ./garden { Garden }
import ./timing { Gap, Time, period }

// How far a gap is from an even share of the period. It's scaled so that `period` means 100% too
// wide, which keeps it exact. A gap that's too narrow has a negative error.
pub fn error(gap: Gap, lantern_count: Int) -> Int { gap * lantern_count - period }

pub const one_percent = period / 100

// The largest error that counts as even.
pub const tolerance = one_percent

// The gap from each pending timer to the next, in order. The last one wraps around to the first
// timer's following period, so they add up to a period.
pub fn gaps(garden: Garden) -> List<Gap> {
  spec timers = garden.queue.items()
  claim result.size == timers.size
  claim every i in 0..timers.size {
    timers[i].at + result[i]
      == if i + 1 < timers.size { timers[i + 1].at } else { timers[0].at + period }
  }

  count = garden.size()
  if count == 0 { return [] }
  first = garden.queue.get(0).at
  var measured = List.filled(count, Gap(0)), start = first
  garden.queue.for_each((place, timer) => {
    invariant measured.size == count and start == timers[max(place - 1, 0)].at
    invariant every i in 0..place - 1 { measured[i] == timers[i + 1].at - timers[i].at }

    if place > 0 { measured[place - 1] = between(start, timer.at) }
    start = timer.at
  })

  measured[count - 1] = between(start, first + period)
  measured
}

// A gap fits in 64 bits, so the times' low halves are enough. That measures a crowd twice as fast.
fn between(start: Time, end: Time) -> Gap {
  proved require start <= end <= start + period
  claim result == end - start

  Gap(Int.wrap(end) -% Int.wrap(start))
}

// The size of the largest error in a garden's gaps. It's none if the garden is empty.
pub fn worst_error(gaps: [Gap]) -> Int? {
  claim if result is some(worst) {
    every gap in gaps { -worst <= gap * gaps.size - period <= worst }
  }

  max(error(try gaps.min(), gaps.size).abs(), error(try gaps.max(), gaps.size).abs())
}
