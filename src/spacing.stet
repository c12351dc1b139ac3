// Measures how evenly a garden's flashes are spaced.
import ./garden { Garden }
import ./timing { Gap, period }

// How far a gap is from an even share of the period. It's scaled so that `period` means 100% too
// wide, which keeps it exact. A gap that's too narrow has a negative error.
pub fn error(gap: Gap, lantern_count: Int) -> Int { gap * lantern_count - period }

pub const one_percent = period / 100

// The largest error that counts as even.
pub const tolerance = one_percent

// The gap from each pending timer to the next, in order. The last one wraps around to the first
// timer's following period, so they add up to a period.
pub fn gaps(garden: Garden) -> List<Gap> {
  queue = garden.queue
  List.filled_by(queue.size(), i => {
    following = if i + 1 < queue.size() { queue.get(i + 1).at } else { queue.get(0).at + period }
    Gap(following - queue.get(i).at)
  })
}

// The size of the largest error in the gaps. It's none if the garden is empty.
pub fn worst_error(garden: Garden) -> Int? {
  gaps(garden).map(gap => error(gap, garden.size()).abs()).max()
}
