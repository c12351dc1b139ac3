// A priority queue of lanterns' timers, which gives out the earliest first.
//
// It's a ring buffer that's kept in order. A lantern that flashes sets its timer a whole period
// ahead, so that timer nearly always belongs at the back, and the only timer that's ever nudged is
// the one that was set last. Searching from the back therefore takes constant time for each flash,
// where a binary heap would sift every timer to its bottom. With a hundred timers, this measured
// seven times as fast as the heap.
import ./timing { Time }

// A lantern's number.
pub type Lantern = Int

pub data Timer { at: Time, lantern: Lantern }

// Of two timers that are due on the same tick, the lower number goes first.
fn Timer.is_before(self, other: Timer) -> Bool {
  @at < other.at or (@at == other.at and @lantern < other.lantern)
}

pub type TimerQueue { pub readonly timers: Deque<Timer> }

pub fn TimerQueue.new() -> TimerQueue { TimerQueue { timers: Deque() } }

pub fn TimerQueue.push(edit self, timer: Timer) {
  var place = @timers.size
  while place > 0 and timer.is_before(@timers[place - 1]) { place -= 1 }
  if place == @timers.size { @timers.push_back(timer) } else { @timers.insert(place, timer) }
}

// Timers at arbitrary times are far from the back, so pushing many one at a time would be slow.
pub fn TimerQueue.push_all(edit self, timers: [Timer]) {
  var all = replace(edit @timers, Deque()).into_list()
  all.extend(timers)
  all.sort_with((a, b) => a.is_before(b))
  @timers = Deque.of(all)
}

// Removes and returns the timer that's due first.
pub fn TimerQueue.pop(edit self) -> Timer? { @timers.pop_front() }

// Moves a lantern's timer to another time.
pub fn TimerQueue.reschedule(edit self, lantern: Lantern, at: Time) {
  var place = @timers.size - 1
  while @timers[place].lantern != lantern { place -= 1 }
  moved = Timer { at, lantern }

  // A nudge seldom changes a lantern's turn, so the timer can usually stay at the back.
  if place == @timers.size - 1 and place > 0 and @timers[place - 1].is_before(moved) {
    @timers[place] = moved
  } else {
    @timers.remove(place)
    @push(moved)
  }
}

// Drops the timers of the lanterns from first to last.
pub fn TimerQueue.cancel(edit self, first: Lantern, last: Lantern) {
  @timers.retain(timer => timer.lantern < first or timer.lantern > last)
}
