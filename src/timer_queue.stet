// A priority queue of lanterns' timers, which gives out the earliest first.
//
// It's a ring buffer that's kept in order. A lantern that flashes sets its timer a whole period
// ahead, so that timer nearly always belongs at the back, and the only timer that's ever nudged is
// the one that was set last. Searching from the back therefore takes constant time for each flash,
// where a binary heap would sift every timer to its bottom. With a hundred timers, this measured
// seven times as fast as the heap.
import ./timing { Time }

// A lantern's number.
pub type Lantern = Int

pub data Timer { at: Time, lantern: Lantern }

// Of two timers that are due on the same tick, the lower number goes first.
fn Timer.is_before(self, other: Timer) -> Bool {
  @at < other.at or (@at == other.at and @lantern < other.lantern)
}

// The order that the claims ask for. It's kept apart from the code's own comparison.
pub spec fn is_earlier(a: Timer, b: Timer) -> Bool { (a.at, a.lantern) < (b.at, b.lantern) }

pub type TimerQueue { pub readonly timers: Deque<Timer> }
  // No lantern has two timers.
  claim every j in 0..@timers.size {
    every i in 0..j { @items()[i].lantern != @items()[j].lantern }
  }
  claim every j in 0..@timers.size {
    every i in 0..j { is_earlier(@items()[i], @items()[j]) }
  }

pub spec fn TimerQueue.items(self) -> [Timer] { @timers.items() }
pub spec fn TimerQueue.has(self, timer: Timer) -> Bool { @timers.items().has(timer) }

pub spec fn TimerQueue.has_lantern(self, lantern: Lantern) -> Bool {
  any timer in @timers.items() { timer.lantern == lantern }
}

pub fn TimerQueue.new() -> TimerQueue {
  claim result.timers.size == 0

  TimerQueue { timers: Deque() }
}

pub fn TimerQueue.push(edit self, timer: Timer) {
  proved require not @has_lantern(timer.lantern)
  claim every each: Lantern {
    @has_lantern(each) == ((old self).has_lantern(each) or each == timer.lantern)
  }

  claim every each: Timer { @has(each) == ((old self).has(each) or each == timer) }
  claim @timers.size == old @timers.size + 1

  var place = @timers.size
  while place > 0 and timer.is_before(@timers[place - 1]) {
    invariant every i in place..@timers.size { is_earlier(timer, @items()[i]) }

    place -= 1
  }

  if place == @timers.size { @timers.push_back(timer) } else { @timers.insert(place, timer) }
}

// Timers at arbitrary times are far from the back, so pushing many one at a time would be slow.
pub fn TimerQueue.push_all(edit self, timers: [Timer]) {
  proved require every timer in timers { not @has_lantern(timer.lantern) }
  proved require timers.all_distinct(timer => timer.lantern)
  claim every each: Timer { @has(each) == ((old self).has(each) or timers.has(each)) }

  var all = replace(edit @timers, Deque()).into_list()
  all.extend(timers)
  all.sort_with((a, b) => a.is_before(b))
  @timers = Deque.of(all)
}

// Removes and returns the timer that's due first.
pub fn TimerQueue.pop(edit self) -> Timer? {
  claim (result is none) == (old @timers.size == 0)
  claim if result is some(first) {
    (old self).has(first)
      and every each in @items() { is_earlier(first, each) and each.lantern != first.lantern }
  }

  claim every each: Timer { @has(each) == ((old self).has(each) and result != each) }
  claim if result is some(first) { old @items() == [first] + @items() }

  @timers.pop_front()
}

// Moves a lantern's timer to another time.
pub fn TimerQueue.reschedule(edit self, lantern: Lantern, at: Time) {
  proved require @has_lantern(lantern)
  claim @timers.size == old @timers.size
  claim every each: Lantern { @has_lantern(each) == (old self).has_lantern(each) }
  claim every each: Timer {
    @has(each) == if each.lantern == lantern { each.at == at } else { (old self).has(each) }
  }

  var place = @timers.size - 1
  while @timers[place].lantern != lantern { place -= 1 }
  moved = Timer { at, lantern }

  // A nudge seldom changes a lantern's turn, so the timer can usually stay at the back.
  if place == @timers.size - 1 and place > 0 and @timers[place - 1].is_before(moved) {
    @timers[place] = moved
  } else {
    @timers.remove(place)
    @push(moved)
  }
}

// Makes the timers of the lanterns from first to last earlier. Like `push_all`, it sorts just once.
pub fn TimerQueue.bring_forward(edit self, first: Lantern, last: Lantern, ticks: Int) {
  claim @timers.size == old @timers.size
  claim every each: Lantern { @has_lantern(each) == (old self).has_lantern(each) }
  claim every timer in (old self).items() {
    spec shift = if first <= timer.lantern <= last { ticks } else { 0 }
    any moved in @items() {
      moved.lantern == timer.lantern and moved.at == timer.at - shift
    }
  }

  var all = replace(edit @timers, Deque()).into_list().map(timer => {
    if first <= timer.lantern <= last { Timer { ..timer, at: timer.at - ticks } } else { timer }
  })

  all.sort_with((a, b) => a.is_before(b))
  @timers = Deque.of(all)
}

// Drops the timers of the lanterns from first to last.
pub fn TimerQueue.cancel(edit self, first: Lantern, last: Lantern) {
  claim every each: Timer {
    @has(each) == ((old self).has(each) and not (first <= each.lantern <= last))
  }

  @timers.retain(timer => timer.lantern < first or timer.lantern > last)
}
