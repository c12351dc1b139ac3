// A priority queue of lanterns' timers, which gives out the earliest first.
//
// The timers are kept in order, in two ring buffers. Where one ends and the other begins is the
// split. It may be anywhere, but a timer is quickest to set there, and moving it costs a step for
// each timer that it passes.
//
// A flash uses `reschedule` and `add_moving_split`, which leave the split just after the timer that
// they set. A lantern that flashes sets its timer a whole period ahead, which is nearly always next
// to the one that the flash before set, and that's also the only timer that's ever nudged. So a
// flash takes constant time, even if its timer belongs in the middle of a crowd, where a binary
// heap would sift every timer to its bottom. Adding or hurrying lanterns may leave the split
// elsewhere, and the next flash then moves it back.
import ./timing { Time }

// A lantern's number.
pub type Lantern = Int

// The lanterns that are numbered from first to last, whether or not they're living.
pub data LanternRange { first: Lantern, last: Lantern }

// Claims spell this comparison out, so that they don't share a slip in it.
pub fn LanternRange.has(self, lantern: Lantern) -> Bool { @first <= lantern <= @last }

pub data Timer { at: Time, lantern: Lantern }

// Of two timers that are due on the same tick, the lower number goes first.
fn Timer.is_before(self, other: Timer) -> Bool {
  @at < other.at or (@at == other.at and @lantern < other.lantern)
}

// The order that the claims ask for. It's kept apart from the code's own comparison.
pub spec fn is_earlier(a: Timer, b: Timer) -> Bool { (a.at, a.lantern) < (b.at, b.lantern) }

pub type TimerQueue { front: Deque<Timer>, back: Deque<Timer> }
  // No lantern has two timers.
  claim every j in 0..@items().size {
    every i in 0..j { @items()[i].lantern != @items()[j].lantern }
  }
  claim every j in 0..@items().size {
    every i in 0..j { is_earlier(@items()[i], @items()[j]) }
  }

pub spec fn TimerQueue.items(self) -> [Timer] { @front.items() + @back.items() }
pub spec fn TimerQueue.has(self, timer: Timer) -> Bool { @items().has(timer) }

pub spec fn TimerQueue.has_lantern(self, lantern: Lantern) -> Bool {
  any timer in @items() { timer.lantern == lantern }
}

pub fn TimerQueue.new() -> TimerQueue {
  claim result.size() == 0

  TimerQueue { front: Deque(), back: Deque() }
}

pub fn TimerQueue.size(self) -> Int { @front.size + @back.size }

// The timer at this place, counting from the earliest.
pub fn TimerQueue.get(self, place: Int) -> Timer {
  require 0 <= place < @size()
  claim result == @items()[place]

  if place < @front.size { @front[place] } else { @back[place - @front.size] }
}

// A copy of all the timers, in order.
pub fn TimerQueue.timers(self) -> List<Timer> {
  claim result == @items()

  List.filled_by(@size(), place => @get(place))
}

// Visits each timer in order, with its place. It's quicker than a `get` for each.
pub inline fn TimerQueue.for_each(self, visit: fn(Int, Timer)) {
  for place, timer in @front { visit(place, timer) }
  for place, timer in @back { visit(@front.size + place, timer) }
}

// Moves the split, so that the back has just the timers that come after this one.
fn TimerQueue.split_after(edit self, timer: Timer) {
  claim @items() == old @items()
  claim every each in @front.items() { not is_earlier(timer, each) }
  claim every each in @back.items() { is_earlier(timer, each) }

  while @front.last() is some(last) and timer.is_before(last) {
    @back.push_front(last)
    @front.pop_back()
  }

  while @back.first() is some(first) and not timer.is_before(first) {
    @front.push_back(first)
    @back.pop_front()
  }
}

// Adds a timer, and leaves the split just after it, so that one next to it is then quick to add.
pub fn TimerQueue.add_moving_split(edit self, timer: Timer) {
  proved require not @has_lantern(timer.lantern)
  claim every each: Lantern {
    @has_lantern(each) == ((old self).has_lantern(each) or each == timer.lantern)
  }

  claim every each: Timer { @has(each) == ((old self).has(each) or each == timer) }
  claim @size() == (old self).size() + 1

  // Nearly every flash sets the latest timer of all, and finds the split at the end already.
  if not (@back.is_empty() and @front.last() is some(last) and last.is_before(timer)) {
    @split_after(timer)
  }

  @front.push_back(timer)
}

// Adds a timer, and leaves the split alone. That's quicker for one timer at an arbitrary time.
fn TimerQueue.add_keeping_split(edit self, timer: Timer) {
  proved require not @has_lantern(timer.lantern)
  claim every each: Timer { @has(each) == ((old self).has(each) or each == timer) }
  claim @size() == (old self).size() + 1

  var place = 0, end = @size()
  while place < end {
    invariant every i in 0..place { is_earlier(@items()[i], timer) }
    invariant every i in end..@size() { is_earlier(timer, @items()[i]) }

    middle = (place + end) / 2
    if @get(middle).is_before(timer) { place = middle + 1 } else { end = middle }
  }

  if place <= @front.size {
    @front.insert(place, timer)
  } else {
    @back.insert(place - @front.size, timer)
  }
}

// A single timer is added without moving the split. Several are added in order, so that the split
// sweeps through the queue just once for them all, and ends up after the latest.
pub fn TimerQueue.add_all(edit self, timers: [Timer]) {
  proved require every timer in timers { not @has_lantern(timer.lantern) }
  proved require timers.all_distinct(timer => timer.lantern)
  claim every each: Timer { @has(each) == ((old self).has(each) or timers.has(each)) }
  claim @size() == (old self).size() + timers.size

  if timers is [only] {
    @add_keeping_split(only)
    return
  }

  var in_order = copy timers
  in_order.sort_with((a, b) => a.is_before(b))
  @front.reserve(in_order.size)
  for timer in in_order { @add_moving_split(timer) }
}

// Removes and returns the timer that's due first.
pub fn TimerQueue.pop(edit self) -> Timer? {
  claim (result is none) == ((old self).size() == 0)
  claim if result is some(first) {
    (old self).has(first)
      and every each in @items() { is_earlier(first, each) and each.lantern != first.lantern }
  }

  claim every each: Timer { @has(each) == ((old self).has(each) and result != each) }
  claim if result is some(first) { old @items() == [first] + @items() }

  @front.pop_front() else @back.pop_front()
}

// Moves a timer to another time.
pub fn TimerQueue.reschedule(edit self, timer: Timer, at: Time) {
  proved require @has(timer)
  claim @size() == (old self).size()
  claim every each: Lantern { @has_lantern(each) == (old self).has_lantern(each) }
  claim every each: Timer {
    @has(each) == if each.lantern == timer.lantern { each.at == at } else { (old self).has(each) }
  }

  moved = Timer { ..timer, at }
  last = @front.size - 1

  // A nudge seldom changes a lantern's turn, so its timer can usually stay the last.
  if @back.is_empty()
      and @front[last].lantern == timer.lantern
      and (last == 0 or @front[last - 1].is_before(moved)) {
    @front[last] = moved
  } else {
    @split_after(timer)
    @front.pop_back()
    @add_moving_split(moved)
  }
}

// Makes the timers of the lanterns in the range earlier. It sorts just once, and leaves the split
// at the end of the queue.
pub fn TimerQueue.bring_forward(edit self, range: LanternRange, ticks: Int) {
  claim @size() == (old self).size()
  claim every each: Lantern { @has_lantern(each) == (old self).has_lantern(each) }
  claim every timer in (old self).items() {
    spec shift = if range.first <= timer.lantern <= range.last { ticks } else { 0 }
    any moved in @items() {
      moved.lantern == timer.lantern and moved.at == timer.at - shift
    }
  }

  var all = @timers().map(timer => {
    if range.has(timer.lantern) { Timer { ..timer, at: timer.at - ticks } } else { timer }
  })

  all.sort_with((a, b) => a.is_before(b))
  self = TimerQueue { front: Deque.of(all), back: Deque() }
}

// Drops the timers of the lanterns in the range.
pub fn TimerQueue.cancel(edit self, range: LanternRange) {
  claim every each: Timer {
    @has(each) == ((old self).has(each) and not (range.first <= each.lantern <= range.last))
  }

  @front.retain(timer => not range.has(timer.lantern))
  @back.retain(timer => not range.has(timer.lantern))
}
