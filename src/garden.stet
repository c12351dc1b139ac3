// The garden: its lanterns, their timers, and a clock that jumps from flash to flash.
//
// A lantern is its timer, so there's no second list of the living to fall out of step. And since
// all lanterns see the same flashes, a flash only matters to the lantern that flashed just before.
import random
import ./timer_queue { Lantern, LanternRange, Timer, TimerQueue, is_earlier }
import ./timing { Gap, Strength, Time, period }

// A nudge of less than a tick is lost. In a much larger garden, those losses could add up around
// the ring to more than the tolerance, and it would never settle. rounding.stet proves that these
// limits are low enough.
pub const max_lanterns = 100_000

// A weak nudge is lost at a larger difference between gaps, so it can space fewer lanterns.
pub const weak_below = 50
pub const max_weak_lanterns = 10_000

// The most lanterns that a garden may have at this strength.
pub fn capacity(strength: Strength) -> Int {
  if strength < weak_below { max_weak_lanterns } else { max_lanterns }
}

const default_strength = 75

// How many lanterns, flashes or rounds are asked for.
pub type Count = Int where it >= 1

// The ticks until a new lantern's first flash.
pub type Delay = Int where 0 <= it < period

pub fn random_delays(edit rng: random.Rng, count: Int) -> List<Delay> {
  List.filled_by(count, _ => Delay(rng.below(period)))
}

// The ticks by which a lantern's next flash is made earlier.
pub type Lead = Int where 0 < it < period

// `gap` is the time since the flash before. The garden's first flash has none.
pub data Flash { lantern: Lantern, at: Time, gap: Gap? }

// The lantern that flashed last, which is watching for the flash after its own.
pub data Watcher { lantern: Lantern, gap_before: Gap }

pub type Garden {
  pub readonly now: Time,  // The time of the latest flash, or 0 before the first.
  pub readonly flash_count: Int,
  pub readonly next_lantern: Lantern,  // Numbers are never used again.
  pub readonly queue: TimerQueue,
  pub readonly watcher: Watcher?,
  pub readonly strength: Strength,  // Every lantern has the same.
}
  // No timer is overdue, and none is more than a period away.
  claim every timer in @queue.items() { @now <= timer.at <= @now + period }
  claim every timer in @queue.items() { timer.lantern < @next_lantern }
  // The watcher flashed just now, and hasn't been nudged yet.
  claim if @watcher is some(watcher) {
    @queue.has(Timer { at: @now + period, lantern: watcher.lantern })
  }
  claim @flash_count >= 0
  // It never has too many lanterns for its strength.
  claim @queue.size() <= if @strength < 50 { 10_000 } else { 100_000 }
  // Time never runs backwards.
  claim every method { @now >= old @now }
  // A lantern that has been removed never comes back.
  claim every method {
    every lantern: Lantern {
      if (old self).was_removed(lantern) { @was_removed(lantern) }
    }
  }

pub spec fn Garden.is_living(self, lantern: Lantern) -> Bool { @queue.has_lantern(lantern) }

pub spec fn Garden.was_removed(self, lantern: Lantern) -> Bool {
  lantern < @next_lantern and not @is_living(lantern)
}

// It has the lanterns that it had before, at the same strength, and its clock hasn't gone back.
pub spec fn Garden.ran_on_from(self, before: Garden) -> Bool {
  @now >= before.now
    and @next_lantern == before.next_lantern
    and @strength == before.strength
    and @size() == before.size()
    and every lantern: Lantern { @is_living(lantern) == before.is_living(lantern) }
}

// Whether a lantern that saw these three flashes may move its timer by `shift` ticks. It goes
// `percent` of the way to the midpoint of the other two, and any part of a tick is dropped. This is
// worked out from the times, apart from the code's own gaps and `timing.nudge`.
spec fn is_nudge(previous: Int, own: Int, following: Int, percent: Int, shift: Int) -> Bool {
  twice_the_way = previous + following - 2 * own
  shortfall = percent * twice_the_way - 200 * shift
  if twice_the_way >= 0 { 0 <= shortfall < 200 } else { -200 < shortfall <= 0 }
}

// Whether `timer` is right for its lantern once `fired` has gone off in this garden.
pub spec fn Garden.flash_leaves(self, fired: Timer, timer: Timer) -> Bool {
  if timer.lantern == fired.lantern {
    timer.at == fired.at + period
  } else if @watcher is some(watcher) and watcher.lantern == timer.lantern {
    is_nudge(@now - watcher.gap_before, @now, fired.at, @strength, timer.at - (@now + period))
  } else {
    @queue.has(timer)
  }
}

pub fn Garden.new() -> Garden {
  claim result.size() == 0 and result.now == 0 and result.flash_count == 0
  claim result.strength == 75

  Garden {
    now: 0,
    flash_count: 0,
    next_lantern: 1,
    queue: TimerQueue.new(),
    watcher: none,
    strength: default_strength,
  }
}

pub fn Garden.size(self) -> Int { @queue.size() }

// How many more lanterns it could hold at this strength. It's negative if it has too many already.
pub fn Garden.room_at(self, strength: Strength) -> Int { capacity(strength) - @size() }

// How many more lanterns it can hold.
pub fn Garden.room(self) -> Int { @room_at(@strength) }

// Sets the strength of every later nudge, including one that's on its way.
pub fn Garden.set_strength(edit self, strength: Strength) {
  require @size() <= capacity(strength)

  // It moves no timer.
  claim self == Garden { ..old self, strength }

  @strength = strength
}

// Adds a lantern for each delay, numbered upwards from `next_lantern`.
pub fn Garden.add(edit self, delays: [Delay]) {
  require delays.size <= @room()

  // Each new lantern gets the timer that was asked for, and no other timer changes.
  claim @now == old @now and @next_lantern == old @next_lantern + delays.size
  claim every i, delay in delays {
    @queue.has(Timer { at: @now + delay, lantern: old @next_lantern + i })
  }

  claim every timer: Timer {
    if timer.lantern < old @next_lantern { @queue.has(timer) == (old @queue).has(timer) }
  }

  claim @watcher == old @watcher and @flash_count == old @flash_count
  claim @strength == old @strength

  timers =
    List.filled_by(delays.size, i => Timer { at: @now + delays[i], lantern: @next_lantern + i })
  @queue.add_all(timers)
  @next_lantern += delays.size
}

// Removes the living lanterns in the range.
pub fn Garden.remove(edit self, range: LanternRange) {
  claim @now == old @now and @strength == old @strength
  claim every timer: Timer {
    @queue.has(timer)
      == ((old @queue).has(timer) and not (range.first <= timer.lantern <= range.last))
  }

  // The watcher goes on watching, unless it was removed.
  claim @flash_count == old @flash_count
  claim @watcher
    == if old @watcher is some(watcher) and @is_living(watcher.lantern) { watcher } else { none }

  // If none of them was living, nothing changes.
  claim if @size() == (old self).size() { self == old self }

  @drop_watcher_in(range)
  @queue.cancel(range)
}

// Makes the next flash earlier for the living lanterns in the range.
pub fn Garden.hurry(edit self, range: LanternRange, lead: Lead) {
  // None of them may end up in the past.
  proved require every timer in @queue.items() {
    if range.first <= timer.lantern <= range.last { timer.at - lead >= @now }
  }

  // Those lanterns move by just that much, and no others move at all.
  claim every lantern: Lantern { @is_living(lantern) == (old self).is_living(lantern) }
  claim every timer in (old @queue).items() {
    if range.first <= timer.lantern <= range.last {
      @queue.has(Timer { at: timer.at - lead, lantern: timer.lantern })
    } else {
      @queue.has(timer)
    }
  }

  // A nudge that's on its way is dropped if its lantern was hurried, and is otherwise kept.
  claim @watcher
    == if old @watcher is some(watcher) and not (range.first <= watcher.lantern <= range.last) {
      watcher
    } else {
      none
    }

  // It runs no flash.
  claim self == Garden { ..old self, queue: @queue, watcher: @watcher }

  @drop_watcher_in(range)
  @queue.bring_forward(range, lead)
}

// If the watcher is one of these lanterns, it loses the nudge that was on its way. This comes
// before its timer is changed, since a watcher has to be due exactly a period from now.
fn Garden.drop_watcher_in(edit self, range: LanternRange) {
  if @watcher is some(watcher) and range.has(watcher.lantern) { @watcher = none }
}

// Jumps the clock to the next flash.
pub fn Garden.flash(edit self) -> Flash {
  require @size() > 0

  // The flash is of a living lantern, at its timer's time, and a scan would find none earlier.
  spec fired = Timer { at: result.at, lantern: result.lantern }
  claim (old @queue).has(fired)
  claim every timer in (old @queue).items() { timer == fired or is_earlier(fired, timer) }
  claim old @now <= result.at and result.at == @now

  // No lantern loses its timer, and none gains one.
  claim every lantern: Lantern { @is_living(lantern) == (old self).is_living(lantern) }
  claim @size() == (old self).size()

  // It reports the time since the flash before, if there was one.
  claim @flash_count == old @flash_count + 1
  claim if result.gap is some(gap) {
    old @flash_count > 0 and gap == result.at - old @now
  } else {
    old @flash_count == 0
  }

  // The lantern that flashed now watches for the next flash, unless it saw none before its own.
  claim @watcher == result.gap.map(gap => Watcher { lantern: result.lantern, gap_before: gap })

  // It's due a period later, the one that was watching is nudged, and the rest stay as they were.
  claim every timer in @queue.items() { (old self).flash_leaves(fired, timer) }
  claim @strength == old @strength

  due = @queue.pop() else panic("a living lantern has a timer")
  gap = Gap(due.at - @now)
  if @watcher is some(watcher) and watcher.lantern != due.lantern {
    shift = timing.nudge(watcher.gap_before, gap, @strength)
    @queue.reschedule(Timer { at: @now + period, lantern: watcher.lantern }, @now + period + shift)
  }

  @queue.add_moving_split(Timer { at: due.at + period, lantern: due.lantern })
  is_first = @flash_count == 0
  @watcher = if is_first { none } else { Watcher { lantern: due.lantern, gap_before: gap } }
  @now = due.at
  @flash_count += 1
  Flash { lantern: due.lantern, at: due.at, gap: if is_first { none } else { gap } }
}

// Runs as many flashes as there are lanterns.
pub fn Garden.run_round(edit self) {
  claim every lantern: Lantern { @is_living(lantern) == (old self).is_living(lantern) }
  claim @flash_count == old @flash_count + @size()

  for _ in 0..@size() { _ = @flash() }
}
