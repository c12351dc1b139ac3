// Proves that lanterns keep their turns. Nothing here runs.
//
// `Garden.flash` says what happens to each lantern's timer. This works out their places in the
// queue.
import ./garden { Garden }
import ./timer_queue { Timer, is_earlier }
import ./timing { period }

// Whether one flash leads from one garden to the other. `Garden.flash` has to claim all of this.
pub spec fn is_one_flash(before: Garden, after: Garden) -> Bool {
  was = before.queue.items()
  was.size > 0
    and after.queue.items().size == was.size
    and after.now == was[0].at
    and (every timer in was { after.queue.has_lantern(timer.lantern) })
    and (every timer in after.queue.items() { before.flash_leaves(was[0], timer) })
    and if after.watcher is some(watcher) {
      watcher.lantern == was[0].lantern and watcher.gap_before == after.now - before.now
    } else {
      before.flash_count == 0
    }
}

// The watcher's timer is the last, by so much that no nudge can take it past the one before.
pub spec fn is_in_turn(garden: Garden) -> Bool {
  timers = garden.queue.items()
  last = timers.size - 1
  last > 0
    and garden.watcher is some(watcher)
    and timers[last].lantern == watcher.lantern
    and timers[last].at == garden.now + period
    and 2 * (timers[last].at - timers[last - 1].at) >= watcher.gap_before
}

// A flash that has a tick to itself puts its lantern at the back.
pub proof fn gets_in_turn(before: Garden, after: Garden) {
  require is_one_flash(before, after), after.now > before.now
  require before.size() > 1, before.flash_count > 0
  claim is_in_turn(after)
}

// From then on, such a flash moves each timer up one place, and no lantern overtakes another.
pub proof fn keeps_turns(before: Garden, after: Garden) {
  require is_one_flash(before, after), after.now > before.now
  require is_in_turn(before)

  spec was = before.queue.items()
  spec timers = after.queue.items()
  spec last = was.size - 1
  claim every i in 0..last - 1 { timers[i] == was[i + 1] }
  claim timers[last - 1].lantern == was[last].lantern and timers[last].lantern == was[0].lantern

  prove after.queue.has_lantern(was[0].lantern) and after.queue.has_lantern(was[last].lantern)
  if timers.first_where(timer => timer.lantern == was[last].lantern) is some(nudged)
      and timers.first_where(timer => timer.lantern == was[0].lantern) is some(reset) {
    prove is_earlier(was[last - 1], nudged) and is_earlier(nudged, reset)
    expected = was[1..last] + [nudged, reset]
    prove every i in 1..last { timers.has(was[i]) } by {
      prove after.queue.has_lantern(was[i].lantern)
    }

    prove every timer in expected { timers.has(timer) }
    prove every timer in timers { expected.has(timer) }
    same_members_sorted(timers, expected, (a, b) => is_earlier(a, b))
  }
}
