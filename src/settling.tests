import random
import ./garden { Delay, max_lanterns }
import ./timing { Gap, period }

// Checks the next five rounds by the flashes' times alone: each lantern keeps its turn, and each
// gap is within 1% of an even share.
fn expect_settled(take garden: Garden) {
  count = garden.size()
  start = garden.now
  flashes = List.filled_by(5 * count, _ => garden.flash())
  expect Set.of(flashes[..count].map(flash => flash.lantern)).size == count
  for i, flash in flashes {
    gap = flash.at - if i == 0 { start } else { flashes[i - 1].at }
    expect 99 * period <= 100 * gap * count <= 101 * period
    expect flash.lantern == flashes[i % count].lantern
  }
}

// The slowest unevenness is one long wave, which takes about count² / 15 rounds to shrink by e.
fn settle_and_check(edit garden: Garden) {
  limit = 12 + garden.size() * garden.size()
  settle(edit garden, (rounds, _) => { expect rounds <= limit })
  expect (spacing.worst_error(garden) else panic("it has lanterns")) <= period / 100
  expect_settled(garden)
}

type Few = Int where 1 <= it <= 6
type Number = Int where 1 <= it <= 12
type Change = add(Delay) | add_together(Few, Delay) | remove(Number) | flashes(Few) | settle
type Changes = List<Change> where it.size <= 12

test "it settles after any history, and stays settled" (changes: Changes) {
  var garden = Garden.new()
  for change in changes + [Change.settle] {
    match change {
      :add(delay) => garden.add([delay])
      :add_together(count, delay) => garden.add(List.filled(count, delay))
      :remove(number) => garden.remove(number, number)
      :flashes(count) => if garden.size() > 0 {
        for _ in 0..count { _ = garden.flash() }
      }
      :settle => if garden.size() > 0 { settle_and_check(edit garden) }
    }
  }
}

test "lanterns that all start on one tick settle" {
  var garden = Garden.new()
  garden.add(List.filled(each(1..=12), Delay(each(0, period - 1))))
  settle_and_check(edit garden)
}

test "a hundred lanterns settle, and again when half leave and others come" {
  var garden = Garden.new(), rng = random.new(1)
  garden.add(List.filled_by(100, _ => Delay(rng.below(period))))
  settle_and_check(edit garden)
  garden.remove(1, 50)
  settle_and_check(edit garden)
  garden.add(List.filled(7, Delay(0)))
  settle_and_check(edit garden)
}

test "timers that look even aren't settled while a nudge is on its way" {
  var garden = Garden.new()
  garden.add([0])
  for _ in 0..2 { _ = garden.flash() }
  garden.add([period / 2])
  expect spacing.worst_error(garden) == 0
  _ = garden.flash()
  expect spacing.worst_error(garden) == 375 * period / 1000
  settle_and_check(edit garden)
}

// Nudges stop once neighboring gaps are within two ticks. Going around the ring, the gaps can then
// only rise for half of the lanterns, so none is more than a tick per lantern from even.
test "rounding can't stall the largest garden outside the tolerance" {
  expect timing.nudge(0, 3) > 0 and timing.nudge(3, 0) < 0
  expect spacing.error(Gap(period / max_lanterns + max_lanterns), max_lanterns) <= spacing.tolerance
}
