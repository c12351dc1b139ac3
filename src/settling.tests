import random
import ./garden { Delay, max_lanterns }
import ./timing { Gap, period }

// Checks the next five rounds by the flashes' times alone: each lantern keeps its turn, and each
// gap is within 1% of an even share.
fn expect_settled(take garden: Garden) {
  count = garden.size()
  start = garden.now
  flashes = List.filled_by(5 * count, _ => garden.flash())
  expect Set.of(flashes[..count].map(flash => flash.lantern)).size == count
  for i, flash in flashes {
    gap = flash.at - if i == 0 { start } else { flashes[i - 1].at }
    expect 99 * period <= 100 * gap * count <= 101 * period
    expect flash.lantern == flashes[i % count].lantern
  }
}

// The slowest unevenness is one long wave, which takes about count² / 15 rounds to shrink by e.
fn settle_and_check(edit garden: Garden) {
  limit = 12 + garden.size() * garden.size()
  settle(edit garden, (rounds, _) => { expect rounds <= limit })
  expect (spacing.worst_error(garden) else panic("it has lanterns")) <= period / 100
  expect_settled(garden)
}

type Few = Int where 1 <= it <= 6
type Number = Int where 1 <= it <= 12
type Change = add(Delay) | add_together(Few, Delay) | remove(Number) | flashes(Few) | settle
type Changes = List<Change> where it.size <= 12

test "it settles after any history, and stays settled" (changes: Changes) {
  var garden = Garden.new()
  for change in changes + [Change.settle] {
    match change {
      :add(delay) => garden.add([delay])
      :add_together(count, delay) => garden.add(List.filled(count, delay))
      :remove(number) => garden.remove(number, number)
      :flashes(count) => if garden.size() > 0 {
        for _ in 0..count { _ = garden.flash() }
      }
      :settle => if garden.size() > 0 { settle_and_check(edit garden) }
    }
  }
}

test "lanterns that all start on one tick settle" {
  var garden = Garden.new()
  garden.add(List.filled(each(1..=12), Delay(each(0, period - 1))))
  settle_and_check(edit garden)
}

test "a hundred lanterns settle, and again when half leave and others come" {
  var garden = Garden.new(), rng = random.new(1)
  garden.add(List.filled_by(100, _ => Delay(rng.below(period))))
  settle_and_check(edit garden)
  garden.remove(1, 50)
  settle_and_check(edit garden)
  garden.add(List.filled(7, Delay(0)))
  settle_and_check(edit garden)
}

test "timers that look even aren't settled while a nudge is on its way" {
  var garden = Garden.new()
  garden.add([0])
  for _ in 0..2 { _ = garden.flash() }
  garden.add([period / 2])
  expect spacing.worst_error(garden) == 0
  _ = garden.flash()
  expect spacing.worst_error(garden) == 375 * period / 1000
  settle_and_check(edit garden)
}

// Nudges stop once neighboring gaps are within two ticks. Going around the ring, the gaps can then
// only rise for half of the lanterns, so none is more than a tick per lantern from even.
test "rounding can't stall the largest garden outside the tolerance" {
  expect timing.nudge(0, 3, 75) > 0 and timing.nudge(3, 0, 75) < 0
  expect spacing.error(Gap(period / max_lanterns + max_lanterns), max_lanterns) <= spacing.tolerance
}

fn evenly(count: Size) -> List<Delay> { List.filled_by(count, i => Delay(i * period / count)) }

// One lantern more makes a few gaps much too narrow, and the rest only a little too wide. One fewer
// does the opposite. So one side of the tolerance is met well before the other.
test "it waits for the narrow gaps by a newcomer, and the wide ones by a hole" {
  var garden = Garden.new()
  garden.add(evenly(100))
  settle_and_check(edit garden)
  if each(true, false) { garden.add([period / 3]) } else { garden.remove(40, 40) }
  settle_and_check(edit garden)
}

// Two lanterns, each of whose gaps is `off` ticks from even.
fn pair_off_by(off: Int) -> Garden {
  var garden = Garden.new()
  garden.add([0, Delay(period / 2 + off)])
  garden
}

test "a gap that's off by exactly 1% is even, and one tick more either way isn't" {
  side = each(-1, 1)
  var inside = pair_off_by(side * period / 200), outside = pair_off_by(side * (period / 200 + 1))
  expect is_next_round_even(edit inside)
  expect not is_next_round_even(edit outside)
}

// The first round sees nine gaps that are 1% too wide, but not the tenth, which is 9% too narrow.
test "it stops at the first two even rounds in a row, and not at two that are apart" {
  var garden = Garden.new()
  garden.add(List.filled_by(10, i => Delay(i * 101 * period / 1000)))
  var replay = copy garden
  settle_and_check(edit garden)

  rounds = List.filled_by(garden.flash_count / 10, _ => is_next_round_even(edit replay))
  expect rounds.size > 3
  expect rounds == [true] + List.filled(rounds.size - 3, false) + [true, true]
}
