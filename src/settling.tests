import random
import ./garden { Delay, Lead, capacity, random_delays }
import ./garden_helpers { evenly, garden_of, hurry_at_most, hurry_to_now, lanterns, only }
import ./timing { Gap, Strength, period }

// Checks the next five rounds by the flashes' times alone: each lantern keeps its turn, and each
// gap is within 1% of an even share.
fn expect_settled(take garden: Garden) {
  count = garden.size()
  start = garden.now
  flashes = List.filled_by(5 * count, _ => garden.flash())
  expect Set.of(flashes[..count].map(flash => flash.lantern)).size == count
  for i, flash in flashes {
    gap = flash.at - if i == 0 { start } else { flashes[i - 1].at }
    expect 99 * period <= 100 * gap * count <= 101 * period
    expect flash.lantern == flashes[i % count].lantern
  }
}

// The slowest unevenness is one long wave, which takes about 5 count² / strength rounds to shrink
// by e. In a small garden, gaps that alternate take longer as the strength nears either end.
fn settle_and_check(edit garden: Garden) {
  strength = garden.strength
  limit = 300 / min(strength, 100 - strength) + 75 * garden.size() * garden.size() / strength
  expect settle(edit garden, none, (rounds, _) => { expect rounds <= limit }).ending == :settled
  expect (spacing.worst_error(spacing.gaps(garden)) else panic("it has lanterns")) <= period / 100
  expect_settled(garden)
}

type Few = Int where 1 <= it <= 6
type Number = Int where 1 <= it <= 12

type Change =
  | add(Delay)
  | add_together(Few, Delay)
  | remove(Number)
  | hurry(first: Few, count: Few, Lead)
  | flashes(Few)
  | set_strength(Strength)
  | settle

type Changes = List<Change> where it.size <= 12

test "it settles after any history, and stays settled" (changes: Changes) {
  var garden = Garden.new()
  for change in changes + [Change.settle] {
    match change {
      :add(delay) => garden.add([delay])
      :add_together(count, delay) => garden.add(List.filled(count, delay))
      :remove(number) => garden.remove(only(number))
      :hurry(first, count, lead) =>
        hurry_at_most(edit garden, lanterns(first, first + count - 1), lead)
      :flashes(count) => if garden.size() > 0 {
        for _ in 0..count { _ = garden.flash() }
      }
      :set_strength(strength) => garden.set_strength(strength)
      :settle => if garden.size() > 0 { settle_and_check(edit garden) }
    }
  }
}

test "lanterns that all start on one tick settle, at every strength" {
  var garden =
    garden_of(List.filled(each(1..=12), Delay(each(0, period - 1))), Strength(each(1..=99)))
  settle_and_check(edit garden)
}

test "a garden that has settled stays so, with a new strength at each flash" (
  first: Strength,
  delays: [Delay; 5],
  later: List<Strength>,
) {
  var garden = garden_of(delays, first)
  settle_and_check(edit garden)
  for strength in later {
    garden.set_strength(strength)
    _ = garden.flash()
    expect spacing.worst_error(spacing.gaps(garden)) is some(error) and error <= period / 100
  }

  expect_settled(garden)
}

test "a hundred lanterns settle, and again when half leave and others come" {
  var rng = random.new(1)
  var garden = garden_of(random_delays(edit rng, 100))
  settle_and_check(edit garden)
  garden.remove(lanterns(1, 50))
  settle_and_check(edit garden)
  garden.add(List.filled(7, Delay(0)))
  settle_and_check(edit garden)
}

test "a settled garden settles again after a hurry, at every strength" {
  var garden = garden_of(evenly(each(1, 2, 3, 6)), Strength(each(1..=99)))
  settle_and_check(edit garden)

  // Each is hurried a little, onto its neighbor's tick, and past all the others.
  for place in 0..garden.size() {
    for lead in [period / 20, period / garden.size(), period - 1] {
      lantern = garden.queue.timers()[place].lantern
      hurry_at_most(edit garden, only(lantern), min(lead, period - 1))
      settle_and_check(edit garden)
    }
  }
}

test "a garden settles after every lantern is hurried to the clock's own tick" {
  var garden = garden_of(evenly(each(1..=12)), Strength(each(1, 50, 75, 99)))
  settle_and_check(edit garden)
  for lantern in 1..=garden.size() { hurry_to_now(edit garden, only(lantern)) }

  expect garden.queue.timers().all(timer => timer.at == garden.now)
  settle_and_check(edit garden)
}

test "timers that look even aren't settled while a nudge is on its way" {
  var garden = garden_of([0])
  for _ in 0..2 { _ = garden.flash() }
  garden.add([period / 2])
  expect spacing.worst_error(spacing.gaps(garden)) == 0
  _ = garden.flash()
  expect spacing.worst_error(spacing.gaps(garden)) == 375 * period / 1000
  settle_and_check(edit garden)
}

// The largest difference between neighboring gaps whose nudge is lost to rounding.
fn lost_difference(strength: Strength) -> Int { 199 / strength }

// Nudges stop once neighboring gaps are that close. Around a ring, the other gaps are on average a
// quarter of the lanterns away, so none is more than that many differences from even.
test "rounding can't stall the largest garden outside the tolerance, at any strength" {
  strength = Strength(each(1..=99))
  count = capacity(strength)
  lost = lost_difference(strength)
  expect timing.nudge(0, Gap(lost + 1), strength) > 0
    and timing.nudge(Gap(lost + 1), 0, strength) < 0
  expect spacing.error(Gap(period / count + lost * count / 4), count) <= spacing.tolerance
}

// Its gaps widen by `step` ticks each for half of the way around, and then narrow again.
fn ramp(count: Size, step: Int) -> List<Delay> {
  var at = 0
  List.filled_by(count, i => {
    delay = Delay(at)
    at += period / count + step * (min(i, count - i) - count / 4)
    delay
  })
}

test "the most uneven garden that rounding can stall has settled" {
  strength = Strength(each(1, 49, 50, 99))
  var garden = garden_of(ramp(Size(capacity(strength)), lost_difference(strength)), strength)
  gaps = spacing.gaps(garden)
  expect settle(edit garden, 2, (_, _) => {}).ending == :settled
  expect spacing.gaps(garden) == gaps
}

// If nudges could go back and forth forever, the tests above would say nothing of a crowd.
test "rounding brings the gaps to rest, at every strength" {
  strength = Strength(each(1..=99))
  var garden = garden_of(ramp(each(4, 8), 10_000), strength)
  for _ in 0..3000 { garden.run_round() }
  gaps = spacing.gaps(garden)
  for i, gap in gaps {
    expect (gap - gaps[(i + 1) % gaps.size]).abs() <= lost_difference(strength)
  }
}

// One lantern more makes a few gaps much too narrow, and the rest only a little too wide. One fewer
// does the opposite. So one side of the tolerance is met well before the other.
test "it waits for the narrow gaps by a newcomer, and the wide ones by a hole" {
  var garden = garden_of(evenly(100))
  settle_and_check(edit garden)
  if each(true, false) { garden.add([period / 3]) } else { garden.remove(only(40)) }
  settle_and_check(edit garden)
}

// Two lanterns, each of whose gaps is `off` ticks from even.
fn pair_off_by(off: Int) -> Garden { garden_of([0, Delay(period / 2 + off)]) }

test "a gap that's off by exactly 1% is even, and one tick more either way isn't" {
  side = each(-1, 1)
  var inside = pair_off_by(side * period / 200), outside = pair_off_by(side * (period / 200 + 1))
  expect is_next_round_even(edit inside)
  expect not is_next_round_even(edit outside)
}

// The first round sees nine gaps that are 1% too wide, but not the tenth, which is 9% too narrow.
test "it stops at the first two even rounds in a row, and not at two that are apart" {
  var garden = garden_of(List.filled_by(10, i => Delay(i * 101 * period / 1000)))
  var replay = copy garden
  settle_and_check(edit garden)

  rounds = List.filled_by(garden.flash_count / 10, _ => is_next_round_even(edit replay))
  expect rounds.size > 3
  expect rounds == [true] + List.filled(rounds.size - 3, false) + [true, true]
}

test "a limit only stops it early, and settling on the last round counts" (delays: [Delay; 4]) {
  var garden = garden_of(delays)
  var unlimited = copy garden, replay = copy garden
  needed = settle(edit unlimited, none, (_, _) => {}).rounds

  limit = each(1, needed - 1, needed, needed + 1)
  var reported = List<Int>()
  outcome = settle(edit garden, limit, (round, _) => reported.push(round))
  rounds = min(limit, needed)
  were_all_even = not List.filled_by(rounds, _ => is_next_round_even(edit replay)).has(false)
  cut_short: Ending = if were_all_even { :too_soon_to_tell } else { :unsettled }
  expect outcome == Outcome { ending: if limit >= needed { :settled } else { cut_short }, rounds }
  if limit >= needed { expect were_all_even == (rounds == 2) }
  expect garden.flash_count == 4 * outcome.rounds
  expect reported == List.filled_by(outcome.rounds - 1, i => i + 1)
}
