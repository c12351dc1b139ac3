import tasks
import ./garden_helpers { garden_of, hurry_to_now, lanterns, only, tenth }

// The slow model has no queue. Each lantern keeps its own timer and its own memory, every flash is
// shown to every lantern, and the next flash is found by scanning them all.
type ModelLantern {
  number: Int,
  timer: i128,
  last_seen: i128?,
  previous_and_own: (i128, i128)? = none,  // Set from its own flash until it sees the next.
}

type Model {
  now: i128? = none,
  added: Int = 0,
  percent: Int = 75,
  lanterns: List<ModelLantern> = [],
}

fn Model.add(edit self, delay: Int) {
  @added += 1
  @lanterns.push(ModelLantern { number: @added, timer: (@now else 0) + delay, last_seen: @now })
}

fn Model.flash(edit self) -> (Int, i128) {
  var first = 0
  for i, lantern in @lanterns {
    if lantern.timer < @lanterns[first].timer { first = i }
  }

  now = @lanterns[first].timer
  for i, edit lantern in @lanterns {
    if i == first {
      lantern.timer = now + 1_000_000_000_000
      lantern.previous_and_own = lantern.last_seen.map(previous => (previous, now))
    } else if lantern.previous_and_own.take() is some((previous, own)) {
      twice_the_way_to_the_midpoint = previous + now - 2 * own
      lantern.timer += twice_the_way_to_the_midpoint * @percent / 100 / 2
    }

    lantern.last_seen = now
  }

  @now = now
  (@lanterns[first].number, now)
}

fn Model.hurry(edit self, first: Int, last: Int, ticks: Int) {
  for edit lantern in @lanterns {
    if first <= lantern.number <= last {
      lantern.timer -= ticks
      lantern.previous_and_own = none
    }
  }
}

// The named delays make ties, and gaps of one tick or a whole period, common.
type Start = at_once | next_tick | halfway | last_tick | anywhere(Delay)
type Number = Int where 0 <= it <= 12
type Several = Int where 1 <= it <= 30

type Step =
  | add(List<Start>)
  | remove(Number)
  | remove_range(Number, Number)
  | hurry(first: Number, others: Number, Start)
  | flash
  | flashes(Several)
  | set_strength(Strength)

fn Start.delay(self) -> Delay {
  match self {
    :at_once => 0
    :next_tick => 1
    :halfway => period / 2
    :last_tick => period - 1
    :anywhere(delay) => delay
  }
}

fn flash_both(edit garden: Garden, edit model: Model, count: Int) {
  if model.lanterns.is_empty() { return }
  for _ in 0..count {
    before = model.now
    flash = garden.flash()
    expect (flash.lantern, flash.at) == model.flash()
    expect flash.at >= (before else 0) and garden.now == flash.at
    expect flash.gap.map(gap => i128(gap)) == before.map(at => flash.at - at)
  }
}

fn remove_from_both(edit garden: Garden, edit model: Model, first: Int, last: Int) {
  garden.remove(lanterns(first, last))
  model.lanterns.retain(lantern => lantern.number < first or lantern.number > last)
}

// A hurry that's too long stops at the clock's own tick, which makes that case common.
fn hurry_both(edit garden: Garden, edit model: Model, first: Int, last: Int, wanted: Delay) {
  named = model.lanterns.filter(lantern => first <= lantern.number <= last)
  soonest = named.map(lantern => lantern.timer).min() else return
  lead = Lead.of(min(wanted, Int(soonest - garden.now))) else return
  garden.hurry(lanterns(first, last), lead)
  model.hurry(first, last, lead)
}

fn expect_same_timers(garden: Garden, model: Model) {
  expect garden.queue.timers().map(timer => (timer.lantern, timer.at)).sorted()
    == model.lanterns.map(lantern => (lantern.number, lantern.timer))
}

test "flashes and timers match a slow scan of lanterns that each think for themselves" (
  steps: List<Step>,
) {
  var garden = Garden.new(), model = Model {}
  for step in steps {
    match step {
      :add(starts) => {
        garden.add(starts.map(start => start.delay()))
        for start in starts { model.add(start.delay()) }
      }
      :remove(number) => remove_from_both(edit garden, edit model, number, number)
      :remove_range(first, last) => remove_from_both(edit garden, edit model, first, last)
      :hurry(first, others, lead) =>
        hurry_both(edit garden, edit model, first, first + others, lead.delay())
      :flash => flash_both(edit garden, edit model, 1)
      :flashes(count) => flash_both(edit garden, edit model, count)
      :set_strength(strength) => {
        garden.set_strength(strength)
        model.percent = strength
      }
    }

    expect_same_timers(garden, model)
  }
}

test "a hundred lanterns match the slow scan while others come and go" {
  var garden = Garden.new(), model = Model {}, rng = random.new(1)
  for turn in 0..40 {
    delays = random_delays(edit rng, if turn == 0 { 100 } else { 3 })
    garden.add(delays)
    for delay in delays { model.add(delay) }
    flash_both(edit garden, edit model, 1 + rng.below(300))
    first = rng.below(model.added)
    remove_from_both(edit garden, edit model, first, first + 2)
    expect_same_timers(garden, model)
  }
}

test "a hundred lanterns match the slow scan while some are hurried" {
  var garden = Garden.new(), model = Model {}, rng = random.new(1)
  delays = random_delays(edit rng, 100)
  garden.add(delays)
  for delay in delays { model.add(delay) }
  for _ in 0..300 {
    flash_both(edit garden, edit model, rng.below(30))
    first = 1 + rng.below(100)
    hurry_both(edit garden, edit model, first, first + rng.below(20), Delay(rng.below(period / 10)))
    expect_same_timers(garden, model)
  }
}

fn next_flashes(edit garden: Garden, count: Size) -> List<(Lantern, Time)> {
  List.filled_by(count, _ => {
    flash = garden.flash()
    (flash.lantern, flash.at)
  })
}

test "a lantern moves three quarters of the way to the midpoint of its neighbors" {
  var garden = garden_of([0, tenth, 9 * tenth])
  _ = next_flashes(edit garden, 3)

  // Lantern 1 saw nothing before its own flash. Lantern 2 was 3.5 tenths before the midpoint.
  expect next_flashes(edit garden, 2) == [(1, period), (2, period + 3_625 * tenth / 1000)]
}

test "a nudge that's on its way takes the new strength" {
  var garden = garden_of([0, tenth, 5 * tenth])
  _ = next_flashes(edit garden, 2)
  garden.set_strength(20)

  // Lantern 2 has flashed, and is about to learn that it was 1.5 tenths before the midpoint.
  expect next_flashes(edit garden, 3)
    == [(3, 5 * tenth), (1, period), (2, period + 13 * tenth / 10)]
}

test "a lantern that's alone keeps its period" {
  var garden = garden_of([7])
  expect next_flashes(edit garden, 3) == [(1, 7), (1, period + 7), (1, 2 * period + 7)]
}

test "a lantern that's removed just after its flash isn't brought back by its nudge" {
  var garden = garden_of([0, tenth, 2 * tenth])
  _ = next_flashes(edit garden, 2)
  garden.remove(only(2))
  expect next_flashes(edit garden, 4).map(flash => flash.0) == [3, 1, 3, 1]
}

test "a hurry drops the nudge on its way to that lantern, and to no other" {
  (hurried, due) = each((2, 14 * tenth), (1, 14_625 * tenth / 1000))
  var garden = garden_of([tenth, 5 * tenth, 8 * tenth])
  _ = next_flashes(edit garden, 2)
  garden.hurry(only(hurried), tenth)
  expect next_flashes(edit garden, 3)[2] == (2, due)
}

test "the clock runs on past 64 bits" {
  start = i128(Int.max_value()) - period
  var garden = Garden { ..Garden.new(), now: start }
  garden.add([0, period / 2])
  expect next_flashes(edit garden, 6)[5] == (2, start + 5 * period / 2)
}

// Keeping even one byte for each flash would break the limit.
test "memory doesn't grow with the flashes" {
  flash_count = tasks.isolated(limits: tasks.Limits { memory: 256 * 1024 }, () => {
    var garden = garden_of(List.filled(100, Delay(0)))
    for _ in 0..3000 { garden.run_round() }
    garden.flash_count
  })

  expect flash_count == 300_000
}

// Changes thousands of lanterns at once, mostly in ways that leave them sharing a tick.
fn disturb_crowd(edit garden: Garden, edit rng: random.Rng) {
  first = rng.below(garden.next_lantern)
  count = rng.below(garden.size() / 2)
  match rng.below(8) {
    0 => garden.add(random_delays(edit rng, min(count, garden.room())))
    1 => garden.add(List.filled(min(count, garden.room()), Delay(rng.below(2) * (period - 1))))
    2 => garden.remove(lanterns(first, first + count))
    3 => garden.run_round()
    4 => for _ in 0..count { _ = garden.flash() }
    else => hurry_to_now(edit garden, lanterns(first, first + count))
  }
}

// If each flash had to pass a good part of the crowd, a round would take many times the limit.
test "flashes stay quick, whatever has been done to the largest garden" {
  seed = each(1..=30)
  now = tasks.isolated(limits: tasks.Limits { cpu: :total(3s) }, () => {
    var rng = random.new(seed)
    var garden = garden_of(List.filled(max_lanterns, Delay(rng.below(period))))
    garden.run_round()
    for _ in 0..5 { disturb_crowd(edit garden, edit rng) }
    for _ in 0..2 { garden.run_round() }
    garden.now
  })

  expect now >= period
}
