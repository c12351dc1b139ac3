import random
import ./garden { Delay, random_delays }
import ./garden_helpers { evenly, garden_of }

fn strip_of(delays: [Delay]) -> Text {
  garden = garden_of(delays)
  draw(garden, spacing.gaps(garden))
}

test "each lantern is marked where it's due, with its number" {
  expect strip_of([]) == ".".repeat(60)
  expect strip_of([period / 2, 0, period / 4])
    == "*2.............*3.............*1............................"
}

test "a number that doesn't fit is left out, and a shared column is a #" {
  expect strip_of([0, period / 50, period / 2, period / 2, period - 1])
    == "**2...........................#............................*"
}

test "an even crowd is flat" {
  expect strip_of(evenly(each(21, 60, 1000))) == "▄".repeat(60)
}

test "twenty lanterns are still drawn as marks" {
  expect strip_of(evenly(20)) == "*1.*2.*3.*4.*5.*6.*7.*8.*9.*10*11*12*13*14*15*16*17*18*19*20"
}

// One gap is off by about this percentage. The other 999 make up for it, and still count as even.
test "one gap that's over 1% off shows, though it shares its column with even ones" {
  (percent, bar) =
    each((-60, "▁"), (-20, "▂"), (-2, "▃"), (2, "▅"), (20, "▆"), (60, "▇"), (300, "█"))
  change = percent * period / 100_000
  delays = List.filled_by(1000, i => {
    Delay(i * (period - change) / 1000 + if i > 505 { change } else { 0 })
  })

  expect strip_of(delays) == "▄".repeat(30) + bar + "▄".repeat(29)
}

test "a hole in a crowd stands out, even if it's narrower than a column" {
  var delays = evenly(1000)
  delays.remove(505)
  expect strip_of(delays) == "▄".repeat(30) + "▇" + "▄".repeat(29)
}

test "a gap that spans the end of the period is drawn at both ends" {
  crowd = List.filled_by(30, i => Delay(period / 4 + i * period / 116))
  expect strip_of(crowd) == "█".repeat(15) + "▁".repeat(16) + "█".repeat(29)
}

test "a crowd on one tick shows as a notch" {
  expect strip_of(List.filled(50, Delay(period / 2))) == "█".repeat(30) + "▁" + "█".repeat(29)
}

test "a clump marks just its own column, on either side of an edge" {
  column = each(1..60)
  first_tick = (column * period).ceil_div(60)
  (at, marked) = each((first_tick - 1, column - 1), (first_tick, column))

  // The gap from the lone lantern is half a column long, and ends at the clump.
  shown = strip_of([Delay(first_tick - period / 120)] + List.filled(99, Delay(at)))
  expect shown == "█".repeat(marked) + "▁" + "█".repeat(59 - marked)
}

test bar_for {
  -100 * one_percent => :tiny
  -50 * one_percent  => :narrow
  -one_percent - 1   => :bit_under
  -one_percent       => :even
  one_percent        => :even
  one_percent + 1    => :bit_over
  11 * one_percent   => :wide
  51 * one_percent   => :very_wide
  201 * one_percent  => :huge
}

test "a strip is always the same width" (delays: List<Delay>, copies: u8) {
  expect strip_of(delays + List.filled(copies, Delay(period - 1))).char_count() == width
}

type Many = Int where 21 <= it <= 400
type Column = Int where 0 <= it < 60
type Ticks = Int where -1 <= it <= 1

type Group =
  | scattered(Many, seed: Int)
  | spaced(Many)
  | clump(Many, Delay)
  | clump_at_edge(Many, Column, Ticks)

type Groups = List<Group> where 1 <= it.size <= 3
data Crowd { groups: Groups, flashes: u8 }

fn Group.delays(self) -> List<Delay> {
  match self {
    :scattered(count, seed) => {
      var rng = random.new(seed)
      random_delays(edit rng, count)
    }
    :spaced(count) => evenly(count)
    :clump(count, delay) => List.filled(count, delay)
    :clump_at_edge(count, column, ticks) =>
      List.filled(count, Delay((column * period / 60 + ticks).floor_mod(period)))
  }
}

fn Crowd.garden(self) -> Garden {
  var garden = Garden.new()
  for group in @groups {
    garden.add(group.delays())
    for _ in 0..Int(@flashes) { _ = garden.flash() }
  }

  garden
}

// The times at which each gap starts and ends.
fn spans(garden: Garden) -> List<(Int, Int)> {
  var times = garden.queue.timers().map(timer => Int(timer.at))
  times.push(times[0] + period)
  List.filled_by(garden.size(), i => (times[i], times[i + 1]))
}

test "no gap that's more than 50% off is hidden" (crowd: Crowd) {
  garden = crowd.garden()
  shown = draw(garden, spacing.gaps(garden)).char_list()
  for (start, end) in spans(garden) {
    at_middle = shown[(start + end) / 2 % period * 60 / period]
    half_shares = 2 * (end - start) * garden.size()
    if half_shares < period { expect at_middle is '▁' | '▒' }
    if half_shares > 3 * period { expect at_middle is '▇' | '█' | '▒' }
  }
}

// The slow model draws one column at a time, by asking every gap whether it touches that column.
fn model_column(all_spans: [(Int, Int)], column: Int) -> Str {
  var widths = List<Int>()  // An even share is 100 * period.
  var has_wide_middle = false
  for (start, end) in all_spans {
    first = start * 60 / period
    if first + (column - first).floor_mod(60) > end * 60 / period { continue }
    scaled = 100 * (end - start) * all_spans.size
    widths.push(scaled)
    if scaled > 150 * period and (start + end) / 2 % period * 60 / period == column {
      has_wide_middle = true
    }
  }

  if widths.any(each => each < 50 * period) {
    return if has_wide_middle { "▒" } else { "▁" }
  }

  if widths.any(each => each > 300 * period) { return "█" }
  if widths.any(each => each > 150 * period) { return "▇" }
  if widths.any(each => each < 90 * period) { return "▂" }
  if widths.any(each => each > 110 * period) { return "▆" }
  if widths.any(each => each < 99 * period) { return "▃" }
  if widths.any(each => each > 101 * period) { "▅" } else { "▄" }
}

test "a crowd's strip matches a slow model" (crowd: Crowd) {
  garden = crowd.garden()
  all_spans = spans(garden)
  expect draw(garden, spacing.gaps(garden))
    == List.filled_by(60, column => model_column(all_spans, column)).join("")
}
