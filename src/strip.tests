import ./garden { Delay }

fn strip_of(delays: [Delay]) -> Text {
  var garden = Garden.new()
  garden.add(delays)
  draw(garden)
}

fn evenly(count: Size) -> List<Delay> { List.filled_by(count, i => Delay(i * period / count)) }

test "each lantern is marked where it's due, with its number" {
  expect strip_of([]) == ".".repeat(60)
  expect strip_of([period / 2, 0, period / 4])
    == "*2.............*3.............*1............................"
}

test "a number that doesn't fit is left out, and a shared column is a #" {
  expect strip_of([0, period / 50, period / 2, period / 2, period - 1])
    == "**2...........................#............................*"
}

test "an even crowd is flat" {
  expect strip_of(evenly(each(21, 60, 1000))) == "▄".repeat(60)
}

test "twenty lanterns are still drawn as marks" {
  expect strip_of(evenly(20)) == "*1.*2.*3.*4.*5.*6.*7.*8.*9.*10*11*12*13*14*15*16*17*18*19*20"
}

// One gap is off by about this percentage. The other 999 make up for it, and still count as even.
test "one gap that's over 1% off shows, though it shares its column with even ones" {
  (percent, bar) =
    each((-60, "▁"), (-20, "▂"), (-2, "▃"), (2, "▅"), (20, "▆"), (60, "▇"), (300, "█"))
  change = percent * period / 100_000
  delays = List.filled_by(1000, i => {
    Delay(i * (period - change) / 1000 + if i > 505 { change } else { 0 })
  })

  expect strip_of(delays) == "▄".repeat(30) + bar + "▄".repeat(29)
}

test "a hole in a crowd stands out, even if it's narrower than a column" {
  var delays = evenly(1000)
  delays.remove(505)
  expect strip_of(delays) == "▄".repeat(30) + "▇" + "▄".repeat(29)
}

test "a gap that spans the end of the period is drawn at both ends" {
  crowd = List.filled_by(30, i => Delay(period / 4 + i * period / 116))
  expect strip_of(crowd) == "█".repeat(15) + "▁".repeat(16) + "█".repeat(29)
}

test "a crowd on one tick shows as a notch" {
  expect strip_of(List.filled(50, Delay(period / 2))) == "█".repeat(30) + "▁" + "█".repeat(29)
}

test bar_for {
  -100 * one_percent => :tiny
  -50 * one_percent  => :narrow
  -one_percent - 1   => :bit_under
  -one_percent       => :even
  one_percent        => :even
  one_percent + 1    => :bit_over
  11 * one_percent   => :wide
  51 * one_percent   => :very_wide
  201 * one_percent  => :huge
}

test "a strip is always the same width" (delays: List<Delay>, copies: u8) {
  expect strip_of(delays + List.filled(copies, Delay(period - 1))).char_count() == width
}
