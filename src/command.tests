import ./garden_helpers { lanterns }
import ./timing { period }

test parse {
  "  "                   => none
  "add"                  => :add(1, none)
  " add\t12 "            => :add(12, none)
  "add at 0"             => :add(1, 0)
  "add 3 at 12.5%"       => :add(3, period / 8)
  "add at 99.9999999999" => :add(1, period - 1)
  "remove 4"             => :remove(lanterns(4, 4))
  "remove 4-9"           => :remove(lanterns(4, 9))
  "nudge"                => :nudge(none)
  "nudge 1"              => :nudge(1)
  "nudge 99%"            => :nudge(99)
  "watch"                => :watch(20)
  "watch 5"              => :watch(5)
  "run 50000"            => :run(50_000)
  "settle"               => :settle(none)
  "settle within 4"      => :settle(4)
  "compare 75 1 40% 75"  => :compare([75, 1, 40, 75], none, none)
  "compare 9 within 20"  => :compare([9], none, 20)
  "list"                 => :list
  "flashes"              => :flashes(10)
  "flashes 3"            => :flashes(3)
  "help"                 => :help
  "quit"                 => :quit
}

test "a count is a whole number from 1 up" {
  word = each("0", "-1", "1.5", "many", "9223372036854775808")
  expect parse("add {word}") fails Mistake { .. }
}

test "a delay is less than a period, and a whole number of ticks" {
  word = each("100", "-1", "nan", "%", "0.00000000001", "99999999999999999999")
  expect parse("add at {word}") fails Mistake { .. }
}

test "a hurry names lanterns as remove does, and a percentage as add does" {
  expect parse("hurry 2 by 12.5%") == :hurry(lanterns(2, 2), period / 8)
  expect parse("hurry 4-9 by 0.0000000001") == :hurry(lanterns(4, 9), 1)
  expect parse("hurry 4-4 by 99.9999999999") == :hurry(lanterns(4, 4), period - 1)
}

test "a hurry is more than nothing, less than a period, and a whole number of ticks" {
  word = each("0", "0.0%", "-0", "100", "-1", "nan", "%", "0.00000000001", "99999999999999999999")
  expect reason_for_refusing("hurry 1 by {word}").contains("above 0 and under 100")
}

test "a hurry has a whole range, and then its percentage" {
  rest = each("", "2", "2 by", "by 5", "2 5", "2 at 5", "3- by 5", "7-3 by 5", "2 by 5 by 5")
  expect parse("hurry {rest}") fails Mistake { .. }
}

test "a strength is a whole number from 1 to 99, in digits" {
  word = each("0", "100", "-1", "+40", "40.0", "0.4", "%", "40%%", "40 %", "99999999999999999999")
  expect parse("nudge {word}") fails Mistake { .. }
}

test "a range has both ends, in order" {
  expect parse("remove {each("", "3-", "-3", "7-3", "1-2-3", "1 2")}") fails Mistake { .. }
}

test "a comparison has one seed, or a range of up to 10,000" {
  (seeds, first_seed, last_seed) = each(("11", 11, 11), ("3-3", 3, 3), ("2-10001", 2, 10_001))
  newcomers = Newcomers { count: 6, first_seed, last_seed }
  expect parse("compare 10 50 adding 6 seeds {seeds}") == :compare([10, 50], newcomers, none)
  expect parse("compare 10 adding 6 seeds {seeds} within 17") == :compare([10], newcomers, 17)
}

test "seeds are counts, in order, and not too many" {
  seeds = each("0", "0-3", "-3", "3-", "7-6", "1-2-3", "1,000", "1-10001", "1-9223372036854775807")
  expect parse("compare 75 adding 6 seeds {seeds}") fails Mistake { .. }
}

test "a comparison has a strength, and its parts whole and in order" {
  rest = each(
    "",
    "within 5",
    "adding 6 seeds 1",
    "75 100",
    "75 adding 6",
    "75 seeds 1",
    "75 adding 0 seeds 1",
    "75 within",
    "75 within 0",
    "75 within 5 40",
    "75 within 5 adding 6 seeds 1",
  )
  expect parse("compare {rest}") fails Mistake { .. }
}

type Digit = Int where 0 <= it <= 9
type WholePercent = Int where 0 <= it <= 99

fn spelled(digits: [Digit]) -> Text { digits.map(digit => "{digit}").join("") }

fn reason_for_refusing(text: Str) -> Text {
  _ = parse(text) catch mistake { return mistake.message }
  panic("it was accepted")
}

test "a percentage in range is read to the tick, or is told that it has too many places" (
  whole: WholePercent,
  places: [Digit; 10],
  further: List<Digit>,
) {
  text = "add at {whole}.{spelled(places)}{spelled(further)}{each("", "%")}"
  if further.all(digit => digit == 0) {
    var ticks: Int = whole
    for digit in places { ticks = 10 * ticks + digit }
    expect parse(text) == :add(1, Delay(ticks))
  } else {
    expect reason_for_refusing(text).contains("at most 10 decimal places")
  }
}

test "a count in range is read in digits, and otherwise is told to use them" (count: Count) {
  (name, expected) = each(
    ("add", Command.add(count, none)),
    ("watch", Command.watch(count)),
    ("run", Command.run(count)),
    ("settle within", Command.settle(count)),
    ("flashes", Command.flashes(count)),
  )
  expect parse("{name} {count}") == expected
  for word in [count.with_commas(), "+{count}", "{count}.0"] {
    if word != "{count}" {
      expect reason_for_refusing("{name} {word}").contains("in digits alone")
    }
  }
}
