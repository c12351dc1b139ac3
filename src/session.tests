import ./timing { period }

// It prints nothing and keeps nothing.
type Silence {}

Silence is Console {
  fn print(self, _line: Str) {}
  fn line(self, _line: LogLine) {}
}

with Console = Silence {}, Stdout = system.FakeStdout.new()

// The ticks until each lantern's next flash, in order of number.
fn Session.delays(self) -> List<Int> {
  timers = @garden.queue.timers().sorted_by(timer => timer.lantern)
  timers.map(timer => Int(timer.at - @garden.now))
}

// Each of 20 bins should get 500 of the 10,000, give or take 22. The limits are five times that.
fn expect_spread(delays: [Int], bin_of: fn(Int) -> Int) {
  var counts = [0; 20]
  for delay in delays { counts[bin_of(delay)] += 1 }
  expect counts.all(count => 390 <= count <= 610)
}

test "random starts are spread over the whole of the next period, down to the tick" {
  var session = Session.new(each(1, 2, -1), false)
  if each(false, true) { session.run_line("add at 70; run 3; remove 1") }
  session.run_line("add 10000")
  delays = session.delays()
  expect_spread(delays, delay => delay * 20 / period)
  expect_spread(delays, delay => delay % 20)
  expect delays.min() is some(first) and first < period / 1000
  expect delays.max() is some(last) and last > period - period / 1000
}

test "each add goes on to new random times" {
  var together = Session.new(1, false), apart = Session.new(1, false)
  together.run_line("add 6")
  apart.run_line("add; add 2; add 3")
  expect apart.delays() == together.delays()
  expect Set.of(apart.delays()).size == 6
}
