import ./timing { period }

test parse {
  "  "                   => none
  "add"                  => :add(1, none)
  " add\t12 "            => :add(12, none)
  "add at 0"             => :add(1, 0)
  "add 3 at 12.5%"       => :add(3, period / 8)
  "add at 99.9999999999" => :add(1, period - 1)
  "remove 4"             => :remove(4, 4)
  "remove 4-9"           => :remove(4, 9)
  "watch"                => :watch(20)
  "watch 5"              => :watch(5)
  "run 50000"            => :run(50_000)
  "settle"               => :settle
  "list"                 => :list
  "flashes"              => :flashes(10)
  "flashes 3"            => :flashes(3)
  "help"                 => :help
  "quit"                 => :quit
}

test "a count is a whole number from 1 up" {
  word = each("0", "-1", "1.5", "many", "9223372036854775808")
  expect parse("add {word}") fails Mistake { .. }
}

test "a delay is less than a period, and a whole number of ticks" {
  word = each("100", "-1", "nan", "%", "0.00000000001", "99999999999999999999")
  expect parse("add at {word}") fails Mistake { .. }
}

test "a range has both ends, in order" {
  expect parse("remove {each("", "3-", "-3", "7-3", "1-2-3", "1 2")}") fails Mistake { .. }
}
