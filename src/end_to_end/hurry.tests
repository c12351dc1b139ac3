// Tests `hurry`.
import server/scenarios
import ./helpers { expect_mistake, lines_after, output_of, with_tool }

test "hurry makes a lantern's next flash earlier" with scenarios {
  before = "add at 10; add at 50; add at 80"
  with_tool(() => {
    expect lines_after(before, "hurry 2 by 15; list; flashes 6") == [
      "Hurried 1 lantern.",
      "      0.0 |......*1.............*2.........................*3..........|  35.0%",
      "0.100000000000  lantern 1 is due",
      "0.350000000000  lantern 2 is due",
      "0.800000000000  lantern 3 is due",
      "0.100000000000  lantern 1 flashes",
      "0.350000000000  lantern 2 flashes, after a gap of 0.250000000000",
      "0.800000000000  lantern 3 flashes, after a gap of 0.450000000000",
      "1.100000000000  lantern 1 flashes, after a gap of 0.300000000000",
      "1.425000000000  lantern 2 flashes, after a gap of 0.325000000000",
      "1.743750000000  lantern 3 flashes, after a gap of 0.318750000000",
    ]
  })
}

test "hurried lanterns overtake, add up, and share a tick by number" with scenarios {
  before = "add at 10; add at 50; add at 80; add at 90"
  with_tool(() => {
    expect lines_after(before, "hurry 4 by 85%; hurry 3 by 20; hurry 3 by 10; list; flashes 5") == [
      "Hurried 1 lantern.",
      "      0.0 |...*4.*1......................*2................*3..........|  80.0%",
      "Hurried 1 lantern.",
      "      0.0 |...*4.*1......................*2....*3......................|  80.0%",
      "Hurried 1 lantern.",
      "      0.0 |...*4.*1......................#.............................| 120.0%",
      "0.050000000000  lantern 4 is due",
      "0.100000000000  lantern 1 is due",
      "0.500000000000  lantern 2 is due",
      "0.500000000000  lantern 3 is due",
      "0.050000000000  lantern 4 flashes",
      "0.100000000000  lantern 1 flashes, after a gap of 0.050000000000",
      "0.500000000000  lantern 2 flashes, after a gap of 0.400000000000",
      "0.500000000000  lantern 3 flashes, after a gap of 0.000000000000",
      "1.050000000000  lantern 4 flashes, after a gap of 0.550000000000",
    ]
  })
}

test "hurry skips numbers that aren't living, and can move a single tick" with scenarios {
  before = "add at 20; add at 40; add at 60; add at 80; add at 90; remove 3"
  with_tool(() => {
    expect lines_after(before, "hurry 2-4 by 2.5; hurry 5-9 by 0.0000000001; list") == [
      "Hurried 2 lanterns.",
      "      0.0 |............*1........*2......................*4......*5....|  60.0%",
      "Hurried 1 lantern.",
      "      0.0 |............*1........*2......................*4.....*5.....|  60.0%",
      "0.200000000000  lantern 1 is due",
      "0.375000000000  lantern 2 is due",
      "0.775000000000  lantern 4 is due",
      "0.899999999999  lantern 5 is due",
    ]
  })
}

test "a hurried lantern drops the nudge on its way, and then nudges as usual" with scenarios {
  before = "add at 10; add at 50; add at 80; flashes 2"
  with_tool(() => {
    expect lines_after(before, "hurry 2 by 10; list; flashes 6") == [
      "Hurried 1 lantern.",
      "      0.5 |......*1................*2......................*3..........|  20.0%",
      "0.800000000000  lantern 3 is due",
      "1.100000000000  lantern 1 is due",
      "1.400000000000  lantern 2 is due",
      "0.800000000000  lantern 3 flashes, after a gap of 0.300000000000",
      "1.100000000000  lantern 1 flashes, after a gap of 0.300000000000",
      "1.400000000000  lantern 2 flashes, after a gap of 0.300000000000",
      "1.800000000000  lantern 3 flashes, after a gap of 0.400000000000",
      "2.100000000000  lantern 1 flashes, after a gap of 0.300000000000",
      "2.437500000000  lantern 2 flashes, after a gap of 0.337500000000",
    ]
  })
}

test "hurry keeps the nudge that's on its way to another lantern" with scenarios {
  before = "add at 10; add at 50; add at 80; flashes 2"
  with_tool(() => {
    expect lines_after(before, "hurry 3 by 10; flashes 1; list") == [
      "Hurried 1 lantern.",
      "      0.5 |......*1......................*2..........*3................|  40.0%",
      "0.700000000000  lantern 3 flashes, after a gap of 0.200000000000",
      "1.100000000000  lantern 1 is due",
      "1.425000000000  lantern 2 is due",
      "1.700000000000  lantern 3 is due",
    ]
  })
}

test "compare and settle start from the hurried timers, and hurry draws no random times"
    with scenarios {
  before = "add at 0; add at 20; add at 40; add at 60; add at 80; settle"
  with_tool(() => {
    expect lines_after(before, "hurry 3 by 10; compare 25 75 99; settle; add; list") == [
      "Hurried 1 lantern.",
      "      1.8 |*1..........*2....*3................*4..........*5..........|  50.0%",
      "  nudge  trials settled  fewest  median    most    seed",
      "     25       1       1      19      19      19       -",
      "     75       1       1       8       8       8       -",
      "     99       1       1     151     151     151       -",
      "     time  one period                                                    off by",
      "      2.8 |*1.......*2...........*3.........*4.............*5..........|  18.8%",
      "      3.8 |..........*2.........*3...........*4............*5.........*|   9.4%",
      "      5.7 |..........*2..........*3..........*4...........*5.........*1|   2.7%",
      "      9.7 |..........*2..........*3..........*4..........*5..........*1|   0.3%",
      "Settled after 8 rounds (40 flashes).",
      "Added lantern 6, making 6.",
      "      9.7 |..........*2..........*3....*6....*4..........*5..........*1|  41.9%",
      "9.980106893928  lantern 1 is due",
      "10.180257475375  lantern 2 is due",
      "10.379846929667  lantern 3 is due",
      "10.483006954253  lantern 6 is due",
      "10.579907477274  lantern 4 is due",
      "10.780085121095  lantern 5 is due",
    ]
  })
}

test "a lantern can be hurried to the clock's own tick, even if it has just flashed"
    with scenarios {
  before = "add at 10; add at 50; add at 80; flashes 2"
  with_tool(() => {
    lines = lines_after(before, "hurry 3 by 30; hurry 2 by 50; hurry 2 by 50; flashes 3")
    expect lines[6..] == [
      "0.500000000000  lantern 2 flashes, after a gap of 0.000000000000",
      "0.500000000000  lantern 3 flashes, after a gap of 0.000000000000",
      "1.100000000000  lantern 1 flashes, after a gap of 0.600000000000",
    ]
  })
}

test "lanterns that are hurried back to their last flash keep their order by number"
    with scenarios {
  script = "add 6 at 0; flashes 6; hurry 1-3 by 50; hurry 1-3 by 50; list; flashes 12; list"
  with_tool(() => {
    expect output_of(script).lines() == [
      "Added lanterns 1-6, making 6.",
      "      0.0 |#...........................................................| 500.0%",
      "0.000000000000  lantern 1 flashes",
      "0.000000000000  lantern 2 flashes, after a gap of 0.000000000000",
      "0.000000000000  lantern 3 flashes, after a gap of 0.000000000000",
      "0.000000000000  lantern 4 flashes, after a gap of 0.000000000000",
      "0.000000000000  lantern 5 flashes, after a gap of 0.000000000000",
      "0.000000000000  lantern 6 flashes, after a gap of 0.000000000000",
      "Hurried 3 lanterns.",
      "      0.0 |#.............................#.............................| 200.0%",
      "Hurried 3 lanterns.",
      "      0.0 |#...........................................................| 500.0%",
      "0.000000000000  lantern 1 is due",
      "0.000000000000  lantern 2 is due",
      "0.000000000000  lantern 3 is due",
      "1.000000000000  lantern 4 is due",
      "1.000000000000  lantern 5 is due",
      "1.000000000000  lantern 6 is due",
      "0.000000000000  lantern 1 flashes, after a gap of 0.000000000000",
      "0.000000000000  lantern 2 flashes, after a gap of 0.000000000000",
      "0.000000000000  lantern 3 flashes, after a gap of 0.000000000000",
      "1.000000000000  lantern 1 flashes, after a gap of 1.000000000000",
      "1.000000000000  lantern 2 flashes, after a gap of 0.000000000000",
      "1.000000000000  lantern 4 flashes, after a gap of 0.000000000000",
      "1.000000000000  lantern 5 flashes, after a gap of 0.000000000000",
      "1.000000000000  lantern 6 flashes, after a gap of 0.000000000000",
      "1.375000000000  lantern 3 flashes, after a gap of 0.375000000000",
      "1.625000000000  lantern 1 flashes, after a gap of 0.250000000000",
      "2.000000000000  lantern 2 flashes, after a gap of 0.375000000000",
      "2.000000000000  lantern 4 flashes, after a gap of 0.000000000000",
      "2.000000000000  lantern 5 is due",
      "2.140625000000  lantern 6 is due",
      "2.328125000000  lantern 3 is due",
      "2.671875000000  lantern 1 is due",
      "2.859375000000  lantern 2 is due",
      "3.000000000000  lantern 4 is due",
    ]
  })
}

test "a hurry of nobody, by nothing or into the past is a mistake" with scenarios {
  past = "of a period, and can't be hurried into the past"
  percentage = "a percentage above 0 and under 100, with at most 10 decimal places"
  (steps, hurry, message) = each(
    ("remove 2", "hurry 2 by 5", "no living lantern is numbered 2"),
    ("remove 1-3", "hurry 1-9 by 5", "no living lantern is numbered 1-9"),
    ("", "hurry 2 by 0", "expected {percentage}, but got '0'"),
    ("", "hurry 1 by 10.0000000001", "lantern 1 is due in 10% {past}"),
    ("flashes 2", "hurry 1-3 by 35", "lantern 3 is due in 30% {past}"),
    ("hurry 2 by 37.5", "hurry 2-3 by 15", "lantern 2 is due in 12.5% {past}"),
    ("hurry 3 by 80", "hurry 3 by 1", "lantern 3 is due in 0% {past}"),
  )
  before = "add at 10; add at 50; add at 80; {steps}"
  with_tool(() => expect_mistake("{before}; ", "{hurry}; list\n", "line 1: {message}"))
}

test "a range is refused if its soonest lantern would be one tick in the past" with scenarios {
  accepted = "add at 10; add at 50; add at 80; flashes 2\n"
  message = "line 2: lantern 3 is due in 30% of a period, and can't be hurried into the past"
  with_tool(() => {
    expect output_of(accepted).lines() == [
      "Added lantern 1, making 1.",
      "      0.0 |......*1....................................................|   0.0%",
      "Added lantern 2, making 2.",
      "      0.0 |......*1......................*2............................|  20.0%",
      "Added lantern 3, making 3.",
      "      0.0 |......*1......................*2................*3..........|  20.0%",
      "0.100000000000  lantern 1 flashes",
      "0.500000000000  lantern 2 flashes, after a gap of 0.400000000000",
    ]
    expect_mistake(accepted, "hurry 1-3 by 30.0000000001\nlist\n", message)
  })
}
