// Tests `add` and `remove`, and the timers that `list` and `flashes` then show.
import server/scenarios
import ./helpers { expect_mistake, output_of, with_tool, without_strips }

test "lanterns on the same tick flash by number, and then move apart" with scenarios {
  with_tool(() => {
    expect without_strips(output_of("add 2 at 25\nflashes 4; list\n")) == [
      "Added lanterns 1-2, making 2.",
      "0.250000000000  lantern 1 flashes",
      "0.250000000000  lantern 2 flashes, after a gap of 0.000000000000",
      "1.250000000000  lantern 1 flashes, after a gap of 1.000000000000",
      "1.625000000000  lantern 2 flashes, after a gap of 0.375000000000",
      "2.015625000000  lantern 1 is due",
      "2.625000000000  lantern 2 is due",
    ]
  })
}

test "lanterns that are added one by one find their places, and each draws a strip" with scenarios {
  script = """
    add 20 at 50
    add at 0
    add at 99.9999999999
    add at 50
    add at 25
    add at 12.5
    add at 75
    add at 50.0000000001
    remove 1-6
    add at 37.5
    flashes 3
    add at 0
    list
    """
  with_tool(() => {
    expect output_of(script).lines() == [
      "Added lanterns 1-20, making 20.",
      "      0.0 |..............................#.............................|1900.0%",
      "Added lantern 21, making 21.",
      "      0.0 |██████████████████████████████▁█████████████████████████████| 950.0%",
      "Added lantern 22, making 22.",
      "      0.0 |▁█████████████████████████████▁████████████████████████████▁|1000.0%",
      "Added lantern 23, making 23.",
      "      0.0 |▁█████████████████████████████▁████████████████████████████▁|1050.0%",
      "Added lantern 24, making 24.",
      "      0.0 |▁█████████████████████████████▁████████████████████████████▁|1100.0%",
      "Added lantern 25, making 25.",
      "      0.0 |▁█████████████████████████████▁████████████████████████████▁|1150.0%",
      "Added lantern 26, making 26.",
      "      0.0 |▁█████████████████████████████▁████████████████████████████▁| 550.0%",
      "Added lantern 27, making 27.",
      "      0.0 |▁█████████████████████████████▁████████████████████████████▁| 575.0%",
      "Removed 6 lanterns, leaving 21.",
      "      0.0 |▁▇▇▇▇▇▇▇▇▇▇▇▇▇▇███████████████▁████████████████████████████▁| 425.0%",
      "Added lantern 28, making 22.",
      "      0.0 |▁▇▇▇▇▇▇▇▇▇▇▇▇▇▇▇▇▇▇▇▇▇▇▇▇▇▇▇▇▇▁████████████████████████████▁| 450.0%",
      "0.000000000000  lantern 21 flashes",
      "0.125000000000  lantern 25 flashes, after a gap of 0.125000000000",
      "0.250000000000  lantern 24 flashes, after a gap of 0.125000000000",
      "Added lantern 29, making 23.",
      "      0.2 |▁▇▇▇▇▇▇▇▇▇▇▇▇▇▇▁▇▇▇▇▇▇▇▇▇▇▇▇▇▇▁████████████████████████████▁| 475.0%",
      "0.250000000000  lantern 29 is due",
      "0.375000000000  lantern 28 is due",
      "0.500000000000  lantern 7 is due",
      "0.500000000000  lantern 8 is due",
      "0.500000000000  lantern 9 is due",
      "0.500000000000  lantern 10 is due",
      "0.500000000000  lantern 11 is due",
      "0.500000000000  lantern 12 is due",
      "0.500000000000  lantern 13 is due",
      "0.500000000000  lantern 14 is due",
      "0.500000000000  lantern 15 is due",
      "0.500000000000  lantern 16 is due",
      "0.500000000000  lantern 17 is due",
      "0.500000000000  lantern 18 is due",
      "0.500000000000  lantern 19 is due",
      "0.500000000000  lantern 20 is due",
      "0.500000000000  lantern 23 is due",
      "0.500000000001  lantern 27 is due",
      "0.750000000000  lantern 26 is due",
      "0.999999999999  lantern 22 is due",
      "1.000000000000  lantern 21 is due",
      "1.125000000000  lantern 25 is due",
      "1.250000000000  lantern 24 is due",
    ]
  })
}

test "a seed repeats a run, and another seed gives another" with scenarios {
  with_tool(() => {
    expect output_of("add 5; list") == output_of("add 5; list", "--seed 1")
    expect output_of("add 5; list") != output_of("add 5; list", "--seed 2")
  })
}

test "a removed lantern's number isn't used again" with scenarios {
  with_tool(() => {
    expect without_strips(output_of("add 3 at 0; remove 2-9; add at 50; list; remove 1-4; list"))
      == [
        "Added lanterns 1-3, making 3.",
        "Removed 2 lanterns, leaving 1.",
        "Added lantern 4, making 2.",
        "0.000000000000  lantern 1 is due",
        "0.500000000000  lantern 4 is due",
        "Removed 2 lanterns, leaving 0.",
        "The garden is empty.",
      ]
  })
}

test "a full garden refuses more lanterns" with scenarios {
  message = "the clock can't space more than 100,000 lanterns"
  with_tool(() => {
    expect_mistake("add 99999 at 0\nadd\n", "add\n", "line 3: {message}")
    expect_mistake("", "add 9223372036854775807", "line 1: {message}")
  })
}

test "a range can start at 0, and end at the largest number" with scenarios {
  script = "add at 10; add at 30; add at 50; add at 70; add at 90; "
    + "hurry 0-2 by 5; hurry 4-9223372036854775807 by 2.5; list; "
    + "remove 0-1; remove 5-9223372036854775807; remove 3-3; list\n"
  with_tool(() => {
    expect output_of(script).lines() == [
      "Added lantern 1, making 1.",
      "      0.0 |......*1....................................................|   0.0%",
      "Added lantern 2, making 2.",
      "      0.0 |......*1..........*2........................................|  60.0%",
      "Added lantern 3, making 3.",
      "      0.0 |......*1..........*2..........*3............................|  80.0%",
      "Added lantern 4, making 4.",
      "      0.0 |......*1..........*2..........*3..........*4................|  60.0%",
      "Added lantern 5, making 5.",
      "      0.0 |......*1..........*2..........*3..........*4..........*5....|   0.0%",
      "Hurried 2 lanterns.",
      "      0.0 |...*1..........*2.............*3..........*4..........*5....|  25.0%",
      "Hurried 2 lanterns.",
      "      0.0 |...*1..........*2.............*3........*4..........*5......|  25.0%",
      "0.050000000000  lantern 1 is due",
      "0.250000000000  lantern 2 is due",
      "0.500000000000  lantern 3 is due",
      "0.675000000000  lantern 4 is due",
      "0.875000000000  lantern 5 is due",
      "Removed 1 lantern, leaving 4.",
      "      0.0 |...............*2.............*3........*4..........*5......|  50.0%",
      "Removed 1 lantern, leaving 3.",
      "      0.0 |...............*2.............*3........*4..................|  72.5%",
      "Removed 1 lantern, leaving 2.",
      "      0.0 |...............*2.......................*4..................|  15.0%",
      "0.250000000000  lantern 2 is due",
      "0.675000000000  lantern 4 is due",
    ]
  })
}

test "an emptied garden keeps its clock and its latest flash, but can't be run" with scenarios {
  accepted = "add 3 at 20; flashes 2; remove 1-9; list; add at 50; flashes 3; remove 4; "
  message = "line 1: the garden is empty. Add a lantern first"
  with_tool(() => {
    expect output_of(accepted).lines() == [
      "Added lanterns 1-3, making 3.",
      "      0.0 |............#...............................................| 200.0%",
      "0.200000000000  lantern 1 flashes",
      "0.200000000000  lantern 2 flashes, after a gap of 0.000000000000",
      "Removed 3 lanterns, leaving 0.",
      "      0.2 |............................................................|",
      "The garden is empty.",
      "Added lantern 4, making 1.",
      "      0.2 |..........................................*4................|   0.0%",
      "0.700000000000  lantern 4 flashes, after a gap of 0.500000000000",
      "1.700000000000  lantern 4 flashes, after a gap of 1.000000000000",
      "2.700000000000  lantern 4 flashes, after a gap of 1.000000000000",
      "Removed 1 lantern, leaving 0.",
      "      2.7 |............................................................|",
    ]
    expect_mistake(accepted, "run 1\n", message)
  })
}

test "the last lantern that fits is added and drawn, and the next is refused" with scenarios {
  accepted = "add 99999 at 0\nadd at 50\n"
  message = "line 3: the clock can't space more than 100,000 lanterns"
  with_tool(() => {
    expect output_of(accepted).lines() == [
      "Added lanterns 1-99999, making 99999.",
      "      0.0 |▁███████████████████████████████████████████████████████████|9999800.0%",
      "Added lantern 100000, making 100000.",
      "      0.0 |▁███████████████████████████████████████████████████████████|4999900.0%",
    ]
    expect_mistake(accepted, "add at 25\nlist\n", message)
  })
}

test "every tick is kept once the clock has passed 64 bits" with scenarios {
  script = "add at 0; run 10000000; list; add at 25; flashes 4; hurry 1 by 10; list\n"
  with_tool(() => {
    expect output_of(script).lines() == [
      "Added lantern 1, making 1.",
      "      0.0 |*1..........................................................|   0.0%",
      "Ran 10,000,000 rounds (10,000,000 flashes).",
      "9999999.0 |*1..........................................................|   0.0%",
      "10000000.000000000000  lantern 1 is due",
      "Added lantern 2, making 2.",
      "9999999.0 |*1.............*2...........................................|  50.0%",
      "9999999.250000000000  lantern 2 flashes, after a gap of 0.250000000000",
      "9999999.718750000000  lantern 1 flashes, after a gap of 0.468750000000",
      "10000000.332031250000  lantern 2 flashes, after a gap of 0.613281250000",
      "10000000.772949218750  lantern 1 flashes, after a gap of 0.440917968750",
      "Hurried 1 lantern.",
      "10000000.7 |................*2......................*1..................|  18.9%",
      "10000001.267395019532  lantern 2 is due",
      "10000001.672949218750  lantern 1 is due",
    ]
  })
}

test "a seed can be negative" with scenarios {
  script = "add 2; add; list; watch 2\n"
  with_tool(() => {
    expect output_of(script, "--seed -3").lines() == [
      "Added lanterns 1-2, making 2.",
      "      0.0 |..............................*1...........*2...............|  58.1%",
      "Added lantern 3, making 3.",
      "      0.0 |...............*3.............*1...........*2...............|  60.1%",
      "0.255699070867  lantern 3 is due",
      "0.512615919425  lantern 1 is due",
      "0.722251559872  lantern 2 is due",
      "     time  one period                                                    off by",
      "      0.7 |...............*3............*1............*2...............|  60.1%",
      "      1.8 |........*3......................*1................*2........|  17.2%",
    ]
  })
}
