// Tests `add` and `remove`, and the timers that `list` and `flashes` then show.
import server/scenarios
import ./helpers { expect_mistake, output_of, with_tool, without_strips }

test "lanterns on the same tick flash by number, and then move apart" with scenarios {
  with_tool(() => {
    expect without_strips(output_of("add 2 at 25\nflashes 4; list\n")) == [
      "Added lanterns 1-2, making 2.",
      "0.250000000000  lantern 1 flashes",
      "0.250000000000  lantern 2 flashes, after a gap of 0.000000000000",
      "1.250000000000  lantern 1 flashes, after a gap of 1.000000000000",
      "1.625000000000  lantern 2 flashes, after a gap of 0.375000000000",
      "2.015625000000  lantern 1 is due",
      "2.625000000000  lantern 2 is due",
    ]
  })
}

test "lanterns that are added one by one find their places, and each draws a strip" with scenarios {
  script = """
    add 20 at 50
    add at 0
    add at 99.9999999999
    add at 50
    add at 25
    add at 12.5
    add at 75
    add at 50.0000000001
    remove 1-6
    add at 37.5
    flashes 3
    add at 0
    list
    """
  with_tool(() => {
    expect output_of(script).lines() == [
      "Added lanterns 1-20, making 20.",
      "      0.0 |..............................#.............................|1900.0%",
      "Added lantern 21, making 21.",
      "      0.0 |██████████████████████████████▁█████████████████████████████| 950.0%",
      "Added lantern 22, making 22.",
      "      0.0 |▁█████████████████████████████▁████████████████████████████▁|1000.0%",
      "Added lantern 23, making 23.",
      "      0.0 |▁█████████████████████████████▁████████████████████████████▁|1050.0%",
      "Added lantern 24, making 24.",
      "      0.0 |▁█████████████████████████████▁████████████████████████████▁|1100.0%",
      "Added lantern 25, making 25.",
      "      0.0 |▁█████████████████████████████▁████████████████████████████▁|1150.0%",
      "Added lantern 26, making 26.",
      "      0.0 |▁█████████████████████████████▁████████████████████████████▁| 550.0%",
      "Added lantern 27, making 27.",
      "      0.0 |▁█████████████████████████████▁████████████████████████████▁| 575.0%",
      "Removed 6 lanterns, leaving 21.",
      "      0.0 |▁▇▇▇▇▇▇▇▇▇▇▇▇▇▇███████████████▁████████████████████████████▁| 425.0%",
      "Added lantern 28, making 22.",
      "      0.0 |▁▇▇▇▇▇▇▇▇▇▇▇▇▇▇▇▇▇▇▇▇▇▇▇▇▇▇▇▇▇▁████████████████████████████▁| 450.0%",
      "0.000000000000  lantern 21 flashes",
      "0.125000000000  lantern 25 flashes, after a gap of 0.125000000000",
      "0.250000000000  lantern 24 flashes, after a gap of 0.125000000000",
      "Added lantern 29, making 23.",
      "      0.2 |▁▇▇▇▇▇▇▇▇▇▇▇▇▇▇▁▇▇▇▇▇▇▇▇▇▇▇▇▇▇▁████████████████████████████▁| 475.0%",
      "0.250000000000  lantern 29 is due",
      "0.375000000000  lantern 28 is due",
      "0.500000000000  lantern 7 is due",
      "0.500000000000  lantern 8 is due",
      "0.500000000000  lantern 9 is due",
      "0.500000000000  lantern 10 is due",
      "0.500000000000  lantern 11 is due",
      "0.500000000000  lantern 12 is due",
      "0.500000000000  lantern 13 is due",
      "0.500000000000  lantern 14 is due",
      "0.500000000000  lantern 15 is due",
      "0.500000000000  lantern 16 is due",
      "0.500000000000  lantern 17 is due",
      "0.500000000000  lantern 18 is due",
      "0.500000000000  lantern 19 is due",
      "0.500000000000  lantern 20 is due",
      "0.500000000000  lantern 23 is due",
      "0.500000000001  lantern 27 is due",
      "0.750000000000  lantern 26 is due",
      "0.999999999999  lantern 22 is due",
      "1.000000000000  lantern 21 is due",
      "1.125000000000  lantern 25 is due",
      "1.250000000000  lantern 24 is due",
    ]
  })
}

test "a seed repeats a run, and another seed gives another" with scenarios {
  with_tool(() => {
    expect output_of("add 5; list") == output_of("add 5; list", "--seed 1")
    expect output_of("add 5; list") != output_of("add 5; list", "--seed 2")
  })
}

test "a removed lantern's number isn't used again" with scenarios {
  with_tool(() => {
    expect without_strips(output_of("add 3 at 0; remove 2-9; add at 50; list; remove 1-4; list"))
      == [
        "Added lanterns 1-3, making 3.",
        "Removed 2 lanterns, leaving 1.",
        "Added lantern 4, making 2.",
        "0.000000000000  lantern 1 is due",
        "0.500000000000  lantern 4 is due",
        "Removed 2 lanterns, leaving 0.",
        "The garden is empty.",
      ]
  })
}

test "a full garden refuses more lanterns" with scenarios {
  message = "the clock can't space more than 100,000 lanterns"
  with_tool(() => {
    expect_mistake("add 99999 at 0\nadd\n", "add\n", "line 3: {message}")
    expect_mistake("", "add 9223372036854775807", "line 1: {message}")
  })
}
