// Tests `settle` and `settle within`.
import server/scenarios
import ../timing { Strength }
import ./helpers { lines_after, output_of, with_tool }
import ./histories { Few, History, script_of }

// Every command that can change a garden without adding, removing or hurrying a lantern.
type Undisturbing = flashes(Few) | run(Few) | watch(Few) | nudge(Strength) | settle(limit: Few?)
type LeftAlone = List<Undisturbing> where it.size <= 8

test "settle draws rounds 1, 2, 4 and so on, and the last" with scenarios {
  with_tool(() => {
    expect output_of("add 2 at 25; settle").lines()[3..] == [
      "      0.2 |...............#............................................| 100.0%",
      "      1.6 |*1...................................*2.....................|  21.9%",
      "      3.5 |......*1..........................*2........................|   5.4%",
      "      7.5 |.....*1............................*2.......................|   0.1%",
      "Settled after 8 rounds (16 flashes).",
    ]
  })
}

test "settle counts its own rounds, and runs two in a garden that has settled" with scenarios {
  with_tool(() => {
    expect output_of("add 2 at 25; settle; settle")
      .ends_with("Settled after 2 rounds (4 flashes).\n")
  })
}

test "settle within stops at its limit, and draws the last round once" with scenarios {
  script = """
    add 5 at 10
    settle within 4
    settle within 6
    settle within 1
    settle within 2
    settle within 1000
    """
  with_tool(() => {
    expect output_of(script).lines() == [
      "Added lanterns 1-5, making 5.",
      "      0.0 |......#.....................................................| 400.0%",
      "     time  one period                                                    off by",
      "      0.1 |......#.....................................................| 400.0%",
      "      1.4 |......#.......*4............*5.............*1...............| 100.0%",
      "      3.4 |.......*3.........*4.........*5...........*1.............*2.|  24.2%",
      "Not settled after 4 rounds (20 flashes).",
      "     time  one period                                                    off by",
      "      4.4 |.......*3.........*4.........*5............*1..........*2...|  17.8%",
      "      5.5 |.......*3.........*4..........*5..........*1...........*2...|   7.8%",
      "      7.5 |......*3..........*4..........*5..........*1...........*2...|   2.3%",
      "      9.5 |......*3..........*4..........*5..........*1..........*2....|   0.7%",
      "Not settled after 6 rounds (30 flashes).",
      "     time  one period                                                    off by",
      "     10.5 |......*3..........*4..........*5..........*1..........*2....|   0.3%",
      "Even for 1 round (5 flashes), but it takes 2 to tell that it has settled.",
      "     time  one period                                                    off by",
      "     11.5 |......*3..........*4..........*5..........*1..........*2....|   0.2%",
      "     12.5 |......*3..........*4..........*5..........*1..........*2....|   0.1%",
      "Settled after 2 rounds (10 flashes).",
      "     time  one period                                                    off by",
      "     13.5 |......*3..........*4..........*5..........*1..........*2....|   0.1%",
      "     14.5 |......*3..........*4..........*5..........*1..........*2....|   0.1%",
      "Settled after 2 rounds (10 flashes).",
    ]
  })
}

test "one even round isn't called unsettled, though compare still marks it" with scenarios {
  script = """
    add 5 at 10
    settle within 1
    settle
    settle within 1
    compare 75 within 1
    settle within 2
    hurry 3 by 10
    settle within 1
    """
  with_tool(() => {
    expect output_of(script).lines() == [
      "Added lanterns 1-5, making 5.",
      "      0.0 |......#.....................................................| 400.0%",
      "     time  one period                                                    off by",
      "      0.1 |......#.....................................................| 400.0%",
      "Not settled after 1 round (5 flashes).",
      "     time  one period                                                    off by",
      "      1.4 |......#.......*4............*5.............*1...............| 100.0%",
      "      2.4 |.........*3....*4........*5...................*1.........*2.|  71.9%",
      "      4.4 |.......*3.........*4.........*5............*1..........*2...|  17.8%",
      "      8.5 |......*3..........*4..........*5..........*1..........*2....|   1.1%",
      "     10.5 |......*3..........*4..........*5..........*1..........*2....|   0.3%",
      "Settled after 10 rounds (50 flashes).",
      "     time  one period                                                    off by",
      "     11.5 |......*3..........*4..........*5..........*1..........*2....|   0.2%",
      "Even for 1 round (5 flashes), but it takes 2 to tell that it has settled.",
      "  nudge  trials settled  fewest  median    most    seed",
      "     75       1       0      >1      >1      >1       -",
      "     time  one period                                                    off by",
      "     12.5 |......*3..........*4..........*5..........*1..........*2....|   0.1%",
      "     13.5 |......*3..........*4..........*5..........*1..........*2....|   0.1%",
      "Settled after 2 rounds (10 flashes).",
      "Hurried 1 lantern.",
      "     13.5 |*3................*4..........*5..........*1..........*2....|  50.1%",
      "     time  one period                                                    off by",
      "     14.5 |.....*3.........*4............*5..........*1........*2......|  18.8%",
      "Not settled after 1 round (5 flashes).",
    ]
  })
}

test "a lone lantern's first round is even, and a clump's isn't" with scenarios {
  script = "add at 25; settle within 1; remove 1; add 5 at 10; settle within 1"
  with_tool(() => {
    expect output_of(script).lines() == [
      "Added lantern 1, making 1.",
      "      0.0 |...............*1...........................................|   0.0%",
      "     time  one period                                                    off by",
      "      0.2 |...............*1...........................................|   0.0%",
      "Even for 1 round (1 flash), but it takes 2 to tell that it has settled.",
      "Removed 1 lantern, leaving 0.",
      "      0.2 |............................................................|",
      "Added lanterns 2-6, making 5.",
      "      0.2 |.....................#......................................| 400.0%",
      "     time  one period                                                    off by",
      "      0.3 |..................*2.#......................................| 381.3%",
      "Not settled after 1 round (5 flashes).",
    ]
  })
}

test "a garden that was called settled is never called unsettled while it's left alone" (
  history: History,
  later: LeftAlone,
) with scenarios {
  commands = later.map(step => match step {
    :flashes(count) => "flashes {count}"
    :run(rounds) => "run {rounds}"
    :watch(rounds) => "watch {rounds}"
    :nudge(strength) => "nudge {strength}"
    :settle(some(rounds)) => "settle within {rounds}"
    :settle(none) => "settle"
  })

  with_tool(() => {
    lines = lines_after("{script_of(history)}; settle", commands.join("; "))
    expect not lines.any(line => line.contains("Not settled"))
  })
}
