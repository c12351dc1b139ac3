// These tests run the real main on a simulated machine.
import server/scenarios { becomes_true, run_command, start_command }
import ./end_to_end/helpers { expect_mistake, lines_after, output_of, with_tool, without_strips }

test "lanterns on the same tick flash by number, and then move apart" with scenarios {
  with_tool(() => {
    expect without_strips(output_of("add 2 at 25\nflashes 4; list\n")) == [
      "Added lanterns 1-2, making 2.",
      "0.250000000000  lantern 1 flashes",
      "0.250000000000  lantern 2 flashes, after a gap of 0.000000000000",
      "1.250000000000  lantern 1 flashes, after a gap of 1.000000000000",
      "1.625000000000  lantern 2 flashes, after a gap of 0.375000000000",
      "2.015625000000  lantern 1 is due",
      "2.625000000000  lantern 2 is due",
    ]
  })
}

test "watch draws every round, and run only the last" with scenarios {
  with_tool(() => {
    expect output_of("add 2 at 25; watch 3; run 30; remove 1-2").lines() == [
      "Added lanterns 1-2, making 2.",
      "      0.0 |...............#............................................| 100.0%",
      "     time  one period                                                    off by",
      "      0.2 |...............#............................................| 100.0%",
      "      1.6 |*1...................................*2.....................|  21.9%",
      "      2.6 |.....*1..............................*2.....................|   6.3%",
      "Ran 30 rounds (60 flashes).",
      "     32.5 |.....*1............................*2.......................|   0.0%",
      "Removed 2 lanterns, leaving 0.",
      "     32.5 |............................................................|",
    ]
  })
}

test "a very uneven crowd shows its wide gaps among the narrow ones" with scenarios {
  script = "add 1000; watch 3"
  with_tool(() => {
    expect output_of(script).lines() == [
      "Added lanterns 1-1000, making 1000.",
      "      0.0 |▒▒▒▒▁▒▒▒▒▒▒▒▒▒▒▒▒▒▒▒▒▒▒▒▒▒▒▒▒▒▒▒▒▒▒▒▒▒▒▒▒▒▒▒▒▒▒▒▒▒▒▒▒▒▒▒▒▒▒▒| 724.1%",
      "     time  one period                                                    off by",
      "      0.9 |▒█▒▒▁▒▒▒▇█▒▇▒▒▁▒▒▁▇▒▇▇▒▒▒█▒▒▒▒▁▒▒▒▒▒▇▒▒▒▒▁▒▒▇▒▒▒▇▒█▒█▒▇▒▒▒▒▒| 311.4%",
      "      2.0 |▇▇▒▒▁▒▂▒▇█▒▇▒▒▁▇▒▁▇▒▇▇▒▒▇█▇▇▁▒▁▒▒▁▒▒▇▁▇▒▇▁▂▇▇▒▒▒▇▁▇▒█▒▇▒▇▂▒▒| 261.2%",
      "      3.0 |▇▇▇▒▁▒▂▂▇▇▒▇▇▒▁▇▇▁▇▂▇▇▁▒▇▇▇▇▁▁▁▇▒▁▒▒▆▁▇▁▇▁▂▂▇▒▒▒▇▁▇▇▇▒▇▇▂▂▇▁| 187.9%",
    ]
  })
}

test "a gap shows through a notch if it's even one tick more than 50% too wide" with scenarios {
  script = "add 118 at 10; add at 10.1; add at 11.35; remove 120; add at 11.3500000001"
  with_tool(() => {
    expect output_of(script).lines() == [
      "Added lanterns 1-118, making 118.",
      "      0.0 |██████▁█████████████████████████████████████████████████████|11700.0%",
      "Added lantern 119, making 119.",
      "      0.0 |██████▁█████████████████████████████████████████████████████|11788.1%",
      "Added lantern 120, making 120.",
      "      0.0 |██████▁█████████████████████████████████████████████████████|11738.0%",
      "Removed 1 lantern, leaving 119.",
      "      0.0 |██████▁█████████████████████████████████████████████████████|11788.1%",
      "Added lantern 121, making 120.",
      "      0.0 |██████▒█████████████████████████████████████████████████████|11738.0%",
    ]
  })
}

test "a notch stays unless it holds a wide gap's middle, which wraps around" with scenarios {
  script = """
    add 30 at 10
    remove 1-30
    add 60 at 99.5
    add 60 at 1
    remove 91-150
    add 60 at 0.4
    add 60 at 50
    """
  with_tool(() => {
    expect output_of(script).lines() == [
      "Added lanterns 1-30, making 30.",
      "      0.0 |██████▁█████████████████████████████████████████████████████|2900.0%",
      "Removed 30 lanterns, leaving 0.",
      "      0.0 |............................................................|",
      "Added lanterns 31-90, making 60.",
      "      0.0 |███████████████████████████████████████████████████████████▁|5900.0%",
      "Added lanterns 91-150, making 120.",
      "      0.0 |▒██████████████████████████████████████████████████████████▁|11720.0%",
      "Removed 60 lanterns, leaving 60.",
      "      0.0 |███████████████████████████████████████████████████████████▁|5900.0%",
      "Added lanterns 151-210, making 120.",
      "      0.0 |▁██████████████████████████████████████████████████████████▁|11792.0%",
      "Added lanterns 211-270, making 180.",
      "      0.0 |▁█████████████████████████████▁████████████████████████████▒|8828.0%",
    ]
  })
}

test "lanterns that are added one by one find their places, and each draws a strip" with scenarios {
  script = """
    add 20 at 50
    add at 0
    add at 99.9999999999
    add at 50
    add at 25
    add at 12.5
    add at 75
    add at 50.0000000001
    remove 1-6
    add at 37.5
    flashes 3
    add at 0
    list
    """
  with_tool(() => {
    expect output_of(script).lines() == [
      "Added lanterns 1-20, making 20.",
      "      0.0 |..............................#.............................|1900.0%",
      "Added lantern 21, making 21.",
      "      0.0 |██████████████████████████████▁█████████████████████████████| 950.0%",
      "Added lantern 22, making 22.",
      "      0.0 |▁█████████████████████████████▁████████████████████████████▁|1000.0%",
      "Added lantern 23, making 23.",
      "      0.0 |▁█████████████████████████████▁████████████████████████████▁|1050.0%",
      "Added lantern 24, making 24.",
      "      0.0 |▁█████████████████████████████▁████████████████████████████▁|1100.0%",
      "Added lantern 25, making 25.",
      "      0.0 |▁█████████████████████████████▁████████████████████████████▁|1150.0%",
      "Added lantern 26, making 26.",
      "      0.0 |▁█████████████████████████████▁████████████████████████████▁| 550.0%",
      "Added lantern 27, making 27.",
      "      0.0 |▁█████████████████████████████▁████████████████████████████▁| 575.0%",
      "Removed 6 lanterns, leaving 21.",
      "      0.0 |▁▇▇▇▇▇▇▇▇▇▇▇▇▇▇███████████████▁████████████████████████████▁| 425.0%",
      "Added lantern 28, making 22.",
      "      0.0 |▁▇▇▇▇▇▇▇▇▇▇▇▇▇▇▇▇▇▇▇▇▇▇▇▇▇▇▇▇▇▁████████████████████████████▁| 450.0%",
      "0.000000000000  lantern 21 flashes",
      "0.125000000000  lantern 25 flashes, after a gap of 0.125000000000",
      "0.250000000000  lantern 24 flashes, after a gap of 0.125000000000",
      "Added lantern 29, making 23.",
      "      0.2 |▁▇▇▇▇▇▇▇▇▇▇▇▇▇▇▁▇▇▇▇▇▇▇▇▇▇▇▇▇▇▁████████████████████████████▁| 475.0%",
      "0.250000000000  lantern 29 is due",
      "0.375000000000  lantern 28 is due",
      "0.500000000000  lantern 7 is due",
      "0.500000000000  lantern 8 is due",
      "0.500000000000  lantern 9 is due",
      "0.500000000000  lantern 10 is due",
      "0.500000000000  lantern 11 is due",
      "0.500000000000  lantern 12 is due",
      "0.500000000000  lantern 13 is due",
      "0.500000000000  lantern 14 is due",
      "0.500000000000  lantern 15 is due",
      "0.500000000000  lantern 16 is due",
      "0.500000000000  lantern 17 is due",
      "0.500000000000  lantern 18 is due",
      "0.500000000000  lantern 19 is due",
      "0.500000000000  lantern 20 is due",
      "0.500000000000  lantern 23 is due",
      "0.500000000001  lantern 27 is due",
      "0.750000000000  lantern 26 is due",
      "0.999999999999  lantern 22 is due",
      "1.000000000000  lantern 21 is due",
      "1.125000000000  lantern 25 is due",
      "1.250000000000  lantern 24 is due",
    ]
  })
}

test "nudge moves no timer, and sets even the nudge that's on its way" with scenarios {
  script = """
    nudge
    add at 0; add at 10; add at 50
    flashes 2
    nudge 20%
    list
    flashes 1; list
    nudge 99
    flashes 2; list
    nudge
    """
  with_tool(() => {
    expect without_strips(output_of(script)) == [
      "The nudge is 75%.",
      "Added lantern 1, making 1.",
      "Added lantern 2, making 2.",
      "Added lantern 3, making 3.",
      "0.000000000000  lantern 1 flashes",
      "0.100000000000  lantern 2 flashes, after a gap of 0.100000000000",
      "The nudge is 20%.",
      "0.500000000000  lantern 3 is due",
      "1.000000000000  lantern 1 is due",
      "1.100000000000  lantern 2 is due",
      "0.500000000000  lantern 3 flashes, after a gap of 0.400000000000",
      "1.000000000000  lantern 1 is due",
      "1.130000000000  lantern 2 is due",
      "1.500000000000  lantern 3 is due",
      "The nudge is 99%.",
      "1.000000000000  lantern 1 flashes, after a gap of 0.500000000000",
      "1.130000000000  lantern 2 flashes, after a gap of 0.130000000000",
      "1.549500000000  lantern 3 is due",
      "1.816850000000  lantern 1 is due",
      "2.130000000000  lantern 2 is due",
      "The nudge is 99%.",
    ]
  })
}

test "the strength outlasts the lanterns, and has to be in range" with scenarios {
  message = "expected a whole percentage from 1 to 99, in digits, but got '100'"
  with_tool(() => {
    expect output_of("nudge 40; add 2; remove 1-2; nudge").ends_with("The nudge is 40%.\n")
    expect output_of("nudge 1\n") == "The nudge is 1%.\n"
    expect_mistake("nudge 1\n", "nudge 100\nnudge\n", "line 2: {message}")
  })
}

test "a removed lantern's number isn't used again" with scenarios {
  with_tool(() => {
    expect without_strips(output_of("add 3 at 0; remove 2-9; add at 50; list; remove 1-4; list"))
      == [
        "Added lanterns 1-3, making 3.",
        "Removed 2 lanterns, leaving 1.",
        "Added lantern 4, making 2.",
        "0.000000000000  lantern 1 is due",
        "0.500000000000  lantern 4 is due",
        "Removed 2 lanterns, leaving 0.",
        "The garden is empty.",
      ]
  })
}

test "a seed repeats a run, and another seed gives another" with scenarios {
  with_tool(() => {
    expect output_of("add 5; list") == output_of("add 5; list", "--seed 1")
    expect output_of("add 5; list") != output_of("add 5; list", "--seed 2")
  })
}

test "a script stops at its first mistake" with scenarios {
  with_tool(() => {
    expect output_of("\n") == "" and output_of("") == ""
    expect_mistake("\n", "dance; help\nhelp\n", "line 2: can't understand 'dance'. Try help")
    for needs_lanterns in ["flashes", "watch", "run 1", "settle", "settle within 1", "compare 75"] {
      expect_mistake("", needs_lanterns, "line 1: the garden is empty. Add a lantern first")
    }

    expect_mistake("add 2; remove 1; ", "remove 1", "line 1: no living lantern is numbered 1")
    expect_mistake("", "remove 3-5", "line 1: no living lantern is numbered 3-5")
  })
}

test "a number that's in range but is refused gets the real reason" with scenarios {
  third = "33.333333333333336"
  percentage = "a percentage from 0 to just under 100, with at most 10 decimal places"
  count = "a whole number from 1 to 2^63 - 1, in digits alone"
  with_tool(() => {
    expect_mistake("", "add at {third}", "line 1: expected {percentage}, but got '{third}'")
    expect_mistake("", "add 1,000", "line 1: expected {count}, but got '1,000'")
  })
}

test "a full garden refuses more lanterns" with scenarios {
  message = "the clock can't space more than 100,000 lanterns"
  with_tool(() => {
    expect_mistake("add 99999 at 0\nadd\n", "add\n", "line 3: {message}")
    expect_mistake("", "add 9223372036854775807", "line 1: {message}")
  })
}

test "a strength under 50 allows 10,000 lanterns, whichever comes first" with scenarios {
  message = "a nudge under 50% can't space more than 10,000 lanterns"
  with_tool(() => {
    expect_mistake(
      "nudge 49; add 10000 at 0\nnudge 50; add at 0\nremove 1; nudge 49\n",
      "add at 0\nnudge\n",
      "line 4: {message}",
    )
    expect_mistake("add 10001 at 0\nnudge 50\n", "nudge 49\n", "line 3: {message}")
    expect_mistake("nudge 1; ", "add 9223372036854775807", "line 1: {message}")
  })
}

test "a blank command is skipped" with scenarios {
  with_tool(() => { expect output_of("; add;; ;list;") == output_of("add\nlist") })
}

test "nothing runs after quit" with scenarios {
  with_tool(() => { expect output_of("quit; add\nadd\n") == "" })
}

test "at a terminal there's a prompt, and a mistake can be put right" with scenarios {
  with_tool(() => {
    process = start_command("", has_terminal: true)
    expect becomes_true(1s, () => process.terminal_output().ends_with("> "))
    process.type_text("add 100001\radd 2\rquit\r")
    expect process.wait_for_exit(1s) == 0
    expect process.terminal_output().contains("can't space more than")
    expect process.terminal_output().contains("Added lanterns 1-2, making 2.")
  })
}

test "a mistake at a prompt keeps the start of its line, and drops the rest" with scenarios {
  with_tool(() => {
    process = start_command("", has_terminal: true)
    process.type_text("add 2; remove 9; add 5\radd\rquit\r")
    expect process.wait_for_exit(1s) == 0
    expect process.terminal_output().contains("Added lantern 3, making 3.")
  })
}

test "with either end piped, there's no prompt and a mistake ends the run" with scenarios {
  with_tool(() => {
    piped_in = start_command("", piped_input: "dance\n".bytes, has_terminal: true)
    piped_out = start_command("", has_piped_output: true, has_terminal: true)
    piped_out.type_text("dance\r")
    for process in [piped_in, piped_out] {
      expect process.wait_for_exit(1s) == 1
      expect not process.stdout().contains("> ")
    }
  })
}

test "the end of input at a terminal ends the prompt's line" with scenarios {
  with_tool(() => {
    process = start_command("", has_terminal: true)
    process.close_input()
    expect process.wait_for_exit(1s) == 0
    expect process.terminal_output().lines().last() == "> "
    expect process.terminal_output().ends_with("\n")
  })
}

test "help has every command, and a bad option exits with 2" with scenarios {
  with_tool(() => {
    help = output_of("help")
    for name in [
      "add", "remove", "hurry", "nudge", "watch", "run", "settle", "compare", "list", "flashes",
      "quit",
    ] {
      expect help.words().has(name)
    }

    expect help.contains("▒") and help.contains("two rounds in a row")
    expect run_command("--seed soon").exit_code == 2
  })
}

test "watch is slowed down for a terminal, but not for a pipe" with scenarios {
  with_tool(() => {
    expect start_command("", piped_input: "add 3; watch".bytes).wait_for_exit(1s) == 0
    watched = start_command("", piped_input: "add 3; watch".bytes, has_terminal: true)
    expect watched.wait_for_exit(1s) is none
    expect watched.wait_for_exit(1s) == 0
  })
}

test "on a terminal, settle pauses for 80 ms after rounds 1, 2 and 4" with scenarios {
  with_tool(() => {
    watched = start_command("", piped_input: "add 2 at 25; settle".bytes, has_terminal: true)
    expect watched.wait_for_exit(230ms) is none
    expect watched.wait_for_exit(20ms) == 0
  })
}

test "a reader that goes away ends the tool with 141" with scenarios {
  with_tool(() => {
    process = start_command("", piped_input: "add; flashes 1000".bytes)
    process.close_output()
    expect process.wait_for_exit(1m) == 141
  })
}
