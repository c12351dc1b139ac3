// These tests run the real main on a simulated machine.
import server/scenarios { becomes_true, run_command, start_command }
import ./end_to_end/helpers { expect_mistake, lines_after, output_of, with_tool, without_strips }

test "nudge moves no timer, and sets even the nudge that's on its way" with scenarios {
  script = """
    nudge
    add at 0; add at 10; add at 50
    flashes 2
    nudge 20%
    list
    flashes 1; list
    nudge 99
    flashes 2; list
    nudge
    """
  with_tool(() => {
    expect without_strips(output_of(script)) == [
      "The nudge is 75%.",
      "Added lantern 1, making 1.",
      "Added lantern 2, making 2.",
      "Added lantern 3, making 3.",
      "0.000000000000  lantern 1 flashes",
      "0.100000000000  lantern 2 flashes, after a gap of 0.100000000000",
      "The nudge is 20%.",
      "0.500000000000  lantern 3 is due",
      "1.000000000000  lantern 1 is due",
      "1.100000000000  lantern 2 is due",
      "0.500000000000  lantern 3 flashes, after a gap of 0.400000000000",
      "1.000000000000  lantern 1 is due",
      "1.130000000000  lantern 2 is due",
      "1.500000000000  lantern 3 is due",
      "The nudge is 99%.",
      "1.000000000000  lantern 1 flashes, after a gap of 0.500000000000",
      "1.130000000000  lantern 2 flashes, after a gap of 0.130000000000",
      "1.549500000000  lantern 3 is due",
      "1.816850000000  lantern 1 is due",
      "2.130000000000  lantern 2 is due",
      "The nudge is 99%.",
    ]
  })
}

test "the strength outlasts the lanterns, and has to be in range" with scenarios {
  message = "expected a whole percentage from 1 to 99, in digits, but got '100'"
  with_tool(() => {
    expect output_of("nudge 40; add 2; remove 1-2; nudge").ends_with("The nudge is 40%.\n")
    expect output_of("nudge 1\n") == "The nudge is 1%.\n"
    expect_mistake("nudge 1\n", "nudge 100\nnudge\n", "line 2: {message}")
  })
}

test "a script stops at its first mistake" with scenarios {
  with_tool(() => {
    expect output_of("\n") == "" and output_of("") == ""
    expect_mistake("\n", "dance; help\nhelp\n", "line 2: can't understand 'dance'. Try help")
    for needs_lanterns in ["flashes", "watch", "run 1", "settle", "settle within 1", "compare 75"] {
      expect_mistake("", needs_lanterns, "line 1: the garden is empty. Add a lantern first")
    }

    expect_mistake("add 2; remove 1; ", "remove 1", "line 1: no living lantern is numbered 1")
    expect_mistake("", "remove 3-5", "line 1: no living lantern is numbered 3-5")
  })
}

test "a number that's in range but is refused gets the real reason" with scenarios {
  third = "33.333333333333336"
  percentage = "a percentage from 0 to just under 100, with at most 10 decimal places"
  count = "a whole number from 1 to 2^63 - 1, in digits alone"
  with_tool(() => {
    expect_mistake("", "add at {third}", "line 1: expected {percentage}, but got '{third}'")
    expect_mistake("", "add 1,000", "line 1: expected {count}, but got '1,000'")
  })
}

test "a strength under 50 allows 10,000 lanterns, whichever comes first" with scenarios {
  message = "a nudge under 50% can't space more than 10,000 lanterns"
  with_tool(() => {
    expect_mistake(
      "nudge 49; add 10000 at 0\nnudge 50; add at 0\nremove 1; nudge 49\n",
      "add at 0\nnudge\n",
      "line 4: {message}",
    )
    expect_mistake("add 10001 at 0\nnudge 50\n", "nudge 49\n", "line 3: {message}")
    expect_mistake("nudge 1; ", "add 9223372036854775807", "line 1: {message}")
  })
}

test "a blank command is skipped" with scenarios {
  with_tool(() => { expect output_of("; add;; ;list;") == output_of("add\nlist") })
}

test "nothing runs after quit" with scenarios {
  with_tool(() => { expect output_of("quit; add\nadd\n") == "" })
}

test "at a terminal there's a prompt, and a mistake can be put right" with scenarios {
  with_tool(() => {
    process = start_command("", has_terminal: true)
    expect becomes_true(1s, () => process.terminal_output().ends_with("> "))
    process.type_text("add 100001\radd 2\rquit\r")
    expect process.wait_for_exit(1s) == 0
    expect process.terminal_output().contains("can't space more than")
    expect process.terminal_output().contains("Added lanterns 1-2, making 2.")
  })
}

test "a mistake at a prompt keeps the start of its line, and drops the rest" with scenarios {
  with_tool(() => {
    process = start_command("", has_terminal: true)
    process.type_text("add 2; remove 9; add 5\radd\rquit\r")
    expect process.wait_for_exit(1s) == 0
    expect process.terminal_output().contains("Added lantern 3, making 3.")
  })
}

test "with either end piped, there's no prompt and a mistake ends the run" with scenarios {
  with_tool(() => {
    piped_in = start_command("", piped_input: "dance\n".bytes, has_terminal: true)
    piped_out = start_command("", has_piped_output: true, has_terminal: true)
    piped_out.type_text("dance\r")
    for process in [piped_in, piped_out] {
      expect process.wait_for_exit(1s) == 1
      expect not process.stdout().contains("> ")
    }
  })
}

test "the end of input at a terminal ends the prompt's line" with scenarios {
  with_tool(() => {
    process = start_command("", has_terminal: true)
    process.close_input()
    expect process.wait_for_exit(1s) == 0
    expect process.terminal_output().lines().last() == "> "
    expect process.terminal_output().ends_with("\n")
  })
}

test "help has every command, and a bad option exits with 2" with scenarios {
  with_tool(() => {
    help = output_of("help")
    for name in [
      "add", "remove", "hurry", "nudge", "watch", "run", "settle", "compare", "list", "flashes",
      "quit",
    ] {
      expect help.words().has(name)
    }

    expect help.contains("▒") and help.contains("two rounds in a row")
    expect run_command("--seed soon").exit_code == 2
  })
}

test "watch is slowed down for a terminal, but not for a pipe" with scenarios {
  with_tool(() => {
    expect start_command("", piped_input: "add 3; watch".bytes).wait_for_exit(1s) == 0
    watched = start_command("", piped_input: "add 3; watch".bytes, has_terminal: true)
    expect watched.wait_for_exit(1s) is none
    expect watched.wait_for_exit(1s) == 0
  })
}

test "on a terminal, settle pauses for 80 ms after rounds 1, 2 and 4" with scenarios {
  with_tool(() => {
    watched = start_command("", piped_input: "add 2 at 25; settle".bytes, has_terminal: true)
    expect watched.wait_for_exit(230ms) is none
    expect watched.wait_for_exit(20ms) == 0
  })
}

test "a reader that goes away ends the tool with 141" with scenarios {
  with_tool(() => {
    process = start_command("", piped_input: "add; flashes 1000".bytes)
    process.close_output()
    expect process.wait_for_exit(1m) == 141
  })
}
