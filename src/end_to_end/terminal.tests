// Tests what differs between a terminal and a pipe: the prompt, the pauses and how a run ends.
import server/scenarios { becomes_true, start_command }
import ./helpers { with_tool }

test "at a terminal there's a prompt, and a mistake can be put right" with scenarios {
  with_tool(() => {
    process = start_command("", has_terminal: true)
    expect becomes_true(1s, () => process.terminal_output().ends_with("> "))
    process.type_text("add 100001\radd 2\rquit\r")
    expect process.wait_for_exit(1s) == 0
    expect process.terminal_output().contains("can't space more than")
    expect process.terminal_output().contains("Added lanterns 1-2, making 2.")
  })
}

test "a mistake at a prompt keeps the start of its line, and drops the rest" with scenarios {
  with_tool(() => {
    process = start_command("", has_terminal: true)
    process.type_text("add 2; remove 9; add 5\radd\rquit\r")
    expect process.wait_for_exit(1s) == 0
    expect process.terminal_output().contains("Added lantern 3, making 3.")
  })
}

test "with either end piped, there's no prompt and a mistake ends the run" with scenarios {
  with_tool(() => {
    piped_in = start_command("", piped_input: "dance\n".bytes, has_terminal: true)
    piped_out = start_command("", has_piped_output: true, has_terminal: true)
    piped_out.type_text("dance\r")
    for process in [piped_in, piped_out] {
      expect process.wait_for_exit(1s) == 1
      expect not process.stdout().contains("> ")
    }
  })
}

test "the end of input at a terminal ends the prompt's line" with scenarios {
  with_tool(() => {
    process = start_command("", has_terminal: true)
    process.close_input()
    expect process.wait_for_exit(1s) == 0
    expect process.terminal_output().lines().last() == "> "
    expect process.terminal_output().ends_with("\n")
  })
}

test "watch is slowed down for a terminal, but not for a pipe" with scenarios {
  with_tool(() => {
    expect start_command("", piped_input: "add 3; watch".bytes).wait_for_exit(1s) == 0
    watched = start_command("", piped_input: "add 3; watch".bytes, has_terminal: true)
    expect watched.wait_for_exit(1s) is none
    expect watched.wait_for_exit(1s) == 0
  })
}

test "on a terminal, settle pauses for 80 ms after rounds 1, 2 and 4" with scenarios {
  with_tool(() => {
    watched = start_command("", piped_input: "add 2 at 25; settle".bytes, has_terminal: true)
    expect watched.wait_for_exit(230ms) is none
    expect watched.wait_for_exit(20ms) == 0
  })
}

test "a reader that goes away ends the tool with 141" with scenarios {
  with_tool(() => {
    process = start_command("", piped_input: "add; flashes 1000".bytes)
    process.close_output()
    expect process.wait_for_exit(1m) == 141
  })
}
