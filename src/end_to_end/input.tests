// Tests how a script and the options are read, and `help` and `quit`.
import server/scenarios { run_command }
import ./helpers { output_of, with_tool }

test "a blank command is skipped" with scenarios {
  with_tool(() => { expect output_of("; add;; ;list;") == output_of("add\nlist") })
}

test "nothing runs after quit" with scenarios {
  with_tool(() => { expect output_of("quit; add\nadd\n") == "" })
}

test "help has every command, and a bad option exits with 2" with scenarios {
  with_tool(() => {
    help = output_of("help")
    for name in [
      "add", "remove", "hurry", "nudge", "watch", "run", "settle", "compare", "list", "flashes",
      "quit",
    ] {
      expect help.words().has(name)
    }

    expect help.contains("▒") and help.contains("two rounds in a row")
    expect run_command("--seed soon").exit_code == 2
  })
}

test "blank lines are skipped, and what follows quit isn't even read" with scenarios {
  script = "; add 2 at 25;; ;list\n\nquit; add\ndance\n"
  with_tool(() => {
    expect output_of(script).lines() == [
      "Added lanterns 1-2, making 2.",
      "      0.0 |...............#............................................| 100.0%",
      "0.250000000000  lantern 1 is due",
      "0.250000000000  lantern 2 is due",
    ]
  })
}
