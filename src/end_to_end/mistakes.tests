// Tests how a script stops at a mistake. One that only one command can make is tested with it.
import server/scenarios
import ./helpers { expect_mistake, output_of, with_tool }

test "a script stops at its first mistake" with scenarios {
  with_tool(() => {
    expect output_of("\n") == "" and output_of("") == ""
    expect_mistake("\n", "dance; help\nhelp\n", "line 2: can't understand 'dance'. Try help")
    for needs_lanterns in ["flashes", "watch", "run 1", "settle", "settle within 1", "compare 75"] {
      expect_mistake("", needs_lanterns, "line 1: the garden is empty. Add a lantern first")
    }

    expect_mistake("add 2; remove 1; ", "remove 1", "line 1: no living lantern is numbered 1")
    expect_mistake("", "remove 3-5", "line 1: no living lantern is numbered 3-5")
  })
}

test "a number that's in range but is refused gets the real reason" with scenarios {
  third = "33.333333333333336"
  percentage = "a percentage from 0 to just under 100, with at most 10 decimal places"
  count = "a whole number from 1 to 2^63 - 1, in digits alone"
  with_tool(() => {
    expect_mistake("", "add at {third}", "line 1: expected {percentage}, but got '{third}'")
    expect_mistake("", "add 1,000", "line 1: expected {count}, but got '1,000'")
  })
}

test "a mistake keeps the start of its line, and its number counts blank lines" with scenarios {
  accepted = "add 2 at 25\n\nflashes 1; "
  message = "line 3: can't understand 'dance'. Try help"
  with_tool(() => {
    expect output_of(accepted).lines() == [
      "Added lanterns 1-2, making 2.",
      "      0.0 |...............#............................................| 100.0%",
      "0.250000000000  lantern 1 flashes",
    ]
    expect_mistake(accepted, "dance; list\nlist\n", message)
  })
}
