// Tests `nudge`.
import server/scenarios
import ./helpers { expect_mistake, output_of, with_tool, without_strips }

test "nudge moves no timer, and sets even the nudge that's on its way" with scenarios {
  script = """
    nudge
    add at 0; add at 10; add at 50
    flashes 2
    nudge 20%
    list
    flashes 1; list
    nudge 99
    flashes 2; list
    nudge
    """
  with_tool(() => {
    expect without_strips(output_of(script)) == [
      "The nudge is 75%.",
      "Added lantern 1, making 1.",
      "Added lantern 2, making 2.",
      "Added lantern 3, making 3.",
      "0.000000000000  lantern 1 flashes",
      "0.100000000000  lantern 2 flashes, after a gap of 0.100000000000",
      "The nudge is 20%.",
      "0.500000000000  lantern 3 is due",
      "1.000000000000  lantern 1 is due",
      "1.100000000000  lantern 2 is due",
      "0.500000000000  lantern 3 flashes, after a gap of 0.400000000000",
      "1.000000000000  lantern 1 is due",
      "1.130000000000  lantern 2 is due",
      "1.500000000000  lantern 3 is due",
      "The nudge is 99%.",
      "1.000000000000  lantern 1 flashes, after a gap of 0.500000000000",
      "1.130000000000  lantern 2 flashes, after a gap of 0.130000000000",
      "1.549500000000  lantern 3 is due",
      "1.816850000000  lantern 1 is due",
      "2.130000000000  lantern 2 is due",
      "The nudge is 99%.",
    ]
  })
}

test "the strength outlasts the lanterns, and has to be in range" with scenarios {
  message = "expected a whole percentage from 1 to 99, in digits, but got '100'"
  with_tool(() => {
    expect output_of("nudge 40; add 2; remove 1-2; nudge").ends_with("The nudge is 40%.\n")
    expect output_of("nudge 1\n") == "The nudge is 1%.\n"
    expect_mistake("nudge 1\n", "nudge 100\nnudge\n", "line 2: {message}")
  })
}

test "a strength under 50 allows 10,000 lanterns, whichever comes first" with scenarios {
  message = "a nudge under 50% can't space more than 10,000 lanterns"
  with_tool(() => {
    expect_mistake(
      "nudge 49; add 10000 at 0\nnudge 50; add at 0\nremove 1; nudge 49\n",
      "add at 0\nnudge\n",
      "line 4: {message}",
    )
    expect_mistake("add 10001 at 0\nnudge 50\n", "nudge 49\n", "line 3: {message}")
    expect_mistake("nudge 1; ", "add 9223372036854775807", "line 1: {message}")
  })
}
