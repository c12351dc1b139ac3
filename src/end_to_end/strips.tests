// Tests the strips that commands draw, and `watch` and `run`, which print little else.
import server/scenarios
import ./helpers { output_of, with_tool }

test "watch draws every round, and run only the last" with scenarios {
  with_tool(() => {
    expect output_of("add 2 at 25; watch 3; run 30; remove 1-2").lines() == [
      "Added lanterns 1-2, making 2.",
      "      0.0 |...............#............................................| 100.0%",
      "     time  one period                                                    off by",
      "      0.2 |...............#............................................| 100.0%",
      "      1.6 |*1...................................*2.....................|  21.9%",
      "      2.6 |.....*1..............................*2.....................|   6.3%",
      "Ran 30 rounds (60 flashes).",
      "     32.5 |.....*1............................*2.......................|   0.0%",
      "Removed 2 lanterns, leaving 0.",
      "     32.5 |............................................................|",
    ]
  })
}

test "a very uneven crowd shows its wide gaps among the narrow ones" with scenarios {
  script = "add 1000; watch 3"
  with_tool(() => {
    expect output_of(script).lines() == [
      "Added lanterns 1-1000, making 1000.",
      "      0.0 |▒▒▒▒▁▒▒▒▒▒▒▒▒▒▒▒▒▒▒▒▒▒▒▒▒▒▒▒▒▒▒▒▒▒▒▒▒▒▒▒▒▒▒▒▒▒▒▒▒▒▒▒▒▒▒▒▒▒▒▒| 724.1%",
      "     time  one period                                                    off by",
      "      0.9 |▒█▒▒▁▒▒▒▇█▒▇▒▒▁▒▒▁▇▒▇▇▒▒▒█▒▒▒▒▁▒▒▒▒▒▇▒▒▒▒▁▒▒▇▒▒▒▇▒█▒█▒▇▒▒▒▒▒| 311.4%",
      "      2.0 |▇▇▒▒▁▒▂▒▇█▒▇▒▒▁▇▒▁▇▒▇▇▒▒▇█▇▇▁▒▁▒▒▁▒▒▇▁▇▒▇▁▂▇▇▒▒▒▇▁▇▒█▒▇▒▇▂▒▒| 261.2%",
      "      3.0 |▇▇▇▒▁▒▂▂▇▇▒▇▇▒▁▇▇▁▇▂▇▇▁▒▇▇▇▇▁▁▁▇▒▁▒▒▆▁▇▁▇▁▂▂▇▒▒▒▇▁▇▇▇▒▇▇▂▂▇▁| 187.9%",
    ]
  })
}

test "a gap shows through a notch if it's even one tick more than 50% too wide" with scenarios {
  script = "add 118 at 10; add at 10.1; add at 11.35; remove 120; add at 11.3500000001"
  with_tool(() => {
    expect output_of(script).lines() == [
      "Added lanterns 1-118, making 118.",
      "      0.0 |██████▁█████████████████████████████████████████████████████|11700.0%",
      "Added lantern 119, making 119.",
      "      0.0 |██████▁█████████████████████████████████████████████████████|11788.1%",
      "Added lantern 120, making 120.",
      "      0.0 |██████▁█████████████████████████████████████████████████████|11738.0%",
      "Removed 1 lantern, leaving 119.",
      "      0.0 |██████▁█████████████████████████████████████████████████████|11788.1%",
      "Added lantern 121, making 120.",
      "      0.0 |██████▒█████████████████████████████████████████████████████|11738.0%",
    ]
  })
}

test "a notch stays unless it holds a wide gap's middle, which wraps around" with scenarios {
  script = """
    add 30 at 10
    remove 1-30
    add 60 at 99.5
    add 60 at 1
    remove 91-150
    add 60 at 0.4
    add 60 at 50
    """
  with_tool(() => {
    expect output_of(script).lines() == [
      "Added lanterns 1-30, making 30.",
      "      0.0 |██████▁█████████████████████████████████████████████████████|2900.0%",
      "Removed 30 lanterns, leaving 0.",
      "      0.0 |............................................................|",
      "Added lanterns 31-90, making 60.",
      "      0.0 |███████████████████████████████████████████████████████████▁|5900.0%",
      "Added lanterns 91-150, making 120.",
      "      0.0 |▒██████████████████████████████████████████████████████████▁|11720.0%",
      "Removed 60 lanterns, leaving 60.",
      "      0.0 |███████████████████████████████████████████████████████████▁|5900.0%",
      "Added lanterns 151-210, making 120.",
      "      0.0 |▁██████████████████████████████████████████████████████████▁|11792.0%",
      "Added lanterns 211-270, making 180.",
      "      0.0 |▁█████████████████████████████▁████████████████████████████▒|8828.0%",
    ]
  })
}
