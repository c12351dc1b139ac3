// Tests that the whole program's memory doesn't grow, however long it runs.
import tasks
import server/scenarios
import ../main
import ./helpers { output_of }

// Runs the whole program, and fails the test if it ever holds more than the limit. Most of what it
// needs is the buffer for its input, and the simulated machine's copy of each 64 KB that's read.
fn main_in_little_memory() -> u8 {
  limits = tasks.Limits { memory: 256 * 1024 }
  tasks.isolated(limits, () => main.main()) catch stop { panic("{stop}") }
}

fn with_little_memory(scene: fn()) {
  scenarios.run(main_in_little_memory, autostart: false, scene)
}

// Keeping a number for each flash would break the limit. So would one for each of a pair's rounds.
test "memory doesn't grow, whichever command runs the flashes" with scenarios {
  (commands, summary) = each(
    ("add 100; run 3000", "Ran 3,000 rounds (300,000 flashes)."),
    ("add 2; run 40000", "Ran 40,000 rounds (80,000 flashes)."),
    ("add 100 at 0; settle", "Settled after 3,581 rounds (358,100 flashes)."),
    ("add 100; watch 300", "Added lanterns 1-100, making 100."),
    ("add 2; watch 40000", "Added lanterns 1-2, making 2."),
    ("add 100; flashes 40000", "Added lanterns 1-100, making 100."),
  )
  with_little_memory(() => { expect output_of(commands).contains(summary) })
}

test "memory doesn't grow with the lines read, or the lanterns that come and go" with scenarios {
  var script = "add\n"
  for lantern in 1..=40_000 { script.add("add; flashes 1; remove {lantern}\n") }
  with_little_memory(() => {
    expect output_of(script).contains("Added lantern 40001, making 2.")
  })
}

// Keeping each trial's garden would take 10 MB.
test "trials don't pile up gardens in memory" with scenarios {
  with_little_memory(() => {
    expect output_of("add 100; compare 40 75 adding 100 seeds 1-1000 within 1")
      .ends_with("     75    1000       0      >1      >1      >1       1\n")
  })
}
