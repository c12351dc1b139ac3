// Tests `compare`.
import server/scenarios
import ../timing { Strength }
import ./helpers { expect_mistake, lines_after, output_of, with_tool }
import ./histories { Few, History, script_of }

type Rounds = Int where 1 <= it <= 120
type Seed = Int where 1 <= it <= 1_000_000

// Expects the commands in `after` to print the same whether or not `compare` comes before them.
fn expect_no_trace(before: Str, compare: Str, after: Str, arguments: Str = "") {
  expect lines_after("{before}; {compare}", after, arguments)
    == lines_after(before, after, arguments)
}

// Whether the last `settle` in this script gave up, and the rounds that it ran.
fn real_ending(script: Str, seed: Int) -> (Bool, Int) {
  output = output_of(script, "--seed {seed}")
  match (output.lines().last() else "").words().list() {
    ["Settled", "after", rounds, ..] => (false, rounds.to_int() else panic("it's a number"))
    ["Not", "settled", "after", rounds, ..] => (true, rounds.to_int() else panic("it's a number"))
    ["Even", "for", "1", "round", ..] => (true, 1)
    else => panic("it ends with settle")
  }
}

// A slow model of a row of `compare`, with one space between its cells. The trials' seeds go up
// from `first_seed`.
fn row_for(strength: Int, endings: [(Bool, Int)], first_seed: Int?) -> Text {
  ranked = endings.sorted()
  rounds = [1, (ranked.size + 1) / 2, ranked.size].map(
    place => "{if ranked[place - 1].0 { ">" } else { "" }}{ranked[place - 1].1}"
  )
  slowest = endings.find(ranked[ranked.size - 1]) else panic("it's one of them")
  seed = if first_seed is some(first) { "{first + slowest}" } else { "-" }
  "{strength} {endings.size} {endings.count(ending => not ending.0)} {rounds.join(" ")} {seed}"
}

test "compare tries each strength on the garden as it stands" with scenarios {
  before = "add 8 at 0; run 60; flashes 3; remove 3; list"
  compare = "compare 75 1 40% 99 40; compare 75 40 within 20"
  after = "list; nudge; nudge 40; settle"
  with_tool(() => {
    expect_no_trace(before, compare, after)
    expect lines_after(before, compare) == [
      "  nudge  trials settled  fewest  median    most    seed",
      "     75       1       1      13      13      13       -",
      "      1       1       1     857     857     857       -",
      "     40       1       1      23      23      23       -",
      "     99       1       1     129     129     129       -",
      "     40       1       1      23      23      23       -",
      "  nudge  trials settled  fewest  median    most    seed",
      "     75       1       1      13      13      13       -",
      "     40       1       0     >20     >20     >20       -",
    ]
    expect output_of("{before}; {after}").ends_with("Settled after 23 rounds (161 flashes).\n")
  })
}

test "compare tries fresh starts in an empty garden, by its own seeds" with scenarios {
  compare = "compare 10 50 75 95 adding 6 seeds 1-20; compare 75 adding 6 seeds 11"
  with_tool(() => {
    expect_no_trace("", compare, "add 2; list", "--seed 7")
    expect lines_after("", compare, "--seed 7") == [
      "  nudge  trials settled  fewest  median    most    seed",
      "     10      20      20      56      86      97      11",
      "     50      20      20      12      18      20      11",
      "     75      20      20       8      13      14      11",
      "     95      20      20      14      20      23      17",
      "  nudge  trials settled  fewest  median    most    seed",
      "     75       1       1      14      14      14      11",
    ]
  })
}

test "compare tries newcomers in a settled garden, and marks the unsettled" with scenarios {
  before = "nudge 60; add 4 at 0; settle"
  compare = "compare 10 50 75 90 adding 3 seeds 3-8 within 17"
  with_tool(() => {
    expect_no_trace(before, compare, "flashes 2")
    expect lines_after(before, compare) == [
      "  nudge  trials settled  fewest  median    most    seed",
      "     10       6       0     >17     >17     >17       3",
      "     50       6       1      17     >17     >17       3",
      "     75       6       6      11      14      16       6",
      "     90       6       3      14      16     >17       3",
    ]
  })
}

test "trials take the rounds that the real garden does, and leave no trace" (
  history: History,
  strength: Strength,
  newcomers: Few,
  first_seed: Seed,
  seeds: Few,
  limit: Rounds,
) with scenarios {
  before = script_of(history)
  adding = "adding {newcomers} seeds {first_seed}-{first_seed + seeds - 1}"
  compare = "compare {strength} within {limit}; compare 60 {strength} {adding} within {limit}"
  with_tool(() => {
    expect_no_trace(before, compare, "nudge; add 2; flashes; list")
    rows = lines_after(before, compare).map(line => line.words().list().join(" "))

    real = "{before}; nudge {strength}"
    expect rows[1] == row_for(strength, [real_ending("{real}; settle within {limit}", 1)], none)
    endings = List.filled_by(seeds, i => {
      real_ending("{real}; add {newcomers}; settle within {limit}", first_seed + i)
    })

    expect rows[4] == row_for(strength, endings, first_seed)
  })
}

test "a cell has no commas, and grows if it has to" with scenarios {
  with_tool(() => {
    expect output_of("compare 1 adding 30 seeds 123456789 within 1000").lines()[1]
      == "      1       1       0   >1000   >1000   >1000 123456789"
  })
}

test "a trial has the room that its own strength allows" with scenarios {
  with_tool(() => {
    expect output_of("nudge 1; add 3 at 0; compare 50 adding 9998 seeds 1 within 1")
      .ends_with("     50       1       0      >1      >1      >1       1\n")
    expect output_of("add 3 at 0; compare 49 adding 9997 seeds 1 within 1")
      .ends_with("     49       1       0      >1      >1      >1       1\n")
  })
}

test "compare prints nothing if any trial has too many lanterns" with scenarios {
  too_weak = "a nudge under 50% can't space more than 10,000 lanterns"
  too_many = "the clock can't space more than 100,000 lanterns"
  (before, compare, message) = each(
    ("add 3 at 0", "compare 75 49 adding 9998 seeds 1 within 1", too_weak),
    ("add 10001 at 0", "compare 75 49 within 1", too_weak),
    ("add 3 at 0", "compare 75 adding 99998 seeds 1 within 1", too_many),
    ("add 3 at 0", "compare 75 49 adding 9223372036854775807 seeds 1", too_weak),
  )
  with_tool(() => expect_mistake("{before}\n", "{compare}\nlist\n", "line 2: {message}"))
}
