// Reads the commands that a user types.
import ./garden { Count, Delay, Lead }
import ./timer_queue { LanternRange }
import ./timing { Percent, Strength }
import ./trials { Newcomers }

pub type Command =
  | add(count: Count, delay: Delay?)  // With no delay, each lantern gets a random one.
  | remove(LanternRange)
  | hurry(LanternRange, Lead)
  | nudge(Strength?)  // With no strength, it only prints the one that's set.
  | watch(rounds: Count)
  | run(rounds: Count)
  | settle(limit: Count?)
  | compare(strengths: List<Strength>, newcomers: Newcomers?, limit: Count?)
  | list
  | flashes(Count)
  | help
  | quit

// A command that can't be understood or carried out. It has changed nothing.
pub data Mistake { message: Text }

pub const help = """
  add [N]          add N lanterns, which first flash at random times in the next period
  add [N] at P     add N lanterns that first flash together, P% of a period from now
  remove A[-B]     remove lantern A, or all those from A to B
  hurry A[-B] by P
                   make the next flash of A, or of each from A to B, come P% of a period
                   earlier. It can't be earlier than now
  nudge [S]        nudge S% of the way to the midpoint, from 1 to 99, or show the strength
  watch [N]        run N rounds, and draw the strip after each
  run N            run N rounds at full speed, and draw the strip at the end
  settle           run until every gap is within 1% of even, for two rounds in a row
  settle within R  the same, but stop after R rounds at most
  compare S [S ...] [adding N seeds A[-B]] [within R]
                   settle copies of the garden at each strength, and tabulate their rounds.
                   With adding, each seed from A to B has a trial that adds N lanterns first
  list             list the lanterns' timers
  flashes [N]      list the next N flashes as they happen
  help, quit
  Separate commands with ; or a new line. Times are in periods.
  A round has as many flashes as there are lanterns, and lasts about a period.
  In the strip, *3 is lantern 3, and # is several together. With more than 20
  lanterns it shows the gaps instead, from narrow ▁ through even ▄ to wide █.
  ▒ has both a gap that's over 50% too narrow and the middle of one over 50% too wide.
  """

const default_rounds = 20
const default_flashes = 10
const max_seeds = 10_000

// Returns none if the text is blank.
pub fn parse(text: Str) -> Command? {
  words = text.words().list()
  match words {
    [] => none
    ["add"] => :add(1, none)
    ["add", "at", percent] => :add(1, parse_delay(percent))
    ["add", count] => :add(parse_count(count), none)
    ["add", count, "at", percent] => :add(parse_count(count), parse_delay(percent))
    ["remove", range] => :remove(parse_range(range))
    ["hurry", range, "by", percent] => :hurry(parse_range(range), parse_lead(percent))
    ["nudge"] => :nudge(none)
    ["nudge", strength] => :nudge(parse_strength(strength))
    ["watch"] => :watch(default_rounds)
    ["watch", rounds] => :watch(parse_count(rounds))
    ["run", rounds] => :run(parse_count(rounds))
    ["settle"] => :settle(none)
    ["settle", "within", rounds] => :settle(parse_count(rounds))
    ["compare", ..] => parse_comparison(words[1..])
    ["list"] => :list
    ["flashes"] => :flashes(default_flashes)
    ["flashes", count] => :flashes(parse_count(count))
    ["help"] => :help
    ["quit"] => :quit
    else => fail Mistake { message: "can't understand '{text.trim()}'. Try help" }
  }
}

fn parse_count(word: Str) -> Count {
  if word.parse_digits(10) is some(number) and Count.of(number) is some(count) { return count }
  expected = "a whole number from 1 to 2^63 - 1, in digits alone"
  fail Mistake { message: "expected {expected}, but got '{word}'" }
}

fn parse_strength(word: Str) -> Strength {
  if word.trim_suffix("%").parse_digits(10) is some(number)
      and Strength.of(number) is some(strength) {
    return strength
  }

  fail Mistake { message: "expected a whole percentage from 1 to 99, in digits, but got '{word}'" }
}

fn parse_delay(word: Str) -> Delay {
  parse_percentage(word, "from 0 to just under 100", ticks => Delay.of(ticks))
}

fn parse_lead(word: Str) -> Lead {
  parse_percentage(word, "above 0 and under 100", ticks => Lead.of(ticks))
}

// Reads a percentage of a period. `from_ticks` returns none outside the range that `bounds`
// describes.
fn parse_percentage<T>(word: Str, bounds: Str, from_ticks: fn(Int) -> T?) -> T {
  if Percent.read(word.trim_suffix("%")) is some(percent)
      and from_ticks(percent.units) is some(ticks) {
    return ticks
  }

  expected = "a percentage {bounds}, with at most 10 decimal places"
  fail Mistake { message: "expected {expected}, but got '{word}'" }
}

fn parse_range(range: Str) -> LanternRange {
  (from, to) = range.cut('-')
  if from.parse_digits(10) is some(first)
      and (to else from).parse_digits(10) is some(last)
      and first <= last {
    return LanternRange { first, last }
  }

  fail Mistake { message: "expected a lantern's number or a range such as 3-7, but got '{range}'" }
}

// Reads the words that follow "compare".
fn parse_comparison(words: [Str]) -> Command {
  end = words.find_where(word => word is "adding" | "seeds" | "within") else words.size
  if end == 0 {
    fail Mistake { message: "expected a strength to compare. Try help" }
  }

  strengths = words[..end].map(word => parse_strength(word))
  match words[end..] {
    [] => :compare(strengths, none, none)
    ["within", rounds] => :compare(strengths, none, parse_count(rounds))
    ["adding", count, "seeds", seeds] => :compare(strengths, parse_newcomers(count, seeds), none)
    ["adding", count, "seeds", seeds, "within", rounds] =>
      :compare(strengths, parse_newcomers(count, seeds), parse_count(rounds))
    else => fail Mistake { message: "expected compare S [S ...] [adding N seeds A[-B]] [within R]" }
  }
}

fn parse_newcomers(count: Str, seeds: Str) -> Newcomers {
  (from, to) = seeds.cut('-')
  first_seed = parse_count(from)
  last_seed = parse_count(to else from)
  if last_seed < first_seed {
    fail Mistake { message: "expected the lower seed first, but got '{seeds}'" }
  }

  if last_seed - first_seed >= max_seeds {
    fail Mistake { message: "expected at most {max_seeds.with_commas()} seeds, but got '{seeds}'" }
  }

  Newcomers { count: parse_count(count), first_seed, last_seed }
}
