// Turns the garden into text, and words what each command did or why it couldn't be carried out.
import ./garden { Flash, Garden, capacity, weak_below }
import ./settling { Outcome, even_rounds_needed }
import ./spacing { one_percent }
import ./strip
import ./timer_queue { Lantern, LanternRange, Timer }
import ./timing { Percent, Strength, Time, period }
import ./trials { Summary }

// Writes a time in periods, exactly: the last digit is one tick.
fn in_periods(time: Time) -> Text { "{time / period}.{Int(time % period).zero_pad(12)}" }

pub fn flash_line(flash: Flash) -> Text {
  gap = if flash.gap is some(ticks) { ", after a gap of {in_periods(ticks)}" } else { "" }
  "{in_periods(flash.at)}  lantern {flash.lantern} flashes{gap}"
}

pub fn timer_line(timer: Timer) -> Text { "{in_periods(timer.at)}  lantern {timer.lantern} is due" }

const time_width = 9

pub fn heading() -> Text {
  "{"time".pad_start(time_width)}  {"one period".pad_end(strip.width)}  off by"
}

// The time, the strip, and how far the worst gap is from even.
pub fn row(garden: Garden) -> Text {
  tenths = garden.now / (period / 10)
  time = "{tenths / 10}.{tenths % 10}".pad_start(time_width)
  gaps = spacing.gaps(garden)
  off_by = if spacing.worst_error(gaps) is some(error) {
    as_percent(error).pad_start(7)
  } else {
    ""
  }

  "{time} |{strip.draw(garden, gaps)}|{off_by}"
}

// It rounds up, so that a gap never looks more even than it is.
fn as_percent(error: Int) -> Text {
  tenths = error.ceil_div(one_percent / 10)
  "{tenths / 10}.{tenths % 10}%"
}

pub const empty_garden_line = "The garden is empty."

pub fn added_line(added: LanternRange, garden: Garden) -> Text {
  noun = if added.first == added.last { "lantern" } else { "lanterns" }
  "Added {noun} {numbers(added)}, making {garden.size()}."
}

fn numbers(range: LanternRange) -> Text {
  if range.first == range.last { "{range.first}" } else { "{range.first}-{range.last}" }
}

pub fn removed_line(count: Int, garden: Garden) -> Text {
  "Removed {count.with_noun("lantern", "lanterns")}, leaving {garden.size()}."
}

pub fn hurried_line(count: Int) -> Text { "Hurried {count.with_noun("lantern", "lanterns")}." }

pub fn strength_line(strength: Strength) -> Text { "The nudge is {strength}%." }

pub fn ran_line(rounds: Int, flashes: Int) -> Text { "Ran {progress(rounds, flashes)}." }

pub fn outcome_line(outcome: Outcome, flashes: Int) -> Text {
  ran = progress(outcome.rounds, flashes)
  match outcome.ending {
    :settled => "Settled after {ran}."
    :too_soon_to_tell =>
      "Even for {ran}, but it takes {even_rounds_needed} to tell that it has settled."
    :unsettled => "Not settled after {ran}."
  }
}

fn progress(rounds: Int, flashes: Int) -> Text {
  "{rounds.with_noun("round", "rounds")} ({flashes.with_noun("flash", "flashes")})"
}

const cell_width = 7

fn table_line(cells: [Text]) -> Text { cells.map(cell => cell.pad_start(cell_width)).join(" ") }

pub fn comparison_heading() -> Text {
  table_line(["nudge", "trials", "settled", "fewest", "median", "most", "seed"])
}

// The numbers have no commas or percent signs, so that they can be plotted.
pub fn comparison_row(strength: Strength, summary: Summary) -> Text {
  table_line([
    "{strength}",
    "{summary.trials}",
    "{summary.settled}",
    rounds_cell(summary.fewest),
    rounds_cell(summary.median),
    rounds_cell(summary.slowest.outcome),
    if summary.slowest.seed is some(seed) { "{seed}" } else { "-" },
  ])
}

fn rounds_cell(outcome: Outcome) -> Text {
  if outcome.ending is :settled { "{outcome.rounds}" } else { ">{outcome.rounds}" }
}

// The rest are the messages of mistakes.

pub const no_lanterns = "the garden is empty. Add a lantern first"

pub fn none_living(range: LanternRange) -> Text { "no living lantern is numbered {numbers(range)}" }

// The lantern is due in `wait` ticks.
pub fn due_too_soon(lantern: Lantern, wait: Int) -> Text {
  percent = Percent.units(wait).text().without_trailing_zeros()
  "lantern {lantern} is due in {percent}% of a period, and can't be hurried into the past"
}

pub fn no_room(strength: Strength) -> Text {
  cause = if strength < weak_below { "a nudge under {weak_below}%" } else { "the clock" }
  "{cause} can't space more than {capacity(strength).with_commas()} lanterns"
}

test as_percent {
  0               => "0.0%"
  one_percent     => "1.0%"
  one_percent + 1 => "1.1%"
  99 * period     => "9900.0%"
}

test in_periods {
  0                     => "0.000000000000"
  3 * period + 25       => "3.000000000025"
  i128(period) * period => "1000000000000.000000000000"
}
