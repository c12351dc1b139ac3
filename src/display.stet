// Turns the garden into text.
import ./garden { Flash, Garden }
import ./settling { Outcome }
import ./spacing { one_percent }
import ./strip
import ./timer_queue { Timer }
import ./timing { Strength, Time, period }
import ./trials { Summary }

// Writes a time in periods, exactly: the last digit is one tick.
fn in_periods(time: Time) -> Text { "{time / period}.{Int(time % period).zero_pad(12)}" }

pub fn flash_line(flash: Flash) -> Text {
  gap = if flash.gap is some(ticks) { ", after a gap of {in_periods(ticks)}" } else { "" }
  "{in_periods(flash.at)}  lantern {flash.lantern} flashes{gap}"
}

pub fn timer_line(timer: Timer) -> Text { "{in_periods(timer.at)}  lantern {timer.lantern} is due" }

const time_width = 9

pub fn heading() -> Text {
  "{"time".pad_start(time_width)}  {"one period".pad_end(strip.width)}  off by"
}

// The time, the strip, and how far the worst gap is from even.
pub fn row(garden: Garden) -> Text {
  tenths = garden.now / (period / 10)
  time = "{tenths / 10}.{tenths % 10}".pad_start(time_width)
  gaps = spacing.gaps(garden)
  off_by = if spacing.worst_error(gaps) is some(error) {
    as_percent(error).pad_start(7)
  } else {
    ""
  }

  "{time} |{strip.draw(garden, gaps)}|{off_by}"
}

// It rounds up, so that a gap never looks more even than it is.
fn as_percent(error: Int) -> Text {
  tenths = error.ceil_div(one_percent / 10)
  "{tenths / 10}.{tenths % 10}%"
}

pub fn progress(rounds: Int, flashes: Int) -> Text {
  "{rounds.with_noun("round", "rounds")} ({flashes.with_noun("flash", "flashes")})"
}

const cell_width = 7

fn table_line(cells: [Text]) -> Text { cells.map(cell => cell.pad_start(cell_width)).join(" ") }

pub fn comparison_heading() -> Text {
  table_line(["nudge", "trials", "settled", "fewest", "median", "most", "seed"])
}

// The numbers have no commas or percent signs, so that they can be plotted.
pub fn comparison_row(strength: Strength, summary: Summary) -> Text {
  table_line([
    "{strength}",
    "{summary.trials}",
    "{summary.settled}",
    rounds_cell(summary.fewest),
    rounds_cell(summary.median),
    rounds_cell(summary.slowest.outcome),
    if summary.slowest.seed is some(seed) { "{seed}" } else { "-" },
  ])
}

fn rounds_cell(outcome: Outcome) -> Text {
  if outcome.ending is :settled { "{outcome.rounds}" } else { ">{outcome.rounds}" }
}

test as_percent {
  0               => "0.0%"
  one_percent     => "1.0%"
  one_percent + 1 => "1.1%"
  99 * period     => "9900.0%"
}

test in_periods {
  0                     => "0.000000000000"
  3 * period + 25       => "3.000000000025"
  i128(period) * period => "1000000000000.000000000000"
}
