// Turns the garden into text.
import ./garden { Flash }
import ./timer_queue { Timer }
import ./timing { Time, period }

// Writes a time in periods, exactly: the last digit is one tick.
fn in_periods(time: Time) -> Text { "{time / period}.{Int(time % period).zero_pad(12)}" }

pub fn flash_line(flash: Flash) -> Text {
  gap = if flash.gap is some(ticks) { ", after a gap of {in_periods(ticks)}" } else { "" }
  "{in_periods(flash.at)}  lantern {flash.lantern} flashes{gap}"
}

pub fn timer_line(timer: Timer) -> Text { "{in_periods(timer.at)}  lantern {timer.lantern} is due" }

test in_periods {
  0                     => "0.000000000000"
  3 * period + 25       => "3.000000000025"
  i128(period) * period => "1000000000000.000000000000"
}
