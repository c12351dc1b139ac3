// Draws one period of the garden as a line of text.
//
// A small garden is drawn as marks, each at the point in the period where its lantern is due. In a
// crowd the marks would run together, so the gaps are drawn as bars, which are flat when it's even.
import ./garden { Garden }
import ./spacing { one_percent, tolerance }
import ./timing { Gap, Time, period }

pub const width = 60
const max_marks = 20

// The gaps are those from `spacing.gaps`. Measuring a crowd is slow, so the caller does it once.
pub fn draw(garden: Garden, gaps: [Gap]) -> Text {
  if garden.size() <= max_marks { draw_marks(garden) } else { draw_bars(garden, gaps) }
}

// Counts columns from time 0, without wrapping around.
fn columns_to(time: Time) -> i128 { time * width / period }

fn column_of(time: Time) -> Int { Int(columns_to(time) % width) }

// A lantern is a *, followed by its number if that fits. Several in one column are a #.
fn draw_marks(garden: Garden) -> Text {
  timers = garden.queue.timers()
  var cells = List.filled(width, u8('.'))
  for timer in timers {
    edit cell = cells[column_of(timer.at)]
    cell = if cell == '.' { '*' } else { '#' }
  }

  for timer in timers {
    column = column_of(timer.at)
    label = "{timer.lantern}"
    end = column + 1 + label.size
    if cells[column] == '*' and end <= width and cells[column + 1..end].all(cell => cell == '.') {
      cells[column + 1..end].copy_from(label.bytes)
    }
  }

  cells.utf8_lossy()
}

// Where gaps share a column, the highest priority shows. A tiny gap outranks a huge one, or a clump
// would vanish between the huge gaps on either side of it. No one gap is `mixed`. That's for a
// column in which a tiny gap would hide the middle of one that's more than 50% too wide.
table Bar   | symbol: Str | priority: Int {
  tiny      | "▁"         | 7
  narrow    | "▂"         | 4
  bit_under | "▃"         | 2
  even      | "▄"         | 0
  bit_over  | "▅"         | 1
  wide      | "▆"         | 3
  very_wide | "▇"         | 5
  huge      | "█"         | 6
  mixed     | "▒"         | 8
}

fn bar_for(error: Int) -> Bar {
  if error < -50 * one_percent { return :tiny }
  if error < -10 * one_percent { return :narrow }
  if error < -tolerance { return :bit_under }
  if error <= tolerance { return :even }
  if error <= 10 * one_percent { return :bit_over }
  if error <= 50 * one_percent { return :wide }
  if error <= 200 * one_percent { :very_wide } else { :huge }
}

// How many ticks later than `time` the last tick of its column is.
fn ticks_left_in_column(time: Time) -> Int {
  // A column isn't a whole number of ticks, so this counts in parts, of which a tick has `width`
  // and a column has `period`. The parts that are used are what `columns_to` rounds away.
  parts_used = Int(time * width % period)
  last_part = period - 1
  (last_part - parts_used) / width
}

// Of gaps that follow one another from `start`, returns those that end in its column.
fn inside_column(start: Time, gaps: [Gap]) -> [Gap] {
  var ticks_left = ticks_left_in_column(start)
  for place, gap in gaps {
    if gap > ticks_left { return gaps[..place] }
    ticks_left -= gap
  }

  gaps
}

// Calls `paint` with the start and length of each gap that could show. Of those that lie inside
// one column, only the narrowest and the widest can, and it doesn't matter where in it they start.
fn for_each_visible_gap(garden: Garden, gaps: [Gap], paint: fn(Time, Gap)) {
  var place = 0
  while place < gaps.size {
    start = garden.queue.get(place).at
    inside = inside_column(start, gaps[place..])
    if inside.min() is some(narrowest) { paint(start, narrowest) }
    if inside.max() is some(widest) { paint(start, widest) }

    leaving = place + inside.size
    if leaving < gaps.size { paint(garden.queue.get(leaving).at, gaps[leaving]) }
    place = leaving + 1
  }
}

// A column is only drawn as even if every gap that touches it is.
fn draw_bars(garden: Garden, gaps: [Gap]) -> Text {
  var bars = [Bar.even; width], has_wide_middle = [false; width]
  for_each_visible_gap(garden, gaps, (start, gap) => {
    bar = bar_for(spacing.error(gap, garden.size()))
    for step in 0..=Int(columns_to(start + gap) - columns_to(start)) {
      edit shown = bars[(column_of(start) + step) % width]
      if bar.priority > shown.priority { shown = bar }
    }

    if bar is :very_wide | :huge { has_wide_middle[column_of(start + gap / 2)] = true }
  })

  for column, edit bar in bars {
    if bar is :tiny and has_wide_middle[column] { bar = :mixed }
  }

  bars.map(bar => bar.symbol).join("")
}
