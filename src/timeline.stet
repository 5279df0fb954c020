// Draws who ran when, as text.
import printf
import unicode
import ./amounts { estimate, time }
import ./roster { Entry }
import ./rollup { tick }
import ./stint { Burst }
import ./stretch { Stretch }
import ./tracks { Track }

// What a track did in one column's time. The amounts are the average number of processors in use.
data Cell { is_alive: Bool = false, seen: F64 = 0.0, estimated: F64 = 0.0 }

const bars: List<Text> = ["▁", "▂", "▃", "▄", "▅", "▆", "▇", "█"]
const shades: List<Text> = ["░", "▒", "▓"]

// The labels get up to a third of the width, and the totals at least this much.
const min_total_columns = 11

// The narrowest that leaves room for a label, a total and a picture.
pub type Width = Int where 50 <= it <= 10_000, "has to be from 50 to 10,000"

pub fn draw(entries: [Entry], rows: [Track], stretch: Stretch, width: Width) -> Text {
  if rows.is_empty() or stretch.length() == 0s { return "" }

  labels = rows.map(track => printf.replace_control_chars(track.label))
  widths = labels.map(label => max(unicode.display_width(label), estimate_label(label).size))
  widest = widths.max() else 0
  label_columns = min(widest, width / 3)
  all_work = tick * entries.sum(entry => entry.stint.work())
  total_columns = max(min_total_columns, estimate(all_work).size + 1)
  columns = width - label_columns - total_columns - 1
  cells = rows.map(track => cells_of(track, entries, stretch, columns))

  // Every row has the same scale, so that they can be compared. Estimates don't set it, since a
  // parent may get minutes of its children's time in one moment.
  var full = 1.0
  for row in cells {
    for cell in row { full = max(full, cell.seen.round()) }
  }

  var text = line("TIMELINE", label_columns, axis(stretch, columns), "")
  for at, track in rows {
    seen = tick * track.members.sum(member => entries[member].stint.seen)
    picture = cells[at].map(cell => seen_mark(cell, full)).join("")
    text.add(line(labels[at], label_columns, picture, time(seen).pad_start(total_columns)))

    estimated = tick * track.members.sum(member => entries[member].stint.estimated)
    if estimated > 0s {
      shading = cells[at].map(cell => mark(shades, cell.estimated, full) else " ").join("")
      total = estimate(estimated).pad_start(total_columns)
      text.add(line(estimate_label(labels[at]), label_columns, shading, total))
    }
  }

  processors = full.to_int_clamped(1, Int.max_value()).with_noun("processor", "processors")
  text.add("· alive   ▁▄█ seen working   ░▒▓ estimated work below it   ")
  text + "█ is {processors}, ▓ may be more\n"
}

fn estimate_label(label: Str) -> Text {
  " ".repeat(label.size - label.trim_start().size) + "  (estimated)"
}

fn line(label: Str, label_columns: Int, picture: Str, total: Str) -> Text {
  row = "{unicode.fit(label, label_columns)} {picture}{total}"
  "{row.trim_end()}\n"
}

fn seen_mark(cell: Cell, full: F64) -> Text {
  mark(bars, cell.seen, full) else if cell.is_alive { "·" } else { " " }
}

// Any work at all gets a mark.
fn mark(marks: [Text], amount: F64, full: F64) -> Text? {
  if amount <= 0.0 { return none }
  marks[(amount / full * F64(marks.size)).ceil().to_int_clamped(1, marks.size) - 1]
}

fn cells_of(track: Track, entries: [Entry], stretch: Stretch, columns: Int) -> List<Cell> {
  var cells = List.filled(columns, Cell {})
  column_seconds = stretch.length().float_seconds() / F64(columns)
  processors_per_tick = tick.float_seconds() / column_seconds
  for member in track.members {
    stint = entries[member].stint
    spread(
      stint.from - stretch.from,
      stint.until - stretch.from,
      column_seconds,
      columns,
      (column, _) => { cells[column].is_alive = true },
    )

    for burst in stint.bursts {
      scale = processors_per_tick * part_after(stretch.from, burst)
      spread(
        max(burst.from - stretch.from, 0s),
        burst.to - stretch.from,
        column_seconds,
        columns,
        (column, part) => {
          cells[column].seen += F64(burst.seen) * part * scale
          cells[column].estimated += F64(burst.estimated) * part * scale
        },
      )
    }
  }

  cells
}

// A stretch's first sample finds work from before it. Squeezing that in would show processors that
// were never busy, so it's left off the picture. A sliver always stays, so that it gets a mark.
fn part_after(start: Duration, burst: Burst) -> F64 {
  if burst.from >= start { return 1.0 }
  max(burst.to - start, 1us).float_seconds() / (burst.to - burst.from).float_seconds()
}

// Calls `add` for each column that an interval touches, with the part of the interval that's there.
fn spread(from: Duration, to: Duration, column_seconds: F64, columns: Int, add: fn(Int, F64)) {
  (start, end) = (from.float_seconds() / column_seconds, to.float_seconds() / column_seconds)
  first = start.floor().to_int_clamped(0, columns - 1)
  last = (end.ceil() - 1.0).to_int_clamped(first, columns - 1)
  if first == last { return add(first, 1.0) }

  for column in first..=last {
    add(column, (min(end, F64(column + 1)) - max(start, F64(column))) / (end - start))
  }
}

const round_steps_ms = [10, 20, 50, 100, 200, 500, 1000, 2000, 5000, 10_000, 30_000, 60_000]
const five_minutes = 300_000

const axis_spacing = 10

// Marks round times, each in the column that it falls in.
fn axis(stretch: Stretch, columns: Int) -> Text {
  length = stretch.length()
  shortest = (length * axis_spacing / columns).ms()
  step =
    1ms * (round_steps_ms.first_where(ms => ms >= shortest) else shortest.round_up(five_minutes))

  var text = "", moment = stretch.from.round_up(step)
  loop {
    column = Int(i128((moment - stretch.from).micros()) * columns / length.micros())
    label = if step >= 1m and moment > 0s { "|{moment.seconds() / 60}m" } else { "|{moment}" }
    if column + label.size > columns { break }
    if column >= text.size { text = text.pad_end(column) + label }
    moment += step
  }

  if text.is_empty() { "|{stretch.from}" } else { text }
}
