// Writes THE SUM, which goes from the work that a report shows to the usage at exit.
import unicode
import ./amounts { estimate, share, time }
import ./balance
import ./rollup { tick }
import ./run { Run }
import ./scope { LeftOut }

// The first two rows have all of the run's work but what's left out.
pub fn text(run: Run, left_out: [LeftOut]) -> Text {
  totals = balance.of(run.books, whole_ticks(run.command_usage + run.orphan_usage))
  seen = totals.seen - tick * left_out.sum(rest => rest.seen)
  estimated = totals.estimated - tick * left_out.sum(rest => rest.estimated)
  var rows: List<List<Text>> = [
    ["Seen in samples", time(seen), share(seen, 0s, seen + estimated)],
    ["Estimated", estimate(estimated), share(0s, estimated, seen + estimated)],
  ]

  for rest in left_out {
    rows.push(["Seen {rest.elsewhere.label}", time(tick * rest.seen)])
    rows.push(["Estimated {rest.elsewhere.label}", estimate(tick * rest.estimated)])
  }

  if not run.books.open.is_empty() {
    left = run.books.open.size.with_noun("process", "processes")
    rows.push(["Less {left} left running", time(0s - totals.left_running)])
  }

  if totals.discarded > 0s {
    rows.push(["Less never waited for", time(0s - totals.discarded)])
  }

  rows.push(["Unexplained", time(totals.unexplained)])
  rows.push(["Reported at exit", time(totals.reported)])
  if run.orphan_usage > 0s {
    rows.push(["  by the command", time(run.command_usage)])
    rows.push(["  by its orphans", time(totals.reported - whole_ticks(run.command_usage))])
  }

  "THE SUM\n{unicode.format_table(rows, [:left, :right, :right])}"
}

// The usage at exit is finer than the rest. If each row were rounded by itself, they might not add
// up.
fn whole_ticks(usage: Duration) -> Duration { tick * (usage.micros() / tick.micros()) }
