// Writes the report as text.
import unicode
import ./amounts { estimate, percent, time }
import ./balance
import ./runner { Run }

pub fn text(run: Run) -> Text { [heading(run), sum(run)].join("\n") }

fn heading(run: Run) -> Text {
  books = run.books
  ending = match run.ending {
    :exited(code) => "exited with {code}"
    :killed(signal) => "was killed by signal {signal}"
  }

  samples = books.sample_count.with_noun("sample", "samples")
  processes = (books.open.size + books.closed.size).with_noun("process", "processes")
  var lines = "The command {ending}. In {time(books.sampled_at)}, {samples} saw {processes}, "
  lines.add("at a cost of {time(run.own_usage)}.\n")
  if run.trouble is some(why) { lines.add("Some readings were missed: {why}\n") }
  lines
}

fn sum(run: Run) -> Text {
  totals = balance.of(run.books, run.command_usage + run.orphan_usage)
  work = totals.seen + totals.estimated
  var rows: List<List<Text>> = [
    ["Seen in samples", time(totals.seen), percent(totals.seen, work)],
    ["Estimated", estimate(totals.estimated), percent(totals.estimated, work)],
  ]

  if not run.books.open.is_empty() {
    left = run.books.open.size.with_noun("process", "processes")
    rows.push(["Less {left} left running", time(0s - totals.left_running)])
  }

  if totals.discarded > 0s {
    rows.push(["Less never waited for", time(0s - totals.discarded)])
  }

  rows.push(["Unexplained", time(totals.unexplained)])
  rows.push(["Reported at exit", time(totals.reported)])
  if run.orphan_usage > 0s {
    rows.push(["  by the command", time(run.command_usage)])
    rows.push(["  by its orphans", time(run.orphan_usage)])
  }

  "THE SUM\n{unicode.format_table(rows, [:left, :right, :right])}"
}
