// Writes the report as text.
import printf
import unicode
import ./amounts { estimate, share, time }
import ./balance
import ./family { Family }
import ./programs { Program }
import ./rollup { tick }
import ./roster { Roster }
import ./runner { Run }
import ./stretch { Stretch }
import ./timeline
import ./tracks

// `rows` is the most that each section lists one by one.
pub data Look { grouping: tracks.Grouping, rows: Int, width: timeline.Width }

pub fn text(run: Run, look: Look, stretch: Stretch? = none, under: Family? = none) -> Text {
  whole_run = roster.of(run.books.accounts())
  opening = heading(run) + warnings(whole_run) + showing(stretch) + showing_family(under)
  in_stretch = if stretch is some(chosen) { whole_run.within(chosen) } else { whole_run }
  stretch_work = stretch.map(_ => work_in(in_stretch.entries))
  shown = if under is some(chosen) { in_stretch.only(chosen.members) } else { in_stretch }
  busiest = programs.of(shown)
  rows = match look.grouping {
    :programs => tracks.by_program(shown, look.rows)
    :processes => tracks.by_process(shown.entries, look.rows)
  }

  sections = [
    opening,
    timeline.draw(
      shown.entries,
      rows,
      stretch else Stretch.whole(run.books.sampled_at),
      look.width,
    ),
    command_lines(rows),
    by_program(busiest, look.rows),
    findings(shown, busiest),
    sum(run, stretch_work, under.map(_ => work_in(shown.entries))),
  ]

  sections.filter(section => not section.is_empty()).join("\n")
}

fn heading(run: Run) -> Text {
  books = run.books
  ending = match run.ending {
    :exited(code) => "exited with {code}"
    :killed(signal) => "was killed by signal {signal}"
  }

  samples = books.sample_count.with_noun("sample", "samples")
  processes = (books.open.size + books.closed.size).with_noun("process", "processes")
  var lines = "The command {ending}. In {time(books.sampled_at)}, {samples} saw {processes}, "
  lines.add("at a cost of {time(run.own_usage)}.\n")
  if run.trouble is some(why) { lines.add("Some readings were missed: {why}\n") }
  lines
}

// Nothing shows how much work is missing, so these give no amount.
fn warnings(listed: Roster) -> Text {
  var names = Set<Text>(), lines = ""
  for entry in listed.entries {
    if entry.stint.discards_child_time { names.add(entry.stint.program) }
  }

  for name in names.keys().sorted() {
    lines.add(printf.replace_control_chars(name))
    lines.add(" ignores SIGCHLD, so the work of its brief children is in no figure.\n")
  }

  lines
}

fn showing(stretch: Stretch?) -> Text {
  chosen = stretch else return ""
  "Showing {time(chosen.from)} to {time(chosen.to)}.\n"
}

fn showing_family(under: Family?) -> Text {
  chosen = under else return ""
  "Showing {chosen.pid} {printf.replace_control_chars(chosen.program)} and all below it.\n"
}

fn command_lines(rows: [tracks.Track]) -> Text {
  known = rows.filter(track => not track.detail.is_empty())
  if known.is_empty() { return "" }
  "COMMAND LINES\n{unicode.format_table(known.map(track => [track.label, track.detail]), [])}"
}

fn by_program(busiest: [Program], rows: Int) -> Text {
  work = busiest.sum(program => program.work())
  if work == 0 { return "" }

  shown = busiest.partition_point(program => program.work() > 0)
  (listed, others) = (busiest[..min(shown, rows)], busiest[min(shown, rows)..])
  var table: List<List<Text>> = [
    ["BY PROGRAM", "Processes", "Seen", "Brief children", "Children's last moments", "Share"],
  ]
  for at, program in listed {
    table.push(program_row(program.name, listed[at..at + 1], work))
  }

  if not others.is_empty() {
    table.push(program_row("({others.size.with_noun("other", "others")})", others, work))
  }

  unicode.format_table(table, [:left, :right, :right, :right, :right, :right])
}

fn program_row(name: Str, group: [Program], all_work: Int) -> List<Text> {
  seen = tick * group.sum(program => program.seen)
  brief_children = tick * group.sum(program => program.brief_children)
  last_moments = tick * group.sum(program => program.last_moments)
  [
    name,
    group.sum(program => program.processes).with_commas(),
    time(seen),
    estimate(brief_children),
    estimate(last_moments),
    share(seen, brief_children + last_moments, tick * all_work),
  ]
}

// Less than this may be nothing but rounding.
const min_finding = 100ms

// Names the programs that spent at least a twentieth of all the work on children that nobody saw.
fn findings(listed: Roster, busiest: [Program]) -> Text {
  glimpsed = programs.glimpsed_children(listed)
  work = tick * busiest.sum(program => program.work())
  var lines = ""
  for program in busiest.sorted_by(program => -program.brief_children) {
    unseen = tick * program.brief_children
    if unseen < max(min_finding, work / 20) { break }
    name = printf.replace_control_chars(program.name)
    lines.add(
      "{name} spent an estimated {estimate(unseen)}, {share(0s, unseen, work)} of all the work,"
    )
    lines.add(" on children too brief to measure.\n")

    if glimpsed.get(program.name) is some(children) {
      commonest = children.entry_list().sorted_by(entry => -entry.value)
      examples = commonest.first_items(4).map(entry => "{entry.key} ×{entry.value}").join(", ")
      lines.add("  Samples glimpsed {printf.replace_control_chars(examples)}.\n")
    }
  }

  lines
}

// The usage at exit is finer than the rest. If each row were rounded by itself, they might not add
// up.
fn whole_ticks(usage: Duration) -> Duration { tick * (usage.micros() / tick.micros()) }

data Work { seen: Duration, estimated: Duration }

fn work_in(entries: [roster.Entry]) -> Work {
  Work {
    seen: tick * entries.sum(entry => entry.stint.seen),
    estimated: tick * entries.sum(entry => entry.stint.estimated),
  }
}

fn sum(run: Run, in_stretch: Work? = none, in_family: Work? = none) -> Text {
  totals = balance.of(run.books, whole_ticks(run.command_usage + run.orphan_usage))
  everyone = in_stretch else Work { seen: totals.seen, estimated: totals.estimated }
  work = in_family else everyone
  whole = work.seen + work.estimated
  var rows: List<List<Text>> = [
    ["Seen in samples", time(work.seen), share(work.seen, 0s, whole)],
    ["Estimated", estimate(work.estimated), share(0s, work.estimated, whole)],
  ]

  if in_family is not none {
    rows.push(["Seen in other processes", time(everyone.seen - work.seen)])
    rows.push(["Estimated in other processes", estimate(everyone.estimated - work.estimated)])
  }

  if in_stretch is not none {
    rows.push(["Seen at other times", time(totals.seen - everyone.seen)])
    rows.push(["Estimated at other times", estimate(totals.estimated - everyone.estimated)])
  }

  if not run.books.open.is_empty() {
    left = run.books.open.size.with_noun("process", "processes")
    rows.push(["Less {left} left running", time(0s - totals.left_running)])
  }

  if totals.discarded > 0s {
    rows.push(["Less never waited for", time(0s - totals.discarded)])
  }

  rows.push(["Unexplained", time(totals.unexplained)])
  rows.push(["Reported at exit", time(totals.reported)])
  if run.orphan_usage > 0s {
    rows.push(["  by the command", time(run.command_usage)])
    rows.push(["  by its orphans", time(totals.reported - whole_ticks(run.command_usage))])
  }

  "THE SUM\n{unicode.format_table(rows, [:left, :right, :right])}"
}
