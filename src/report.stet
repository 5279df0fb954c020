// Writes the report as text.
import printf
import unicode
import ./amounts { estimate, share, time }
import ./programs { Program }
import ./rollup { tick }
import ./roster { Roster }
import ./run { Run }
import ./scope { Scope, Selection }
import ./stretch { Stretch }
import ./sum
import ./timeline
import ./tracks

// `rows` is the most that each section lists one by one.
pub data Look { grouping: tracks.Grouping, rows: Int, width: timeline.Width }

pub fn text(run: Run, look: Look, scope: Scope = Scope {}) -> Text {
  // The opening lines describe the whole run, whatever the scope.
  whole_run = roster.of(run.books.accounts())
  opening = heading(run) + warnings(whole_run) + showing(scope)

  // The other sections describe what's shown, and the sum then adds what was left out.
  Selection { shown, left_out } = scope.select(whole_run)
  span = scope.stretch else Stretch.whole(run.books.sampled_at)
  busiest = programs.of(shown)
  rows = match look.grouping {
    :programs => tracks.by_program(shown, look.rows)
    :processes => tracks.by_process(shown.entries, look.rows)
  }

  sections = [
    opening,
    timeline.draw(shown.entries, rows, span, look.width),
    command_lines(rows),
    by_program(busiest, look.rows),
    findings(shown, busiest),
    sum.text(run, left_out),
  ]

  sections.filter(section => not section.is_empty()).join("\n")
}

fn heading(run: Run) -> Text {
  books = run.books
  ending = match run.ending {
    :exited(code) => "exited with {code}"
    :killed(signal) => "was killed by signal {signal}"
  }

  samples = books.sample_count.with_noun("sample", "samples")
  processes = (books.open.size + books.closed.size).with_noun("process", "processes")
  var lines = "The command {ending}. In {time(books.sampled_at)}, {samples} saw {processes}, "
  lines.add("at a cost of {time(run.own_usage)}.\n")
  if run.trouble is some(why) { lines.add("Some readings were missed: {why}\n") }
  lines
}

// Nothing shows how much work is missing, so these give no amount.
fn warnings(listed: Roster) -> Text {
  var names = Set<Text>(), lines = ""
  for entry in listed.entries {
    if entry.stint.discards_child_time { names.add(entry.stint.program) }
  }

  for name in names.keys().sorted() {
    lines.add(printf.replace_control_chars(name))
    lines.add(" ignores SIGCHLD, so the work of its brief children is in no figure.\n")
  }

  lines
}

fn showing(scope: Scope) -> Text {
  var lines = ""
  if scope.stretch is some(chosen) {
    lines.add("Showing {time(chosen.from)} to {time(chosen.to)}.\n")
  }

  if scope.family is some(chosen) {
    name = printf.replace_control_chars(chosen.program)
    lines.add("Showing {chosen.pid} {name} and all below it.\n")
  }

  lines
}

fn command_lines(rows: [tracks.Track]) -> Text {
  known = rows.filter(track => not track.detail.is_empty())
  if known.is_empty() { return "" }
  "COMMAND LINES\n{unicode.format_table(known.map(track => [track.label, track.detail]), [])}"
}

fn by_program(busiest: [Program], rows: Int) -> Text {
  work = busiest.sum(program => program.work())
  if work == 0 { return "" }

  shown = busiest.partition_point(program => program.work() > 0)
  (listed, others) = (busiest[..min(shown, rows)], busiest[min(shown, rows)..])
  var table: List<List<Text>> = [
    ["BY PROGRAM", "Processes", "Seen", "Brief children", "Children's last moments", "Share"],
  ]
  for at, program in listed {
    table.push(program_row(program.name, listed[at..at + 1], work))
  }

  if not others.is_empty() {
    table.push(program_row("({others.size.with_noun("other", "others")})", others, work))
  }

  unicode.format_table(table, [:left, :right, :right, :right, :right, :right])
}

fn program_row(name: Str, group: [Program], all_work: Int) -> List<Text> {
  seen = tick * group.sum(program => program.seen)
  brief_children = tick * group.sum(program => program.brief_children)
  last_moments = tick * group.sum(program => program.last_moments)
  [
    name,
    group.sum(program => program.processes).with_commas(),
    time(seen),
    estimate(brief_children),
    estimate(last_moments),
    share(seen, brief_children + last_moments, tick * all_work),
  ]
}

// Less than this may be nothing but rounding.
const min_finding = 100ms

// Names the programs that spent at least a twentieth of all the work on children that nobody saw.
fn findings(listed: Roster, busiest: [Program]) -> Text {
  glimpsed = programs.glimpsed_children(listed)
  work = tick * busiest.sum(program => program.work())
  called_out =
    busiest.filter(program => tick * program.brief_children >= max(min_finding, work / 20))
  var lines = ""
  for program in called_out.sorted_by(program => -program.brief_children) {
    unseen = tick * program.brief_children
    name = printf.replace_control_chars(program.name)
    lines.add(
      "{name} spent an estimated {estimate(unseen)}, {share(0s, unseen, work)} of all the work,"
    )
    lines.add(" on children too brief to measure.\n")

    if glimpsed.get(program.name) is some(children) {
      commonest = children.entry_list().sorted_by(entry => -entry.value)
      examples = commonest.first_items(4).map(entry => "{entry.key} ×{entry.value}").join(", ")
      lines.add("  Samples glimpsed {printf.replace_control_chars(examples)}.\n")
    }
  }

  lines
}
