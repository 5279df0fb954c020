// accountant [OPTIONS] COMMAND [ARGUMENT...]
// accountant [OPTIONS] --load FILE
//
// Runs a command, and reports where its processor time went.
import cli
import exec
import file_details
import io
import sockets
import system
import unix
import ./family { Family }
import ./follower
import ./launch { CannotStart }
import ./relay
import ./report
import ./run_file
import ./run { Run }
import ./runner { CannotSample }
import ./scope { Scope }
import ./stretch { Stretch }
import ./timeline
import ./tracks

// The limits can't name the options' files (see package.stet), so these claims do. There are three
// ways to write a file, and each is only given the path that follows -o or --save.
claim never uses files except [
  files.read,
  exec.start,
  exec.run,
  io.save_or_print,
  io.save_with,
  io.save_private,
]

claim before io.save_or_print(out) {
  if out is some(path) { was_named(path) }
}

claim before io.save_with(path) { was_named(path) }
claim before io.save_private(path) { was_named(path) }

// Starting a child could create a file too, for one of its streams.
claim before exec.start(_, options) { opens_no_file(options) }
claim before exec.run(options: options) { opens_no_file(options) }

spec fn opens_no_file(start: exec.Start) -> Bool {
  start.input is not :file(..) and start.output is not :file(..) and start.error is not :file(..)
}

spec fn was_named(path: Path) -> Bool {
  (any cli.read<CommandLine> returned line { line.options.names_to_write(path) })
    or any cli.read<Options> returned options { options.names_to_write(path) }
}

spec fn Options.names_to_write(self, path: Path) -> Bool {
  (@out is some(out) and out.path() == path) or (@save is some(file) and file.path() == path)
}

data Options {
  every: Pace?,  // how often to sample (50ms by default)
  // whether to wait for processes that outlive the command (leave by default)
  orphans: follower.Orphans?,
  timeline: tracks.Grouping = :programs,  // what the timeline has a row for
  rows: Rows = 25,  // the most rows to show in each part of the report
  width: timeline.Width?,  // the timeline's width, if not the terminal's
  out: cli.File?,  // where to save the report, in place of printing it
  save: cli.File?,  // where to keep the run
  load: cli.File?,  // a saved run to report on, in place of a command
  from: Offset?,  // with --load, where to begin, counted from the run's start
  to: Offset?,  // with --load, where to stop
  // This is text, so that whatever was typed can be named if it's refused.
  under: Text?,  // with --load, the process to show, with all that it started
}
  where if load is not none { save is none and every is none and orphans is none },
    "--load doesn't go with --save, --every or --orphans",
    load is not none or (from is none and to is none), "--from and --to need --load",
    load is not none or under is none, "--under needs --load",
    if to is some(end) { (from else 0s) < end }, "the stretch has to begin before --to"

// Runs a command, or loads a saved run, and reports where its processor time went.
data CommandLine { options: Options, command: cli.Setting, arguments: cli.Rest }
  where options.load is none, "--load takes the place of a command"

type Rows = Int where it >= 1
type Offset = Duration where it >= 0s, "can't be negative"
type Pace = Duration where it > 0s, "has to be more than zero"

Options is cli.Cli {
  every as "--every TIME",
  orphans as "--orphans",
  timeline as "--timeline",
  out as "-o --out FILE",
  save as "--save FILE",
  load as "--load FILE",
  from as "--from TIME",
  to as "--to TIME",
  under as "--under NUMBER"
}

CommandLine is cli.Cli { command as "COMMAND", arguments as "ARGUMENT" }

// These are the codes that env and time use, since a command seldom does.
const own_failure: u8 = 125
const cannot_run: u8 = 126
const not_found: u8 = 127

const default_pace = 50ms
const default_width: timeline.Width = 100

fn terminal_width() -> timeline.Width {
  :ok(columns, _) = Terminal.size(:error) else return default_width
  timeline.Width.of(columns) else default_width
}

fn Options.look(self) -> report.Look {
  report.Look { grouping: @timeline, rows: @rows, width: @width else terminal_width() }
}

// A file is saved by way of a hidden draft, so a request to stop waits until that has gone. A pipe
// or a device has no draft, and might keep it waiting.
fn leaving_no_draft(path: Path, save: fn() fails io.Error) {
  found = io.stat(path) catch _ { none }
  if found is some(target) and target.kind is not :file { return save() }

  (_, received) = sockets.until_signal(relay.interruptions, 5s, () => as_cleanup(save))
  if received is some(signal) { Signals.exit_with_signal(signal) }
}

// Returns false if the report didn't get there. Standard output belongs to the command. A report
// may have taken an hour to make, so if it can't be saved, it's printed instead.
fn deliver(text: Str, out: Path?) -> Bool {
  path = out else {
    :failed(reason) = Stderr.write("\n{text}") else return true

    // A reader such as `head` has had all that it wants.
    return reason is :closed
  }

  leaving_no_draft(path, () => io.save_or_print(path, add => add(text))) catch e {
    io.print_error("\n{text}\naccountant: the report wasn't saved: {e}")
    return false
  }

  true
}

// The file needn't exist yet. A path that can't be looked up fails later, when it's used.
fn is_same_place(first: Path, second: Path) -> Bool {
  {
    if io.is_same_file(first, second) { return true }
    (a, b) = (file_details.resolve_link(first), file_details.resolve_link(second))
    io.is_within(a, b) and io.is_within(b, a)
  } catch _ {
    false
  }
}

// Returns false if the run wasn't saved. A second Ctrl-C that's meant for the build doesn't stop
// it.
fn keep(run: Run, path: Path) -> Bool {
  sockets.receive_signals(relay.relayed, _ => run_file.save(path, run)) catch e {
    Log.line("accountant: the run wasn't saved: {e}")
    return false
  }

  true
}

fn refuse(why: LogLine) -> u8 { cli.report(cli.invalid("accountant", why)) }

fn report_live(command: cli.Setting, arguments: [Text], options: Options) -> u8 {
  if options.save is some(file) {
    if options.out is some(out) and is_same_place(out.path(), file.path()) {
      return refuse("-o names the file that's being saved")
    }

    leaving_no_draft(file.path(), () => run_file.check_can_save(file.path())) catch e {
      return io.report(own_failure, "accountant: the run can't be saved: {e}")
    }
  }

  name = command.text()
  run = runner.run(
    command.setting(),
    arguments,
    options.every else default_pace,
    options.orphans else :leave,
  ) catch e {
    return match e {
      CannotStart(:missing) => io.report(not_found, "accountant: {name}: command not found")
      CannotStart(:not_runnable) => io.report(cannot_run, "accountant: {name}: not a program")
      CannotStart(:failed(reason)) => io.report(cannot_run, "accountant: {name}: {reason}")
      CannotSample { why } => io.report(own_failure, "accountant: {system.unquoted_line(why)}")
    }
  }

  is_kept = if options.save is some(file) { keep(run, file.path()) } else { true }
  is_delivered = deliver(report.text(run, options.look()), options.out?.path())

  // A shell only stops its own script at Ctrl-C if its child has ended by that signal.
  if run.ending == :killed(unix.SignalKind.int.number) { Signals.exit_with_signal(:int) }
  if run.ending == :exited(0) and not (is_kept and is_delivered) {
    own_failure
  } else {
    run.ending.code()
  }
}

fn report_saved(path: Path, options: Options) -> u8 {
  // Loading a run runs nothing.
  claim never uses programs

  if options.out is some(out) and is_same_place(out.path(), path) {
    return refuse("-o names the file that's being loaded")
  }

  loaded = run_file.load(path) catch e { return io.report(own_failure, "accountant: {e}") }
  run = loaded else return io.report(own_failure, "accountant: {path}: not a saved run")
  var stretch: Stretch? = none
  if options.from is not none or options.to is not none {
    end = run.books.sampled_at
    stretch = Stretch.between(options.from else 0s, options.to else end, end)
    if stretch is none {
      return refuse("the stretch has to begin before the run's end, at {end}")
    }
  }

  var under: Family? = none
  if options.under is some(number) {
    pid = number.to_int() else return refuse("--under {number} isn't a process number")
    under = family.of(run.books.accounts(), pid) catch e {
      if e.holders == 0 {
        return refuse("no process of the run was seen with the number {number}")
      }

      return refuse("the number {number} was reused, by {e.holders} different processes of the run")
    }
  }

  text = report.text(run, options.look(), Scope { stretch, family: under })
  if options.out is some(out) {
    return if deliver(text, out.path()) { 0 } else { own_failure }
  }

  io.write_stdout(text) catch e {
    // A reader such as `head` has had all that it wants.
    if e.reason is :closed { return 0 }
    return io.report(own_failure, "accountant: the report was lost: {e}")
  }

  0
}

// std/cli only leaves a command's own options alone if the command is required. So a command line
// that has none is read again, as options alone.
fn main() -> u8 {
  line = cli.read<CommandLine>("accountant") catch refusal {
    if refusal.reason is not :too_few { return cli.report(refusal) }
    options = cli.read<Options>("accountant") catch e { return cli.report(e) }
    file = options.load else return cli.report(refusal)
    return report_saved(file.path(), options)
  }

  report_live(line.command, line.arguments.texts(), line.options)
}
