// accountant [OPTIONS] COMMAND [ARGUMENT...]
// accountant [OPTIONS] --load FILE
//
// Runs a command, and reports where its processor time went.
import cli
import exec
import file_details
import io
import sockets
import system
import unix
import ./launch { CannotStart }
import ./options { CommandLine, Options, refusal }
import ./relay
import ./report
import ./run_file
import ./run { Run }
import ./runner { CannotSample }

// The limits can't name the options' files (see package.stet), so these claims do. There are three
// ways to write a file, and each is only given the path that follows -o or --save.
claim never uses files except [
  files.read,
  exec.start,
  exec.run,
  io.save_or_print,
  io.save_with,
  io.save_private,
]

claim before io.save_or_print(out) {
  if out is some(path) { was_named(path) }
}

claim before io.save_with(path) { was_named(path) }
claim before io.save_private(path) { was_named(path) }

// Starting a child could create a file too, for one of its streams.
claim before exec.start(_, options) { opens_no_file(options) }
claim before exec.run(options: options) { opens_no_file(options) }

spec fn opens_no_file(start: exec.Start) -> Bool {
  start.input is not :file(..) and start.output is not :file(..) and start.error is not :file(..)
}

spec fn was_named(path: Path) -> Bool {
  (any cli.read<CommandLine> returned line { names_to_write(line.options, path) })
    or any cli.read<Options> returned options { names_to_write(options, path) }
}

spec fn names_to_write(options: Options, path: Path) -> Bool {
  (options.out is some(out) and out.path() == path)
    or (options.save is some(file) and file.path() == path)
}

// These are the codes that env and time use, since a command seldom does.
const own_failure: u8 = 125
const cannot_run: u8 = 126
const not_found: u8 = 127

// A file is saved by way of a hidden draft, so a request to stop waits until that has gone. A pipe
// or a device has no draft, and might keep it waiting.
fn leaving_no_draft(path: Path, save: fn() fails io.Error) {
  found = io.stat(path) catch _ { none }
  if found is some(target) and target.kind is not :file { return save() }

  (_, received) = sockets.until_signal(relay.interruptions, 5s, () => as_cleanup(save))
  if received is some(signal) { Signals.exit_with_signal(signal) }
}

// Returns false if the report didn't get there. Standard output belongs to the command. A report
// may have taken an hour to make, so if it can't be saved, it's printed instead.
fn deliver(text: Str, out: Path?) -> Bool {
  path = out else {
    :failed(reason) = Stderr.write("\n{text}") else return true

    // A reader such as `head` has had all that it wants.
    return reason is :closed
  }

  leaving_no_draft(path, () => io.save_or_print(path, add => add(text))) catch e {
    io.print_error("\n{text}\naccountant: the report wasn't saved: {e}")
    return false
  }

  true
}

// The file needn't exist yet. A path that can't be looked up fails later, when it's used.
fn is_same_place(first: Path, second: Path) -> Bool {
  {
    if io.is_same_file(first, second) { return true }
    (a, b) = (file_details.resolve_link(first), file_details.resolve_link(second))
    io.is_within(a, b) and io.is_within(b, a)
  } catch _ {
    false
  }
}

// Returns false if the run wasn't saved. A second Ctrl-C that's meant for the build doesn't stop
// it.
fn keep(run: Run, path: Path) -> Bool {
  sockets.receive_signals(relay.relayed, _ => run_file.save(path, run)) catch e {
    Log.line("accountant: the run wasn't saved: {e}")
    return false
  }

  true
}

fn report_live(command: cli.Setting, arguments: [Text], options: Options) -> u8 {
  if options.save is some(file) {
    if options.out is some(out) and is_same_place(out.path(), file.path()) {
      fail refusal("-o names the file that's being saved")
    }

    leaving_no_draft(file.path(), () => run_file.check_can_save(file.path())) catch e {
      return io.report(own_failure, "accountant: the run can't be saved: {e}")
    }
  }

  name = command.text()
  run = runner.run(
    command.setting(),
    arguments,
    options.pace(),
    options.orphans else :leave,
  ) catch e {
    return match e {
      CannotStart(:missing) => io.report(not_found, "accountant: {name}: command not found")
      CannotStart(:not_runnable) => io.report(cannot_run, "accountant: {name}: not a program")
      CannotStart(:failed(reason)) => io.report(cannot_run, "accountant: {name}: {reason}")
      CannotSample { why } => io.report(own_failure, "accountant: {system.unquoted_line(why)}")
    }
  }

  is_kept = if options.save is some(file) { keep(run, file.path()) } else { true }
  is_delivered = deliver(report.text(run, options.look()), options.out?.path())

  // A shell only stops its own script at Ctrl-C if its child has ended by that signal.
  if run.ending == :killed(unix.SignalKind.int.number) { Signals.exit_with_signal(:int) }
  if run.ending == :exited(0) and not (is_kept and is_delivered) {
    own_failure
  } else {
    run.ending.code()
  }
}

fn report_saved(path: Path, options: Options) -> u8 {
  // Loading a run runs nothing.
  claim never uses programs

  if options.out is some(out) and is_same_place(out.path(), path) {
    fail refusal("-o names the file that's being loaded")
  }

  loaded = run_file.load(path) catch e { return io.report(own_failure, "accountant: {e}") }
  run = loaded else return io.report(own_failure, "accountant: {path}: not a saved run")
  text = report.text(run, options.look(), options.scope(run))
  if options.out is some(out) {
    return if deliver(text, out.path()) { 0 } else { own_failure }
  }

  io.write_stdout(text) catch e {
    // A reader such as `head` has had all that it wants.
    if e.reason is :closed { return 0 }
    return io.report(own_failure, "accountant: the report was lost: {e}")
  }

  0
}

// std/cli only leaves a command's own options alone if the command is required. So a command line
// that has none is read again, as options alone.
fn obey_command_line() -> u8 {
  line = cli.read<CommandLine>("accountant") catch problem {
    if problem.reason is not :too_few { fail problem }
    options = cli.read<Options>("accountant")
    file = options.load else fail problem
    return report_saved(file.path(), options)
  }

  report_live(line.command, line.arguments.texts(), line.options)
}

fn main() -> u8 {
  obey_command_line() catch e { cli.report(e) }
}
