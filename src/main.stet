// accountant [OPTIONS] COMMAND [ARGUMENT...]
// accountant [OPTIONS] --load FILE
//
// Runs a command, and reports where its processor time went.
import cli
import exec
import io
import system
import unix
import ./launch { CannotStart }
import ./options { CommandLine, Options, refusal }
import ./output
import ./report
import ./run_file
import ./runner { CannotSample }

// The limits can't name the options' files (see package.stet), so these claims do. There are three
// ways to write a file, and each is only given the path that follows -o or --save.
claim never uses files except [
  files.read,
  exec.start,
  exec.run,
  io.save_or_print,
  io.save_with,
  io.save_private,
]

claim before io.save_or_print(out) {
  if out is some(path) { was_named(path) }
}

claim before io.save_with(path) { was_named(path) }
claim before io.save_private(path) { was_named(path) }

// Starting a child could create a file too, for one of its streams.
claim before exec.start(_, options) { opens_no_file(options) }
claim before exec.run(options: options) { opens_no_file(options) }

spec fn opens_no_file(start: exec.Start) -> Bool {
  start.input is not :file(..) and start.output is not :file(..) and start.error is not :file(..)
}

spec fn was_named(path: Path) -> Bool {
  (any cli.read<CommandLine> returned line { names_to_write(line.options, path) })
    or any cli.read<Options> returned options { names_to_write(options, path) }
}

spec fn names_to_write(options: Options, path: Path) -> Bool {
  (options.out is some(out) and out.path() == path)
    or (options.save is some(file) and file.path() == path)
}

// These are the codes that env and time use, since a command seldom does.
const own_failure: u8 = 125
const cannot_run: u8 = 126
const not_found: u8 = 127

fn report_live(command: cli.Setting, arguments: [Text], options: Options) -> u8 {
  if options.save is some(file) {
    if options.out is some(out) and output.is_same_place(out.path(), file.path()) {
      fail refusal("-o names the file that's being saved")
    }

    output.check_can_keep(file.path()) catch e {
      return io.report(own_failure, "accountant: the run can't be saved: {e}")
    }
  }

  name = command.text()
  run = runner.run(
    command.setting(),
    arguments,
    options.pace(),
    options.orphans else :leave,
  ) catch e {
    return match e {
      CannotStart(:missing) => io.report(not_found, "accountant: {name}: command not found")
      CannotStart(:not_runnable) => io.report(cannot_run, "accountant: {name}: not a program")
      CannotStart(:failed(reason)) => io.report(cannot_run, "accountant: {name}: {reason}")
      CannotSample { why } => io.report(own_failure, "accountant: {system.unquoted_line(why)}")
    }
  }

  is_kept = if options.save is some(file) { output.keep(run, file.path()) } else { true }
  text = report.text(run, options.look())

  // Standard output belongs to the command.
  is_delivered = output.deliver(text, options.out?.path(), :standard_error)

  // A shell only stops its own script at Ctrl-C if its child has ended by that signal.
  if run.ending == :killed(unix.SignalKind.int.number) { Signals.exit_with_signal(:int) }
  if run.ending == :exited(0) and not (is_kept and is_delivered) {
    own_failure
  } else {
    run.ending.code()
  }
}

fn report_saved(path: Path, options: Options) -> u8 {
  // Loading a run runs nothing.
  claim never uses programs

  if options.out is some(out) and output.is_same_place(out.path(), path) {
    fail refusal("-o names the file that's being loaded")
  }

  loaded = run_file.load(path) catch e { return io.report(own_failure, "accountant: {e}") }
  run = loaded else return io.report(own_failure, "accountant: {path}: not a saved run")
  text = report.text(run, options.look(), options.scope(run))
  if output.deliver(text, options.out?.path(), :standard_output) { 0 } else { own_failure }
}

// std/cli only leaves a command's own options alone if the command is required. So a command line
// that has none is read again, as options alone.
fn obey_command_line() -> u8 {
  line = cli.read<CommandLine>("accountant") catch problem {
    if problem.reason is not :too_few { fail problem }
    options = cli.read<Options>("accountant")
    file = options.load else fail problem
    return report_saved(file.path(), options)
  }

  report_live(line.command, line.arguments.texts(), line.options)
}

fn main() -> u8 {
  obey_command_line() catch e { cli.report(e) }
}
