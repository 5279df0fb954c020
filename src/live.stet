// accountant [OPTIONS] COMMAND [ARGUMENT...]
import cli
import io
import system
import unix
import ./exit_codes { cannot_run, not_found, own_failure }
import ./launch { CannotStart }
import ./options { Options, refusal }
import ./output
import ./report
import ./runner { CannotSample }

// Runs the command and reports on it. Returns the exit code.
pub fn report_live(command: cli.Setting, arguments: [Text], options: Options) -> u8 {
  if options.save is some(file) {
    if options.out is some(out) and output.is_same_place(out.path(), file.path()) {
      fail refusal("-o names the file that's being saved")
    }

    output.check_can_keep(file.path()) catch e {
      return io.report(own_failure, "accountant: the run can't be saved: {e}")
    }
  }

  name = command.text()
  run = runner.run(
    command.setting(),
    arguments,
    options.pace(),
    options.orphans else :leave,
  ) catch e {
    return match e {
      CannotStart(:missing) => io.report(not_found, "accountant: {name}: command not found")
      CannotStart(:not_runnable) => io.report(cannot_run, "accountant: {name}: not a program")
      CannotStart(:failed(reason)) => io.report(cannot_run, "accountant: {name}: {reason}")
      CannotSample { why } => io.report(own_failure, "accountant: {system.unquoted_line(why)}")
    }
  }

  is_kept = if options.save is some(file) { output.keep(run, file.path()) } else { true }
  text = report.text(run, options.look())

  // Standard output belongs to the command.
  is_delivered = output.deliver(text, options.out?.path(), :standard_error)

  // A shell only stops its own script at Ctrl-C if its child has ended by that signal.
  if run.ending == :killed(unix.SignalKind.int.number) { Signals.exit_with_signal(:int) }
  if run.ending == :exited(0) and not (is_kept and is_delivered) {
    own_failure
  } else {
    run.ending.code()
  }
}
