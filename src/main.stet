// accountant [OPTIONS] COMMAND [ARGUMENT...]
//
// Runs a command, and reports where its processor time went.
import cli
import io
import sockets
import system
import unix
import ./report
import ./runner

// Runs a command, and reports where its processor time went.
data Options {
  every: Pace = 50ms,                // how often to sample
  orphans: runner.Orphans = :leave,  // whether to wait for processes that outlive the command
  rows: Rows = 25,                   // the most rows to show in each part of the report
  command: cli.Setting,
  arguments: cli.Rest,
}

type Rows = Size where it > 0, "has to be at least 1"
type Pace = Duration where it > 0s, "has to be more than zero"

Options is cli.Cli {
  every as "--every TIME", orphans as "--orphans", command as "COMMAND", arguments as "ARGUMENT"
}

// These are the codes that env and time use, since a command seldom does.
const own_failure: u8 = 125
const cannot_run: u8 = 126
const not_found: u8 = 127

fn main() -> u8 {
  options = cli.read<Options>("accountant") catch e { return cli.report(e) }
  name = options.command.text()
  run = runner.run(
    options.command.setting(),
    options.arguments.texts(),
    options.every,
    options.orphans,
  ) catch e {
    return match e {
      :missing => io.report(not_found, "accountant: {name}: command not found")
      :not_runnable => io.report(cannot_run, "accountant: {name}: not a program")
      :failed(reason) => io.report(cannot_run, "accountant: {name}: {reason}")
      :cannot_sample(why) => io.report(own_failure, "accountant: {system.unquoted_line(why)}")
    }
  }

  io.print_error(report.text(run, options.rows))

  // A shell only stops its own script at Ctrl-C if its child has ended by that signal.
  if run.ending == :killed(unix.SignalKind.int.number) { Signals.exit_with_signal(:int) }
  run.ending.code()
}
