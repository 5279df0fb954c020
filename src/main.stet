// accountant [OPTIONS] COMMAND [ARGUMENT...]
//
// Runs a command, and reports where its processor time went.
import cli
import io
import ./runner

// Runs a command, and reports where its processor time went.
data Options { command: cli.Setting, arguments: cli.Rest }

Options is cli.Cli { command as "COMMAND", arguments as "ARGUMENT" }

// These are the codes that env and time use, since a command seldom does.
const cannot_run: u8 = 126
const not_found: u8 = 127

fn main() -> u8 {
  options = cli.read<Options>("accountant") catch e { return cli.report(e) }
  name = options.command.text()
  run = runner.run(options.command.setting(), options.arguments.texts()) catch e {
    return match e {
      :missing => io.report(not_found, "accountant: {name}: command not found")
      :not_runnable => io.report(cannot_run, "accountant: {name}: not a program")
      :failed(reason) => io.report(cannot_run, "accountant: {name}: {reason}")
    }
  }

  io.print_error("Reported at exit  {run.reported.float_seconds().to_fixed(2)}s")
  run.ending.code()
}
