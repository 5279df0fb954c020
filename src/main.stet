// accountant [OPTIONS] COMMAND [ARGUMENT...]
// accountant [OPTIONS] --load FILE
//
// Runs a command, and reports where its processor time went.
import cli
import exec
import io
import ./live { report_live }
import ./loaded { report_loaded }
import ./options { CommandLine, Options }

// The limits can't name the options' files (see package.stet), so these claims do. There are three
// ways to write a file, and each is only given the path that follows -o or --save.
claim never uses files except [
  files.read,
  exec.start,
  exec.run,
  io.save_or_print,
  io.save_with,
  io.save_private,
]

claim before io.save_or_print(out) {
  if out is some(path) { was_named(path) }
}

claim before io.save_with(path) { was_named(path) }
claim before io.save_private(path) { was_named(path) }

// Starting a child could create a file too, for one of its streams.
claim before exec.start(_, options) { opens_no_file(options) }
claim before exec.run(options: options) { opens_no_file(options) }

spec fn opens_no_file(start: exec.Start) -> Bool {
  start.input is not :file(..) and start.output is not :file(..) and start.error is not :file(..)
}

spec fn was_named(path: Path) -> Bool {
  (any cli.read<CommandLine> returned line { names_to_write(line.options, path) })
    or any cli.read<Options> returned options { names_to_write(options, path) }
}

spec fn names_to_write(options: Options, path: Path) -> Bool {
  (options.out is some(out) and out.path() == path)
    or (options.save is some(file) and file.path() == path)
}

// std/cli only leaves a command's own options alone if the command is required. So a command line
// that has none is read again, as options alone.
fn obey_command_line() -> u8 {
  line = cli.read<CommandLine>("accountant") catch problem {
    if problem.reason is not :too_few { fail problem }
    options = cli.read<Options>("accountant")
    file = options.load else fail problem
    return report_loaded(file.path(), options)
  }

  report_live(line.command, line.arguments.texts(), line.options)
}

fn main() -> u8 {
  obey_command_line() catch e { cli.report(e) }
}
