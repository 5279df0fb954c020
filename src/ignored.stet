// Has the command ignore the signals that this program was started ignoring.
//
// A child inherits most of them, but Stet gives it the defaults for SIGPIPE and SIGXFSZ, which
// systemd and Python often leave ignored. So it's started by way of a program that ignores them
// again and then becomes the command.
import codec
import exec
import io
import system
import unix { SignalKind }

// Stet has already reset SIGCHLD when main begins, so that one is never listed.
pub fn signals() -> List<SignalKind> {
  parse(io.read("/proc/{Process.pid()}/status")) else fail io.error("/proc/self/status", :invalid)
}

// A process can put any bytes in its name, but the kernel escapes a newline.
fn parse(status: [u8]) -> List<SignalKind>? {
  digits = try status.split('\n').filter_map(line => line.strip_prefix("SigIgn:\t")).first()
  bits = try (try codec.from_hex(digits)).be64(0)
  SignalKind.all.filter(kind => (bits >> (kind.number - 1)) & 1 == 1)
}

pub fn command(program: Setting, arguments: [Text], ignored: [SignalKind]) -> Command {
  plain = exec.any_program(program, arguments)
  names = ignored.filter(kind => kind is :pipe | :xfsz).map(kind => kind.name.upper_ascii())
  if names.is_empty() { return plain }

  // A program that's missing is started as it is, so that it fails in the usual way.
  exec.check_exists(plain) catch _ { return plain }

  (starter, words) = starter_for(program, names, env_can_ignore())
  exec.any_program(starter, words + arguments)
}

const env = "/usr/bin/env"

// Only GNU's can, since 2019.
fn env_can_ignore() -> Bool {
  probe = exec.any_program(env, ["--ignore-signal=PIPE", "--version"])
  (exec.run(probe, timeout: 10s) catch _ { return false }).output_if_ok() is not none
}

// The shell is second best, since it may drop variables with unusual names. But env would take a
// program with `=` in its name for a variable.
fn starter_for(program: Str, names: [Text], has_env: Bool) -> (Text, List<Text>) {
  if has_env and not program.has('=') {
    return (env, ["--ignore-signal={names.join(",")}", "--", program])
  }

  ("/bin/sh", ["-c", "trap '' {names.join(" ")}; exec \"$0\" \"$@\"", program])
}

expect parse("Name:\tSigIgn:\tff\nSigBlk:\t00ff\nSigIgn:\t8000000001001002\n")
  == [:int, :pipe, :xfsz, :rt30]

expect parse("SigIgn:\t0000000000000000\n") == []
expect parse("Name:\ta\n") is none
expect starter_for("make", ["PIPE"], has_env: false).0 == "/bin/sh"
