// Starts the command as a shell would have, if it stood in this program's place.
import exec
import system
import unix { SignalKind }

pub type CannotStart = missing | not_runnable | failed(system.FsError)

// A command that's ready to start.
pub type Launch { direct: Command, by_shell: Command }

// `ignored` are the signals that this program was started ignoring. This may run a helper, so call
// it before any child would be taken for the build's.
pub fn Launch.new(program: Setting, arguments: [Text], ignored: [SignalKind]) -> Launch {
  words: List<Text> = ["-c", `exec "$0" "$@"`, "{program}"]
  Launch {
    direct: still_ignoring(ignored, program, arguments),
    by_shell: exec.any_program("/bin/sh", words + arguments),
  }
}

pub fn Launch.start(self) -> exec.Child {
  // The kernel won't run a script that has no #! line, so a shell is asked to.
  child = start_child(@direct) catch :not_runnable {
    start_child(@by_shell) catch _ { fail CannotStart.not_runnable }
  }

  lift_own_time_limit()
  child
}

// The command gets all that it would have had from the shell, including the terminal and the
// descriptors of make's jobserver.
fn start_child(command: Command) -> exec.Child {
  options = exec.Start {
    input: :inherit,
    output: :inherit,
    error: :inherit,
    group: :inherit,
    passes_inherited_fds: true,
    env: stet_variables(),
  }

  match exec.start(command, options) {
    :started(child) => child
    :not_runnable => fail CannotStart.not_runnable
    :failed(:missing) => fail CannotStart.missing
    :failed(reason) => fail CannotStart.failed(reason)
  }
}

// A child only gets these if they're named, and the build may be of a Stet program.
fn stet_variables() -> List<exec.Variable> {
  Env.names().filter(name => name.starts_with("STET_")).filter_map(name => {
    exec.Variable { name: system.any_setting(name), value: copy Str(try Env.get_any(name)) }
  })
}

// A soft limit on processor time is meant for the build. If the sampling passed it, this program
// would get SIGXCPU, and pass it on. Call this once the command has inherited the limit.
fn lift_own_time_limit() {
  :ok(soft, hard) = Process.resource_limit(:cpu) else panic("a process can read its own limits")
  if soft != hard and ProcessControl.set_resource_limit(:cpu, hard, hard) is :failed(reason) {
    Log.line("accountant: couldn't lift its own limit on processor time: {reason}")
  }
}

// A child inherits most ignored signals, but Stet gives it the defaults for SIGPIPE and SIGXFSZ,
// which systemd and Python often leave ignored. So it's started by way of a program that ignores
// them again and then becomes the command.
fn still_ignoring(ignored: [SignalKind], program: Setting, arguments: [Text]) -> Command {
  plain = exec.any_program(program, arguments)
  names = ignored.filter(kind => kind is :pipe | :xfsz).map(kind => kind.name.upper_ascii())
  if names.is_empty() { return plain }

  // A program that's missing is started as it is, so that it fails in the usual way.
  exec.check_exists(plain) catch _ { return plain }

  (starter, words) = starter_for(program, names, env_can_ignore())
  exec.any_program(starter, words + arguments)
}

const env = "/usr/bin/env"

// Only GNU's can, since 2019.
fn env_can_ignore() -> Bool {
  probe = exec.any_program(env, ["--ignore-signal=PIPE", "--version"])
  (exec.run(probe, timeout: 10s) catch _ { return false }).output_if_ok() is not none
}

// The shell is second best, since it may drop variables with unusual names. But env would take a
// program with `=` in its name for a variable.
fn starter_for(program: Str, names: [Text], has_env: Bool) -> (Text, List<Text>) {
  if has_env and not program.has('=') {
    return (env, ["--ignore-signal={names.join(",")}", "--", program])
  }

  ("/bin/sh", ["-c", "trap '' {names.join(" ")}; exec \"$0\" \"$@\"", program])
}

expect starter_for("make", ["PIPE"], has_env: false).0 == "/bin/sh"
