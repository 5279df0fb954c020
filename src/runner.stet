// Runs the command, and collects what the kernel reports when it exits.
import exec
import system

pub type Ending = exited(u8) | killed(Int)

pub data Run {
  ending: Ending,
  // The processor time of the command and of all that was waited for below it.
  reported: Duration,
}

pub type CannotStart = missing | not_runnable | failed(system.FsError)

// The exit code that a shell would give.
pub fn Ending.code(self) -> u8 {
  match self {
    :exited(code) => code
    :killed(signal) => u8(128 + signal)
  }
}

// The command gets all that it would have had from the shell, including the terminal and the
// descriptors of make's jobserver.
fn start(program: Setting, arguments: [Text]) -> exec.Child {
  options = exec.Start {
    input: :inherit,
    output: :inherit,
    error: :inherit,
    group: :inherit,
    passes_inherited_fds: true,
  }

  match exec.start(exec.any_program(program, arguments), options) {
    :started(child) => child
    :not_runnable => fail CannotStart.not_runnable
    :failed(:missing) => fail CannotStart.missing
    :failed(reason) => fail CannotStart.failed(reason)
  }
}

// Waits for a child that has already exited.
fn collect(child: exec.Child) -> Run {
  :ok(user, kernel, _) = Exec.resource_usage(child) else panic("the child has exited")
  ending: Ending = match exec.wait_for_end(child) {
    :exited(code) => :exited(u8(code))
    :killed(signal) => :killed(signal)
    :gone | :timed_out => panic("the child has exited, and nothing else waits for it")
  }

  Run { ending, reported: 1us * (user + kernel) }
}

pub fn run(program: Setting, arguments: [Text]) -> Run {
  command = start(program, arguments)
  _ = Exec.wait_without_reaping(command)
  collect(command)
}
