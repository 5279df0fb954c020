// Runs a command from start to end, while the follower samples it and the relay passes signals on.
import exec
import io
import sockets
import tasks
import unix
import ./follower { Follower, Orphans }
import ./ignored
import ./launch { Launch }
import ./procfs { Kernel, Procfs }
import ./relay
import ./run { Run }
import ./witness

// What this machine lacks.
pub data CannotSample { why: Text }

pub fn run(program: Setting, arguments: [Text], pace: Duration, orphans: Orphans) -> Run {
  // This comes first, so that its descriptors are counted as in use.
  shell = witness.start(relay.relayed)
  kernel = Kernel.new() catch e { fail CannotSample { why: "it needs /proc: {e.message}" } }
  ignored_signals = ignored.signals() catch e {
    fail CannotSample { why: "it needs /proc: {e.unquoted()}" }
  }

  command = Launch(program, arguments, ignored_signals)
  with Procfs = take kernel {
    earlier_children = prepare()
    var follower = Follower(pace, earlier_children)

    // A build that's interrupted still gets its report.
    sockets.receive_signals(relay.relayed, signals => {
      child = command.start()
      (_, is_interrupted) = tasks.race(
        () => follower.follow(child),
        () => relay.pass_on(child, signals, shell, ignored_signals),
      )

      // Whoever interrupts a build doesn't want to wait for its orphans.
      follower.finish(child, if is_interrupted { :leave } else { orphans }, signals)
    })
  }
}

// Has orphans come to this program, where they can still be sampled and their usage collected.
// Returns the children that it has already.
fn prepare() -> List<Int> {
  pid = Process.pid()
  _ = io.read("/proc/{pid}/task/{pid}/children") catch e {
    fail CannotSample { why: "it needs a kernel with CONFIG_PROC_CHILDREN: {e.unquoted()}" }
  }

  if Exec.adopt_orphans() is :failed(reason) {
    fail CannotSample { why: "it can't adopt orphans: {reason}" }
  }

  :ok(children) = Procfs.children(pid, true)
    else fail CannotSample { why: "it can't list its own children" }

  children
}
