// Sees that the command gets each signal once, as it would have if it stood in this program's
// place.
import sockets { SignalQueue }
import tasks
import unix { SignalKind }

// Nearly any signal would otherwise end this program. Ctrl-Z has to stop it along with the command.
pub const relayed: List<SignalKind> =
  SignalKind.all.filter(kind => kind.can_be_received and kind is not :chld | :tstp | :cont)

// `timeout` and systemd signal this program first, and the rest of the group a moment later.
const grace = 100ms

// Runs until its task is canceled. `reached_command` returns the signals that the command has had
// directly since the last call. `receive` is called for each signal that this program gets, with
// whether the command is still owed it.
pub fn run(
  signals: SignalQueue,
  reached_command: fn() -> List<SignalKind>,
  receive: fn(SignalKind, Bool),
) {
  // These may have been sent before the command existed.
  while signals.next(0s) is some(early) { receive(early, true) }

  var reached = List<SignalKind>()
  while not tasks.is_canceled() {
    if signals.next(grace) is some(kind) {
      if not reached.has(kind) and tasks.sleep(grace) is :woke { reached.append(reached_command()) }
      receive(kind, not reached.has(kind) and not tasks.is_canceled())
    } else {
      // This program has had its copies of the older ones, so they excuse no later signal.
      reached = reached_command()
    }
  }
}
