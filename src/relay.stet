// Sees that the command gets each signal once, as it would have if it stood in this program's
// place.
import exec
import io
import sockets { SignalQueue }
import tasks
import unix { SignalKind }
import ./stat
import ./witness { Witness }

// Nearly any signal would otherwise end this program. Ctrl-Z has to stop it along with the command.
pub const relayed: List<SignalKind> =
  SignalKind.all.filter(kind => kind.can_be_received and kind is not :chld | :tstp | :cont)

// These ask a program to stop.
pub const interruptions: List<SignalKind> = [:int, :quit, :term, :hup]

// Runs until its task is canceled, and returns whether the build was interrupted. `witness_shell`
// is from `witness.start`, and `ignored_signals` are those that this program was started ignoring.
pub fn pass_on(
  command: exec.Child,
  signals: SignalQueue,
  witness_shell: exec.Child?,
  ignored_signals: [SignalKind],
) -> Bool {
  var listener = witness_shell.map(shell => Witness.of(shell)), is_interrupted = false
  receive_each(
    signals,
    () => sent_to_group(edit listener, ignored_signals),
    (kind, is_owed) => {
      if interruptions.has(kind) { is_interrupted = true }
      if (is_owed or has_left_group(command))
          and Exec.signal(command, kind, false) is :failed(reason) {
        Log.line("accountant: couldn't pass a signal on to the command: {reason}")
      }
    },
  )

  is_interrupted
}

// `timeout` and systemd signal this program first, and the rest of the group a moment later.
const grace = 100ms

// Runs until its task is canceled. `reached_command` returns the signals that the command has had
// directly since the last call. `receive` is called for each signal that this program gets, with
// whether the command is still owed it.
fn receive_each(
  signals: SignalQueue,
  reached_command: fn() -> List<SignalKind>,
  receive: fn(SignalKind, Bool),
) {
  // These may have been sent before the command existed.
  while signals.next(0s) is some(early) { receive(early, true) }

  var reached = List<SignalKind>()
  while not tasks.is_canceled() {
    if signals.next(grace) is some(kind) {
      if not reached.has(kind) and tasks.sleep(grace) is :woke { reached.append(reached_command()) }
      receive(kind, not reached.has(kind) and not tasks.is_canceled())
    } else {
      // This program has had its copies of the older ones, so they excuse no later signal.
      reached = reached_command()
    }
  }
}

// Where the witness can't tell, Ctrl-C and Ctrl-\ are taken to come from the terminal, which sends
// them to the whole group.
fn sent_to_group(edit listener: Witness?, ignored_signals: [SignalKind]) -> List<SignalKind> {
  keys: List<SignalKind> = [:int, :quit]
  edit listening = listener else return keys
  (listening.heard() else return keys) + keys.filter(kind => ignored_signals.has(kind))
}

// A command such as `timeout` starts a group of its own. If /proc won't say, it has probably
// stayed.
fn has_left_group(command: exec.Child) -> Bool {
  line = io.read("/proc/{Exec.pid(command)}/stat") catch _ { return false }
  stat.parse(line) is some(now) and now.group != Process.identity().process_group
}
