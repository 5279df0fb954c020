// Finds out which signals went to this program's whole process group, and so to the command too.
//
// Nothing in a signal says so. So an idle shell waits in the group, and tells of those that it
// gets. It isn't a copy of this program, which `pkill` or `pidof` would find by the same name.
import exec
import net
import streams
import tasks
import unix { SignalKind }

// A conversation with the shell, which lasts as long as the Child from `start` is kept.
pub type Witness {
  input: net.ConnId,
  output: net.ConnId,
  lines: streams.LineReader,
  questions: Int = 0,
}

// The shell prints each signal's number, and repeats each line that it reads. A signal interrupts
// `read`, which mustn't be taken for the end of its input.
fn script(signals: [SignalKind]) -> Text {
  traps = signals.map(kind => "trap 'echo {kind.number}; woken=1' {kind.number}; ")
  "{traps.join("")}while woken=; do read -r line && echo \"$line\" || [ \"$woken\" ] || exit; done"
}

// Returns once it's listening. It can't hear a signal that this program was started ignoring.
pub fn start(signals: [SignalKind]) -> exec.Child? {
  options = exec.Start { input: :pipe, output: :pipe, group: :inherit, settings: [exec.unset("*")] }
  :started(shell) =
    exec.start(exec.any_program("/bin/sh", ["-c", script(signals)]), options) else return none

  var first = Witness.of(shell)
  _ = try first.heard()
  shell
}

pub fn Witness.of(shell: exec.Child) -> Witness {
  Witness {
    input: Exec.stream(shell, :input) else panic("its input is a pipe"),
    output: Exec.stream(shell, :output) else panic("its output is a pipe"),
    lines: streams.LineReader.new(100),
  }
}

// It only takes this long if it has been stopped.
const patience = 2s

// Returns the signals that it has had since it was last asked, or none if it doesn't answer. It
// tells of a signal before it repeats a later question, so a busy machine can't make it leave one
// out.
pub fn Witness.heard(edit self) -> List<SignalKind>? {
  @questions += 1
  question = "?{@questions}"
  tasks.limit_waits(patience, () => {
    var signals = List<SignalKind>()
    @input.add("{question}\n")
    while @output.next_line(edit @lines) {
      if @lines.line() == question { return some(signals) }
      if @lines.line().to_int() is some(number) and SignalKind.of_number(number) is some(kind) {
        signals.push(kind)
      }
    }

    none
  }) catch _ {
    none
  }
}
