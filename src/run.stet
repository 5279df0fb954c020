// All that's known about a run once it has ended. It's what a report describes, and what --save
// keeps.
import bytes { Bytes }
import ./ledger { Ledger }

pub type Ending = exited(u8) | killed(Int)

pub data Run {
  ending: Ending,
  books: Ledger,
  // The processor time of the command and of all that was waited for below it.
  command_usage: Duration,
  // The same for the orphans that ended during the run, which the command's usage leaves out.
  orphan_usage: Duration = 0s,
  own_usage: Duration = 0s,
  // Why some readings were missed.
  trouble: Text? = none,
}

pub Run is Bytes { is_saved = true }

// The exit code that a shell would give.
pub fn Ending.code(self) -> u8 {
  match self {
    :exited(code) => code
    :killed(signal) => u8(128 + signal)
  }
}
