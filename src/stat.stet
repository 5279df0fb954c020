// Reads the line in /proc/PID/stat, which proc_pid_stat(5) describes.
import unix { SignalKind }
import ./rollup { Ticks, Times }

pub type State =
  | running    // This includes sleeping and stopped.
  | exited     // It's a zombie, whose times are final.
  | vanishing  // Its parent is waiting for it right now, and may or may not have its time yet.

pub data Stat {
  name: Text,
  state: State = :running,
  parent_pid: Int,
  group: Int = 0,
  times: Times = Times {},
  threads: Int = 1,
  ignores_sigchld: Bool = false,
  // When it started, counted from the machine's boot.
  started: Ticks = 0,
  // Where its arguments are in its memory, which changes when it runs another program.
  arguments_at: (u64, u64) = (0, 0),
}

// The manual numbers the fields from 1, and the state is the third.
const state_field = 3

pub fn parse(line: [u8]) -> Stat? {
  // A process can put anything in its name, so only the last parenthesis can be trusted.
  (head, tail) = line.cut_last(')')
  name = try head.cut('(').1
  fields = (try tail).words().list()

  letter = try fields.first()
  threads = try count(fields, 20)
  Stat {
    name: name.utf8_lossy(),
    state: state_of(letter, threads),
    parent_pid: try id(fields, 4),
    group: try id(fields, 5),
    times: Times { own: try pair_total(fields, 14), children: try pair_total(fields, 16) },
    threads,
    ignores_sigchld: has_signal(try number(fields, 33), :chld),
    started: try count(fields, 22),
    arguments_at: (try number(fields, 48), try number(fields, 49)),
  }
}

fn state_of(letter: [u8], threads: Int) -> State {
  // The kernel shows no threads, and zeros for the times, if the process goes while it's being
  // read.
  if letter == "X" or threads == 0 { return :vanishing }

  // A process also shows as a zombie when only its first thread has ended.
  if letter == "Z" and threads == 1 { :exited } else { :running }
}

fn has_signal(mask: u64, kind: SignalKind) -> Bool { (mask >> (kind.number - 1)) & 1 == 1 }

fn number(fields: [[u8]], field: Int) -> u64? { (try fields.get(field - state_field)).to_u64() }

// The kernel shows -1 for the group of a process that goes while it's being read.
fn id(fields: [[u8]], field: Int) -> Int? { (try fields.get(field - state_field)).to_int() }

fn count(fields: [[u8]], field: Int) -> Size? { Size.of(try number(fields, field)) }

// Adds a time in user mode to the time in the kernel that follows it.
fn pair_total(fields: [[u8]], field: Int) -> Ticks? {
  Ticks.of((try count(fields, field)) + (try count(fields, field + 1)))
}
