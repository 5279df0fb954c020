// Builds samples, books and runs by hand, for the other tests.
import ./ledger { Ledger, Sample, Sighting }
import ./rollup { Ticks, Times }
import ./run { Run }

pub fn sighting(pid: Int, parent_pid: Int, own: Ticks = 0, children: Ticks = 0) -> Sighting {
  Sighting { pid, parent_pid, times: Times { own, children } }
}

pub fn named(program: Str, process: Sighting) -> Sighting { Sighting { ..process, program } }

pub fn ignoring(process: Sighting) -> Sighting { Sighting { ..process, ignores_sigchld: true } }

pub fn books_after(samples: [Sample]) -> Ledger {
  var books = Ledger.new()
  for sample in samples { books.record(sample) }
  books
}

// Each process is its program, its parent's number and its times. They're numbered from 10, and
// found by one sample.
pub fn books_with(processes: [(Text, Int, Times)]) -> Ledger {
  var newcomers = List<Sighting>()
  for at, (program, parent_pid, times) in processes {
    newcomers.push(Sighting { pid: 10 + at, parent_pid, program, times })
  }

  books_after([Sample { at: 1s, newcomers }])
}

// A run that succeeded.
pub fn run_with(books: Ledger, command_usage: Duration = 0s) -> Run {
  Run { ending: :exited(0), books, command_usage }
}
