import ./ledger { Ledger, Sample, Sighting }
import ./rollup { Ticks, Times }

// Each process is its program, its parent's number and its time. They're numbered from 10.
fn entries_of(processes: [(Text, Int, Ticks)]) -> List<Entry> {
  var books = Ledger.new(), newcomers = List<Sighting>()
  for at, (program, parent_pid, own) in processes {
    newcomers.push(Sighting { pid: 10 + at, parent_pid, program, times: Times { own } })
  }

  books.record(Sample { at: 1s, newcomers })
  roster.of(books.accounts())
}

fn build() -> List<Entry> {
  entries_of([
    ("make", 1, 0),
    ("gcc", 10, 0),
    ("sh -c", 10, 1),
    ("make", 12, 0),
    ("gcc", 13, 0),
    ("cc1", 11, 50),
    ("cc1", 14, 70),
    ("make", 1, 2),
  ])
}

fn labels(tracks: [Track]) -> List<Text> { tracks.map(track => track.label) }

expect labels(by_program(build(), 9))
  == ["make ×2", "  gcc ×2", "    cc1 ×2", "  sh -c", "make (orphan)"]

expect labels(by_program(build(), 3)) == ["make ×2", "  gcc ×2", "    cc1 ×2", "(2 others)"]

expect labels(by_process(build(), 3)) == ["15 cc1", "16 cc1", "17 make", "(5 others)"]

test "every process is on exactly one track" (processes: List<(u8, u8, u8)>, rows: u8) {
  entries = entries_of(
    processes.map(((name, parent, own)) => ("{name % 4}", 9 + Int(parent % 8), Ticks(own)))
  )
  for tracks in [by_program(entries, rows % 8), by_process(entries, rows % 8)] {
    expect tracks.flat_map(track => copy track.members).sorted() == entries.map(entry => entry.id)
  }
}
