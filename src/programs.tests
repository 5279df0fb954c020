import ./ledger { Sample, Sighting }
import ./samples { books_after }
import ./stretch { Stretch }

test "programs with the same work stay in the order that they were found, even in a stretch" {
  books = books_after([
    Sample {
      at: 1s,
      newcomers: [
        Sighting { pid: 5, parent_pid: 1, program: "sed" },
        Sighting { pid: 6, parent_pid: 1, program: "ld" },
      ],
    },
    Sample {
      at: 3s,
      known: [none, none],
      newcomers: [
        Sighting { pid: 7, parent_pid: 1, program: "cc", started: 2s },
        Sighting { pid: 8, parent_pid: 1, program: "sed", started: 2s },
      ],
    },
  ])

  late = roster.of(books.accounts()).within(Stretch { from: 2s, to: 3s, reaches_end: true })
  expect of(late).map(program => (program.name, program.processes)) == [("sed", 1), ("cc", 1)]
}
