import ./ledger { Ledger, Sample, Sighting }
import ./rollup { Ticks, Times }

fn sighting(pid: Int, parent_pid: Int, own: Ticks, children: Ticks = 0) -> Sighting {
  Sighting { pid, parent_pid, times: Times { own, children } }
}

test "the sum shows each part, and what's left over" {
  var books = Ledger.new()
  books.record(Sample {
    at: 1s,
    newcomers: [sighting(5, 1, 100), sighting(6, 5, 70), sighting(7, 1, 30), sighting(8, 1, 100)],
  })

  books.record(Sample { at: 2s, known: [sighting(5, 1, 100), none, sighting(7, 1, 30), none] })
  books.record(Sample { at: 3s, known: [sighting(5, 1, 100, 200), sighting(7, 1, 30)] })
  books.record(Sample { at: 4s, known: [none, sighting(7, 1, 30)] })

  run = Run {
    ending: :killed(9),
    books,
    command_usage: 3020ms,
    orphan_usage: 1010ms,
    trouble: "oh",
  }

  expect heading(run) == """
    The command was killed by signal 9. In 4.00s, 4 samples saw 4 processes, at a cost of 0.00s.
    Some readings were missed: oh

    """
  expect sum(run) == """
    THE SUM
    Seen in samples               3.00s  60%
    Estimated                    ~2.00s  40%
    Less 1 process left running  -0.30s
    Less never waited for        -0.70s
    Unexplained                   0.03s
    Reported at exit              4.03s
      by the command              3.02s
      by its orphans              1.01s

    """

  // Counting too much wouldn't be hidden either.
  expect sum(Run { ..run, command_usage: 2s }).contains("Unexplained                  -0.99s")
}

fn named(program: Str, process: Sighting) -> Sighting { Sighting { ..process, program } }

test "a script's runs are added up, and its glimpsed helpers are named" {
  var books = Ledger.new()
  books.record(Sample {
    at: 1s,
    newcomers: [
      named("make", sighting(5, 1, 100, 9)),
      named("gen\u{1b}.sh", sighting(6, 5, 10, 300)),
      named("gen\u{1b}.sh", sighting(7, 5, 20, 500)),
      named("cut", sighting(8, 6, 0)),
      named("sed", sighting(9, 6, 1)),
      named("sed", sighting(10, 7, 0)),
    ],
  })

  busiest = programs.of(books.accounts())
  expect by_program(busiest, 2) == """
    BY PROGRAM  Processes   Seen  Brief children  Children's last moments  Share
    gen\u{fffd}.sh             2  0.30s          ~8.00s                   ~0.00s    88%
    make                1  1.00s          ~0.09s                   ~0.00s    12%
    (2 others)          3  0.01s          ~0.00s                   ~0.00s     0%

    """
  expect findings(busiest) == """
    gen\u{fffd}.sh spent an estimated ~8.00s, 85% of all the work, on children too brief to measure.
      Samples glimpsed sed ×2, cut ×1.

    """
}
