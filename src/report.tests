import ./ledger { Ledger, Sample, Sighting }
import ./rollup { Ticks, Times }

fn sighting(pid: Int, parent_pid: Int, own: Ticks, children: Ticks = 0) -> Sighting {
  Sighting { pid, parent_pid, times: Times { own, children } }
}

test "the sum shows each part, and what's left over" {
  var books = Ledger.new()
  books.record(Sample {
    at: 1s,
    newcomers: [sighting(5, 1, 100), sighting(6, 5, 70), sighting(7, 1, 30), sighting(8, 1, 100)],
  })

  books.record(Sample { at: 2s, known: [sighting(5, 1, 100), none, sighting(7, 1, 30), none] })
  books.record(Sample { at: 3s, known: [sighting(5, 1, 100, 200), sighting(7, 1, 30)] })
  books.record(Sample { at: 4s, known: [none, sighting(7, 1, 30)] })

  run = Run {
    ending: :killed(9),
    books,
    command_usage: 3020ms,
    orphan_usage: 1010ms,
    trouble: "oh",
  }

  expect heading(run) == """
    The command was killed by signal 9. In 4.00s, 4 samples saw 4 processes, at a cost of 0.00s.
    Some readings were missed: oh

    """
  expect sum(run) == """
    THE SUM
    Seen in samples               3.00s  60%
    Estimated                    ~2.00s  40%
    Less 1 process left running  -0.30s
    Less never waited for        -0.70s
    Unexplained                   0.03s
    Reported at exit              4.03s
      by the command              3.02s
      by its orphans              1.01s

    """

  // Counting too much wouldn't be hidden either.
  expect sum(Run { ..run, command_usage: 2s }).contains("Unexplained                  -0.99s")
}
