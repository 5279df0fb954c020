import ./builds { Build, estimated_in, run_of, seen_in }
import ./ledger { Sample }
import ./reading { checked_sum, figure }
import ./report { Look }
import ./samples { books_after, sighting }

test "the sum shows each part, and what's left over" {
  books = books_after([
    Sample {
      at: 1s,
      newcomers: [sighting(5, 1, 100), sighting(6, 5, 70), sighting(7, 1, 30), sighting(8, 1, 100)],
    },
    Sample { at: 2s, known: [sighting(5, 1, 100), none, sighting(7, 1, 30), none] },
    Sample { at: 3s, known: [sighting(5, 1, 100, 200), sighting(7, 1, 30)] },
    Sample { at: 4s, known: [none, sighting(7, 1, 30)] },
  ])

  run = Run {
    ending: :killed(9),
    books,
    command_usage: 3020ms,
    orphan_usage: 1010ms,
    trouble: "oh",
  }

  whole = report.text(run, Look { grouping: :programs, rows: 9, width: 100 })
  expect whole.cut_text("\n\n").0 == """
    The command was killed by signal 9. In 4.00s, 4 samples saw 4 processes, at a cost of 0.00s.
    Some readings were missed: oh
    """
  expect text(run, []) == """
    THE SUM
    Seen in samples               3.00s   60%
    Estimated                    ~2.00s  ~40%
    Less 1 process left running  -0.30s
    Less never waited for        -0.70s
    Unexplained                   0.03s
    Reported at exit              4.03s
      by the command              3.02s
      by its orphans              1.01s

    """

  // Counting too much wouldn't be hidden either.
  expect text(Run { ..run, command_usage: 2s }, []).contains("Unexplained                  -0.99s")
}

test "the rows add up when the usage isn't in whole hundredths" {
  books = books_after([
    Sample { at: 1s, newcomers: [sighting(5, 1, 5)] },
    Sample { at: 2s, known: [none] },
  ])

  expect text(Run { ending: :exited(0), books, command_usage: 17ms, orphan_usage: 18ms }, []) == """
    THE SUM
    Seen in samples    0.05s  100%
    Estimated         ~0.00s    0%
    Unexplained       -0.02s
    Reported at exit   0.03s
      by the command   0.01s
      by its orphans   0.02s

    """
}

test "the sum adds up as it's printed, to the usage at exit" (build: Build) {
  (run, shown) = run_of(build)
  rows = checked_sum(report.text(run, Look { grouping: :programs, rows: 9, width: 100 }))
  expect (rows[0].label, rows[0].hundredths()) == ("Seen in samples", seen_in(shown))
  expect (rows[1].label, rows[1].hundredths()) == ("Estimated", estimated_in(run))
  expect not rows[2..].any(row => figure(row.amount).is_marked)

  // The total comes last, but for its two parts.
  usage = rows.last_items(if build.orphan_micros > 0 { 3 } else { 1 })
  expect usage[0].label == "Reported at exit"
  expect usage[0].hundredths() == (Int(build.command_micros) + build.orphan_micros) / 10_000
  if build.orphan_micros > 0 {
    expect usage[1].hundredths() == build.command_micros / 10_000
    expect usage[1].hundredths() + usage[2].hundredths() == usage[0].hundredths()
  }
}
