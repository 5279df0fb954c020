// Whole reports that are narrowed to a stretch, to a family or to both.
import ./builds { Build, Growth, Name, Narrow, Rows, estimated_in, run_of, seen_in }
import ./ledger { Account, Sample, Sighting }
import ./reading {
  checked_sum, figure, marked_program_totals, marked_timeline_totals, rows_of, section,
}
import ./report { Look }
import ./rollup { Times }
import ./run { Run }
import ./samples { books_after, ignoring, named, run_with, sighting }
import ./tracks

test "a stretch has its own work and processes, below the whole run's first lines" {
  make = named("make", sighting(5, 1, 0))
  pool = ignoring(named("pool", sighting(6, 5, 900)))
  (helper, script) = (named("sed", sighting(7, 6, 0)), named("gen.sh", sighting(8, 5, 1, 5)))
  waited = Sighting { ..make, times: Times { children: 900 } }
  books = books_after([
    Sample { at: 1s, newcomers: [make, pool, helper, script, named("cut", sighting(9, 8, 0))] },
    Sample {
      at: 2s,
      known: [
        waited,
        none,
        none,
        Sighting { ..script, times: Times { own: 11, children: 35 } },
        none,
      ],
      newcomers: [Sighting { ..named("expr", sighting(10, 8, 0)), started: 1990ms }],
    },
    Sample { at: 3s, known: [none, none, none] },
  ])
  run = Run { ..run_with(books, 9470ms), trouble: "oh" }
  look = Look { grouping: :programs, rows: 9, width: 57 }
  expect report.text(run, look, Scope { stretch: Stretch.between(1500ms, 1h, end: 3s) }) == """
    The command exited with 0. In 3.00s, 3 samples saw 6 processes, at a cost of 0.00s.
    Some readings were missed: oh
    pool ignores SIGCHLD, so the work of its brief children is in no figure.
    Showing 1.50s to 3.00s.

    TIMELINE                   |2s
    make              ··········                        0.00s
      gen.sh          ▁▁▁▁▁▁▁▁▁▁                        0.10s
        (estimated)   ░░░░░░░░░░                       ~0.30s
        expr                   ·                        0.00s
    · alive   ▁▄█ seen working   ░▒▓ estimated work below it   █ is 1 processor, ▓ may be more

    BY PROGRAM  Processes   Seen  Brief children  Children's last moments  Share
    gen.sh              1  0.10s          ~0.30s                   ~0.00s  ~100%
    (2 others)          2  0.00s          ~0.00s                   ~0.00s     0%

    gen.sh spent an estimated ~0.30s, ~75% of all the work, on children too brief to measure.
      Samples glimpsed expr ×1.

    THE SUM
    Seen in samples            0.10s   25%
    Estimated                 ~0.30s  ~75%
    Seen at other times        9.01s
    Estimated at other times  ~0.05s
    Unexplained                0.01s
    Reported at exit           9.47s

    """
}

// A generated build has a sample each second, so these fall both on samples and between them.
type HalfSeconds = Int where 0 <= it <= 13

// Adds each program's seen work and its two estimates, by its name and their column.
fn add_figures(edit totals: Map<(Text, Int), Int>, printed: Str) {
  for row in rows_of(printed, "BY PROGRAM") {
    for column in 2..=4 {
      amount = figure(row[column]).hundredths
      if amount != 0 { totals.get_or_insert((row[0], column), 0) += amount }
    }
  }
}

test "however a run is cut, each program's three figures add up to the whole run's" (
  build: Build,
  cuts: Set<HalfSeconds>,
) {
  run = run_of(build).0
  look = Look { grouping: :programs, rows: Name.all.size, width: 100 }
  var whole = Map<(Text, Int), Int>(), parts = Map<(Text, Int), Int>(), from = 0s
  add_figures(edit whole, report.text(run, look))
  for to in cuts.keys().sorted().map(cut => 500ms * cut) + [1h] {
    if Stretch.between(from, to, run.books.sampled_at) is some(stretch) {
      add_figures(edit parts, report.text(run, look, Scope { stretch }))
    }

    from = to
  }

  expect parts == whole
}

// The same build, stopped before the first sample that's taken at or after a moment.
fn stopped_before(moment: HalfSeconds, build: Build) -> (Run, Map<Text, Growth>) {
  run_of(Build { ..build, rounds: build.rounds.first_items(max(moment - 1, 0) / 2) })
}

test "a stretch has what its samples added to each program" (
  build: Build,
  a: HalfSeconds,
  b: HalfSeconds,
) {
  (run, from, to) = (run_of(build).0, min(a, b), max(a, b))
  stretch = Stretch.between(500ms * from, 500ms * to, run.books.sampled_at) else return
  look = Look { grouping: :programs, rows: Name.all.size, width: 100 }
  var added = Map<(Text, Int), Int>(), expected = Map<(Text, Int), Int>()
  add_figures(edit added, report.text(stopped_before(from, build).0, look))
  add_figures(edit added, report.text(run, look, Scope { stretch }))
  later = if to >= 2 * build.rounds.size { run } else { stopped_before(to, build).0 }
  add_figures(edit expected, report.text(later, look))
  expect added == expected
}

test "a stretch's report marks every estimate, and adds up to the usage at exit" (
  build: Build,
  a: HalfSeconds,
  b: HalfSeconds,
  grouping: tracks.Grouping,
  rows: Rows,
  width: Narrow,
) {
  (run, shown) = run_of(build)
  stretch = Stretch.between(500ms * min(a, b), 500ms * max(a, b), run.books.sampled_at) else return
  look = Look { grouping, rows, width }
  (printed, whole) = (report.text(run, look, Scope { stretch }), report.text(run, look))
  expect printed.starts_with("{whole.cut_text("\n\n").0}\nShowing ")

  sums = checked_sum(printed)
  amounts = sums.map(row => row.hundredths())
  expect (amounts[0] + amounts[2], amounts[1] + amounts[3]) == (seen_in(shown), estimated_in(run))
  expect sums[..4].map(row => figure(row.amount).is_marked) == [false, true, false, true]
  expect sums[4..] == checked_sum(whole)[2..]

  expect marked_timeline_totals(printed) == (amounts[0], amounts[1])
  expect marked_program_totals(printed) == (amounts[0], amounts[1])
}

// A make runs one for a library, beside a busy pool and a script with brief children of its own.
fn run_with_library() -> Run {
  make = named("make", sighting(5, 1, 0, 20))
  pool = ignoring(named("pool", sighting(6, 5, 900)))
  library = named("make", sighting(7175, 5, 10))
  books = books_after([
    Sample {
      at: 1s,
      newcomers: [
        make,
        pool,
        named("cut", sighting(7, 6, 0)),
        named("gen.sh", sighting(8, 5, 0, 500)),
      ],
    },
    Sample {
      at: 2s,
      known: [Sighting { ..make, times: Times { children: 1420 } }, none, none, none],
      newcomers: [
        Sighting { ..library, started: 1s },
        Sighting { ..named("gen.sh", sighting(7176, 7175, 10, 30)), started: 1500ms },
        Sighting { ..named("sed", sighting(7177, 7176, 0)), started: 1990ms },
      ],
    },
    Sample {
      at: 3s,
      known: [Sighting { ..make, times: Times { children: 1475 } }, none, none, none],
    },
    Sample { at: 4s, known: [none] },
  ])
  Run { ..run_with(books, 14760ms), trouble: "oh" }
}

fn text_under(pid: Int, run: Run, look: Look, stretch: Stretch? = none) -> Text {
  report.text(run, look, Scope { stretch, family: family.of(run.books.accounts(), pid) })
}

test "a family has its own rows, shares and findings, below the whole run's first lines" {
  expect text_under(7175, run_with_library(), Look { grouping: :programs, rows: 9, width: 57 })
    == """
      The command exited with 0. In 4.00s, 4 samples saw 7 processes, at a cost of 0.00s.
      Some readings were missed: oh
      pool ignores SIGCHLD, so the work of its brief children is in no figure.
      Showing 7175 make and all below it.

      TIMELINE          |0s           |2s
      make                     ▁▁▁▁▁▁▁                    0.10s
        gen.sh                    ▁▂▂▂                    0.10s
          (estimated)             ░▒▒▒                   ~0.30s
          sed                        ·                    0.00s
      · alive   ▁▄█ seen working   ░▒▓ estimated work below it   █ is 1 processor, ▓ may be more

      BY PROGRAM  Processes   Seen  Brief children  Children's last moments  Share
      gen.sh              1  0.10s          ~0.30s                   ~0.00s   ~80%
      make                1  0.10s          ~0.00s                   ~0.00s    20%
      (1 other)           1  0.00s          ~0.00s                   ~0.00s     0%

      gen.sh spent an estimated ~0.30s, ~60% of all the work, on children too brief to measure.
        Samples glimpsed sed ×1.

      THE SUM
      Seen in samples                0.20s   40%
      Estimated                     ~0.30s  ~60%
      Seen in other processes        9.00s
      Estimated in other processes  ~5.25s
      Unexplained                    0.01s
      Reported at exit              14.76s

      """
}

test "a family that didn't run in the stretch only has the first lines and the sum" {
  look = Look { grouping: each(:programs, :processes), rows: 9, width: 57 }
  expect text_under(7176, run_with_library(), look, Stretch.between(0s, 1200ms, end: 4s)) == """
    The command exited with 0. In 4.00s, 4 samples saw 7 processes, at a cost of 0.00s.
    Some readings were missed: oh
    pool ignores SIGCHLD, so the work of its brief children is in no figure.
    Showing 0.00s to 1.20s.
    Showing 7176 gen.sh and all below it.

    THE SUM
    Seen in samples                0.00s
    Estimated                     ~0.00s
    Seen in other processes        9.00s
    Estimated in other processes  ~5.20s
    Seen at other times            0.20s
    Estimated at other times      ~0.35s
    Unexplained                    0.01s
    Reported at exit              14.76s

    """
}

test "a chosen process isn't its own glimpsed child, and its name is safe to print" {
  books = books_after([
    Sample {
      at: 1s,
      newcomers: [named("a\n", sighting(5, 1, 0)), named("a\n", sighting(6, 5, 0, 50))],
    },
  ])

  run = run_with(books)
  printed = text_under(6, run, Look { grouping: :programs, rows: 9, width: 57 })
  expect printed.lines()[1] == "Showing 6 a\u{fffd} and all below it."
  expect printed.contains(" spent ") and not printed.contains("glimpsed")
}

// The slow way to find a family, which goes up from each process.
fn is_under(pid: Int, account: Account, accounts: [Account]) -> Bool {
  account.latest.pid == pid
    or (account.parent is some(id) and is_under(pid, accounts[id], accounts))
}

fn family_work(pid: Int, run: Run) -> (Int, Int) {
  accounts = run.books.accounts()
  members = accounts.filter(account => is_under(pid, account, accounts))
  (members.sum(account => account.seen()), members.sum(account => account.estimated))
}

test "a narrowed report has its family's work, marks every estimate, and adds up" (
  build: Build,
  choice: u8,
  ends: (HalfSeconds, HalfSeconds)?,
  grouping: tracks.Grouping,
  rows: Rows,
  width: Narrow,
) {
  run = run_of(build).0
  accounts = run.books.accounts()
  if accounts.is_empty() { return }
  chosen = accounts[choice % accounts.size].latest
  var stretch: Stretch? = none, work = family_work(chosen.pid, run)
  if ends is some((a, b)) {
    (from, to) = (min(a, b), max(a, b))
    stretch = some(Stretch.between(500ms * from, 500ms * to, run.books.sampled_at) else return)
    if to < 2 * build.rounds.size { work = family_work(chosen.pid, stopped_before(to, build).0) }
    earlier = family_work(chosen.pid, stopped_before(from, build).0)
    work = (work.0 - earlier.0, work.1 - earlier.1)
  }

  look = Look { grouping, rows, width }
  (printed, wider) =
    (text_under(chosen.pid, run, look, stretch), report.text(run, look, Scope { stretch }))
  expect printed.starts_with(
    "{wider.cut_text("\n\n").0}\nShowing {chosen.pid} {chosen.program} and all below it.\n\n"
  )

  expect marked_timeline_totals(printed) == work
  expect marked_program_totals(printed) == work

  (sums, wider_sums) = (checked_sum(printed), checked_sum(wider))
  expect (sums[0].hundredths(), sums[1].hundredths()) == work
  expect sums[0].hundredths() + sums[2].hundredths() == wider_sums[0].hundredths()
  expect sums[..4].map(row => figure(row.amount).is_marked) == [false, true, false, true]
  expect sums[2].share is none and sums[3].share is none
  expect sums[4..] == wider_sums[2..]
}

test "a narrowed report lists just its family's processes, and makes no orphans" (
  build: Build,
  choice: u8,
) {
  run = run_of(build).0
  accounts = run.books.accounts()
  if accounts.is_empty() { return }
  chosen = accounts[choice % accounts.size]
  pid = chosen.latest.pid
  look = Look { grouping: :processes, rows: 999, width: 120 }
  pids = accounts.filter(account => is_under(pid, account, accounts)).map(it => "{it.latest.pid}")
  everyone = rows_of(report.text(run, look), "COMMAND LINES")
  expect rows_of(text_under(pid, run, look), "COMMAND LINES")
    == everyone.filter(row => pids.has(row[0].cut(' ').0))

  lines = section(text_under(pid, run, Look { ..look, grouping: :programs }), "TIMELINE")
  expect not lines[0].starts_with(" ")
  expect lines[0].contains("(orphan)") == (chosen.parent is none and chosen.id > 0)
  expect lines[1..lines.size - 1].all(line => line.starts_with(" ") and not line.contains("orphan"))
}
