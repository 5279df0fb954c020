import ./builds {
  Birth, Build, Change, Growth, Name, Narrow, Round, Rows, estimated_in, run_of, seen_in,
}
import ./family
import ./ledger { Account, Sample, Sighting }
import ./reading {
  checked_sum, figure, marked_program_totals, marked_timeline_totals, rows_of, section,
}
import ./rollup { Ticks, Times }
import ./samples { books_after, books_with, ignoring, named, run_with, sighting }

test "the sum shows each part, and what's left over" {
  books = books_after([
    Sample {
      at: 1s,
      newcomers: [sighting(5, 1, 100), sighting(6, 5, 70), sighting(7, 1, 30), sighting(8, 1, 100)],
    },
    Sample { at: 2s, known: [sighting(5, 1, 100), none, sighting(7, 1, 30), none] },
    Sample { at: 3s, known: [sighting(5, 1, 100, 200), sighting(7, 1, 30)] },
    Sample { at: 4s, known: [none, sighting(7, 1, 30)] },
  ])

  run = Run {
    ending: :killed(9),
    books,
    command_usage: 3020ms,
    orphan_usage: 1010ms,
    trouble: "oh",
  }

  expect heading(run) == """
    The command was killed by signal 9. In 4.00s, 4 samples saw 4 processes, at a cost of 0.00s.
    Some readings were missed: oh

    """
  expect sum.text(run, []) == """
    THE SUM
    Seen in samples               3.00s   60%
    Estimated                    ~2.00s  ~40%
    Less 1 process left running  -0.30s
    Less never waited for        -0.70s
    Unexplained                   0.03s
    Reported at exit              4.03s
      by the command              3.02s
      by its orphans              1.01s

    """

  // Counting too much wouldn't be hidden either.
  expect sum.text(Run { ..run, command_usage: 2s }, [])
    .contains("Unexplained                  -0.99s")
}

test "the rows add up when the usage isn't in whole hundredths" {
  books = books_after([
    Sample { at: 1s, newcomers: [sighting(5, 1, 5)] },
    Sample { at: 2s, known: [none] },
  ])

  expect sum.text(Run { ending: :exited(0), books, command_usage: 17ms, orphan_usage: 18ms }, [])
    == """
      THE SUM
      Seen in samples    0.05s  100%
      Estimated         ~0.00s    0%
      Unexplained       -0.02s
      Reported at exit   0.03s
        by the command   0.01s
        by its orphans   0.02s

      """
}

test "a script's runs are added up, and its glimpsed helpers are named" {
  books = books_after([
    Sample {
      at: 1s,
      newcomers: [
        named("make", sighting(5, 1, 100, 9)),
        named("gen\u{1b}.sh", sighting(6, 5, 10, 300)),
        named("gen\u{1b}.sh", sighting(7, 5, 20, 500)),
        named("cut", sighting(8, 6, 0)),
        named("sed", sighting(9, 6, 1)),
        named("sed", sighting(10, 7, 0)),
      ],
    },
  ])

  listed = roster.of(books.accounts())
  busiest = programs.of(listed)
  expect by_program(busiest, 2) == """
    BY PROGRAM  Processes   Seen  Brief children  Children's last moments  Share
    gen\u{fffd}.sh             2  0.30s          ~8.00s                   ~0.00s   ~88%
    make                1  1.00s          ~0.09s                   ~0.00s   ~12%
    (2 others)          3  0.01s          ~0.00s                   ~0.00s     0%

    """
  expect findings(listed, busiest) == """
    gen\u{fffd}.sh spent an estimated ~8.00s, ~85% of all the work, on children too brief to measure.
      Samples glimpsed sed ×2, cut ×1.

    """
}

// Each is a program, its own time and its brief children's.
fn called_out(processes: [(Text, Ticks, Ticks)]) -> List<Text> {
  books = books_with(processes.map(((name, own, children)) => (name, 1, Times { own, children })))
  findings_in(run_with(books), rows: 1)
}

// The programs that are said to have spent time on brief children.
fn findings_in(run: Run, rows: Int) -> List<Text> {
  lines = text(run, Look { grouping: :programs, rows, width: 100 }).lines()
  lines.filter(line => line.contains(" spent ")).map(line => "{line.cut(' ').0}")
}

test "a script is called out beside a busier compiler, from 5% of the work and from 0.1s" {
  expect called_out([("cc", 200, 0), ("gen", 0, 30)]) == ["gen"]
  expect called_out([("cc", 950, 0), ("gen", 0, 50)]) == ["gen"]
  expect called_out([("cc", 951, 0), ("gen", 0, 50)]) == []
  expect called_out([("cc", 20, 0), ("gen", 0, 10)]) == ["gen"]
  expect called_out([("cc", 20, 0), ("gen", 0, 9)]) == []
  expect called_out([("cc", 500, 40), ("gen", 0, 30), ("gen", 0, 30)]) == ["gen", "cc"]
}

fn warning(name: Str) -> Text {
  "{name} ignores SIGCHLD, so the work of its brief children is in no figure."
}

// The lines between the first and the first blank one.
fn below_first_line(run: Run, rows: Int = 1) -> List<Text> {
  section(text(run, Look { grouping: :programs, rows, width: 100 }), "The command")
}

fn warnings_for(samples: [Sample]) -> List<Text> {
  below_first_line(run_with(books_after(samples)))
}

test "warnings follow the missed readings, once for each program and in byte order" {
  var newcomers = List<Sighting>()
  for at, name in ["é", "b", "a!", "b", "a\n", "Z"] {
    newcomers.push(ignoring(named(name, sighting(10 + at, 1, at))))
    newcomers.push(ignoring(named("helper", sighting(20 + at, 10 + at, 0))))
  }

  books = books_after([Sample { at: 1s, newcomers }])
  lines = below_first_line(Run { ..run_with(books), trouble: "oh" })
  expect lines[0] == "Some readings were missed: oh"
  expect lines[1..] == ["Z", "a\u{fffd}", "a!", "b", "é"].map(name => warning(name))
}

test "a warning needs the ignoring and the child in the same sample" {
  (pool, child) = (named("pool", sighting(5, 1, 1)), sighting(6, 5, 0))
  expect warnings_for([
    Sample { at: 1s, newcomers: [ignoring(pool)] },
    Sample { at: 2s, known: [pool], newcomers: [child] },
    Sample { at: 3s, known: [ignoring(pool), none] },
  ]) == []

  expect warnings_for([
    Sample { at: 1s, newcomers: [pool, child] },
    Sample { at: 2s, known: [ignoring(pool), child] },
    Sample { at: 3s, known: [pool, none] },
  ]) == [warning("pool")]
}

test "a warning has the name that the work is listed under, after an exec or a new name" {
  (pool, child) = (ignoring(named("pool", sighting(5, 1, 1))), sighting(6, 5, 0))
  first = Sample { at: 1s, newcomers: [pool, child] }
  renamed = named("next", pool)
  replaced = Sighting { ..renamed, arguments_at: (7, 0) }

  expect warnings_for([first, Sample { at: 2s, known: [renamed, none] }]) == [warning("next")]
  expect warnings_for([first, Sample { at: 2s, known: [replaced, none] }]) == [warning("pool")]
  expect warnings_for([first, Sample { at: 2s, known: [replaced, child] }])
    == [warning("next"), warning("pool")]
}

test "the child of a process that reuses a number isn't taken for the last holder's" {
  expect warnings_for([
    Sample { at: 1s, newcomers: [ignoring(named("idle", sighting(5, 1, 0)))] },
    Sample { at: 2s, known: [none], newcomers: [sighting(5, 1, 0), sighting(6, 5, 0)] },
  ]) == []
}

// From here on, whole reports are read back as a person would read them, for generated builds.

test "the timeline has all the work, with estimates marked and on rows of their own" (
  build: Build,
  grouping: tracks.Grouping,
  rows: Rows,
  width: Narrow,
) {
  (run, shown) = run_of(build)
  expect marked_timeline_totals(text(run, Look { grouping, rows, width }))
    == (seen_in(shown), estimated_in(run))
}

test "each process is listed with the command line of the program that its row names" (
  build: Build,
  rows: Rows,
) {
  run = run_of(build).0
  lines = section(text(run, Look { grouping: :processes, rows, width: 100 }), "COMMAND LINES")
  expect lines.size == min(rows, roster.of(run.books.accounts()).entries.size)
  for line in lines {
    [pid, name, command, operand] = line.words().list() else panic("a line has four words")
    expect command == name and operand == "{pid}.c"
  }
}

test "each program's seen work is its own, and whatever has an estimate in it is marked" (
  build: Build,
  rows: Rows,
) {
  (run, shown) = run_of(build)
  report = text(run, Look { grouping: :programs, rows, width: 100 })
  expect marked_program_totals(report) == (seen_in(shown), estimated_in(run))

  // A program is only charged for what happened while a process was running it.
  for row in rows_of(report, "BY PROGRAM") {
    if shown.get(row[0]) is some(growth) {
      expect figure(row[2]).hundredths == growth.own
      expect figure(row[3]).hundredths + figure(row[4]).hundredths <= growth.children
    }
  }
}

test "just the programs whose brief children did 5% of the work and 0.1s are called out" (
  build: Build,
  rows: Rows,
) {
  (run, shown) = run_of(build)
  work = seen_in(shown) + estimated_in(run)
  full_report = text(run, Look { grouping: :programs, rows: Name.all.size, width: 100 })
  owed = rows_of(full_report, "BY PROGRAM").filter(row => {
    brief = figure(row[3]).hundredths
    brief * 100 >= work * 5 and brief >= 10
  })

  expect findings_in(run, rows).sorted() == owed.map(row => row[0]).sorted()
}

test "the sum adds up as it's printed, to the usage at exit" (build: Build) {
  (run, shown) = run_of(build)
  rows = checked_sum(text(run, Look { grouping: :programs, rows: 9, width: 100 }))
  expect (rows[0].label, rows[0].hundredths()) == ("Seen in samples", seen_in(shown))
  expect (rows[1].label, rows[1].hundredths()) == ("Estimated", estimated_in(run))
  expect not rows[2..].any(row => figure(row.amount).is_marked)

  // The total comes last, but for its two parts.
  usage = rows.last_items(if build.orphan_micros > 0 { 3 } else { 1 })
  expect usage[0].label == "Reported at exit"
  expect usage[0].hundredths() == (Int(build.command_micros) + build.orphan_micros) / 10_000
  if build.orphan_micros > 0 {
    expect usage[1].hundredths() == build.command_micros / 10_000
    expect usage[1].hundredths() + usage[2].hundredths() == usage[0].hundredths()
  }
}

test "just the programs that a sample found ignoring SIGCHLD with a child are named" (
  build: Build,
  rows: Rows,
) {
  run = run_of(build).0
  accounts = run.books.accounts()
  var names = Set<Text>()
  for count in 1..=build.rounds.size {
    present = run_of(Build { ..build, rounds: build.rounds[..count] }).0.books.open
    for parent in present.filter(account => account.latest.ignores_sigchld) {
      if present.any(child => child.latest.parent_pid == parent.latest.pid) {
        // That sample's work went to the stint that it had then, which may since have a new name.
        ended = accounts[parent.id]
        names.add((ended.earlier + [ended.current])[parent.earlier.size].program)
      }
    }
  }

  expect below_first_line(run, rows) == names.keys().sorted().map(name => warning(name))
}

test "ignoring SIGCHLD changes nothing in the report but the warnings" (
  build: Build,
  grouping: tracks.Grouping,
  rows: Rows,
) {
  rounds = build.rounds.map(round => Round {
    changes: round.changes.map(change => Change { ..change, ignores_sigchld: false }),
    births: round.births.map(birth => Birth { ..birth, ignores_sigchld: false }),
  })

  look = Look { grouping, rows, width: 100 }
  expect text(run_of(build).0, look).lines().filter(line => not line.contains("SIGCHLD"))
    == text(run_of(Build { ..build, rounds }).0, look).lines()
}

test "a stretch has its own work and processes, below the whole run's first lines" {
  make = named("make", sighting(5, 1, 0))
  pool = ignoring(named("pool", sighting(6, 5, 900)))
  (helper, script) = (named("sed", sighting(7, 6, 0)), named("gen.sh", sighting(8, 5, 1, 5)))
  waited = Sighting { ..make, times: Times { children: 900 } }
  books = books_after([
    Sample { at: 1s, newcomers: [make, pool, helper, script, named("cut", sighting(9, 8, 0))] },
    Sample {
      at: 2s,
      known: [
        waited,
        none,
        none,
        Sighting { ..script, times: Times { own: 11, children: 35 } },
        none,
      ],
      newcomers: [Sighting { ..named("expr", sighting(10, 8, 0)), started: 1990ms }],
    },
    Sample { at: 3s, known: [none, none, none] },
  ])
  run = Run { ..run_with(books, 9470ms), trouble: "oh" }
  look = Look { grouping: :programs, rows: 9, width: 57 }
  expect text(run, look, Scope { stretch: Stretch.between(1500ms, 1h, end: 3s) }) == """
    The command exited with 0. In 3.00s, 3 samples saw 6 processes, at a cost of 0.00s.
    Some readings were missed: oh
    pool ignores SIGCHLD, so the work of its brief children is in no figure.
    Showing 1.50s to 3.00s.

    TIMELINE                   |2s
    make              ··········                        0.00s
      gen.sh          ▁▁▁▁▁▁▁▁▁▁                        0.10s
        (estimated)   ░░░░░░░░░░                       ~0.30s
        expr                   ·                        0.00s
    · alive   ▁▄█ seen working   ░▒▓ estimated work below it   █ is 1 processor, ▓ may be more

    BY PROGRAM  Processes   Seen  Brief children  Children's last moments  Share
    gen.sh              1  0.10s          ~0.30s                   ~0.00s  ~100%
    (2 others)          2  0.00s          ~0.00s                   ~0.00s     0%

    gen.sh spent an estimated ~0.30s, ~75% of all the work, on children too brief to measure.
      Samples glimpsed expr ×1.

    THE SUM
    Seen in samples            0.10s   25%
    Estimated                 ~0.30s  ~75%
    Seen at other times        9.01s
    Estimated at other times  ~0.05s
    Unexplained                0.01s
    Reported at exit           9.47s

    """
}

// A generated build has a sample each second, so these fall both on samples and between them.
type HalfSeconds = Int where 0 <= it <= 13

// Adds each program's seen work and its two estimates, by its name and their column.
fn add_figures(edit totals: Map<(Text, Int), Int>, report: Str) {
  for row in rows_of(report, "BY PROGRAM") {
    for column in 2..=4 {
      amount = figure(row[column]).hundredths
      if amount != 0 { totals.get_or_insert((row[0], column), 0) += amount }
    }
  }
}

test "however a run is cut, each program's three figures add up to the whole run's" (
  build: Build,
  cuts: Set<HalfSeconds>,
) {
  run = run_of(build).0
  look = Look { grouping: :programs, rows: Name.all.size, width: 100 }
  var whole = Map<(Text, Int), Int>(), parts = Map<(Text, Int), Int>(), from = 0s
  add_figures(edit whole, text(run, look))
  for to in cuts.keys().sorted().map(cut => 500ms * cut) + [1h] {
    if Stretch.between(from, to, run.books.sampled_at) is some(stretch) {
      add_figures(edit parts, text(run, look, Scope { stretch }))
    }

    from = to
  }

  expect parts == whole
}

// The same build, stopped before the first sample that's taken at or after a moment.
fn stopped_before(moment: HalfSeconds, build: Build) -> (Run, Map<Text, Growth>) {
  run_of(Build { ..build, rounds: build.rounds.first_items(max(moment - 1, 0) / 2) })
}

test "a stretch has what its samples added to each program" (
  build: Build,
  a: HalfSeconds,
  b: HalfSeconds,
) {
  (run, from, to) = (run_of(build).0, min(a, b), max(a, b))
  stretch = Stretch.between(500ms * from, 500ms * to, run.books.sampled_at) else return
  look = Look { grouping: :programs, rows: Name.all.size, width: 100 }
  var added = Map<(Text, Int), Int>(), expected = Map<(Text, Int), Int>()
  add_figures(edit added, text(stopped_before(from, build).0, look))
  add_figures(edit added, text(run, look, Scope { stretch }))
  later = if to >= 2 * build.rounds.size { run } else { stopped_before(to, build).0 }
  add_figures(edit expected, text(later, look))
  expect added == expected
}

test "a stretch's report marks every estimate, and adds up to the usage at exit" (
  build: Build,
  a: HalfSeconds,
  b: HalfSeconds,
  grouping: tracks.Grouping,
  rows: Rows,
  width: Narrow,
) {
  (run, shown) = run_of(build)
  stretch = Stretch.between(500ms * min(a, b), 500ms * max(a, b), run.books.sampled_at) else return
  look = Look { grouping, rows, width }
  (report, whole) = (text(run, look, Scope { stretch }), text(run, look))
  expect report.starts_with("{whole.cut_text("\n\n").0}\nShowing ")

  sums = checked_sum(report)
  amounts = sums.map(row => row.hundredths())
  expect (amounts[0] + amounts[2], amounts[1] + amounts[3]) == (seen_in(shown), estimated_in(run))
  expect sums[..4].map(row => figure(row.amount).is_marked) == [false, true, false, true]
  expect sums[4..] == checked_sum(whole)[2..]

  expect marked_timeline_totals(report) == (amounts[0], amounts[1])
  expect marked_program_totals(report) == (amounts[0], amounts[1])
}

// A make runs one for a library, beside a busy pool and a script with brief children of its own.
fn run_with_library() -> Run {
  make = named("make", sighting(5, 1, 0, 20))
  pool = ignoring(named("pool", sighting(6, 5, 900)))
  library = named("make", sighting(7175, 5, 10))
  books = books_after([
    Sample {
      at: 1s,
      newcomers: [
        make,
        pool,
        named("cut", sighting(7, 6, 0)),
        named("gen.sh", sighting(8, 5, 0, 500)),
      ],
    },
    Sample {
      at: 2s,
      known: [Sighting { ..make, times: Times { children: 1420 } }, none, none, none],
      newcomers: [
        Sighting { ..library, started: 1s },
        Sighting { ..named("gen.sh", sighting(7176, 7175, 10, 30)), started: 1500ms },
        Sighting { ..named("sed", sighting(7177, 7176, 0)), started: 1990ms },
      ],
    },
    Sample {
      at: 3s,
      known: [Sighting { ..make, times: Times { children: 1475 } }, none, none, none],
    },
    Sample { at: 4s, known: [none] },
  ])
  Run { ..run_with(books, 14760ms), trouble: "oh" }
}

fn text_under(pid: Int, run: Run, look: Look, stretch: Stretch? = none) -> Text {
  text(run, look, Scope { stretch, family: family.of(run.books.accounts(), pid) })
}

test "a family has its own rows, shares and findings, below the whole run's first lines" {
  expect text_under(7175, run_with_library(), Look { grouping: :programs, rows: 9, width: 57 })
    == """
      The command exited with 0. In 4.00s, 4 samples saw 7 processes, at a cost of 0.00s.
      Some readings were missed: oh
      pool ignores SIGCHLD, so the work of its brief children is in no figure.
      Showing 7175 make and all below it.

      TIMELINE          |0s           |2s
      make                     ▁▁▁▁▁▁▁                    0.10s
        gen.sh                    ▁▂▂▂                    0.10s
          (estimated)             ░▒▒▒                   ~0.30s
          sed                        ·                    0.00s
      · alive   ▁▄█ seen working   ░▒▓ estimated work below it   █ is 1 processor, ▓ may be more

      BY PROGRAM  Processes   Seen  Brief children  Children's last moments  Share
      gen.sh              1  0.10s          ~0.30s                   ~0.00s   ~80%
      make                1  0.10s          ~0.00s                   ~0.00s    20%
      (1 other)           1  0.00s          ~0.00s                   ~0.00s     0%

      gen.sh spent an estimated ~0.30s, ~60% of all the work, on children too brief to measure.
        Samples glimpsed sed ×1.

      THE SUM
      Seen in samples                0.20s   40%
      Estimated                     ~0.30s  ~60%
      Seen in other processes        9.00s
      Estimated in other processes  ~5.25s
      Unexplained                    0.01s
      Reported at exit              14.76s

      """
}

test "a family that didn't run in the stretch only has the first lines and the sum" {
  look = Look { grouping: each(:programs, :processes), rows: 9, width: 57 }
  expect text_under(7176, run_with_library(), look, Stretch.between(0s, 1200ms, end: 4s)) == """
    The command exited with 0. In 4.00s, 4 samples saw 7 processes, at a cost of 0.00s.
    Some readings were missed: oh
    pool ignores SIGCHLD, so the work of its brief children is in no figure.
    Showing 0.00s to 1.20s.
    Showing 7176 gen.sh and all below it.

    THE SUM
    Seen in samples                0.00s
    Estimated                     ~0.00s
    Seen in other processes        9.00s
    Estimated in other processes  ~5.20s
    Seen at other times            0.20s
    Estimated at other times      ~0.35s
    Unexplained                    0.01s
    Reported at exit              14.76s

    """
}

test "a chosen process isn't its own glimpsed child, and its name is safe to print" {
  books = books_after([
    Sample {
      at: 1s,
      newcomers: [named("a\n", sighting(5, 1, 0)), named("a\n", sighting(6, 5, 0, 50))],
    },
  ])

  run = run_with(books)
  report = text_under(6, run, Look { grouping: :programs, rows: 9, width: 57 })
  expect report.lines()[1] == "Showing 6 a\u{fffd} and all below it."
  expect report.contains(" spent ") and not report.contains("glimpsed")
}

// The slow way to find a family, which goes up from each process.
fn is_under(pid: Int, account: Account, accounts: [Account]) -> Bool {
  account.latest.pid == pid
    or (account.parent is some(id) and is_under(pid, accounts[id], accounts))
}

fn family_work(pid: Int, run: Run) -> (Int, Int) {
  accounts = run.books.accounts()
  members = accounts.filter(account => is_under(pid, account, accounts))
  (members.sum(account => account.seen()), members.sum(account => account.estimated))
}

test "a narrowed report has its family's work, marks every estimate, and adds up" (
  build: Build,
  choice: u8,
  ends: (HalfSeconds, HalfSeconds)?,
  grouping: tracks.Grouping,
  rows: Rows,
  width: Narrow,
) {
  run = run_of(build).0
  accounts = run.books.accounts()
  if accounts.is_empty() { return }
  chosen = accounts[choice % accounts.size].latest
  var stretch: Stretch? = none, work = family_work(chosen.pid, run)
  if ends is some((a, b)) {
    (from, to) = (min(a, b), max(a, b))
    stretch = some(Stretch.between(500ms * from, 500ms * to, run.books.sampled_at) else return)
    if to < 2 * build.rounds.size { work = family_work(chosen.pid, stopped_before(to, build).0) }
    earlier = family_work(chosen.pid, stopped_before(from, build).0)
    work = (work.0 - earlier.0, work.1 - earlier.1)
  }

  look = Look { grouping, rows, width }
  (report, wider) = (text_under(chosen.pid, run, look, stretch), text(run, look, Scope { stretch }))
  expect report.starts_with(
    "{wider.cut_text("\n\n").0}\nShowing {chosen.pid} {chosen.program} and all below it.\n\n"
  )

  expect marked_timeline_totals(report) == work
  expect marked_program_totals(report) == work

  (sums, wider_sums) = (checked_sum(report), checked_sum(wider))
  expect (sums[0].hundredths(), sums[1].hundredths()) == work
  expect sums[0].hundredths() + sums[2].hundredths() == wider_sums[0].hundredths()
  expect sums[..4].map(row => figure(row.amount).is_marked) == [false, true, false, true]
  expect sums[2].share is none and sums[3].share is none
  expect sums[4..] == wider_sums[2..]
}

test "a narrowed report lists just its family's processes, and makes no orphans" (
  build: Build,
  choice: u8,
) {
  run = run_of(build).0
  accounts = run.books.accounts()
  if accounts.is_empty() { return }
  chosen = accounts[choice % accounts.size]
  pid = chosen.latest.pid
  look = Look { grouping: :processes, rows: 999, width: 120 }
  pids = accounts.filter(account => is_under(pid, account, accounts)).map(it => "{it.latest.pid}")
  everyone = rows_of(text(run, look), "COMMAND LINES")
  expect rows_of(text_under(pid, run, look), "COMMAND LINES")
    == everyone.filter(row => pids.has(row[0].cut(' ').0))

  lines = section(text_under(pid, run, Look { ..look, grouping: :programs }), "TIMELINE")
  expect not lines[0].starts_with(" ")
  expect lines[0].contains("(orphan)") == (chosen.parent is none and chosen.id > 0)
  expect lines[1..lines.size - 1].all(line => line.starts_with(" ") and not line.contains("orphan"))
}
