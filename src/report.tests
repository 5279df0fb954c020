import ./builds { Build, Name, Narrow, Rows, estimated_in, run_of, seen_in }
import ./ledger { Sample }
import ./reading { figure, marked_program_totals, marked_timeline_totals, rows_of, section }
import ./rollup { Ticks, Times }
import ./samples { books_after, books_with, named, run_with, sighting }

test "a script's runs are added up, and its glimpsed helpers are named" {
  books = books_after([
    Sample {
      at: 1s,
      newcomers: [
        named("make", sighting(5, 1, 100, 9)),
        named("gen\u{1b}.sh", sighting(6, 5, 10, 300)),
        named("gen\u{1b}.sh", sighting(7, 5, 20, 500)),
        named("cut", sighting(8, 6, 0)),
        named("sed", sighting(9, 6, 1)),
        named("sed", sighting(10, 7, 0)),
      ],
    },
  ])

  listed = roster.of(books.accounts())
  busiest = programs.of(listed)
  expect by_program(busiest, 2) == """
    BY PROGRAM  Processes   Seen  Brief children  Children's last moments  Share
    gen\u{fffd}.sh             2  0.30s          ~8.00s                   ~0.00s   ~88%
    make                1  1.00s          ~0.09s                   ~0.00s   ~12%
    (2 others)          3  0.01s          ~0.00s                   ~0.00s     0%

    """
  expect findings(listed, busiest) == """
    gen\u{fffd}.sh spent an estimated ~8.00s, ~85% of all the work, on children too brief to measure.
      Samples glimpsed sed ×2, cut ×1.

    """
}

// Each is a program, its own time and its brief children's.
fn called_out(processes: [(Text, Ticks, Ticks)]) -> List<Text> {
  books = books_with(processes.map(((name, own, children)) => (name, 1, Times { own, children })))
  findings_in(run_with(books), rows: 1)
}

// The programs that are said to have spent time on brief children.
fn findings_in(run: Run, rows: Int) -> List<Text> {
  lines = text(run, Look { grouping: :programs, rows, width: 100 }).lines()
  lines.filter(line => line.contains(" spent ")).map(line => "{line.cut(' ').0}")
}

test "a script is called out beside a busier compiler, from 5% of the work and from 0.1s" {
  expect called_out([("cc", 200, 0), ("gen", 0, 30)]) == ["gen"]
  expect called_out([("cc", 950, 0), ("gen", 0, 50)]) == ["gen"]
  expect called_out([("cc", 951, 0), ("gen", 0, 50)]) == []
  expect called_out([("cc", 20, 0), ("gen", 0, 10)]) == ["gen"]
  expect called_out([("cc", 20, 0), ("gen", 0, 9)]) == []
  expect called_out([("cc", 500, 40), ("gen", 0, 30), ("gen", 0, 30)]) == ["gen", "cc"]
}

// From here on, whole reports are read back as a person would read them, for generated builds.

test "the timeline has all the work, with estimates marked and on rows of their own" (
  build: Build,
  grouping: tracks.Grouping,
  rows: Rows,
  width: Narrow,
) {
  (run, shown) = run_of(build)
  expect marked_timeline_totals(text(run, Look { grouping, rows, width }))
    == (seen_in(shown), estimated_in(run))
}

test "each process is listed with the command line of the program that its row names" (
  build: Build,
  rows: Rows,
) {
  run = run_of(build).0
  lines = section(text(run, Look { grouping: :processes, rows, width: 100 }), "COMMAND LINES")
  expect lines.size == min(rows, roster.of(run.books.accounts()).entries.size)
  for line in lines {
    [pid, name, command, operand] = line.words().list() else panic("a line has four words")
    expect command == name and operand == "{pid}.c"
  }
}

test "each program's seen work is its own, and whatever has an estimate in it is marked" (
  build: Build,
  rows: Rows,
) {
  (run, shown) = run_of(build)
  report = text(run, Look { grouping: :programs, rows, width: 100 })
  expect marked_program_totals(report) == (seen_in(shown), estimated_in(run))

  // A program is only charged for what happened while a process was running it.
  for row in rows_of(report, "BY PROGRAM") {
    if shown.get(row[0]) is some(growth) {
      expect figure(row[2]).hundredths == growth.own
      expect figure(row[3]).hundredths + figure(row[4]).hundredths <= growth.children
    }
  }
}

test "just the programs whose brief children did 5% of the work and 0.1s are called out" (
  build: Build,
  rows: Rows,
) {
  (run, shown) = run_of(build)
  work = seen_in(shown) + estimated_in(run)
  full_report = text(run, Look { grouping: :programs, rows: Name.all.size, width: 100 })
  owed = rows_of(full_report, "BY PROGRAM").filter(row => {
    brief = figure(row[3]).hundredths
    brief * 100 >= work * 5 and brief >= 10
  })

  expect findings_in(run, rows).sorted() == owed.map(row => row[0]).sorted()
}
