// The report's warnings about parents that ignore SIGCHLD.
import ./builds { Birth, Build, Change, Round, Rows, run_of }
import ./ledger { Sample, Sighting }
import ./reading { section }
import ./report { Look }
import ./run { Run }
import ./samples { books_after, ignoring, named, run_with, sighting }
import ./tracks

fn warning(name: Str) -> Text {
  "{name} ignores SIGCHLD, so the work of its brief children is in no figure."
}

// The lines between the first and the first blank one.
fn below_first_line(run: Run, rows: Int = 1) -> List<Text> {
  section(report.text(run, Look { grouping: :programs, rows, width: 100 }), "The command")
}

fn warnings_for(samples: [Sample]) -> List<Text> {
  below_first_line(run_with(books_after(samples)))
}

test "warnings follow the missed readings, once for each program and in byte order" {
  var newcomers = List<Sighting>()
  for at, name in ["é", "b", "a!", "b", "a\n", "Z"] {
    newcomers.push(ignoring(named(name, sighting(10 + at, 1, at))))
    newcomers.push(ignoring(named("helper", sighting(20 + at, 10 + at, 0))))
  }

  books = books_after([Sample { at: 1s, newcomers }])
  lines = below_first_line(Run { ..run_with(books), trouble: "oh" })
  expect lines[0] == "Some readings were missed: oh"
  expect lines[1..] == ["Z", "a\u{fffd}", "a!", "b", "é"].map(name => warning(name))
}

test "a warning needs the ignoring and the child in the same sample" {
  (pool, child) = (named("pool", sighting(5, 1, 1)), sighting(6, 5, 0))
  expect warnings_for([
    Sample { at: 1s, newcomers: [ignoring(pool)] },
    Sample { at: 2s, known: [pool], newcomers: [child] },
    Sample { at: 3s, known: [ignoring(pool), none] },
  ]) == []

  expect warnings_for([
    Sample { at: 1s, newcomers: [pool, child] },
    Sample { at: 2s, known: [ignoring(pool), child] },
    Sample { at: 3s, known: [pool, none] },
  ]) == [warning("pool")]
}

test "a warning has the name that the work is listed under, after an exec or a new name" {
  (pool, child) = (ignoring(named("pool", sighting(5, 1, 1))), sighting(6, 5, 0))
  first = Sample { at: 1s, newcomers: [pool, child] }
  renamed = named("next", pool)
  replaced = Sighting { ..renamed, arguments_at: (7, 0) }

  expect warnings_for([first, Sample { at: 2s, known: [renamed, none] }]) == [warning("next")]
  expect warnings_for([first, Sample { at: 2s, known: [replaced, none] }]) == [warning("pool")]
  expect warnings_for([first, Sample { at: 2s, known: [replaced, child] }])
    == [warning("next"), warning("pool")]
}

test "the child of a process that reuses a number isn't taken for the last holder's" {
  expect warnings_for([
    Sample { at: 1s, newcomers: [ignoring(named("idle", sighting(5, 1, 0)))] },
    Sample { at: 2s, known: [none], newcomers: [sighting(5, 1, 0), sighting(6, 5, 0)] },
  ]) == []
}

test "just the programs that a sample found ignoring SIGCHLD with a child are named" (
  build: Build,
  rows: Rows,
) {
  run = run_of(build).0
  accounts = run.books.accounts()
  var names = Set<Text>()
  for count in 1..=build.rounds.size {
    present = run_of(Build { ..build, rounds: build.rounds[..count] }).0.books.open
    for parent in present.filter(account => account.latest.ignores_sigchld) {
      if present.any(child => child.latest.parent_pid == parent.latest.pid) {
        // That sample's work went to the stint that it had then, which may since have a new name.
        ended = accounts[parent.id]
        names.add((ended.earlier + [ended.current])[parent.earlier.size].program)
      }
    }
  }

  expect below_first_line(run, rows) == names.keys().sorted().map(name => warning(name))
}

test "ignoring SIGCHLD changes nothing in the report but the warnings" (
  build: Build,
  grouping: tracks.Grouping,
  rows: Rows,
) {
  rounds = build.rounds.map(round => Round {
    changes: round.changes.map(change => Change { ..change, ignores_sigchld: false }),
    births: round.births.map(birth => Birth { ..birth, ignores_sigchld: false }),
  })

  look = Look { grouping, rows, width: 100 }
  expect report.text(run_of(build).0, look).lines().filter(line => not line.contains("SIGCHLD"))
    == report.text(run_of(Build { ..build, rounds }).0, look).lines()
}
