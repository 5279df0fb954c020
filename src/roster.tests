import ./ledger { Sample, Sighting }
import ./rollup { Ticks, Times }
import ./samples { books_after }

// Each program has its arguments in a place of its own.
fn running(program: Str, own: Ticks, children: Ticks = 0) -> Sighting {
  Sighting {
    pid: 5,
    parent_pid: 1,
    program,
    command_line: "{program} a.c",
    arguments_at: (u64(program.size), 0),
    times: Times { own, children },
  }
}

// Follows one process, with a sample every second.
fn roster_for(sightings: [Sighting]) -> Roster {
  first = Sample { at: 1s, newcomers: [sightings[0]] }
  later = List.filled_by(sightings.size - 1, at => Sample {
    at: 1s * (at + 2),
    known: [sightings[at + 1]],
  })

  of(books_after([first] + later).accounts())
}

fn work(listed: Roster) -> List<(Text, Ticks, Ticks)> {
  listed.entries.map(entry => (entry.stint.program, entry.stint.seen, entry.stint.estimated))
}

// Each entry's id, its program and its parent's id.
fn lineage(listed: Roster) -> List<(Size, Text, Size?)> {
  listed.entries.map(
    entry => (entry.id, entry.stint.program, listed.parent_of(listed.tree[entry.id]))
  )
}

test "a script keeps its work and its time when it turns into another program" {
  listed = roster_for([running("gen.sh", 1, 30), running("gen.sh", 2, 70), running("cc", 50, 70)])
  expect work(listed) == [("gen.sh", 2, 70), ("cc", 48, 0)]
  expect listed.entries.map(entry => (entry.stint.from, entry.stint.until)) == [(0s, 2s), (2s, 3s)]
  expect lineage(listed) == [(0, "gen.sh", none), (1, "cc", 0)]
  expect not listed.entries.any(entry => entry.is_glimpsed)
}

test "a glimpse before an exec gets no entry, but a program that waited does" {
  expect work(roster_for([running("make", 0), running("cc", 9)])) == [("cc", 9, 0)]
  expect work(roster_for([running("make", 0), running("make", 0), running("cc", 9)]))
    == [("make", 0, 0), ("cc", 9, 0)]
}

test "a compiler that's glimpsed before its exec has its own command line, and so has a script" {
  listed = roster_for([running("make", 0), running("gen.sh", 4), running("cc", 9)])
  expect listed.entries.map(entry => entry.stint.command_line) == ["gen.sh a.c", "cc a.c"]
}

test "a process that only changes its name, or runs the same program again, has one entry" {
  renamed = Sighting { ..running("job 1%", 9), program: "job 99%" }
  expect work(roster_for([running("job 1%", 4), renamed])) == [("job 99%", 9, 0)]

  restarted = Sighting { ..running("make", 9), arguments_at: (77, 0) }
  expect work(roster_for([running("make", 4), restarted])) == [("make", 9, 0)]
}

test "a child is below the program that its parent was running when it started" {
  early = Sighting { pid: 6, parent_pid: 5, program: "sed", started: 500ms }
  late = Sighting { pid: 7, parent_pid: 5, program: "cc1", started: 1500ms }
  books = books_after([
    Sample { at: 1s, newcomers: [running("gen.sh", 1), early] },
    Sample { at: 2s, known: [running("cc", 1), none], newcomers: [late] },
  ])

  expect lineage(of(books.accounts()))
    == [(0, "gen.sh", none), (1, "cc", 0), (2, "sed", 0), (3, "cc1", 1)]
}

test "a process's own list has every program that it ran, and the children of each" {
  make = Sighting { pid: 4, parent_pid: 1, program: "make" }
  other = Sighting { pid: 8, parent_pid: 4, program: "ld" }
  script = Sighting { ..running("gen.sh", 1), parent_pid: 4 }
  early = Sighting { pid: 6, parent_pid: 5, program: "sed", started: 500ms }
  late = Sighting { pid: 7, parent_pid: 5, program: "cc1", started: 1500ms }
  books = books_after([
    Sample { at: 1s, newcomers: [make, script, other, early] },
    Sample { at: 2s, known: [make, running("cc", 1), none, none], newcomers: [late] },
  ])

  expect lineage(of(books.accounts()).only([false, true, false, true, true]))
    == [(1, "gen.sh", none), (2, "cc", 1), (4, "sed", 1), (5, "cc1", 2)]
}

test "a stretch has the samples from its start up to its end, and the programs that ran then" {
  listed = roster_for([running("gen.sh", 1, 30), running("gen.sh", 3, 70), running("cc", 50, 70)])
  expect work_between(listed, 0s, 1s) == [("gen.sh", 0, 0)]
  expect work_between(listed, 1s, 2s) == [("gen.sh", 1, 30)]
  expect work_between(listed, 2s, 2999ms) == [("gen.sh", 2, 40), ("cc", 0, 0)]
  expect work_between(listed, 2001ms, each(3s, 1h)) == [("cc", 47, 0)]
}

test "a process that has exited is only in a stretch if work was found for it there" {
  zombie = Sighting { ..running("cc", 5), has_exited: true }
  expect work_between(roster_for([zombie, zombie, zombie]), 2s, 3s) == []

  later = Sighting { ..zombie, times: Times { own: 6 } }
  expect work_between(roster_for([zombie, later, later]), 2s, 3s) == [("cc", 1, 0)]
}

fn work_between(listed: Roster, from: Duration, to: Duration) -> List<(Text, Ticks, Ticks)> {
  stretch = Stretch.between(from, to, end: 3s) else panic("it's in the run")
  work(listed.within(stretch))
}
