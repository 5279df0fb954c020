import ./family
import ./rollup { Ticks, Times }
import ./samples { books_with }

fn roster_with(processes: [(Text, Int, Times)]) -> Roster {
  roster.of(books_with(processes).accounts())
}

// The same, where all of the work was seen.
fn roster_of_seen(processes: [(Text, Int, Ticks)]) -> Roster {
  roster_with(processes.map(((program, parent_pid, own)) => (program, parent_pid, Times { own })))
}

fn build() -> Roster {
  roster_of_seen([
    ("make", 1, 0),
    ("gcc", 10, 0),
    ("sh -c", 10, 1),
    ("make", 12, 0),
    ("gcc", 13, 0),
    ("cc1", 11, 50),
    ("cc1", 14, 70),
    ("make", 1, 2),
  ])
}

fn labels(tracks: [Track]) -> List<Text> { tracks.map(track => track.label) }

expect labels(by_program(build(), 9))
  == ["make ×2", "  gcc ×2", "    cc1 ×2", "  sh -c", "make (orphan)"]

expect labels(by_program(build(), 3)) == ["make ×2", "  gcc ×2", "    cc1 ×2", "(2 others)"]

expect labels(by_process(build().entries, 3)) == ["15 cc1", "16 cc1", "17 make", "(5 others)"]

fn labels_under(pid: Int) -> List<Text> {
  accounts = books_with([
    ("make", 1, Times {}),
    ("sh", 10, Times {}),
    ("make", 11, Times {}),
    ("cc", 10, Times {}),
    ("server", 1, Times {}),
    ("cc", 14, Times {}),
  ]).accounts()

  labels(by_program(roster.of(accounts).only(family.of(accounts, pid).members), 9))
}

// A chosen process is unindented, and only an orphan if it always was. Nobody joins a row above it.
expect labels_under(10) == ["make ×2", "  sh", "  cc"]
expect labels_under(11) == ["sh", "  make"]
expect labels_under(14) == ["server (orphan)", "  cc"]
expect labels_under(15) == ["cc"]

test "every process is on exactly one track" (processes: List<(u8, u8, u8)>, rows: u8) {
  listed = roster_of_seen(
    processes.map(((name, parent, own)) => ("{name % 4}", 9 + Int(parent % 8), Ticks(own)))
  )
  for tracks in [by_program(listed, rows % 8), by_process(listed.entries, rows % 8)] {
    expect tracks.flat_map(track => copy track.members).sorted()
      == listed.entries.map(entry => entry.id)
  }
}

test "a script with tiny helpers keeps its row beside a compiler that was seen doing more" {
  listed = roster_with([
    ("build.sh", 1, Times {}),
    ("cc.pl", 10, Times { own: 60 }),
    ("gen.pl", 10, Times { own: 20, children: 50 }),
  ])

  expect labels(by_process(listed.entries, 1)) == ["12 gen.pl", "(2 others)"]
  expect labels(by_program(listed, 2)) == ["build.sh", "  gen.pl", "(1 other)"]
}

// The work on each of a full timeline's rows, with that of the rows that are indented below it.
fn work_under(all: [Track], entries: [Entry]) -> List<Int> {
  indents = all.map(track => track.label.size - track.label.trim_start().size)
  List.filled_by(all.size, at => {
    var end = at + 1
    while end < all.size and indents[end] > indents[at] { end += 1 }
    ids = all[at..end].flat_map(track => copy track.members)
    ids.sum(id => entries[id].stint.seen + entries[id].stint.estimated)
  })
}

fn expect_busiest(few: [Track], all: [Track], rows: Int, entries: [Entry]) {
  work = work_under(all, entries)
  var kept = List<Int>()
  for at, track in all {
    if few.has(track) { kept.push(work[at]) }
  }

  expect kept.sorted() == work.sorted().last_items(rows)
}

data Started { name: u8, parent: u8, own: u8, children: u8 }
type Rows = Int where 1 <= it <= 6

test "the rows that are kept have the most work, seen and estimated together" (
  processes: List<Started>,
  rows: Rows,
) {
  listed = roster_with(processes.map(process => {
    times = Times { own: process.own, children: process.children }
    ("{process.name % 4}", 9 + Int(process.parent % 8), times)
  }))

  size = listed.entries.size
  expect_busiest(
    by_process(listed.entries, rows),
    by_process(listed.entries, size),
    rows,
    listed.entries,
  )
  expect_busiest(by_program(listed, rows), by_program(listed, size), rows, listed.entries)
}

// The same roster, in a stretch that has just some of its entries.
fn in_stretch(listed: Roster, ids: [Int]) -> Roster {
  Roster { ..listed, entries: listed.entries.filter(entry => ids.has(entry.id)) }
}

test "a row with no process in the stretch is only shown above one that's shown" {
  listed = in_stretch(build(), [6, 7])
  expect labels(by_program(listed, 9)) == ["make", "  gcc", "    cc1", "make (orphan)"]
  expect labels(by_program(listed, 3)) == ["make", "  gcc", "    cc1", "(1 other)"]
  expect labels(by_program(listed, 2)) == ["(2 others)"]
  expect labels(by_process(listed.entries, 9)) == ["16 cc1", "17 make"]
  expect labels(by_program(in_stretch(build(), [7]), 9)) == ["make (orphan)"]
}

test "just the stretch's processes are on a track, and an empty track has one below it" (
  processes: List<(u8, u8, u8, Bool)>,
  rows: Rows,
) {
  all = roster_of_seen(
    processes.map(((name, parent, own, _)) => ("{name % 4}", 9 + Int(parent % 8), Ticks(own)))
  )
  ids = all.entries.map(entry => Int(entry.id)).filter(id => processes[id].3)
  listed = in_stretch(all, ids)
  for tracks in [by_program(listed, rows), by_process(listed.entries, rows)] {
    expect tracks.flat_map(track => track.members.map(at => Int(listed.entries[at].id))).sorted()
      == ids
    expect tracks.count(track => not track.label.contains("other")) <= rows
    indents = tracks.map(track => track.label.size - track.label.trim_start().size)
    for at, track in tracks {
      if track.members.is_empty() { expect indents[at + 1] == indents[at] + 2 }
    }
  }
}
