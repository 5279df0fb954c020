import ./ledger { Ledger, Sample, Sighting }
import ./rollup { Times }
import ./roster { Roster }
import ./samples { books_after, sighting }

// A script runs tiny helpers for 10 seconds, and then a compiler works for 10 more.
fn build() -> Ledger {
  make = Sighting { pid: 5, parent_pid: 1, program: "make" }
  script = Sighting {
    pid: 6,
    parent_pid: 5,
    program: "gen\n.sh",
    times: Times { own: 100, children: 900 },
  }

  compiler = Sighting {
    pid: 7,
    parent_pid: 5,
    program: "cc1",
    started: 10s,
    times: Times { own: 2000 },
  }

  books_after([
    Sample { at: 10s, newcomers: [make, script] },
    Sample {
      at: 20s,
      known: [Sighting { ..make, times: Times { children: 1000 } }, none],
      newcomers: [compiler],
    },
  ])
}

fn drawn(listed: Roster, stretch: Stretch, width: Width) -> Text {
  draw(listed.entries, tracks.by_program(listed, 9), stretch, width)
}

test "estimates get a row and a look of their own" {
  listed = roster.of(build().accounts())
  expect drawn(listed, Stretch.whole(20s), 59) == """
    TIMELINE        |0s             |10s
    make            ································      0.00s
      gen\u{fffd}.sh       ▁▁▁▁▁▁▁▁▁▁▁▁▁▁▁▁                      1.00s
        (estimated) ▒▒▒▒▒▒▒▒▒▒▒▒▒▒▒▒                     ~9.00s
      cc1                           ████████████████     20.00s
    · alive   ▁▄█ seen working   ░▒▓ estimated work below it   █ is 2 processors, ▓ may be more

    """
}

test "all of an interval is drawn, and inside the picture" (from: u16, to: u16, columns: u8) {
  count = Int(columns) + 1
  var total = 0.0
  spread(1ms * from, 1ms * to, 65.535 / F64(count), count, (column, part) => {
    expect 0 <= column < count and part >= 0.0
    total += part
  })

  expect (total - 1.0).abs() < 1e-6
}

test "rows fit the width, however long the build is" (width: Width, extra_seconds: u32) {
  listed = roster.of(build().accounts())
  lines = drawn(listed, Stretch.whole(20s + 1s * extra_seconds), width)
  for row in lines.lines().first_items(5) { expect unicode.display_width(row) <= width }
}

test "a long total neither touches its picture nor overruns the width" {
  books = books_after([Sample { at: 1h, newcomers: [sighting(5, 1, 0, 6_000_000)] }])
  listed = roster.of(books.accounts())
  picture = drawn(listed, Stretch.whole(1h), 50)
  row = picture.lines()[2]
  expect row.ends_with("▓ ~1000m00.00s") and unicode.display_width(row) == 50
}

expect axis(Stretch.whole(20m), 40) == "|0s       |5m       |10m      |15m"
expect axis(Stretch.whole(1ms), 40) == "|0s"
expect axis(Stretch.whole(24h * 365 * 114), 2599).starts_with("|0s")

fn between(from: Duration, to: Duration, end: Duration = 1h) -> Stretch {
  Stretch.between(from, to, end) else panic("it's in the run")
}

expect axis(between(14s, 24s), 50) == "|14s      |16s      |18s      |20s      |22s"
expect axis(between(13s, 23s), 50) == "     |14s      |16s      |18s      |20s      |22s"
expect axis(between(39m, 43m), 40) == "|39m      |40m      |41m      |42m"
expect axis(between(1001ms, 1002ms), 40) == "|1.001s"

fn picture_of(stretch: Stretch) -> Text {
  listed = roster.of(build().accounts()).within(stretch)
  drawn(listed, stretch, 57)
}

test "a stretch fills the width, and its first sample's work is counted whole but not squeezed" {
  expect picture_of(between(18s, 1h, end: 20s)) == """
    TIMELINE        |18s           |19s
    make            ······························      0.00s
      cc1           ██████████████████████████████     20.00s
    · alive   ▁▄█ seen working   ░▒▓ estimated work below it   █ is 2 processors, ▓ may be more

    """
}

test "work that's found at a stretch's very start has a mark" {
  expect picture_of(between(10s, 12s)) == """
    TIMELINE        |10s           |11s
    make            ······························      0.00s
      gen\u{fffd}.sh       ▁                                   1.00s
        (estimated) ░                                  ~9.00s
      cc1           ······························      0.00s
    · alive   ▁▄█ seen working   ░▒▓ estimated work below it   █ is 1 processor, ▓ may be more

    """
}

// What two programs did in one second, in ticks.
data Second { make: Load, compiler: Load, estimated: Load }
type Load = Int where 0 <= it <= 3000
type Seconds = List<Second> where 1 <= it.size <= 25

test "seen work alone sets the scale, and an estimate above it is drawn full" (seconds: Seconds) {
  var make = Sighting { pid: 5, parent_pid: 1, program: "make" }
  var compiler = Sighting { pid: 6, parent_pid: 5, program: "cc" }
  var books = Ledger.new()
  books.record(Sample { at: 0s, newcomers: [make, compiler] })
  for at, work in seconds {
    make.times.own += work.make
    make.times.children += work.estimated
    compiler.times.own += work.compiler
    books.record(Sample { at: 1s * (at + 1), known: [make, compiler] })
  }

  // This leaves a column for each second, after 16 for the label.
  listed = roster.of(books.accounts())
  lines = drawn(listed, Stretch.whole(25s), 52).lines()
  most = seconds.map(work => max(work.make, work.compiler)).max() else 0
  scale = max((most + 50) / 100, 1)
  expect lines[lines.size - 1].words().filter_map(word => word.to_int()) == [scale]
  for at, work in seconds {
    if work.estimated > 100 * scale { expect lines[2].char_list()[16 + at] == '▓' }
    if work.make >= 100 * scale { expect lines[1].char_list()[16 + at] == '█' }
  }
}
