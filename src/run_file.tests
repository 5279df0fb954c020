import ./builds { Build, Narrow, Rows, run_of }
import ./ledger { Sample, Sighting }
import ./report { Look }
import ./rollup { Times }
import ./run { Ending }
import ./samples { books_after }
import ./tracks { Grouping }

test "a loaded run gives the report that the live one would have" (
  build: Build,
  ending: Ending,
  trouble: Text?,
  grouping: Grouping,
  rows: Rows,
  width: Narrow,
) {
  live = Run { ..run_of(build).0, ending, trouble, own_usage: 1234ms }
  loaded = decode(encode(live)) else panic("it was saved whole")
  look = Look { grouping, rows, width }
  expect report.text(loaded, look) == report.text(live, look)
  expect loaded == live
}

fn small_run() -> Run {
  make = Sighting { pid: 5, parent_pid: 1, program: "make", command_line: "make all" }
  compiler = Sighting { pid: 6, parent_pid: 5, program: "cc", times: Times { own: 70 } }
  books = books_after([
    Sample { at: 1s, newcomers: [make, compiler] },
    Sample { at: 2s, known: [Sighting { ..make, times: Times { children: 99 } }, none] },
  ])
  Run { ending: :exited(3), books, command_usage: 1s }
}

test "a file that's cut short anywhere, has more at its end or has any bit changed is refused" {
  contents = encode(small_run())
  expect decode(concat([contents, "\n"])) is none
  for at in 0..contents.size {
    expect decode(contents[..at]) is none
    for bit in 0..8 {
      var garbled = copy contents
      garbled[at] ^= u8(1 << bit)
      expect decode(garbled) is none
    }
  }
}

test "damage under a good checksum is refused, or at least doesn't stop the report" {
  body = bytes.encode(small_run())
  for at in 0..body.size {
    for byte in [0, 1, 2, 9, 0x7f, 0xff, body[at] ^ 0x20, body[at] ^ 0x80] {
      var forged = copy body
      forged[at] = byte
      run = decode(sealed(forged)) else continue
      look = Look { grouping: :programs, rows: 9, width: 50 }
      expect report.text(run, look).contains("Reported at exit")
    }
  }
}
