import system { FakeDisk }
import ./ledger { Sighting }
import ./sampler { Sampler }

// An open file on this disk outlives its name, as a stat file outlives its process's number.
with Fs, Disk, FileInfo, FileControl = FakeDisk.new()

fn put_process(pid: Int, name: Str) {
  io.make_folders("/proc/{pid}")
  io.save("/proc/{pid}/stat", "{pid} ({name}) S{" 1".repeat(49)}\n")
}

test "a watched process is never mistaken for the next one with its number" {
  with Procfs = Kernel { max_watched: 9 } {
    put_process(7, "first")
    expect Procfs.watch(7)
    put_process(7, "second")
    expect Procfs.stat(7)?.name == "first"

    Procfs.forget(7)
    expect Procfs.watch(7)
    expect Procfs.stat(7)?.name == "second"
  }
}

test "a process that has gone stays gone, though its number is in use" {
  with Procfs = Kernel { max_watched: 9 } {
    put_process(7, "first")
    expect Procfs.watch(7)
    put_process(7, "second")
    Disk.read_at.answer_next(:failed(:missing))
    expect Procfs.stat(7) is none
  }
}

test "a read that fails isn't taken for an exit" {
  with Procfs = Kernel { max_watched: 9 } {
    put_process(7, "first")
    expect Procfs.watch(7)
    Disk.read_at.answer_next(:failed(:denied))
    expect Procfs.stat(7) fails Unreadable { .. }
    expect Procfs.stat(7)?.name == "first"
  }
}

test "a free number isn't watched, and nor are more processes than the limit" {
  with Procfs = Kernel { max_watched: 1 } {
    expect not Procfs.watch(7)
    put_process(7, "first")
    put_process(8, "second")
    expect Procfs.watch(7)
    expect Procfs.watch(8) fails Unreadable { .. }
    Procfs.forget(7)
    expect Procfs.watch(8)
  }
}

test "the children of every thread are listed, though one of the threads has just ended" {
  with Procfs = Kernel { max_watched: 9 } {
    for thread in [7, 8, 9] { io.make_folders("/proc/7/task/{thread}") }
    io.save("/proc/7/task/7/children", "20 21 ")
    io.save("/proc/7/task/9/children", "22 ")
    expect Procfs.children(7, true) is :ok(pids) and pids.sorted() == [20, 21, 22]
    expect Procfs.children(7, false) == :ok([20, 21])
    expect Procfs.children(6, each(true, false)) == :ok([])
  }
}

// What a sample makes of a process with these arguments.
fn sighting_of(name: Str, words: [List<u8>]) -> Sighting {
  io.make_folders("/proc/1/task/1")
  io.save("/proc/1/task/1/children", "7 ")
  put_process(7, name)
  io.save("/proc/7/cmdline", words.flat_map(word => word + [0]))
  for _ in 0..2 { Process.read_clock.answer_next(0) }
  with Procfs = Kernel { max_watched: 9 } {
    var sampler = Sampler.new(1, [])
    (sampler.sample() else panic("no read fails")).newcomers[0]
  }
}

type Folders = Int where 0 <= it <= 3000

test "a script is named from its whole command line, however long" (folders: Folders, extra: u8) {
  line = "perl -I/{"x".repeat(extra)}{" -I/usr/lib".repeat(folders)} tools/gen.pl all"
  expect sighting_of("perl", line.words().map(word => copy word.bytes)).program == "gen.pl"
}

// A character of each size, and a byte that's part of none.
table Piece | shown: Str {
  one       | "a"
  two       | "é"
  three     | "€"
  four      | "𝄞"
  gap       | " "
  stray     | "\u{fffd}"
}

fn Piece.raw(self) -> List<u8> {
  if self is :stray { [0x80] } else { copy @shown.bytes }
}

fn expect_shown_by_the_rule(pieces: [Piece]) {
  line = pieces.flat_map(piece => piece.raw())
  var whole = "", first = "", last = "", at = 0
  for piece in pieces {
    whole.add(piece.shown)
    if at >= line.size - 1000 { last.add(piece.shown) }
    at += piece.raw().size
    if at <= 1000 { first.add(piece.shown) }
  }

  expect sighting_of("cc", line.split(' ').map(word => copy word)).command_line
    == if line.size > 2048 { "{first} … {last}" } else { whole }
}

type Repeats = Int where 0 <= it <= 1500
type Pattern = List<Piece> where it.size <= 7

test "a command line is whole, or has just the characters of its first and last 1,000 bytes" (
  start: Pattern,
  middle: Pattern,
  repeats: Repeats,
  end: Pattern,
) {
  expect_shown_by_the_rule(start + List.filled(repeats, middle).flat_map(part => copy part) + end)
}

test "a command line is only shortened above 2,048 bytes, and may just fill a read" {
  size = each(2047, 2048, 2049, 4095, 4096, 4097, 70_000)
  expect_shown_by_the_rule(List.filled(size - 2, Piece.one) + [:two])
}
