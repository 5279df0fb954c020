fn line(name: [u8], letter: Str = "S", threads: Int = 1) -> List<u8> {
  concat([
    "2401 (",
    name,
    ") {letter} 2303 2400 1520 0 -1 4194304 99 0 0 0 1 20 300 4000 20 0 {threads} 0 10756 3133440 393 ",
    "18446744073709551615 94667572088832 94667572108713 140735450125616 0 0 0 0 0 0 0 0 0 17 0 0 0 ",
    "0 0 0 94667572124720 94667572126336 94668198719488 140735450126868 140735450126888 ",
    "140735450126888 140735450128363 0\n",
  ])
}

expect parse(line("cat")) == Stat {
  name: "cat",
  parent_pid: 2303,
  group: 2400,
  times: Times { own: 21, children: 4300 },
  started: 10756,
  arguments_at: (140735450126868, 140735450126888),
}

expect parse(line("a) Z 1 (b\n"))?.name == "a) Z 1 (b\n"
expect parse(line("a", "Z"))?.state == :exited
expect parse(line("a", "Z", threads: 3))?.state == :running
expect parse(line("a", "X"))?.state == :vanishing
expect parse(line("a", "Z", threads: 0))?.state == :vanishing
expect parse("") is none
expect parse("1 (a) S 1 2 3") is none

test "no name can change the other fields" (name: List<u8>) {
  expect parse(line(name))
    == parse(line("a")).map(plain => Stat { ..plain, name: name.utf8_lossy() })
}

test "a process that goes while it's being read is vanishing" {
  // Linux printed this. The state is read first, so it may be any.
  going = concat([
    "29228 (h) {each("X", "Z", "R")} 0 -1 -1 0 -1 4227148 17 0 0 0 0 0 0 0 20 0 0 0 40459 0 0 0 0 ",
    "0 0 0 0 0 0 0 0 1 0 0 17 0 0 0 0 0 0 0 0 0 0 0 0 0 0\n",
  ])

  expect parse(going)?.state == :vanishing
}

// proc_pid_stat(5) gives the parent, the group, the session and the terminal as signed numbers.
test "a line is read whatever its ids are" (parent: i32, group: i32, session: i32, terminal: i32) {
  ids = "{parent} {group} {session} {terminal} {group}"
  expect parse(line("a").replace("2303 2400 1520 0 -1", ids))
    == parse(line("a")).map(plain => Stat { ..plain, parent_pid: parent, group })
}

// SIGCHLD is signal 17, and the lowest bit of a mask is for signal 1.
test "SIGCHLD is ignored just when its bit is set in the mask of ignored signals" (
  pending: u32,
  blocked: u32,
  others: u32,
  caught: u32,
  ignores_sigchld: Bool,
) {
  ignored = (others & 0xfffe_ffff) | (if ignores_sigchld { 0x1_0000 } else { 0 })
  masks = "125616 0 0 {pending} {blocked} {ignored} {caught}"
  expect parse(line("a").replace("125616 0 0 0 0 0 0", masks))
    == parse(line("a")).map(plain => Stat { ..plain, ignores_sigchld })
}
