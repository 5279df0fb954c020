import ./fake_kernel { FakeKernel, Habits, Truth, accountant_pid, position_of }
import ./ledger { Account, Ledger }
import ./report
import ./roster
import ./samples { run_with }

fn real_process(account: Account) -> Size { position_of(account.latest.program) }

fn charged_to(account: Account) -> Int { account.seen() + account.estimated }

fn expect_honest(books: Ledger, truth: [Truth]) {
  accounts = books.accounts()
  expect accounts.sum(account => charged_to(account))
    <= truth.filter(process => not process.is_outsider).sum(process => process.times.own)

  // Each account is one process of the build's, and no process has two.
  expect Set.of(accounts.map(account => real_process(account))).size == accounts.size
  for account in accounts {
    process = truth[real_process(account)]
    expect not process.is_outsider
    expect account.latest.command_line.is_empty()
      or account.latest.command_line == account.latest.program
    bursts = (account.earlier + [account.current]).flat_map(stint => copy stint.bursts)
    expect bursts.sum(burst => burst.seen) <= process.times.own
    expect account.estimated <= process.times.children
  }
}

// Samples a random build to its end, as the follower does, and checks the books after each sample.
fn follow_build(edit kernel: FakeKernel) -> Ledger {
  with Procfs = edit kernel {
    var sampler = Sampler.new(accountant_pid, []), books = Ledger.new()
    for round in 0..14 {
      if round == 12 { Procfs.end_build() }
      Procfs.run_for(15)
      zombies = Procfs.own_zombies()
      earlier = books.open.map(account => real_process(account))
      sample = sampler.sample() else continue
      for at, sighting in sample.known {
        if sighting is some(same) { expect position_of(same.program) == earlier[at] }
      }

      books.record(sample)
      for zombie in zombies { Procfs.reap(zombie) }
      expect_honest(books, Procfs.truth())
    }

    expect books.open.is_empty() and Procfs.watch_count() == 0
    books
  }
}

// The work that was charged to a process, and to those whose time really rolled up into it.
fn charged_below(accounts: [Account], truth: [Truth]) -> List<Int> {
  var charged = List.filled(truth.size, 0)
  for account in accounts { charged[real_process(account)] = charged_to(account) }
  for at, process in reverse truth {
    if process.parent is some(parent) { charged[parent] += charged[at] }
  }

  charged
}

test "every tick is counted exactly once, whenever processes exit" (
  seed: u32,
  adopts_orphans: Bool,
) {
  var kernel = FakeKernel.new(seed, Habits { adopts_orphans })
  books = follow_build(edit kernel)
  worked =
    kernel.truth().filter(process => not process.is_outsider).sum(process => process.times.own)
  expect books.accounts().sum(account => charged_to(account)) == worked
  expect (books.collected, books.discarded) == (worked, 0)
}

test "no part of the tree is charged for more than it did" (seed: u32) {
  var kernel = FakeKernel.new(seed, Habits {})
  accounts = follow_build(edit kernel).accounts()
  truth = kernel.truth()
  for at, charged in charged_below(accounts, truth) { expect charged <= truth[at].times.total() }
}

test "each account is below the process that started it" (seed: u32, habits: Habits) {
  var kernel = FakeKernel.new(seed, Habits { ..habits, adopts_orphans: false })
  accounts = follow_build(edit kernel).accounts()
  for account in accounts {
    process = kernel.truth()[real_process(account)]
    if account.parent is some(id) {
      expect real_process(accounts[id]) == process.started_by
    } else {
      expect process.parent is none
    }
  }
}

// The sums can't show this, since a process that's missed is in its parent's estimate.
test "every process that holds still is found, whichever thread started it" (seed: u32) {
  var kernel = FakeKernel.new(seed, Habits { adopts_orphans: true })
  with Procfs = edit kernel {
    var sampler = Sampler.new(accountant_pid, []), books = Ledger.new()
    for round in 0..4 {
      Procfs.run_for(30)
      if round == 3 { Procfs.pause() }
      books.record(sampler.sample() else panic("no read fails"))
    }

    present = Procfs.truth().filter(process => process.is_present() and not process.is_outsider)
    expect books.open.map(account => account.latest.pid).sorted()
      == present.map(process => process.pid).sorted()
    for account in books.open.filter(each => not each.latest.has_exited) {
      name = Procfs.name_of(real_process(account))
      expect account.latest.program == name and account.latest.command_line == name
    }
  }
}

test "nothing is counted twice when parents discard time and reads fail" (
  seed: u32,
  habits: Habits,
) {
  var kernel = FakeKernel.new(seed, habits)
  _ = follow_build(edit kernel)
}

// The processes that the report says throw their children's time away.
fn warned_of(books: Ledger) -> List<Size> {
  run = run_with(books)
  lines = report.text(run, report.Look { grouping: :programs, rows: 1, width: 100 }).lines()
  lines.filter(line => line.contains("SIGCHLD")).map(line => position_of(line))
}

test "a parent that discards time is named once it holds still, and nobody else is" (seed: u32) {
  var kernel = FakeKernel.new(seed, Habits { adopts_orphans: true, ignores_children: true })
  with Procfs = edit kernel {
    var sampler = Sampler.new(accountant_pid, []), books = Ledger.new()
    for round in 0..4 {
      Procfs.run_for(30)
      if round == 3 { Procfs.pause() }
      books.record(sampler.sample() else panic("no read fails"))
    }

    (truth, named) = (Procfs.truth(), warned_of(books))
    for child in truth.filter(process => process.is_present() and not process.is_outsider) {
      if child.parent is some(at) { expect named.has(at) == truth[at].ignores_children }
    }

    for at in named {
      expect truth[at].ignores_children and truth.any(child => child.started_by == at)
    }
  }
}

test "a process that turns into another program while it's read isn't given half of each" {
  var kernel = FakeKernel.new(0, Habits {})
  with Procfs = edit kernel {
    Procfs.pause()
    Procfs.stat.answer_next(Stat { name: "make", parent_pid: accountant_pid })
    var sampler = Sampler.new(accountant_pid, [])
    sample = sampler.sample() else panic("no read fails")
    expect sample.newcomers.map(process => (process.program, process.command_line))
      == [("0.0", "0.0")]
  }
}

// A kernel with just the command, which is as a test last set it.
shared type OneProcess { now: Stat, words: List<List<u8>> = [] }

fn OneProcess.show(edit self, now: Stat, words: [Text]) {
  @now = now
  @words = words.map(word => copy word.bytes)
}

OneProcess is Procfs {
  fn watch(self, _pid: Int) -> Bool { true }
  fn forget(self, _pid: Int) {}
  fn stat(self, _pid: Int) -> Stat? { @now }

  fn children(self, pid: Int, _has_threads: Bool) -> Procfs.children {
    if pid == accountant_pid { :ok([2]) } else { :ok([]) }
  }

  fn arguments(self, _pid: Int) -> List<List<u8>> { @words }
  fn since_boot(self) -> Duration { 0s }
}

// Linux only shows a process's arguments while it's `running`. Before that it's in its exec, where
// it gets its name first, and then a place for its arguments.
type Stage = named | placed | running | exiting | exited

// The programs that a process is listed under, if it's sampled at these stages and works at each.
fn listed_as(name: Str, stages: [Stage]) -> List<Text> {
  var now = Stat { name, parent_pid: accountant_pid }
  with Procfs = OneProcess { now } {
    var sampler = Sampler.new(accountant_pid, []), books = Ledger.new()
    for stage in stages.sorted_by(stage => Int(stage)) {
      now.times.own += 1
      now.state = if stage is :exited { :exited } else { :running }
      now.arguments_at = if stage is :placed | :running { (700, 720) } else { (0, 0) }
      words: List<Text> = if stage is :running { ["/my tools/{name}", "ci/gen"] } else { [] }
      Procfs.show(now, words)
      books.record(sampler.sample() else panic("no read fails"))
    }

    roster.of(books.accounts()).entries.map(entry => entry.stint.program)
  }
}

test "a script has its own name if any sample saw its arguments, and is otherwise unknown" (
  first: Stage,
  others: List<Stage>,
) {
  stages = others + [first]
  for name in "sh bash dash ash ksh zsh python python3.12 pypy3 perl perl5.36.0 ruby node".words() {
    expected = if stages.has(:running) { "gen" } else { "{name} (unknown script)" }
    expect listed_as(name, stages) == [expected]
  }

  for name in ["cc1", "shar", "perldoc"] { expect listed_as(name, stages) == [name] }
}

test "a script that's caught in its exec is named once its arguments are seen" {
  expect listed_as("perl", [each(:named, :placed), :running, :exited]) == ["gen"]
}
