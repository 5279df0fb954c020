// A kernel whose processes start, exec, work and exit at random between any two of the sampler's
// reads. It reuses process numbers at once, and remembers what really happened.
import random
import ./procfs { Procfs, Unreadable }
import ./rollup { Times }
import ./stat { Stat }

pub const accountant_pid = 1
const outside_pid = 9999

// A wait takes several steps, and the parent's total grows between `claimed` and `added`.
type Phase = running | zombie | claimed | added | gone

pub data Truth {
  pid: Int,
  // The position of its parent now, or none for the accountant and the outsiders' parent.
  parent: Size?,
  started_by: Size? = none,
  // It's no part of the build, but draws on the same numbers.
  is_outsider: Bool = false,
  phase: Phase = :running,
  times: Times = Times {},
  adopts_orphans: Bool = false,
  ignores_children: Bool = false,
  threads: Int = 1,
  execs: u32 = 0,
  // It's on the list of one of its parent's other threads, and not on the first thread's.
  is_from_thread: Bool = false,
}

pub fn Truth.is_present(self) -> Bool { @phase is not :gone }

pub data Habits {
  adopts_orphans: Bool = false,
  ignores_children: Bool = false,
  fails_reads: Bool = false,
}

pub shared type FakeKernel {
  rng: random.Rng,
  habits: Habits,
  // The first is the command.
  processes: List<Truth> = [
    Truth { pid: 2, parent: none },
    Truth { pid: 3, parent: none, is_outsider: true },
  ],
  watched: Map<Int, Size> = Map(),
  is_paused: Bool = false,
}

pub fn FakeKernel.new(seed: u32, habits: Habits) -> FakeKernel {
  FakeKernel { rng: random.new(seed), habits }
}

pub fn FakeKernel.truth(self) -> List<Truth> { @processes }
pub fn FakeKernel.watch_count(self) -> Int { @watched.size }

pub fn FakeKernel.run_for(edit self, events: Int) {
  for _ in 0..events {
    present = @matching(process => process.phase is not :gone)
    @advance(present[@rng.below(present.size)])
  }
}

// Finishes the waits that are under way, and then lets nothing happen while the sampler reads.
pub fn FakeKernel.pause(edit self) {
  for at in 0..@processes.size { @finish_wait(at) }
  @is_paused = true
}

fn FakeKernel.finish_wait(edit self, at: Size) {
  while @processes[at].phase is :claimed | :added { @advance(at) }
}

fn FakeKernel.matching(self, is_wanted: fn(Truth) -> Bool) -> List<Size> {
  var found = List<Size>()
  for at, process in @processes {
    if is_wanted(process) { found.push(at) }
  }

  found
}

fn FakeKernel.advance(edit self, at: Size) {
  process = @processes[at]
  match process.phase {
    :running => match @rng.below(8) {
      0 | 1 => if @processes.count(other => other.phase is not :gone) < 12 { @fork(at) }
      2 | 3 => if at > 1 { @exit(at) }
      4 => @processes[at].execs += 1
      else => @processes[at].times.own += 1 + @rng.below(9)
    }
    :zombie => if process.parent is not none { @processes[at].phase = :claimed }
    :claimed => {
      if process.parent is some(parent) and not @processes[parent].ignores_children {
        @processes[parent].times.children += process.times.total()
      }

      @processes[at].phase = :added
    }
    :added | :gone => @processes[at].phase = :gone
  }
}

fn FakeKernel.fork(edit self, parent: Size) {
  var pid = 2
  while @holder(pid) is not none { pid += 1 }
  is_from_thread = @rng.below(3) == 0
  if is_from_thread { @processes[parent].threads += 1 }
  @processes.push(Truth {
    pid,
    parent,
    started_by: parent,
    is_outsider: @processes[parent].is_outsider,
    adopts_orphans: @habits.adopts_orphans and @rng.below(3) == 0,
    ignores_children: @habits.ignores_children and @rng.below(3) == 0,
    is_from_thread,
  })
}

fn FakeKernel.exit(edit self, at: Size) {
  var heir = @processes[at].parent
  while heir is some(above) and not @processes[above].adopts_orphans and above != 1 {
    heir = @processes[above].parent
  }

  for child in @matching(process => process.parent == at) {
    @finish_wait(child)
    if @processes[child].phase is not :gone {
      @processes[child].parent = heir
      @processes[child].is_from_thread = false
    }
  }

  @processes[at].phase = :zombie
}

// Ends the command and all that's below it.
pub fn FakeKernel.end_build(edit self) {
  for at in 0..@processes.size {
    if @processes[at].phase is :running and not @processes[at].is_outsider { @exit(at) }
  }

  @habits.fails_reads = false
}

pub fn FakeKernel.own_zombies(self) -> List<Size> {
  @matching(process => process.phase is :zombie and process.parent is none)
}

pub fn FakeKernel.reap(edit self, at: Size) { @processes[at].phase = :gone }

fn FakeKernel.holder(self, pid: Int) -> Size? {
  @processes.find_where(process => process.pid == pid and process.phase is not :gone)
}

// A process is named after its position, and how many times it has run another program.
pub fn FakeKernel.name_of(self, at: Size) -> Text { "{at}.{@processes[at].execs}" }

pub fn position_of(name: Str) -> Size {
  Size(name.cut('.').0.to_int() else panic("the name is one of the fake's"))
}

fn FakeKernel.parent_pid(self, process: Truth) -> Int {
  if process.parent is some(parent) { return @processes[parent].pid }
  if process.is_outsider { outside_pid } else { accountant_pid }
}

fn FakeKernel.begin_read(edit self) fails Unreadable {
  if @is_paused { return }
  @run_for(if @rng.below(10) == 0 { 40 } else { @rng.below(3) })
  if @habits.fails_reads and @rng.below(40) == 0 { fail Unreadable { message: "no memory" } }
}

pub FakeKernel is Procfs {
  fn watch(edit self, pid: Int) -> Bool fails Unreadable {
    @begin_read()
    @watched[pid] = @holder(pid) else return false
    true
  }

  fn forget(edit self, pid: Int) { _ = @watched.swap_remove(pid) }

  fn stat(edit self, pid: Int) -> Stat? fails Unreadable {
    @begin_read()
    at = @watched.get(pid) else panic("it isn't being watched")
    process = @processes[at]
    Stat {
      name: @name_of(at),
      arguments_at: (u64(process.execs), 0),
      parent_pid: @parent_pid(process),
      times: process.times,
      threads: process.threads,
      ignores_sigchld: process.ignores_children,
      state: match process.phase {
        :running => :running
        :zombie => :exited
        :claimed | :added => :vanishing
        :gone => return none
      },
    }
  }

  fn children(edit self, pid: Int, has_threads: Bool) -> Procfs.children {
    @begin_read() catch e { return :failed(e) }
    listed =
      @processes.filter(process => process.phase is not :gone and @parent_pid(process) == pid)
    var pids =
      listed.filter(child => has_threads or not child.is_from_thread).map(child => child.pid)
    if pid != accountant_pid and not @is_paused and @rng.below(4) == 0 { _ = pids.pop() }
    :ok(pids)
  }

  fn arguments(edit self, pid: Int) -> List<List<u8>> fails Unreadable {
    @begin_read()
    at = @holder(pid) else return []
    [@name_of(at).into_bytes()]
  }

  fn since_boot(self) -> Duration { 0s }
}
