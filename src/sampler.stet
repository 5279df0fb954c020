// Takes samples of this program's descendants, while they go on starting and exiting.
//
// /proc can only be read a process at a time. If a child were read, and then waited for, and then
// its parent were read, the child's time would be in the sample twice. So parents are always read
// first. If the child is waited for between the two readings instead, nothing says whether the
// parent's reading includes it. So the readings are taken again until nobody goes missing.
import tasks
import ./excerpt
import ./ledger { Sample, Sighting }
import ./naming { Name }
import ./procfs { Procfs, Unreadable }
import ./rollup { tick }
import ./stat { Stat }

const cut_short = Unreadable { message: "a read was cut short" }

// Its arguments may be huge, so it only keeps what each sample needs of them.
type Watched {
  pid: Int,
  stat: Stat,
  program: Name,
  command_line: Text = "",
  needs_arguments: Bool = true,
}

fn Watched.new(pid: Int, first: Stat) -> Watched {
  Watched { pid, stat: first, program: naming.without_arguments(first.name) }
}

pub type Sampler {
  own_pid: Int,
  began: Duration,
  // These are in the order that they were found, so each comes after all of its ancestors.
  watched: List<Watched> = [],
  // Their numbers, and those of the children that this program had before the run.
  pids: Set<Int>,
  // The first reason that a sample had to leave something out.
  pub readonly trouble: Unreadable? = none,
}

// `earlier_children` are those that this program had before the run, which aren't the build's.
pub fn Sampler.new(own_pid: Int, earlier_children: [Int]) -> Sampler {
  Sampler { own_pid, began: Procfs.since_boot(), pids: Set.of(earlier_children) }
}

// Every sample has to be recorded in the same ledger. This returns none if one couldn't be taken,
// and the next then covers both intervals.
pub fn Sampler.sample(edit self) -> Sample? {
  stats = read_until_steady(@watched) catch e {
    @note(e)
    return none
  }

  were_unknown = @unknown_scripts()
  @keep_survivors(stats)
  survivors = @watched.size
  @discover()

  at = Procfs.since_boot() - @began
  var known = List<Sighting?>(), next = 0
  for reading in stats {
    if reading is none {
      known.push(none)
    } else {
      known.push(@watched[next].sighting(@began))
      next += 1
    }
  }

  newcomers = @watched[survivors..].map(process => process.sighting(@began))
  Sample { at, known, newcomers, revealed: revealed_among(@watched[..survivors], were_unknown) }
}

// Their names, by their numbers.
fn Sampler.unknown_scripts(self) -> Map<Int, Name> {
  unknown = @watched.filter(process => process.program is :unknown_script(_))
  Map.of(unknown, process => (process.pid, process.program))
}

fn revealed_among(survivors: [Watched], were_unknown: Map<Int, Name>) -> Set<Int> {
  var pids = Set<Int>()
  for process in survivors {
    if were_unknown.get(process.pid) is some(name) and name.is_revealed_by(process.command_line) {
      pids.add(process.pid)
    }
  }

  pids
}

// This ends, because each pass but the last has one process fewer left to read.
fn read_until_steady(watched: [Watched]) -> List<Stat?> {
  var stats: List<Stat?> = watched.map(process => some(process.stat)), is_steady = false
  while not is_steady {
    is_steady = true
    for at, process in watched {
      if stats[at] is none { continue }
      stats[at] = read_settled(process.pid)
      if stats[at] is none { is_steady = false }
    }
  }

  stats
}

// A process only vanishes for as long as its parent takes to finish a system call.
fn read_settled(pid: Int) -> Stat? {
  loop {
    reading = try Procfs.stat(pid)
    if reading.state is not :vanishing { return reading }
    if tasks.sleep(50us) is not :woke { fail cut_short }
  }
}

fn Sampler.keep_survivors(edit self, stats: [Stat?]) {
  previous = replace(edit @watched, [])
  for at, process in take previous {
    if stats[at] is some(now) { @watched.push(process.updated(now)) } else { @forget(process.pid) }
  }
}

fn Watched.updated(take self, now: Stat) -> Watched {
  if now.name != @stat.name { return Watched.new(@pid, now) }
  has_moved = now.arguments_at != @stat.arguments_at
  Watched { ..self, stat: now, needs_arguments: @needs_arguments or has_moved }
}

// Looks for new processes below the known ones, and then below the new ones. One that's missed does
// no harm, since it's either found next time or counted in its parent's estimate.
fn Sampler.discover(edit self) {
  @watched.append(@watch_children(@own_pid, has_threads: true))

  var at = 0
  while at < @watched.size {
    if @watched[at].stat.state is :running { @look_into(at) }
    at += 1
  }
}

fn Sampler.look_into(edit self, at: Size) {
  pid = @watched[at].pid
  children = @watch_children(pid, @watched[at].stat.threads > 1)
  if children.is_empty() and not @watched[at].needs_arguments { return }

  // Its children were looked up by its number, so they're only its own if it's still there now. If
  // its arguments are read, that shows it too.
  known = @watched[at]
  reading = (if known.needs_arguments {
    with_arguments(known)
  } else {
    if_still_there(known)
  }) catch e {
    @note(e)
    none
  }

  if reading is some(process) {
    @watched[at] = process
    @watched.append(children)
  } else {
    for child in children { @forget(child.pid) }
  }
}

fn if_still_there(process: Watched) -> Watched? { read_settled(process.pid).map(_ => process) }

// Arguments are looked up by number, so the process is read again afterward, and this returns none
// if it has gone. If its name has changed, they may be either program's, so they're read again
// under the new name. If it changes again, they wait for the next sample.
fn with_arguments(take process: Watched) -> Watched? {
  var latest = process
  for _ in 0..2 {
    words = Procfs.arguments(latest.pid)
    now = try read_settled(latest.pid)
    if now.name == latest.stat.name { return latest.named_by(words) }

    // The times stay as they were, since those have to be read with parents first.
    latest = Watched.new(latest.pid, Stat {
      ..latest.stat,
      name: now.name,
      arguments_at: now.arguments_at,
    })
  }

  latest
}

// A process has no arguments during an exec or an exit. It keeps those that it had, and the next
// sample looks again.
fn Watched.named_by(take self, words: [List<u8>]) -> Watched {
  if words.is_empty() { return self }
  Watched {
    ..self,
    program: :known(naming.program(@stat.name, words.map(word => word.utf8_lossy()))),
    command_line: excerpt.of(words.join(" ")),
    needs_arguments: false,
  }
}

fn Sampler.watch_children(edit self, parent_pid: Int, has_threads: Bool) -> List<Watched> {
  var listed = List<Int>(), found = List<Watched>()
  match Procfs.children(parent_pid, has_threads) {
    :ok(pids) => listed = pids
    :failed(e) => @note(e)
    :timed_out | :canceled | :malformed => @note(cut_short)
  }

  for pid in listed {
    if not @pids.add(pid) { continue }
    reading = (if Procfs.watch(pid) { read_settled(pid) } else { none }) catch e {
      @note(e)
      none
    }

    // Since it was listed, another process may have taken its number.
    if reading is some(first) and first.parent_pid == parent_pid {
      found.push(Watched.new(pid, first))
    } else {
      @forget(pid)
    }
  }

  found
}

fn Sampler.forget(edit self, pid: Int) {
  Procfs.forget(pid)
  @pids.swap_remove(pid)
}

fn Sampler.note(edit self, trouble: Unreadable) {
  if @trouble is none { @trouble = trouble }
}

fn Watched.sighting(self, began: Duration) -> Sighting {
  Sighting {
    pid: @pid,
    parent_pid: @stat.parent_pid,
    program: @program.text(),
    command_line: @command_line,
    arguments_at: @stat.arguments_at,
    // Start times are rounded down to a tick, so the command's can come before the run's.
    started: max(tick * @stat.started - began, 0s),
    times: @stat.times,
    has_exited: @stat.state is :exited,
    ignores_sigchld: @stat.ignores_sigchld,
  }
}
