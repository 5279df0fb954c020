// Paces the samples of a running build, and collects what the kernel reports at each exit.
import exec
import sockets { SignalQueue }
import tasks
import unix
import ./ledger { Ledger }
import ./relay
import ./run { Ending, Run }
import ./sampler { Sampler }

// What to do about the orphans that are still running when the command exits.
pub type Orphans = leave | wait

pub type Follower {
  pace: Duration,
  sampler: Sampler,
  // The children that this program was born with, as it is by bash's `2> >(tee log)`, and the
  // witness. They aren't waited for during the run, so their numbers stay theirs.
  earlier_children: List<Int>,
  books: Ledger = Ledger.new(),
  orphan_usage: Duration = 0s,
  next_sample: MonotonicTime,
}

pub fn Follower.new(pace: Duration, earlier_children: [Int]) -> Follower {
  Follower {
    pace,
    sampler: Sampler.new(Process.pid(), earlier_children),
    earlier_children,
    next_sample: Clock.monotonic(),
  }
}

// Returns once the command has exited.
pub fn Follower.follow(edit self, command: exec.Child) {
  loop {
    // The last of these samples finds the command as a zombie, with its final times.
    has_ended = Exec.has_ended(command)
    @sample()
    if has_ended { return }
    _ = @rest(time => tasks.limit_waits(time, () => Exec.wait_without_reaping(command)) is :exited)
  }
}

pub fn Follower.finish(
  edit self,
  command: exec.Child,
  orphans: Orphans,
  signals: SignalQueue,
) -> Run {
  (ending, command_usage) = collect(command)
  if orphans is :wait { @wait_for_orphans(signals) }

  // This closes the accounts of the processes that have just been waited for.
  @record()

  :ok(user, kernel, _) = Process.resource_usage() else panic("a process can read its own usage")
  Run {
    ending,
    books: @books,
    command_usage,
    orphan_usage: @orphan_usage,
    own_usage: 1us * (user + kernel),
    trouble: @sampler.trouble?.message,
  }
}

// Waits for a child that has already exited.
fn collect(child: exec.Child) -> (Ending, Duration) {
  :ok(user, kernel, _) = Exec.resource_usage(child) else panic("the child has exited")
  ending: Ending = match exec.wait_for_end(child) {
    :exited(code) => :exited(u8(code))
    :killed(signal) => :killed(signal)
    :gone | :timed_out => panic("the child has exited, and nothing else waits for it")
  }

  (ending, 1us * (user + kernel))
}

fn Follower.wait_for_orphans(edit self, signals: SignalQueue) {
  while not @books.open.is_empty() {
    // Closing the last accounts needn't wait for a slow pace.
    if @books.open.all(account => account.latest.has_exited) {
      @next_sample = Clock.monotonic() + 1ms
    }

    if @rest(time => signals.next(time) is some(kind) and relay.interruptions.has(kind)) { return }
    @sample()
  }
}

// An orphan that has exited still seems to the build to be running, until this program waits for
// it. That has to be within 0.2s, whatever the pace.
const orphan_check_interval = 100ms

// Waits until a sample is due, or an orphan has exited and needs one. `wait` is given the longest
// that it may take. If it returns true, so does this, at once.
fn Follower.rest(self, wait: fn(Duration) -> Bool) -> Bool {
  while not wait(min(@time_to_next_sample(), orphan_check_interval)) {
    if @time_to_next_sample() == 0s or not @exited_orphans().is_empty() { return false }
  }

  true
}

// If they can't be listed now, they're still there next time.
fn Follower.exited_orphans(self) -> List<Int> {
  :ok(pids) = Exec.unreaped() else return []
  pids.filter(pid => not @earlier_children.has(pid))
}

fn Follower.record(edit self) {
  if @sampler.sample() is some(sample) { @books.record(sample) }
}

// An orphan is only waited for once a sample has had the chance to read its final times. If that
// can't be done now, it's still there next time.
fn Follower.sample(edit self) {
  began = Clock.monotonic()
  exited = @exited_orphans()
  @record()
  for pid in exited {
    if Exec.take_adopted(pid) is :ok(orphan) { @orphan_usage += collect(orphan).1 }
  }

  // An extra sample doesn't put off the regular one.
  due = if began < @next_sample { @next_sample } else { began + @pace }

  // A slow sample is followed by as long a rest, so that sampling never takes over a processor.
  @next_sample = max(due, began + (Clock.monotonic() - began) * 2)
}

// A wait for a signal counts whole milliseconds, and would return at once if given less.
fn Follower.time_to_next_sample(self) -> Duration {
  1ms * max(@next_sample - Clock.monotonic(), 0s).micros().ceil_div(1000)
}
