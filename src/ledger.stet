// Keeps an account for each process that was seen, and brings them up to date at each sample.
part ledger_proofs

import bytes { Bytes }
import ./rollup { Step, Tally, Ticks, Times }
import ./stint { Burst, Stint }

// What a sample found out about one process. Moments are counted from the start of the run.
pub data Sighting {
  pid: Int,
  parent_pid: Int,
  program: Text = "",
  command_line: Text = "",
  // These move when it runs another program, but not when it only changes its name.
  arguments_at: (u64, u64) = (0, 0),
  started: Duration = 0s,
  times: Times = Times {},
  // It has exited, and its parent has yet to wait for it.
  has_exited: Bool = false,
  // If so, the kernel adds its children's time to no total when they exit.
  ignores_sigchld: Bool = false,
}

// `known` has an entry for each of the ledger's open accounts, which is none if that process has
// gone. So a process is never looked up by its number. Parents come before their children.
//
// No process's time may be both in its own sighting and in an ancestor's, and the time of those
// that have gone has to be in their ancestors' already. The sampler sees to that.
pub data Sample {
  at: Duration,
  known: List<Sighting?> = [],
  newcomers: List<Sighting> = [],
  // The numbers of the known processes that were unknown scripts until this sample saw their
  // arguments. Each has a new name, but is running the same program.
  revealed: Set<Int> = Set(),
}

// The numbers of the processes that it found a child of.
fn Sample.parents(self) -> Set<Int> {
  claim every pid: Int { result.has(pid) == @finds_child_of(pid) }

  var pids = Set<Int>()
  for known in @known {
    if known is some(sighting) { pids.add(sighting.parent_pid) }
  }

  for sighting in @newcomers { pids.add(sighting.parent_pid) }
  pids
}

pub type Account {
  // Accounts are numbered from 0, in the order that their processes were first seen.
  pub readonly id: Size,
  // The parent that it had when it was first seen. The command has none, and nor has an orphan.
  pub readonly parent: Size?,
  pub readonly latest: Sighting,
  // The work below it that nobody saw.
  pub readonly estimated: Ticks = 0,
  // The work that the latest sample charged to it.
  recent_work: Int = 0,
  // What it did as each of the programs that it ran.
  pub readonly earlier: List<Stint> = [],
  pub readonly current: Stint,
}
  // No process is charged for more unseen work than its own total for its children shows.
  claim @estimated <= @latest.times.children
  // Its stints have each tick once, as seen or as estimated.
  claim @earlier.sum(stint => stint.seen) + @current.seen == @latest.times.own
  claim @earlier.sum(stint => stint.estimated) + @current.estimated == @estimated
  // Its stint has the name and the command line of one sighting, the latest.
  claim @current.program == @latest.program and @current.command_line == @latest.command_line

pub Account is Bytes

pub fn Account.seen(self) -> Ticks { @latest.times.own }

pub type Ledger {
  // The processes that were there at the latest sample, parents first, and those that have gone.
  pub readonly open: List<Account> = [],
  pub readonly closed: List<Account> = [],
  // The counted time of the processes that this program has waited for.
  pub readonly collected: Int = 0,
  // Time that was counted, and then turned up in no ancestor's total.
  pub readonly discarded: Int = 0,
  pub readonly sampled_at: Duration = 0s,
  pub readonly sample_count: Int = 0,
}
  // Each tick that was charged is in just one of the kernel's totals, or was thrown away by it.
  claim work_of(@open) + work_of(@closed) == totals_of(@open) + @collected + @discarded
  claim @collected >= 0 and @discarded >= 0

spec fn work_of(accounts: [Account]) -> Int {
  accounts.sum(account => account.latest.times.own + account.estimated)
}

spec fn totals_of(accounts: [Account]) -> Int {
  accounts.sum(account => account.latest.times.own + account.latest.times.children)
}

pub Ledger is Bytes

pub fn Ledger.new() -> Ledger { Ledger {} }

// Returns every account, at the position that is its id.
pub fn Ledger.accounts(self) -> List<Account> {
  claim is_permutation(result, @open + @closed)

  (@open + @closed).sorted_by(account => account.id)
}

// What a report relies on, beyond the types' claims. Books that come from a file may be anything.
pub fn Ledger.is_well_formed(self) -> Bool {
  var work: i128 = 0, ids = List<Size>()
  for accounts in [@open[..], @closed[..]] {
    for account in accounts {
      if account.parent is some(parent) and parent >= account.id { return false }
      ids.push(account.id)
      work += account.seen() + account.estimated
    }
  }

  ids.sorted() == List.filled_by(ids.size, at => Size(at))
    and @sampled_at >= 0s
    and Ticks.of(work) is not none
}

pub fn Ledger.record(edit self, sample: Sample) {
  require sample.known.size == @open.size

  // No work is counted twice. Whatever really happened since the last sample, the books are charged
  // no more than was done. Unless the kernel threw counted time away, they're charged just as much,
  // and nothing is set aside as never waited for.
  claim every tree: [Step], truth: [Tally] {
    if describes(tree, old @open, sample.known) and rollup.could_have_happened(tree, truth) {
      done = rollup.new_work(truth) + newcomers_work(sample.newcomers)
      charged = @all_work() - (old self).all_work()
      charged <= done
        and if rollup.loses_nothing(tree, truth) {
          charged == done and @discarded == old @discarded
        }
    }
  }

  // Each process that's still there keeps its own account, which is charged only for what its own
  // readings show. The accounts of those that have gone are closed as they stood.
  claim every at in 0..sample.known.size {
    account = old @open[at]
    kept = sample.known[..at].count(sighting => sighting is not none)
    match sample.known[at] {
      some(sighting) => kept < @open.size and follows(@open[kept], account, sighting)
      none => identical(@closed.get(old @closed.size + at - kept), some(account))
    }
  }

  // Each new process gets an account to itself, below the process that has its parent's number now.
  claim every at, sighting in sample.newcomers {
    is_new(@open, sample.known.count(known => known is not none) + at, @closed.size, sighting)
  }

  // Each process that this sample finds ignoring SIGCHLD, and finds a child of, is marked.
  claim every account in @open {
    if account.latest.ignores_sigchld and sample.finds_child_of(account.latest.pid) {
      account.current.discards_child_time
    }
  }

  // An account that was closed never changes again, whoever gets its process number.
  claim @closed.size >= old @closed.size and identical(@closed[..old @closed.size], old @closed)
  claim @open.size + @closed.size == old (@open.size + @closed.size) + sample.newcomers.size

  steps = steps_to(@open, sample.known)
  tallies = rollup.roll_up(steps)
  proof rollup.balances(steps, tallies)
  proof no_story_has_less_work(@open, sample.known, steps, tallies)
  allowances = last_moment_allowances(@open, steps)
  parents = sample.parents()

  spec before = @open
  spec closed_before = @closed
  previous = replace(edit @open, [])
  for at, account in take previous {
    invariant @open.size + @closed.size == closed_before.size + at
    invariant @closed.size >= closed_before.size
      and identical(@closed[..closed_before.size], closed_before)
    invariant work_of(@open)
        + work_of(before[at..])
        + work_of(@closed)
        - (totals_of(@open) + totals_of(before[at..]) + @collected + @discarded)
      == rollup.new_work(tallies[..at])
        - steps[..at].sum(step => rollup.change(step))
        - rollup.passed_to(tallies[..at], none)
    invariant work_of(@open) + work_of(before[at..]) + work_of(@closed)
      == (old self).all_work() + rollup.new_work(tallies[..at])
    invariant every kept in @open { is_marked_if_in(kept, parents) }
    invariant @discarded == old @discarded or not rollup.loses_nothing(steps, tallies)
    invariant @open.size == sample.known[..at].count(sighting => sighting is not none)
    invariant every i in 0..at {
      kept = sample.known[..i].count(sighting => sighting is not none)
      match sample.known[i] {
        some(sighting) => kept < @open.size and follows(@open[kept], before[i], sighting)
        none => identical(@closed.get(closed_before.size + i - kept), some(before[i]))
      }
    }

    tally = tallies[at]
    if sample.known[at] is some(sighting) and steps[at].after is some(times) {
      estimate = Estimate { all: tally.unseen, last_moments: min(tally.unseen, allowances[at]) }
      reading = Sighting { ..sighting, times }
      is_new_stint = account.has_moved_on(reading) and not sample.revealed.has(reading.pid)
      @open.push(account.charged(reading, is_new_stint, parents, estimate, @sampled_at, sample.at))
      if tally.parent is none { @discarded += tally.passed_up }
    } else {
      @closed.push(account)
      if tally.parent is none { @collected += tally.passed_up }
    }
  }

  prove @all_work() == (old self).all_work() + rollup.new_work(tallies)
  @admit(sample.newcomers, parents, sample.at)
  prove @all_work() - (old self).all_work()
    == rollup.new_work(tallies) + newcomers_work(sample.newcomers)
  @sampled_at = sample.at
  @sample_count += 1
}

// Opens an account for each new process. No child of one has been seen yet, so all of its total for
// its children is unseen work.
fn Ledger.admit(edit self, newcomers: [Sighting], parents: Set<Int>, now: Duration) {
  claim identical(self, Ledger { ..old self, open: @open })
  claim @open.size == old @open.size + newcomers.size
    and identical(@open[..old @open.size], old @open)
  claim every at, sighting in newcomers {
    is_new(@open, old @open.size + at, @closed.size, sighting)
  }

  claim every at in old @open.size..@open.size { is_marked_if_in(@open[at], parents) }

  var ids = ids_by_pid(@open)
  for done, sighting in newcomers {
    invariant @open.size == old @open.size + done and identical(@open[..old @open.size], old @open)
    invariant every pid: Int { ids.get(pid) == id_of_holder(@open, pid) }
    invariant every at in old @open.size..@open.size { is_marked_if_in(@open[at], parents) }
    invariant every at in 0..done {
      is_new(@open, old @open.size + at, @closed.size, newcomers[at])
    }

    id = Size(@open.size + @closed.size)
    account = Account {
      id,
      parent: copy ids.get(sighting.parent_pid),
      latest: Sighting { pid: sighting.pid, parent_pid: sighting.parent_pid },
      current: Stint.new(sighting.started),
    }

    estimate = Estimate { all: sighting.times.children, last_moments: 0 }
    @open.push(
      account.charged(sighting, is_new_stint: false, parents, estimate, sighting.started, now)
    )
    ids[sighting.pid] = id
  }
}

fn ids_by_pid(open: [Account]) -> Map<Int, Size> {
  claim every pid: Int { result.get(pid) == id_of_holder(open, pid) }

  var ids = Map<Int, Size>()
  for account in open { ids[account.latest.pid] = account.id }

  ids
}

// Process numbers can be trusted here, since all of these processes existed at the same time.
fn steps_to(open: [Account], known: [Sighting?]) -> List<Step> {
  require known.size == open.size
  claim result.size == open.size and rollup.is_ancestors_first(result)
  claim describes(result, open, known)

  var steps = List<Step>(), positions = Map<Int, Size>()
  for at, account in open {
    invariant every pid: Int { positions.get(pid) == holder(open[..at], pid) }

    before = account.latest.times
    steps.push(Step {
      parent: copy positions.get(account.latest.parent_pid),
      before,
      after: known[at].map(sighting => highest(before, sighting.times)),
    })

    positions[account.latest.pid] = at
  }

  steps
}

// A child goes on working between its last sample and its exit, which its parent's total can't tell
// from the work of children that were never seen. We suppose that each descendant that has gone did
// at most as much again as in its last interval. Otherwise make would seem to run tiny helpers.
fn last_moment_allowances(open: [Account], steps: [Step]) -> List<Ticks> {
  require steps.size == open.size

  var allowances = List.filled(open.size, Ticks(0))
  for at, step in reverse steps {
    if step.after is none and step.parent is some(parent) and not open[at].latest.has_exited {
      allowances[parent] += allowances[at] + open[at].recent_work
    }
  }

  allowances
}

// If a counter ever went backward, the time would be counted again as it recovered.
fn highest(a: Times, b: Times) -> Times {
  Times { own: max(a.own, b.own), children: max(a.children, b.children) }
}

data Estimate { all: Ticks, last_moments: Ticks } where last_moments <= all

fn Account.charged(
  take self,
  sighting: Sighting,
  is_new_stint: Bool,
  parents: Set<Int>,
  estimate: Estimate,
  from: Duration,
  to: Duration,
) -> Account {
  require sighting.times.own >= @seen()
  require @estimated + estimate.all <= sighting.times.children

  var earlier = take @earlier, current = take @current
  if is_new_stint { earlier.push(replace(edit current, Stint.new(from))) }

  seen = sighting.times.own - @latest.times.own
  current.charge(Burst {
    from,
    to,
    seen,
    estimated: estimate.all,
    last_moments: estimate.last_moments,
  })

  current.program = sighting.program
  current.command_line = sighting.command_line
  if not @latest.has_exited { current.until = to }
  if sighting.ignores_sigchld and parents.has(sighting.pid) { current.discards_child_time = true }

  Account {
    id: @id,
    parent: @parent,
    latest: sighting,
    estimated: @estimated + estimate.all,
    recent_work: seen + estimate.all,
    earlier,
    current,
  }
}

// Whether the process seems to have turned into another program. A glimpse of it between its fork
// and its exec isn't worth a stint.
fn Account.has_moved_on(self, sighting: Sighting) -> Bool {
  sighting.program != @latest.program
    and sighting.arguments_at != @latest.arguments_at
    and (@current.samples > 1 or @current.work() > 0)
}
