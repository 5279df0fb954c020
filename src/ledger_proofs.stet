// Ties the ledger's samples to the tree that rollup's proof is about.
part of ledger

// The position of the account whose process has this number.
spec fn holder(accounts: [Account], pid: Int) -> Int? {
  accounts.find_last_where(account => account.latest.pid == pid)
}

// Whether `steps` has each open account's parent, and its readings before and after a sample. A
// counter that seems to have gone backward has stood still.
spec fn describes(steps: [Step], open: [Account], known: [Sighting?]) -> Bool {
  steps.size == open.size and known.size == open.size and every at in 0..open.size {
    before = open[at].latest.times
    steps[at].parent == holder(open[..at], open[at].latest.parent_pid)
      and steps[at].before == before
      and match known[at] {
        none => steps[at].after is none
        some(now) => steps[at].after is some(after)
          and after.own == max(before.own, now.times.own)
          and after.children == max(before.children, now.times.children)
      }
  }
}

spec fn Ledger.all_work(self) -> Int { work_of(@open) + work_of(@closed) }

// None of a new process's time has been counted, and nor has any of its children's.
spec fn newcomers_work(newcomers: [Sighting]) -> Int {
  newcomers.sum(sighting => sighting.times.own + sighting.times.children)
}

// Rollup's proof covers every story that fits the readings.
proof fn no_story_has_less_work(open: [Account], known: [Sighting?], steps: [Step], ours: [Tally]) {
  require describes(steps, open, known), rollup.is_ancestors_first(steps)
  require ours == rollup.roll_up(steps)
  claim every tree: [Step], truth: [Tally] {
    if describes(tree, open, known) and rollup.could_have_happened(tree, truth) {
      rollup.new_work(ours) <= rollup.new_work(truth)
        and if rollup.loses_nothing(tree, truth) {
          rollup.new_work(ours) == rollup.new_work(truth) and rollup.loses_nothing(steps, ours)
        }
    }
  } by {
    if describes(tree, open, known) and rollup.could_have_happened(tree, truth) {
      // Only one tree describes them.
      prove tree == steps
      rollup.no_work_is_counted_twice(steps, truth)
    }
  }
}

spec fn Sample.finds_child_of(self, pid: Int) -> Bool {
  @known.any(known => known is some(child) and child.parent_pid == pid)
    or @newcomers.any(child => child.parent_pid == pid)
}

spec fn is_marked_if_in(account: Account, parents: Set<Int>) -> Bool {
  if account.latest.ignores_sigchld and parents.has(account.latest.pid) {
    account.current.discards_child_time
  }
}

// Whether `now` is the same account as `before`, brought up to date with a sighting.
spec fn follows(now: Account, before: Account, sighting: Sighting) -> Bool {
  now.id == before.id
    and now.parent == before.parent
    and now.latest.pid == sighting.pid
    and now.latest.parent_pid == sighting.parent_pid
    and now.latest.program == sighting.program
    and now.latest.command_line == sighting.command_line
    and now.latest.ignores_sigchld == sighting.ignores_sigchld
    and now.latest.times.own == max(before.latest.times.own, sighting.times.own)
    and now.latest.times.children == max(before.latest.times.children, sighting.times.children)
    and 0
      <= now.estimated - before.estimated
      <= now.latest.times.children - before.latest.times.children
}

spec fn id_of_holder(accounts: [Account], pid: Int) -> Int? {
  accounts[try holder(accounts, pid)].id
}

// Whether `open[at]` has the next id, and nothing but what a first sighting shows.
spec fn is_new(open: [Account], at: Int, closed_count: Int, sighting: Sighting) -> Bool {
  0 <= at < open.size
    and open[at].id == at + closed_count
    and open[at].parent == id_of_holder(open[..at], sighting.parent_pid)
    and open[at].latest == sighting
    and open[at].estimated == sighting.times.children
}
