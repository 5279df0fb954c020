// Lists who ran when. A process has an entry for each program that it ran, so a script that ends by
// turning into another program keeps its own work.
import ./ledger { Account }
import ./stint { Kind, Stint }
import ./stretch { Stretch }

// Describes a whole run or a part of one. Narrowing it leaves things out, and changes no id.
pub data Roster {
  // Just those that ran in this part of the run, with just the work that they did there.
  entries: List<Entry>,
  // Who started whom, by id and in the order that they were found. This covers all of the run's
  // time, so that a program keeps its place below one that has ended.
  tree: Map<Size, Node>,
}

pub data Entry {
  // Its key in the tree.
  id: Size,
  // The id of its process's account.
  account: Size,
  pid: Int,
  // Its process was seen in just one sample.
  is_glimpsed: Bool,
  stint: Stint,
}

// Where an entry came from.
pub data Node {
  program: Text,
  account: Size,
  // The id of the entry that started it. That's the process's previous one, if any.
  parent: Size?,
  // Its process was first seen with no parent in the build, and isn't the command.
  is_orphan: Bool,
}

// Each account has to be at the position that is its id.
pub fn of(accounts: [Account]) -> Roster {
  // Each account's work is listed once, and its estimate stays out of what was seen.
  claim result.entries.sum(entry => entry.stint.seen)
    == accounts.sum(account => account.latest.times.own)
  claim result.entries.sum(entry => entry.stint.estimated)
    == accounts.sum(account => account.estimated)

  var entries = List<Entry>(), tree = Map<Size, Node>(), first_entry = List<Size>()
  entries.reserve(accounts.size)
  tree.reserve(accounts.size)
  for at, account in accounts {
    invariant entries.sum(entry => entry.stint.seen)
      == accounts[..at].sum(done => done.latest.times.own)
    invariant entries.sum(entry => entry.stint.estimated)
      == accounts[..at].sum(done => done.estimated)

    first_entry.push(entries.size)
    started = account.latest.started
    parent = account.parent.map(id => Size(first_entry[id] + stint_at(accounts[id], started)))
    own_entries = entries_of(account, entries.size)
    add_nodes(edit tree, account, own_entries, parent)
    entries.append(own_entries)
  }

  Roster { entries, tree }
}

// Keeps what ran in a stretch.
pub fn Roster.within(self, stretch: Stretch) -> Roster {
  claim every name: Text, kind: Kind {
    work_of(result.entries, name, kind) == found_in(@entries, stretch, name, kind)
  }

  var entries = List<Entry>()
  for entry in @entries {
    stint = entry.stint.within(stretch)
    if stretch.meets(stint.from, stint.until) or stint.work() > 0 {
      entries.push(Entry { ..entry, stint })
    }
  }

  Roster { entries, tree: @tree }
}

// Keeps the processes of some accounts. `members` says which, by their ids.
pub fn Roster.only(self, members: [Bool]) -> Roster {
  // Each program has all of its members' work, as seen or as the right estimate, and nobody else's.
  claim every name: Text, kind: Kind {
    work_of(result.entries, name, kind) == members_work(@entries, members, name, kind)
  }

  Roster {
    entries: @entries.filter(entry => members[entry.account]),
    tree: @tree.filter((_, node) => members[node.account]),
  }
}

pub fn Roster.seen(self) -> Int { @entries.sum(entry => entry.stint.seen) }
pub fn Roster.estimated(self) -> Int { @entries.sum(entry => entry.stint.estimated) }

// The id of the entry that started this one, if that's still in the tree.
pub fn Roster.parent_of(self, node: Node) -> Size? {
  parent = try node.parent
  if @tree.has(parent) { parent } else { none }
}

pub spec fn work_of(entries: [Entry], name: Str, kind: Kind) -> Int {
  entries.sum(entry => if entry.stint.program == name { entry.stint.amount(kind) } else { 0 })
}

spec fn members_work(entries: [Entry], members: [Bool], name: Str, kind: Kind) -> Int {
  entries.sum(entry => if members.get(entry.account) == true and entry.stint.program == name {
    entry.stint.amount(kind)
  } else {
    0
  })
}

spec fn found_in(entries: [Entry], stretch: Stretch, name: Str, kind: Kind) -> Int {
  entries.sum(entry => if entry.stint.program == name {
    entry.stint.found_in(stretch, kind)
  } else {
    0
  })
}

// Cutting a stretch in two loses none of a program's work, and repeats none. So nor do more cuts.
pub proof fn halves_add_up(entries: [Entry], both: Stretch, cut: Duration, name: Text, kind: Kind) {
  require both.from <= cut <= both.to

  spec first = Stretch { from: both.from, to: cut, reaches_end: false }
  spec second = Stretch { ..both, from: cut }
  claim found_in(entries, first, name, kind) + found_in(entries, second, name, kind)
    == found_in(entries, both, name, kind)
}

// The stretch that hasn't been cut has all of it, since no sample is taken before the run begins.
pub proof fn whole_has_all(entries: [Entry], end: Duration, name: Text, kind: Kind) {
  require every entry in entries {
    every burst in entry.stint.bursts { burst.to >= 0s }
  }

  claim found_in(entries, Stretch.whole(end), name, kind) == work_of(entries, name, kind)
}

// How many of a process's stints had ended by then.
fn stint_at(account: Account, moment: Duration) -> Size {
  account.earlier.partition_point(stint => stint.until < moment)
}

fn entries_of(account: Account, first_id: Size) -> List<Entry> {
  stints = account.earlier + [account.current]
  is_glimpsed = account.earlier.is_empty() and account.current.samples == 1
  spec all = stints
  var entries = List<Entry>()
  for at, stint in take stints {
    invariant entries.sum(entry => entry.stint.seen) == all[..at].sum(done => done.seen)
    invariant entries.sum(entry => entry.stint.estimated) == all[..at].sum(done => done.estimated)

    entries.push(Entry {
      id: first_id + at,
      account: account.id,
      pid: account.latest.pid,
      is_glimpsed,
      stint,
    })
  }

  entries
}

// A process's first program is below its parent, and each later one is below the one before.
fn add_nodes(edit tree: Map<Size, Node>, account: Account, entries: [Entry], first_parent: Size?) {
  var parent = first_parent
  for entry in entries {
    tree[entry.id] = Node {
      program: entry.stint.program,
      account: account.id,
      parent,
      is_orphan: account.parent is none and account.id > 0,
    }

    parent = entry.id
  }
}
