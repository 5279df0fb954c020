// Lists who ran when. A process has an entry for each program that it ran, so a script that ends by
// turning into another program keeps its own work.
import ./ledger { Account }
import ./stint { Kind, Stint }
import ./stretch { Stretch }

pub data Entry {
  // Its position in the list.
  id: Size,
  // The entry that started it, which comes earlier. That's the process's previous one, if any.
  parent: Size?,
  // The id of its process's account.
  account: Size,
  pid: Int,
  // Its process was first seen with no parent in the build, and isn't the command.
  is_orphan: Bool,
  // Its process was seen in just one sample.
  is_glimpsed: Bool,
  stint: Stint,
  // One that isn't in the chosen stretch is only here to keep the others in their places.
  is_in_stretch: Bool = true,
}

// Each account has to be at the position that is its id.
pub fn of(accounts: [Account]) -> List<Entry> {
  // Each account's work is listed once, and its estimate stays out of what was seen.
  claim result.sum(entry => entry.stint.seen) == accounts.sum(account => account.latest.times.own)
  claim result.sum(entry => entry.stint.estimated) == accounts.sum(account => account.estimated)

  var entries = List<Entry>(), first_entry = List<Size>()
  for at, account in accounts {
    invariant entries.sum(entry => entry.stint.seen)
      == accounts[..at].sum(done => done.latest.times.own)
    invariant entries.sum(entry => entry.stint.estimated)
      == accounts[..at].sum(done => done.estimated)

    first_entry.push(entries.size)
    started = account.latest.started
    parent = account.parent.map(id => Size(first_entry[id] + stint_at(accounts[id], started)))
    entries.append(entries_of(account, entries.size, parent))
  }

  entries
}

// The same entries, with only the stretch's work.
pub fn within(entries: [Entry], stretch: Stretch) -> List<Entry> {
  claim every name: Text, kind: Kind {
    work_of(result, name, kind) == found_in(entries, stretch, name, kind)
  }

  entries.map(entry => {
    stint = entry.stint.within(stretch)
    is_in_stretch = stretch.meets(stint.from, stint.until) or stint.work() > 0
    Entry { ..entry, stint, is_in_stretch }
  })
}

// Just the entries of some accounts, as a list of their own. A parent that's left out is forgotten.
pub fn only(entries: [Entry], members: [Bool]) -> List<Entry> {
  // Each program has all of its members' work, as seen or as the right estimate, and nobody else's.
  claim every name: Text, kind: Kind {
    work_of(result, name, kind) == members_work(entries, members, name, kind)
  }

  var kept = List<Entry>(), new_ids = List<Size?>()
  for entry in entries {
    if members[entry.account] {
      new_ids.push(kept.size)
      parent = if entry.parent is some(id) { new_ids[id] } else { none }
      kept.push(Entry { ..entry, id: kept.size, parent })
    } else {
      new_ids.push(none)
    }
  }

  kept
}

pub spec fn work_of(entries: [Entry], name: Str, kind: Kind) -> Int {
  entries.sum(entry => if entry.stint.program == name { entry.stint.amount(kind) } else { 0 })
}

spec fn members_work(entries: [Entry], members: [Bool], name: Str, kind: Kind) -> Int {
  entries.sum(entry => if members.get(entry.account) == true and entry.stint.program == name {
    entry.stint.amount(kind)
  } else {
    0
  })
}

spec fn found_in(entries: [Entry], stretch: Stretch, name: Str, kind: Kind) -> Int {
  entries.sum(entry => if entry.stint.program == name {
    entry.stint.found_in(stretch, kind)
  } else {
    0
  })
}

// Cutting a stretch in two loses none of a program's work, and repeats none. So nor do more cuts.
pub proof fn halves_add_up(entries: [Entry], both: Stretch, cut: Duration, name: Text, kind: Kind) {
  require both.from <= cut <= both.to

  spec first = Stretch { from: both.from, to: cut, reaches_end: false }
  spec second = Stretch { ..both, from: cut }
  claim found_in(entries, first, name, kind) + found_in(entries, second, name, kind)
    == found_in(entries, both, name, kind)
}

// The stretch that hasn't been cut has all of it, since no sample is taken before the run begins.
pub proof fn whole_has_all(entries: [Entry], end: Duration, name: Text, kind: Kind) {
  require every entry in entries {
    every burst in entry.stint.bursts { burst.to >= 0s }
  }

  claim found_in(entries, Stretch.whole(end), name, kind) == work_of(entries, name, kind)
}

// How many of a process's stints had ended by then.
fn stint_at(account: Account, moment: Duration) -> Size {
  account.earlier.partition_point(stint => stint.until < moment)
}

fn entries_of(account: Account, first_id: Size, parent: Size?) -> List<Entry> {
  stints = account.earlier + [account.current]
  var entries = List<Entry>()
  for at, stint in stints {
    invariant entries.sum(entry => entry.stint.seen) == stints[..at].sum(done => done.seen)
    invariant entries.sum(entry => entry.stint.estimated)
      == stints[..at].sum(done => done.estimated)

    entries.push(Entry {
      id: first_id + at,
      parent: if at == 0 { parent } else { Size(first_id + at - 1) },
      account: account.id,
      pid: account.latest.pid,
      is_orphan: account.parent is none and account.id > 0,
      is_glimpsed: stints.size == 1 and stint.samples == 1,
      stint,
    })
  }

  entries
}
