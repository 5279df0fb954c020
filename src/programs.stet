// Adds up the work by program, so that a script that runs a thousand times stands out.
import ./roster { Entry, Roster }

pub data Program {
  name: Text,
  // Of two that did the same work, the one that was found first is listed first.
  first_id: Size = 0,
  processes: Int = 0,
  seen: Int = 0,
  // These two are estimates.
  brief_children: Int = 0,
  last_moments: Int = 0,
}

pub fn Program.work(self) -> Int { @seen + @brief_children + @last_moments }

spec fn has_own_work(program: Program, name: Str, entries: [Entry]) -> Bool {
  program.name == name
    and program.seen == roster.work_of(entries, name, :seen)
    and program.brief_children == roster.work_of(entries, name, :brief_children)
    and program.last_moments == roster.work_of(entries, name, :last_moments)
}

// The busiest program comes first.
pub fn of(listed: Roster) -> List<Program> {
  // Each entry is counted once, and its estimate stays out of what was seen.
  claim result.sum(program => program.seen) == listed.entries.sum(entry => entry.stint.seen)
  claim result.sum(program => program.brief_children + program.last_moments)
    == listed.entries.sum(entry => entry.stint.estimated)

  // Each program has its own entries' work, as seen or as the right estimate.
  claim every program in result { has_own_work(program, program.name, listed.entries) }

  entries = listed.entries
  first_ids = first_ids_in(listed)
  var programs = Map<Text, Program>()
  for at, entry in entries {
    invariant programs.values().sum(program => program.seen)
      == entries[..at].sum(done => done.stint.seen)
    invariant programs.values().sum(program => program.brief_children + program.last_moments)
      == entries[..at].sum(done => done.stint.estimated)
    invariant every key: Text {
      has_own_work(programs.get(key) else Program { name: key }, key, entries[..at])
    }

    stint = entry.stint
    name = stint.program
    edit program = programs.get_or_insert(name, Program { name, first_id: first_ids[name] })
    program.processes += 1
    program.seen += stint.seen
    program.brief_children += stint.estimated - stint.last_moments
    program.last_moments += stint.last_moments
  }

  programs.values().sorted_by(program => (-program.work(), program.first_id))
}

fn first_ids_in(listed: Roster) -> Map<Text, Size> {
  var ids = Map<Text, Size>()
  for id, node in listed.tree { _ = ids.get_or_insert(node.program, id) }

  ids
}

// For each program, the programs that its children ran, and how many of each were seen in just one
// sample. The unseen ones were probably like them.
pub fn glimpsed_children(listed: Roster) -> Map<Text, Map<Text, Int>> {
  var children = Map<Text, Map<Text, Int>>()
  for entry in listed.entries {
    if entry.is_glimpsed and listed.parent_of(listed.tree[entry.id]) is some(parent) {
      children.get_or_insert(listed.tree[parent].program, Map()).increment(entry.stint.program)
    }
  }

  children
}
