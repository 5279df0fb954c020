// Adds up the work by program, so that a script that runs a thousand times stands out.
import ./roster { Entry }

pub data Program {
  name: Text,
  // This is 0 if it only ran outside the chosen stretch, where it may still have earned a warning.
  processes: Int = 0,
  seen: Int = 0,
  // These two are estimates.
  brief_children: Int = 0,
  last_moments: Int = 0,
  // The programs that its children ran, and how many of each were seen in just one sample. The
  // unseen ones were probably like them.
  glimpsed: Map<Text, Int> = Map(),
  // Some of its processes had children whose time the kernel kept no total of.
  discards_child_time: Bool = false,
}

pub fn Program.work(self) -> Int { @seen + @brief_children + @last_moments }

spec fn has_own_work(program: Program, name: Str, entries: [Entry]) -> Bool {
  program.name == name
    and program.seen == roster.work_of(entries, name, :seen)
    and program.brief_children == roster.work_of(entries, name, :brief_children)
    and program.last_moments == roster.work_of(entries, name, :last_moments)
}

// The busiest program comes first.
pub fn of(entries: [Entry]) -> List<Program> {
  // Each entry is counted once, and its estimate stays out of what was seen.
  claim result.sum(program => program.seen) == entries.sum(entry => entry.stint.seen)
  claim result.sum(program => program.brief_children + program.last_moments)
    == entries.sum(entry => entry.stint.estimated)

  // Each program has its own entries' work, as seen or as the right estimate.
  claim every program in result { has_own_work(program, program.name, entries) }

  var programs = Map<Text, Program>()
  for at, entry in entries {
    invariant programs.values().sum(program => program.seen)
      == entries[..at].sum(done => done.stint.seen)
    invariant programs.values().sum(program => program.brief_children + program.last_moments)
      == entries[..at].sum(done => done.stint.estimated)
    invariant every key: Text {
      has_own_work(programs.get(key) else Program { name: key }, key, entries[..at])
    }

    stint = entry.stint
    name = stint.program
    edit program = programs.get_or_insert(name, Program { name })
    if entry.is_in_stretch { program.processes += 1 }
    program.seen += stint.seen
    program.brief_children += stint.estimated - stint.last_moments
    program.last_moments += stint.last_moments
    if stint.discards_child_time { program.discards_child_time = true }

    if entry.is_in_stretch and entry.is_glimpsed and entry.parent is some(id) {
      parent = entries[id].stint.program
      programs.get_or_insert(parent, Program { name: parent }).glimpsed.increment(name)
    }
  }

  programs.values().sorted_by(program => -program.work())
}
