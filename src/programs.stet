// Adds up the accounts by program, so that a script that runs a thousand times stands out.
import ./ledger { Account }

pub data Program {
  name: Text,
  processes: Int = 0,
  seen: Int = 0,
  // These two are estimates.
  brief_children: Int = 0,
  last_moments: Int = 0,
  // The programs that its children ran, and how many of each were seen in just one sample. The
  // unseen ones were probably like them.
  glimpsed: Map<Text, Int> = Map(),
}

pub fn Program.work(self) -> Int { @seen + @brief_children + @last_moments }

// Each account has to be at the position that is its id. The busiest program comes first.
pub fn of(accounts: [Account]) -> List<Program> {
  // Each account is counted once, and its estimate stays out of what was seen.
  claim result.sum(program => program.seen) == accounts.sum(account => account.latest.times.own)
  claim result.sum(program => program.brief_children + program.last_moments)
    == accounts.sum(account => account.estimated)

  var programs = Map<Text, Program>()
  for at, account in accounts {
    invariant programs.values().sum(program => program.seen)
      == accounts[..at].sum(done => done.latest.times.own)
    invariant programs.values().sum(program => program.brief_children + program.last_moments)
      == accounts[..at].sum(done => done.estimated)

    name = account.latest.program
    edit program = programs.get_or_insert(name, Program { name })
    program.processes += 1
    program.seen += account.seen()
    program.brief_children += account.estimated - account.last_moments
    program.last_moments += account.last_moments

    if account.samples == 1 and account.parent is some(id) {
      parent = accounts[id].latest.program
      programs.get_or_insert(parent, Program { name: parent }).glimpsed.increment(name)
    }
  }

  programs.values().sorted_by(program => -program.work())
}
