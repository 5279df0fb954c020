// Generates builds, for the other tests.
import ./ledger { Ledger, Sample, Sighting }
import ./rollup { Times }
import ./run { Run }

// The larger amounts take the figures past a minute, and past the width of their columns.
pub type Scale = ticks | minutes | days
pub type Name = make | cc | sed | script

pub data Change {
  has_gone: Bool = false,
  own: u8 = 0,
  children: u8 = 0,
  becomes: Name? = none,
  adopted_by: u8? = none,
  ignores_sigchld: Bool = false,
}

pub data Birth { name: Name, parent: u8, own: u8, children: u8, ignores_sigchld: Bool }
pub data Round { changes: List<Change>, births: List<Birth> } where births.size <= 6

pub data Build { rounds: List<Round>, scale: Scale, command_micros: u32, orphan_micros: u32 }
  where rounds.size <= 6

// How much the times grew while the samples showed a process as some program.
pub data Growth { own: Int = 0, children: Int = 0 }

fn show(edit shown: Map<Text, Growth>, program: Str, own: Int, children: Int) {
  edit growth = shown.get_or_insert(program, Growth {})
  growth.own += own
  growth.children += children
}

pub fn seen_in(shown: Map<Text, Growth>) -> Int { shown.values().sum(growth => growth.own) }

pub fn run_of(build: Build) -> (Run, Map<Text, Growth>) {
  unit = match build.scale {
    :ticks => 1
    :minutes => 601
    :days => 100_003
  }

  var books = Ledger.new(), shown = Map<Text, Growth>(), pids = 1
  for at, round in build.rounds {
    var sample = Sample { at: 1s * (at + 1) }
    for position, account in books.open {
      change = round.changes.get(position) else Change {}
      last = account.latest
      times = Times {
        own: last.times.own + unit * change.own,
        children: last.times.children + unit * change.children,
      }

      var now = Sighting { ..last, times, ignores_sigchld: change.ignores_sigchld }
      if change.adopted_by is some(elder) { now.parent_pid = 1 + elder % (now.pid - 1) }
      if change.becomes is some(name) {
        now = Sighting { ..now, program: name.name, arguments_at: (u64(at), 0) }
        now.command_line = "{name.name} {now.pid}.c"
      }

      sample.known.push(if change.has_gone { none } else { now })
      if not change.has_gone {
        show(edit shown, now.program, unit * change.own, unit * change.children)
      }
    }

    for birth in round.births {
      parent_pid = 1 + birth.parent % pids
      pids += 1
      sample.newcomers.push(Sighting {
        pid: pids,
        parent_pid,
        program: birth.name.name,
        command_line: "{birth.name.name} {pids}.c",
        times: Times { own: unit * birth.own, children: unit * birth.children },
        ignores_sigchld: birth.ignores_sigchld,
      })

      show(edit shown, birth.name.name, unit * birth.own, unit * birth.children)
    }

    books.record(sample)
  }

  run = Run {
    ending: :exited(0),
    books,
    command_usage: 1us * build.command_micros,
    orphan_usage: 1us * build.orphan_micros,
  }

  (run, shown)
}

pub type Rows = Int where 1 <= it <= 6
pub type Narrow = Int where 50 <= it <= 120

pub fn estimated_in(run: Run) -> Int {
  (run.books.open + run.books.closed).sum(account => account.estimated)
}
