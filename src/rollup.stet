// Works out how much new work was done between two samples.
//
// When a parent waits for a child, the kernel adds all of the child's time to the parent's total
// for its children. The part of that time that earlier samples had counted isn't new. So it's
// passed up the tree, and taken out of the first totals that have grown. The rest of their growth
// is work that nobody saw.
part rollup_proofs

// The kernel's clock ticks, which are hundredths of a second.
pub type Ticks = Size

pub const tick = 10ms

// A process's own processor time, and the total for the children that it has waited for.
pub data Times { own: Ticks = 0, children: Ticks = 0 }

pub fn Times.total(self) -> Int { @own + @children }

// What happened to one process. `parent` is the position of its parent at the earlier sample, or
// none at the top of the tree. `after` is none if it has gone, and a new process has zeros
// `before`.
pub data Step { parent: Size?, before: Times, after: Times? }
  where if after is some(now) { now.own >= before.own and now.children >= before.children }

// What one process adds to the count in the interval, and what it passes up.
pub data Tally {
  parent: Size?,
  // How much its own time grew.
  seen: Ticks = 0,
  // The growth in its children's total that no sample has counted.
  unseen: Ticks = 0,
  // Time that was counted before, and has to turn up in a total further up the tree.
  passed_up: Int = 0,
}

pub spec fn is_ancestors_first(steps: [Step]) -> Bool {
  every at in 0..steps.size {
    if steps[at].parent is some(parent) { parent < at }
  }
}

pub spec fn passed_to(tallies: [Tally], parent: Size?) -> Int {
  tallies.sum(tally => if tally.parent == parent { tally.passed_up } else { 0 })
}

// Whether a tally agrees with the readings, given the counted time that arrives from below.
spec fn fits(step: Step, arriving: Int, tally: Tally) -> Bool {
  tally.parent == step.parent and tally.passed_up >= 0 and match step.after {
    some(after) => {
      absorbed = arriving - tally.passed_up
      tally.seen == after.own - step.before.own
        and absorbed >= 0
        and tally.unseen + absorbed == after.children - step.before.children
    }
    none => {
      tally.seen == 0
        and tally.unseen == 0
        and tally.passed_up == step.before.own + step.before.children + arriving
    }
  }
}

// Whether this could be what really happened. Several stories may fit, since an orphan's time can
// skip a generation, and a parent that ignores SIGCHLD throws its children's time away.
pub spec fn could_have_happened(steps: [Step], story: [Tally]) -> Bool {
  story.size == steps.size
    and every at in 0..steps.size { fits(steps[at], passed_to(story, Size(at)), story[at]) }
}

pub fn roll_up(steps: [Step]) -> List<Tally> {
  proved require is_ancestors_first(steps)
  claim could_have_happened(steps, result)

  // A process is charged an estimate only when all the counted time from below has been taken out.
  claim every tally in result { tally.unseen == 0 or tally.passed_up == 0 }

  var tallies = steps.map(step => Tally { parent: step.parent })
  var arriving = List.filled(steps.size, 0)
  for at, step in reverse steps {
    invariant every i in 0..steps.size {
      arriving[i] >= 0 and arriving[i] == passed_to(tallies, Size(i))
    }

    invariant every i in at..steps.size {
      fits(steps[i], arriving[i], tallies[i])
        and (tallies[i].unseen == 0 or tallies[i].passed_up == 0)
    }

    tally = tally_of(step, arriving[at])
    tallies[at] = tally
    if step.parent is some(parent) { arriving[parent] += tally.passed_up }
  }

  tallies
}

fn tally_of(step: Step, arriving: Int) -> Tally {
  require arriving >= 0

  after = step.after
    else return Tally { parent: step.parent, passed_up: step.before.total() + arriving }

  growth = after.children - step.before.children
  absorbed = min(growth, arriving)
  Tally {
    parent: step.parent,
    seen: after.own - step.before.own,
    unseen: growth - absorbed,
    passed_up: arriving - absorbed,
  }
}
