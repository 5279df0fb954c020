// A stint is the part of a process's life that it spends running one program.
import bytes { Bytes }
import ./rollup { Ticks }
import ./stretch { Stretch }

// The work that was charged between two moments, by the sample that was taken at the second.
pub data Burst { from: Duration, to: Duration, seen: Ticks, estimated: Ticks, last_moments: Ticks }
  where last_moments <= estimated

pub type Stint {
  pub program: Text = "",
  pub command_line: Text = "",
  pub readonly from: Duration,
  // When it was last seen running, or first seen to have exited.
  pub until: Duration,
  pub readonly samples: Int = 0,
  pub readonly seen: Ticks = 0,
  // The work below it that nobody saw.
  pub readonly estimated: Ticks = 0,
  // The part of that which was probably done by known children, after their last sample.
  pub readonly last_moments: Ticks = 0,
  pub readonly bursts: List<Burst> = [],
  // A sample found it ignoring SIGCHLD while it had a child.
  pub discards_child_time: Bool = false,
}
  claim @last_moments <= @estimated
  // The timeline is drawn from the bursts, which have each tick once, as seen or as estimated.
  claim @bursts.sum(burst => burst.seen) == @seen
  claim @bursts.sum(burst => burst.estimated) == @estimated
  claim @bursts.sum(burst => burst.last_moments) == @last_moments

pub Stint is Bytes

pub fn Stint.new(from: Duration) -> Stint { Stint { from, until: from } }

pub fn Stint.work(self) -> Int { @seen + @estimated }

// Adds what one sample found.
pub fn Stint.charge(edit self, burst: Burst) {
  @samples += 1
  @seen += burst.seen
  @estimated += burst.estimated
  @last_moments += burst.last_moments
  if burst.seen + burst.estimated > 0 { @bursts.push(burst) }
}

// The same stint, with only the work that the stretch's samples found.
pub fn Stint.within(self, stretch: Stretch) -> Stint {
  claim result.program == @program
  claim every kind: Kind { result.amount(kind) == @found_in(stretch, kind) }

  bursts = @bursts.filter(burst => stretch.has(burst.to))
  Stint {
    ..self,
    seen: bursts.sum(burst => burst.seen),
    estimated: bursts.sum(burst => burst.estimated),
    last_moments: bursts.sum(burst => burst.last_moments),
    bursts,
  }
}

// The three figures that a report gives for a program.
pub type Kind = seen | brief_children | last_moments

pub spec fn Stint.amount(self, kind: Kind) -> Int {
  match kind {
    :seen => @seen
    :brief_children => @estimated - @last_moments
    :last_moments => @last_moments
  }
}

spec fn Burst.amount(self, kind: Kind) -> Int {
  match kind {
    :seen => @seen
    :brief_children => @estimated - @last_moments
    :last_moments => @last_moments
  }
}

pub spec fn Stint.found_in(self, stretch: Stretch, kind: Kind) -> Int {
  @bursts.sum(burst => if stretch.has(burst.to) { burst.amount(kind) } else { 0 })
}
