// Checks the sum of the accounts against the usage that was reported at exit.
import ./ledger { Ledger }
import ./rollup { tick }

pub data Balance {
  seen: Duration,
  estimated: Duration,
  // These two were counted, but no usage at exit can include them.
  left_running: Duration,
  discarded: Duration,
  // This is negative if more was counted than was reported.
  unexplained: Duration,
  reported: Duration,
}

// A Duration stops growing at about 36,000 years, so sums are only exact short of that.
const aeon = 24h * 365 * 10_000

pub fn of(books: Ledger, reported: Duration) -> Balance {
  // Nothing but the usage at exit decides the remainder, so no estimate is stretched to fit it.
  claim result.unexplained == reported - tick * books.collected

  // Nothing that was estimated is in what was seen, and the parts add up.
  claim result.seen == tick * (books.open + books.closed).sum(account => account.latest.times.own)
  claim result.estimated == tick * (books.open + books.closed).sum(account => account.estimated)
  claim result.discarded == tick * books.discarded and result.reported == reported
  claim if result.seen + result.estimated < aeon and 0s <= reported < aeon {
    result.seen + result.estimated - result.left_running - result.discarded + result.unexplained
      == reported
  }

  seen = books.open.sum(account => account.seen()) + books.closed.sum(account => account.seen())
  estimated =
    books.open.sum(account => account.estimated) + books.closed.sum(account => account.estimated)
  left_running = books.open.sum(account => account.latest.times.total())
  Balance {
    seen: tick * seen,
    estimated: tick * estimated,
    left_running: tick * left_running,
    discarded: tick * books.discarded,
    unexplained: reported - tick * (seen + estimated - left_running - books.discarded),
    reported,
  }
}
