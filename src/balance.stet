// Checks the sum of the accounts against the usage that was reported at exit.
import ./ledger { Ledger }
import ./rollup { tick }

pub data Balance {
  seen: Duration,
  estimated: Duration,
  // These two were counted, but no usage at exit can include them.
  left_running: Duration,
  discarded: Duration,
  // This is negative if more was counted than was reported.
  unexplained: Duration,
  reported: Duration,
}

pub fn of(books: Ledger, reported: Duration) -> Balance {
  // Nothing but the usage at exit decides the remainder, so no estimate is stretched to fit it.
  claim result.unexplained == reported - tick * books.collected

  seen = books.open.sum(account => account.seen()) + books.closed.sum(account => account.seen())
  estimated =
    books.open.sum(account => account.estimated) + books.closed.sum(account => account.estimated)
  left_running = books.open.sum(account => account.latest.times.total())
  Balance {
    seen: tick * seen,
    estimated: tick * estimated,
    left_running: tick * left_running,
    discarded: tick * books.discarded,
    unexplained: reported - tick * (seen + estimated - left_running - books.discarded),
    reported,
  }
}
