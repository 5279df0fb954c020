import ./ledger { Sample, Sighting }
import ./samples { books_after, named, sighting }

fn pids_under(pid: Int, accounts: [Account]) -> List<Int> {
  members = of(accounts, pid).members
  accounts.filter(account => members[account.id]).map(account => account.latest.pid)
}

test "a family has every generation below its process, and nobody above or beside it" {
  accounts = books_after([
    Sample {
      at: 1s,
      newcomers: [sighting(5, 1), sighting(6, 5), sighting(7, 5), sighting(8, 6), sighting(9, 8)],
    },
  ]).accounts()

  expect pids_under(5, accounts) == [5, 6, 7, 8, 9]
  expect pids_under(6, accounts) == [6, 8, 9]
  expect pids_under(7, accounts) == [7]
  expect of(accounts, 1) fails NotOne { holders: 0 }
  expect of([], 5) fails NotOne { holders: 0 }
}

test "an orphan belongs where it was first seen, whoever adopts it" {
  accounts = books_after([
    Sample { at: 1s, newcomers: [sighting(5, 1), sighting(6, 5), sighting(7, 6), sighting(8, 7)] },
    Sample { at: 2s, known: [sighting(5, 1), sighting(6, 5), none, sighting(8, 6)] },
    Sample {
      at: 3s,
      known: [sighting(5, 1), none, sighting(8, 1)],
      newcomers: [sighting(9, 8), sighting(10, 1)],
    },
  ]).accounts()

  expect pids_under(7, accounts) == [7, 8, 9]
  expect pids_under(5, accounts) == [5, 6, 7, 8, 9]
  expect pids_under(10, accounts) == [10]
}

test "a reused number can't be chosen, and doesn't bring its next holder into a family" {
  (make, left, right) = (sighting(5, 1), sighting(6, 5), sighting(7, 5))
  accounts = books_after([
    Sample { at: 1s, newcomers: [make, left, right, sighting(8, 6)] },
    Sample {
      at: 2s,
      known: [make, left, right, none],
      newcomers: [sighting(8, 7), sighting(9, 8)],
    },
  ]).accounts()

  expect of(accounts, 8) fails NotOne { holders: 2 }
  expect pids_under(6, accounts) == [6, 8]
  expect pids_under(7, accounts) == [7, 8, 9]
}

test "a family is named for the last program that its process ran" {
  script = named("lib.sh", sighting(5, 1))
  accounts = books_after([
    Sample { at: 1s, newcomers: [script] },
    Sample { at: 2s, known: [script], newcomers: [named("cc", sighting(6, 5))] },
    Sample {
      at: 3s,
      known: [Sighting { ..script, program: "gen.pl", arguments_at: (7, 0) }, none],
    },
  ]).accounts()

  expect of(accounts, 5) == Family { pid: 5, program: "gen.pl", members: [true, true] }
}
