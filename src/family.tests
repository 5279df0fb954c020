import ./ledger { Ledger, Sample, Sighting }

fn process(pid: Int, parent_pid: Int, program: Str = "") -> Sighting {
  Sighting { pid, parent_pid, program }
}

fn accounts_after(samples: [Sample]) -> List<Account> {
  var books = Ledger.new()
  for sample in samples { books.record(sample) }
  books.accounts()
}

fn pids_under(pid: Int, accounts: [Account]) -> List<Int> {
  members = of(accounts, pid).members
  accounts.filter(account => members[account.id]).map(account => account.latest.pid)
}

test "a family has every generation below its process, and nobody above or beside it" {
  accounts = accounts_after([
    Sample {
      at: 1s,
      newcomers: [process(5, 1), process(6, 5), process(7, 5), process(8, 6), process(9, 8)],
    },
  ])

  expect pids_under(5, accounts) == [5, 6, 7, 8, 9]
  expect pids_under(6, accounts) == [6, 8, 9]
  expect pids_under(7, accounts) == [7]
  expect of(accounts, 1) fails NotOne { holders: 0 }
  expect of([], 5) fails NotOne { holders: 0 }
}

test "an orphan belongs where it was first seen, whoever adopts it" {
  accounts = accounts_after([
    Sample { at: 1s, newcomers: [process(5, 1), process(6, 5), process(7, 6), process(8, 7)] },
    Sample { at: 2s, known: [process(5, 1), process(6, 5), none, process(8, 6)] },
    Sample {
      at: 3s,
      known: [process(5, 1), none, process(8, 1)],
      newcomers: [process(9, 8), process(10, 1)],
    },
  ])

  expect pids_under(7, accounts) == [7, 8, 9]
  expect pids_under(5, accounts) == [5, 6, 7, 8, 9]
  expect pids_under(10, accounts) == [10]
}

test "a reused number can't be chosen, and doesn't bring its next holder into a family" {
  (make, left, right) = (process(5, 1), process(6, 5), process(7, 5))
  accounts = accounts_after([
    Sample { at: 1s, newcomers: [make, left, right, process(8, 6)] },
    Sample { at: 2s, known: [make, left, right, none], newcomers: [process(8, 7), process(9, 8)] },
  ])

  expect of(accounts, 8) fails NotOne { holders: 2 }
  expect pids_under(6, accounts) == [6, 8]
  expect pids_under(7, accounts) == [7, 8, 9]
}

test "a family is named for the last program that its process ran" {
  script = process(5, 1, "lib.sh")
  accounts = accounts_after([
    Sample { at: 1s, newcomers: [script] },
    Sample { at: 2s, known: [script], newcomers: [process(6, 5, "cc")] },
    Sample {
      at: 3s,
      known: [Sighting { ..script, program: "gen.pl", arguments_at: (7, 0) }, none],
    },
  ])

  expect of(accounts, 5) == Family { pid: 5, program: "gen.pl", members: [true, true] }
}
