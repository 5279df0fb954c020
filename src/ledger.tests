import ./samples { books_after, sighting }

fn charges(books: Ledger) -> List<(Ticks, Ticks)> {
  books.accounts().map(account => (account.seen(), account.estimated))
}

test "a child's time isn't counted again in its parent, or in its grandparent" {
  books = books_after([
    Sample { at: 1s, newcomers: [sighting(5, 1, 1), sighting(6, 5, 2), sighting(7, 6, 90)] },
    Sample { at: 2s, known: [sighting(5, 1, 1), sighting(6, 5, 3, 130), none] },
    Sample { at: 3s, known: [sighting(5, 1, 2, 133), none] },
    Sample { at: 4s, known: [none] },
  ])

  expect charges(books) == [(2, 0), (3, 40), (90, 0)]
  expect (books.collected, books.discarded) == (135, 0)
  expect books.accounts().map(account => account.current.until) == [3s, 2s, 1s]
  expect books.accounts()[1].current.bursts == [
    Burst { from: 0s, to: 1s, seen: 2, estimated: 0, last_moments: 0 },
    Burst { from: 1s, to: 2s, seen: 1, estimated: 40, last_moments: 40 },
  ]
}

test "a reused number gets a new account, and so do its children" {
  books = books_after([
    Sample { at: 1s, newcomers: [sighting(5, 1, 0), sighting(6, 5, 10)] },
    Sample {
      at: 2s,
      known: [sighting(5, 1, 0, 10), none],
      newcomers: [sighting(6, 5, 25), sighting(7, 6, 1)],
    },
  ])

  expect charges(books) == [(0, 0), (10, 0), (25, 0), (1, 0)]
  expect books.accounts().map(account => account.parent) == [none, 0, 0, 2]
}

test "an orphan keeps its place in the tree, but its time goes to whoever adopted it" {
  books = books_after([
    Sample { at: 1s, newcomers: [sighting(5, 1, 0), sighting(6, 5, 0), sighting(7, 6, 9)] },
    Sample { at: 2s, known: [sighting(5, 1, 0), none, sighting(7, 1, 50)] },
    Sample { at: 3s, known: [sighting(5, 1, 0, 20), none] },
  ])

  expect charges(books) == [(0, 20), (0, 0), (50, 0)]
  expect books.accounts()[2].parent == 1
  expect books.collected == 50
}

test "time that reaches no total is set aside, and doesn't hide later work" {
  books = books_after([
    Sample { at: 1s, newcomers: [sighting(5, 1, 0), sighting(6, 5, 70)] },
    Sample { at: 2s, known: [sighting(5, 1, 0), none] },
    Sample { at: 3s, known: [sighting(5, 1, 0, 30)] },
  ])

  expect charges(books) == [(0, 30), (70, 0)]
  expect books.discarded == 70
}

test "a counter that dips isn't counted again" {
  books = books_after([
    Sample { at: 1s, newcomers: [sighting(5, 1, 8, 9)] },
    Sample { at: 2s, known: [sighting(5, 1, 0, 0)] },
    Sample { at: 3s, known: [sighting(5, 1, 8, 9)] },
  ])
  expect charges(books) == [(8, 9)]
}

test "a busy child's last moments aren't taken for tiny helpers, and an idle one's are no excuse" {
  var books = Ledger.new()
  books.record(Sample {
    at: 1s,
    newcomers: [sighting(5, 1, 0), sighting(6, 5, 0), sighting(7, 6, 90)],
  })

  books.record(Sample {
    at: 2s,
    known: [sighting(5, 1, 0), sighting(6, 5, 0), sighting(7, 6, 190)],
  })

  books.record(Sample {
    at: 3s,
    known: [sighting(5, 1, 0, 250), none, none],
    newcomers: [sighting(8, 5, 0)],
  })

  expect (books.open[0].estimated, books.open[0].current.last_moments) == (60, 60)

  books.record(Sample { at: 4s, known: [sighting(5, 1, 0, 330), none] })
  expect (books.open[0].estimated, books.open[0].current.last_moments) == (140, 60)
  expect books.open[0].current.bursts.map(burst => (burst.to, burst.last_moments))
    == [(3s, 60), (4s, 0)]
}

test "well-formed books have each id once, and each parent before its child" {
  books = books_after([
    Sample { at: 1s, newcomers: [sighting(5, 1, 0), sighting(6, 5, 0)] },
    Sample { at: 2s, known: [none, sighting(6, 1, 0)] },
  ])
  expect books.is_well_formed()

  (parent, child) = (books.closed[0], books.open[0])
  expect not Ledger { ..books, open: [parent] }.is_well_formed()
  expect not Ledger { ..books, open: [Account { ..child, id: 2 }] }.is_well_formed()
  expect not Ledger { ..books, open: [Account { ..child, parent: 1 }] }.is_well_formed()
}
