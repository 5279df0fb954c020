fn step(parent: Size?, before: (Ticks, Ticks), after: (Ticks, Ticks)?) -> Step {
  Step {
    parent,
    before: Times { own: before.0, children: before.1 },
    after: after.map(times => Times { own: times.0, children: times.1 }),
  }
}

test "growth that no known child explains is unseen work" {
  expect roll_up([step(none, (3, 10), (4, 50))]) == [Tally { parent: none, seen: 1, unseen: 40 }]
}

test "three generations that end at once are taken out of the survivor's total" {
  tallies = roll_up([
    step(none, (1, 0), (1, 100)),
    step(0, (5, 20), none),
    step(1, (30, 0), none),
    step(2, (40, 0), none),
  ])

  expect tallies.map(tally => tally.unseen) == [5, 0, 0, 0]
  expect tallies[0].passed_up == 0
}

test "an orphan's time is found in the ancestor that adopted it" {
  tallies = roll_up([
    step(none, (0, 0), (0, 52)),
    step(0, (0, 0), (0, 1)),
    step(1, (1, 0), none),
    step(2, (50, 0), none),
  ])

  expect tallies.map(tally => tally.unseen) == [2, 0, 0, 0]
}

test "a sibling's total doesn't pay for a process" {
  tallies = roll_up([step(none, (0, 0), (0, 0)), step(0, (9, 0), none), step(0, (0, 0), (0, 30))])
  expect tallies[2].unseen == 30
  expect tallies[0].passed_up == 9
}

expect roll_up([]) == []
