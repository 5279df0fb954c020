import sockets { FakeSignals }

with Signals = FakeSignals.new()

// A signal reaches this program at one time, and the rest of its group at another, if at all.
data Sending { kind: SignalKind, to_us: Duration?, to_group: Duration? = none }

// Returns the signals that are passed on.
fn passed_on(sendings: [Sending]) -> List<SignalKind> {
  began = Clock.monotonic()
  for sending in sendings {
    if sending.to_us is some(time) { Signals.after(time, sending.kind) }
  }

  var passed = List<SignalKind>()
  var unheard = sendings.filter(sending => sending.to_group is not none)
  sockets.receive_signals(relayed, signals => {
    tasks.limit_waits(1s * (sendings.size + 2), () => {
      receive_each(
        signals,
        () => hear(edit unheard, Clock.monotonic() - began),
        (kind, is_owed) => {
          if is_owed { passed.push(kind) }
        },
      )
    })
  })

  passed
}

fn hear(edit unheard: List<Sending>, now: Duration) -> List<SignalKind> {
  heard = unheard.filter(sending => sending.to_group is some(time) and time <= now)
  unheard.retain(sending => not heard.has(sending))
  heard.map(sending => sending.kind)
}

type Target = us | group | others
type Choice = Int where 0 <= it < relayed.size
type Skew = Int where -90 <= it <= 90
type Steps = List<(Choice, Target, u8, Skew)> where it.size <= 8

test "a signal is passed on just if the command didn't get it too" (steps: Steps) {
  var sendings = List<Sending>(), owed = List<SignalKind>()
  for at, (choice, target, delay, skew) in steps {
    time = 1s * (at + 1) + 1ms * delay
    sendings.push(Sending {
      kind: relayed[choice],
      to_us: if target is :others { none } else { time },
      to_group: if target is :us { none } else { time + 1ms * skew },
    })

    if target is :us { owed.push(relayed[choice]) }
  }

  expect passed_on(sendings) == owed
}

test "timeout's two signals, to its child and then to its group, aren't passed on" {
  expect passed_on([
    Sending { kind: :term, to_us: 1s },
    Sending { kind: :term, to_us: 1001ms, to_group: 1001ms },
  ]) == []
}

test "one signal to the group doesn't excuse another kind" {
  expect passed_on([
    Sending { kind: :int, to_us: 1s, to_group: 1s },
    Sending { kind: :term, to_us: 1001ms },
  ]) == [:term]
}

test "a signal from before the command started is passed on, though the group had it" {
  expect passed_on([Sending { kind: :int, to_us: 0s, to_group: 0s }]) == [:int]
}
