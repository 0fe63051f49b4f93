import ./forecast { Change, State }

fn outlook_of(state: State, changes: [(Seconds, State)], reach: Seconds) -> Forecast {
  listed = changes.map(((after, next)) => Change { after, state: next })
  Forecast { state, changes: listed, reach, limit: :horizon }
}

test "shade or blocking on a load's last second spoils its start" {
  dark = each(State.shaded, State.blocked)
  outlook = outlook_of(:clear, [(38, dark), (91, :clear), (188, dark)], 240)
  expect earliest_start(outlook, 37) == 0
  expect earliest_start(outlook, 38) == 91
  expect earliest_start(outlook, 96) == 91
  expect earliest_start(outlook, 97) is none
}

test "a load may end on the forecast's last second, and no later" {
  expect earliest_start(outlook_of(:clear, [], 86400), 86400) == 0
  expect earliest_start(outlook_of(:clear, [], 86399), 86400) is none
  expect earliest_start(outlook_of(:clear, [], 0), 1) is none
  expect earliest_start(outlook_of(:shaded, [(40, :clear)], 100), 60) == 40
  expect earliest_start(outlook_of(:shaded, [(40, :clear)], 100), 61) is none
}

type Short = Int where 1 <= it <= 6

test "it finds the same start as trying each second in turn" (
  now: State,
  spells: List<(State, Short)>,
  need: Short,
  may_start_now: Bool,
) {
  var states: List<State> = [now]
  for (state, length) in spells { states.grow_by(length, state) }
  var changes = List<(Seconds, State)>(), expected: Int? = none
  for t in 1..states.size {
    if states[t] != states[t - 1] { changes.push((t, states[t])) }
  }

  for t in reverse 0..states.size - need {
    is_allowed = may_start_now or states[..t].any(state => state != :clear)
    if is_allowed and states[t..t + need + 1].all(state => state == :clear) { expected = t }
  }

  expect earliest_start(outlook_of(now, changes, states.size - 1), need, may_start_now) == expected
}
