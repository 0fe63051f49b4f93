// Why a load that's started as advised has sun for every second of its run, by the frame itself.
part of load

pub proof fn load_gets_the_first_unbroken_sun(
  frame: Frame,
  wind: Drift,
  setup: Setup,
  now: Size,
  need: Period,
  has_cloud_on_rim: Bool,
) {
  require setup.sun.is_in(frame, now)

  spec outlook = forecast.predict(frame, wind, setup, now)
  spec advised = advice(outlook, need, has_cloud_on_rim)
  spec may_start_now = not has_cloud_on_rim

  // Nothing that's listed interrupts the load, and it never runs on sky that nobody has seen.
  claim if advised is :start(start) {
    not is_spoiled(outlook.changes, need, start)
      and start + need <= outlook.reach
      and is_clear_from(frame, wind, setup, now, start, start + need)
  }

  // With cloud on the glare's rim, the clear spell that has already begun may be only the disc.
  claim if not may_start_now and advised is :start(start) {
    start > 0 and not is_clear_from(frame, wind, setup, now, 0, start)
  }

  // No earlier second outside that spell would do, whether or not a change is listed for it.
  claim every t in 0..(if advised is :start(start) { start } else { outlook.reach + 1 }) {
    t + need > outlook.reach
      or not is_clear_from(frame, wind, setup, now, t, t + need)
      or (not may_start_now and is_clear_from(frame, wind, setup, now, 0, t))
  } by {
    if t + need <= outlook.reach
        and is_clear_from(frame, wind, setup, now, t, t + need)
        and (may_start_now or not is_clear_from(frame, wind, setup, now, 0, t)) {
      // Then a listed start at or before `t` would have done, and been advised.
      spell_has_a_start(frame, wind, setup, now, need, may_start_now, t)
    }
  }

  prove is_in_order(outlook)
  if advised is :start(start) { run_is_clear(frame, wind, setup, now, start, start + need) }
}

spec fn is_clear_from(
  frame: Frame,
  wind: Drift,
  setup: Setup,
  now: Size,
  first: Int,
  last: Int,
) -> Bool {
  every t in first..last + 1 {
    forecast.stop_due(frame, wind, setup, now, t) is none
      and forecast.state_due(frame, wind, setup, now, t) == State.clear
  }
}

proof fn run_is_clear(frame: Frame, wind: Drift, setup: Setup, now: Size, first: Int, last: Int) {
  require setup.sun.is_in(frame, now)

  spec outlook = forecast.predict(frame, wind, setup, now)

  require 0 <= first <= last, will_do(outlook, last - first, true, first)
  decreases last - first

  claim is_clear_from(frame, wind, setup, now, first, last)

  if last > first { run_is_clear(frame, wind, setup, now, first, last - 1) }
}

// A run that's clear throughout could as well begin where its clear spell does.
proof fn spell_has_a_start(
  frame: Frame,
  wind: Drift,
  setup: Setup,
  now: Size,
  need: Period,
  may_start_now: Bool,
  first: Int,
) {
  require setup.sun.is_in(frame, now)

  spec outlook = forecast.predict(frame, wind, setup, now)

  require 0 <= first, first + need <= outlook.reach
  require is_clear_from(frame, wind, setup, now, first, first + need)
  require may_start_now or not is_clear_from(frame, wind, setup, now, 0, first)
  decreases first

  claim any start in 0..first + 1 { will_do(outlook, need, may_start_now, start) }

  if first > 0 and forecast.state_due(frame, wind, setup, now, first - 1) == State.clear {
    spell_has_a_start(frame, wind, setup, now, need, may_start_now, first - 1)
  } else {
    prove will_do(outlook, need, may_start_now, first)
  }
}
