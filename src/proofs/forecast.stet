// Why frames that differ only in hidden cells get the same forecast, and so do a fixed sun and a
// path that stays on its cell.
part of forecast

pub proof fn hidden_cells_change_no_forecast(
  one: Frame,
  other: Frame,
  wind: Drift,
  setup: Setup,
  now: Size,
) {
  require setup.sun.is_in(one, now)
  require setup.mask.sees_alike(one, other)
  claim predict(one, wind, setup, now) == predict(other, wind, setup, now)

  (first, second) = (predict(one, wind, setup, now), predict(other, wind, setup, now))
  prove first.reach == second.reach
  prove every t in 0..first.reach + 1 {
    state_due(one, wind, setup, now, t) == state_due(other, wind, setup, now, t)
  } by {
    if setup.sun.place_at(now + t) is some(sun)
        and not weighs_hidden(setup.mask, sun.x, sun.y, 1000) {
      (x, y) = (upwind(sun.x, wind.x, setup, t), upwind(sun.y, wind.y, setup, t))
      blends_agree(one, other, setup.mask, x, y, 1000 * setup.interval, setup.threshold)
    }
  }

  lists_agree(first.changes, second.changes, one, wind, setup, now, first.reach)
}

pub proof fn hidden_cells_change_no_state(one: Frame, other: Frame, setup: Setup, now: Size) {
  require setup.mask.sees_alike(one, other)
  claim state_at(one, setup, now) == state_at(other, setup, now)

  if setup.sun.place_at(now) is some(sun) and not weighs_hidden(setup.mask, sun.x, sun.y, 1000) {
    (x, y) = (sun.x * setup.interval, sun.y * setup.interval)
    blends_agree(one, other, setup.mask, x, y, 1000 * setup.interval, setup.threshold)
  }
}

proof fn blends_agree(
  one: Frame,
  other: Frame,
  mask: Mask,
  x: Int,
  y: Int,
  unit: Int,
  threshold: Int,
) {
  require mask.sees_alike(one, other), unit > 0, not weighs_hidden(mask, x, y, unit), x >= 0, y >= 0
  claim is_dark_at(one, x, y, unit, threshold) == is_dark_at(other, x, y, unit, threshold)
}

// Only one list has just a forecast's changes, in order.
proof fn lists_agree(
  one: [Change],
  other: [Change],
  frame: Frame,
  wind: Drift,
  setup: Setup,
  now: Size,
  reach: Seconds,
) {
  require lists_changes(one, frame, wind, setup, now, reach),
    lists_changes(other, frame, wind, setup, now, reach)
  claim one == other

  sorted_lists_agree(one, other)
}

spec fn is_in_order(changes: [Change]) -> Bool {
  every i in 1..changes.size { changes[i - 1].after < changes[i].after }
}

proof fn sorted_lists_agree(one: [Change], other: [Change]) {
  require is_in_order(one), is_in_order(other)
  require (every change in one { other.has(change) }), every change in other { one.has(change) }
  decreases one.size
  claim one == other

  if one.size > 0 and other.size > 0 { sorted_lists_agree(one[1..], other[1..]) }
}

// The path lasts for `left` more seconds.
pub proof fn staying_path_is_a_fixed_sun(
  frame: Frame,
  wind: Drift,
  setup: Setup,
  now: Size,
  cell: Cell,
  left: Seconds,
) {
  require setup.sun is :moving(path, start) and path.stays_on(cell, start + now + left)
  require setup.sun.is_in(frame, now)

  spec fixed_setup = Setup { ..setup, sun: :fixed(cell) }
  spec staying = predict(frame, wind, setup, now)
  spec fixed = predict(frame, wind, fixed_setup, now)
  claim staying.state == fixed.state and staying.reach == min(fixed.reach, left)
  claim every change in staying.changes { fixed.changes.has(change) }
  claim every change in fixed.changes { staying.changes.has(change) == (change.after <= left) }
  claim staying.limit
    == if staying.reach == left and left < setup.horizon { Limit.end_of_path } else { fixed.limit }

  prove every t in 0..left + 1 { setup.sun.place_at(now + t) == cell.place() }
  prove setup.sun.place_at(now) == cell.place(), setup.sun.place_at(now + left + 1) is none
  prove every t in 0..left + 1 {
    stop_due(frame, wind, setup, now, t) == stop_due(frame, wind, fixed_setup, now, t)
      and state_due(frame, wind, setup, now, t) == state_due(frame, wind, fixed_setup, now, t)
  }
}
