// Finds when to start a load that needs unbroken sun.
import ./drift { Drift }
import ./forecast { Change, Forecast, Period, Seconds, Setup, State }
import ./grid { Frame }

part proofs/load

// In thousandths of a cell per frame.
const min_speed = 200

// A start after 0 seconds is now.
pub type Advice = start(after: Seconds) | wait

// So slow a drift may come from a frozen camera, or from clouds that grow or don't move together.
// No load is started on it.
pub fn is_too_slow(wind: Drift) -> Bool {
  wind.x * wind.x + wind.y * wind.y < min_speed * min_speed
}

// The load runs for `need` seconds.
pub fn advice(outlook: Forecast, need: Period, has_cloud_on_rim: Bool) -> Advice {
  claim if is_in_order(outlook) and has_cloud_on_rim { result != :start(0) }

  after = earliest_start(outlook, need, may_start_now: not has_cloud_on_rim) else return :wait
  :start(after)
}

// Unless it may start now, only a listed change to clear is a start.
fn earliest_start(outlook: Forecast, need: Period, may_start_now: Bool = true) -> Seconds? {
  // The start will do, and no earlier one would. It's only none if there's no such start.
  claim if is_in_order(outlook) and result is some(start) {
    will_do(outlook, need, may_start_now, start)
  }

  claim if is_in_order(outlook) {
    every t in 0..(result else outlook.reach + 1) { not will_do(outlook, need, may_start_now, t) }
  }

  is_clear_now = may_start_now and outlook.state == :clear
  var clear_since: Seconds? = if is_clear_now { 0 } else { none }
  for at, change in outlook.changes {
    // `clear_since` is the earliest start that the changes so far haven't spoiled.
    invariant if is_in_order(outlook) and clear_since is some(since) {
      clears_at(is_clear_now, outlook.changes[..at], since)
        and not is_spoiled(outlook.changes[..at], need, since)
    }

    invariant if is_in_order(outlook) {
      every t in 0..(clear_since else forecast.max_seconds + 1) {
        if clears_at(is_clear_now, outlook.changes[..at], t) {
          is_spoiled(outlook.changes, need, t)
        }
      }
    }

    if clear_since is some(since) and since + need < change.after { break }
    clear_since = if change.state == :clear { clear_since else change.after } else { none }
  }

  // No shade is listed beyond the forecast's reach, but that doesn't mean that none is coming.
  start = try clear_since
  if start + need <= outlook.reach { start } else { none }
}

spec fn is_in_order(outlook: Forecast) -> Bool {
  (every change in outlook.changes { change.after > 0 }) and every j in 0..outlook.changes.size {
    every i in 0..j { outlook.changes[i].after < outlook.changes[j].after }
  }
}

spec fn will_do(outlook: Forecast, need: Int, may_start_now: Bool, start: Int) -> Bool {
  clears_at(may_start_now and outlook.state == :clear, outlook.changes, start)
    and not is_spoiled(outlook.changes, need, start)
    and start + need <= outlook.reach
}

// The line says `clear now` or `clear in` for that second.
spec fn clears_at(is_clear_now: Bool, changes: [Change], start: Int) -> Bool {
  (start == 0 and is_clear_now)
    or any change in changes { change.after == start and change.state == :clear }
}

spec fn is_spoiled(changes: [Change], need: Int, start: Int) -> Bool {
  any change in changes {
    change.state != :clear and start <= change.after <= start + need
  }
}
