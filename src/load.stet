// Finds when to start a load that needs unbroken sun.
import ./forecast { Forecast, Period, Seconds }

// It's 0 for now, and none if no start will do. The load runs for `need` seconds.
pub fn earliest_start(outlook: Forecast, need: Period) -> Seconds? {
  var clear_since: Seconds? = if outlook.state == :clear { 0 } else { none }
  for change in outlook.changes {
    if clear_since is some(since) and since + need < change.after { break }
    clear_since = if change.state == :clear { clear_since else change.after } else { none }
  }

  // No shade is listed beyond the forecast's reach, but that doesn't mean that none is coming.
  start = try clear_since
  if start + need <= outlook.reach { start } else { none }
}
