// Carries the latest frame along by the drift, and says when the sun is shaded.
//
// The sky that will be at the sun in t seconds is now t seconds upwind of it. So the forecast walks
// upwind from the sun, a second at a time, and reads the frame as it goes.
import ./drift { Drift }
import ./grid { Cell, Frame, parts_per_cell }
import ./masking { Mask }

part proofs/forecast

pub const max_seconds = 24 * 60 * 60

pub type Seconds = Int where 0 <= it <= max_seconds
pub type Period = Int where 1 <= it <= max_seconds

pub data Setup {
  sun: Cell,
  threshold: u8,     // Sky that's darker than this is cloud.
  interval: Period,  // The time between frames.
  horizon: Period,   // The furthest to look ahead.
  mask: Mask = masking.open_sky(),
}

pub data Change { after: Seconds, is_shaded: Bool }

pub type Limit = horizon | edge_of_picture | hidden_sky

// `reach` is how far ahead it looks, and `limit` is why it looks no further.
pub data Forecast { is_shaded: Bool, changes: List<Change>, reach: Seconds, limit: Limit }

pub fn predict(frame: Frame, wind: Drift, setup: Setup) -> Forecast {
  require setup.sun.x < frame.width, setup.sun.y < frame.height

  // It never depends on sky that's outside the picture or hidden.
  claim every t in 0..result.reach + 1 { is_in_picture(frame, wind, setup, t) }
  claim every t in 1..result.reach + 1 { not is_hidden_due(wind, setup, t) }

  // Only those make it stop short of the horizon, and it says which.
  claim result.reach <= setup.horizon
  claim if result.reach == setup.horizon {
    result.limit == :horizon
  } else if not is_in_picture(frame, wind, setup, result.reach + 1) {
    result.limit == :edge_of_picture
  } else {
    result.limit == :hidden_sky and is_hidden_due(wind, setup, result.reach + 1)
  }

  // It starts from the sun's own cell, and lists just the changes within its reach, in order.
  claim result.is_shaded == (frame.at(setup.sun.x, setup.sun.y) < setup.threshold)
  claim lists_changes(result.changes, frame, wind, setup, result.reach)

  // With no drift, nothing is forecast to change.
  claim if wind.x == 0 and wind.y == 0 { result.changes.is_empty() }

  unit = parts_per_cell * setup.interval
  is_shaded_now = is_shaded(frame, setup)
  var changes = List<Change>(), was_shaded = is_shaded_now, reach: Seconds = 0
  var limit = Limit.horizon
  while reach < setup.horizon {
    // What's been found so far is the whole forecast, up to `reach`.
    invariant lists_changes(changes, frame, wind, setup, reach)
    invariant was_shaded == is_cloud_due(frame, wind, setup, reach)

    after = reach + 1
    x = setup.sun.x * unit - wind.x * after
    y = setup.sun.y * unit - wind.y * after
    if not (0 <= x <= (frame.width - 1) * unit and 0 <= y <= (frame.height - 1) * unit) {
      limit = :edge_of_picture
      break
    }

    if is_hidden(setup.mask, x, y, unit) {
      limit = :hidden_sky
      break
    }

    will_be_shaded = is_cloud(frame, x, y, unit, setup.threshold)
    if will_be_shaded != was_shaded { changes.push(Change { after, is_shaded: will_be_shaded }) }
    (was_shaded, reach) = (will_be_shaded, after)
  }

  Forecast { is_shaded: is_shaded_now, changes, reach, limit }
}

pub fn is_shaded(frame: Frame, setup: Setup) -> Bool {
  require setup.sun.x < frame.width, setup.sun.y < frame.height

  frame.at(setup.sun.x, setup.sun.y) < setup.threshold
}

// How many steps of a position make a cell. It's chosen so that a second's drift is a whole number.
type Unit = Int where 1 <= it <= parts_per_cell * max_seconds

// Whether a hidden cell has any weight at a position. One that's exactly on a row or a column gives
// none to the next.
inline fn is_hidden(mask: Mask, x: Int, y: Int, unit: Unit) -> Bool {
  require x >= 0, y >= 0
  claim result == weighs_hidden(mask, x, y, unit)

  if mask.hides_nothing() { return false }
  (left, right, top, bottom) = (x / unit, x.ceil_div(unit), y / unit, y.ceil_div(unit))
  mask.hides(left, top)
    or mask.hides(right, top)
    or mask.hides(left, bottom)
    or mask.hides(right, bottom)
}

// Blends the four cells around a position. On the last row or column, the next one has no weight.
fn is_cloud(frame: Frame, x: Int, y: Int, unit: Unit, threshold: u8) -> Bool {
  require 0 <= x <= (frame.width - 1) * unit, 0 <= y <= (frame.height - 1) * unit
  claim result == is_dark_at(frame, x, y, unit, threshold)

  // Blending never promises sun inside a cloud, or makes up a cloud in clear sky.
  claim if dark_corners(frame, x / unit, y / unit, threshold) == 4 { result }
  claim if dark_corners(frame, x / unit, y / unit, threshold) == 0 { not result }

  (column, row, right, down) = (x / unit, y / unit, x % unit, y % unit)
  top = (unit - right) * frame.nearest(column, row) + right * frame.nearest(column + 1, row)
  bottom =
    (unit - right) * frame.nearest(column, row + 1) + right * frame.nearest(column + 1, row + 1)
  proof blend_keeps_side(
    frame.nearest(column, row),
    frame.nearest(column + 1, row),
    right,
    unit,
    threshold,
  )
  proof blend_keeps_side(
    frame.nearest(column, row + 1),
    frame.nearest(column + 1, row + 1),
    right,
    unit,
    threshold,
  )
  proof blend_keeps_side(top, bottom, down, unit, threshold * unit)
  (unit - down) * top + down * bottom < threshold * unit * unit
}

proof fn blend_keeps_side(from: Int, to: Int, part: Int, unit: Int, limit: Int) {
  require 0 <= part < unit
  claim if from < limit and (to < limit or part == 0) {
    (unit - part) * from + part * to < limit * unit
  }

  claim if from >= limit and to >= limit { (unit - part) * from + part * to >= limit * unit }
}

// Where the sky that reaches the sun in `t` seconds is now, along one axis.
spec fn upwind(sun: Int, speed: Int, setup: Setup, t: Int) -> Int {
  sun * (1000 * setup.interval) - speed * t
}

spec fn is_in_picture(frame: Frame, wind: Drift, setup: Setup, t: Int) -> Bool {
  0 <= upwind(setup.sun.x, wind.x, setup, t) <= (frame.width - 1) * (1000 * setup.interval)
    and 0 <= upwind(setup.sun.y, wind.y, setup, t) <= (frame.height - 1) * (1000 * setup.interval)
}

spec fn is_cloud_due(frame: Frame, wind: Drift, setup: Setup, t: Int) -> Bool {
  x = upwind(setup.sun.x, wind.x, setup, t)
  y = upwind(setup.sun.y, wind.y, setup, t)
  is_dark_at(frame, x, y, 1000 * setup.interval, setup.threshold)
}

spec fn is_hidden_due(wind: Drift, setup: Setup, t: Int) -> Bool {
  x = upwind(setup.sun.x, wind.x, setup, t)
  y = upwind(setup.sun.y, wind.y, setup, t)
  weighs_hidden(setup.mask, x, y, 1000 * setup.interval)
}

// A hidden cell has a weight above zero in `is_dark_at`.
spec fn weighs_hidden(mask: Mask, x: Int, y: Int, unit: Int) -> Bool {
  if unit <= 0 { return false }
  (column, row, right, down) = (x / unit, y / unit, x % unit, y % unit)
  mask.hides(column, row)
    or (right > 0 and mask.hides(column + 1, row))
    or (down > 0 and mask.hides(column, row + 1))
    or (right > 0 and down > 0 and mask.hides(column + 1, row + 1))
}

// Sky outside the picture counts as black here, so the code can't agree by giving it any weight.
spec fn level_at(frame: Frame, column: Int, row: Int) -> Int {
  if 0 <= column < frame.width and 0 <= row < frame.height {
    frame.cells.get(row * frame.width + column) else 0
  } else {
    0
  }
}

spec fn is_dark_at(frame: Frame, x: Int, y: Int, unit: Int, threshold: Int) -> Bool {
  if unit <= 0 { return false }
  (unit - y % unit) * along_row(frame, x, y / unit, unit)
      + (y % unit) * along_row(frame, x, y / unit + 1, unit)
    < threshold * unit * unit
}

spec fn along_row(frame: Frame, x: Int, row: Int, unit: Int) -> Int {
  if unit <= 0 { return 0 }
  (unit - x % unit) * level_at(frame, x / unit, row)
    + (x % unit) * level_at(frame, x / unit + 1, row)
}

spec fn dark_corners(frame: Frame, column: Int, row: Int, threshold: Int) -> Int {
  Int(level_at(frame, column, row) < threshold)
    + Int(level_at(frame, column + 1, row) < threshold)
    + Int(level_at(frame, column, row + 1) < threshold)
    + Int(level_at(frame, column + 1, row + 1) < threshold)
}

spec fn lists_changes(
  changes: [Change],
  frame: Frame,
  wind: Drift,
  setup: Setup,
  reach: Int,
) -> Bool {
  (every change in changes {
    1 <= change.after <= reach
      and change.is_shaded == is_cloud_due(frame, wind, setup, change.after)
      and change.is_shaded != is_cloud_due(frame, wind, setup, change.after - 1)
  })
    and (every i in 1..changes.size { changes[i - 1].after < changes[i].after })
    and (every t in 1..reach + 1 {
      if is_cloud_due(frame, wind, setup, t) != is_cloud_due(frame, wind, setup, t - 1) {
        any change in changes { change.after == t }
      }
    })
}
