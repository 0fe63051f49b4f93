// Carries the latest frame along by the drift, and says when the sun is shaded or blocked.
//
// The sky that will be at the sun in t seconds is now t seconds upwind of where the sun will be.
// So the forecast walks upwind, a second at a time, and reads the frame as it goes.
import ./clock { TimeOfDay }
import ./drift { Drift }
import ./grid { Cell, Frame, Place, parts_per_cell }
import ./masking { Mask }
import ./sun_glare { Glare, Radius }
import ./sun_path { SunPath }

part proofs/forecast

pub const max_seconds = 24 * 60 * 60

pub type Seconds = Int where 0 <= it <= max_seconds
pub type Period = Int where 1 <= it <= max_seconds

// `start` is the first frame's time on the clock.
pub type Sun = fixed(Cell) | moving(SunPath, start: TimeOfDay)

// `time` is in seconds from the first frame, and so is `now` below.
pub inline fn Sun.place_at(self, time: Int) -> Place? {
  match self {
    :fixed(cell) => cell.place()
    :moving(path, start) => path.place_at(start + time)
  }
}

pub fn Sun.is_in(self, frame: Frame, time: Int) -> Bool {
  @place_at(time) is some(place)
    and place.x <= (frame.width - 1) * parts_per_cell
    and place.y <= (frame.height - 1) * parts_per_cell
}

pub data Setup {
  sun: Sun,
  threshold: u8,     // Sky that's darker than this is cloud.
  interval: Period,  // The time between frames.
  horizon: Period,   // The furthest to look ahead.
  mask: Mask = masking.open_sky(),
  glare: Radius? = none,
}

// Frames are numbered from 1.
pub fn Setup.time_of(self, number: Int) -> Size { (number - 1) * @interval }

// `now` is the time of the pair's later frame.
pub fn Setup.glare_at(self, now: Size) -> Glare? {
  Glare {
    radius: try @glare,
    sun_before: @sun.place_at(now - @interval),
    sun_after: @sun.place_at(now),
  }
}

// The sun is blocked while it's behind the mask.
pub type State = clear | shaded | blocked

pub data Change { after: Seconds, state: State }

pub type Limit = horizon | edge_of_picture | hidden_sky | end_of_path

// `reach` is how far ahead it looks, and `limit` is why it looks no further.
pub data Forecast { state: State, changes: List<Change>, reach: Seconds, limit: Limit }

pub fn predict(frame: Frame, wind: Drift, setup: Setup, now: Size = 0) -> Forecast {
  require setup.sun.is_in(frame, now)

  // It never depends on a time outside the path, or on sky that's outside the picture or hidden.
  claim every t in 0..result.reach + 1 { stop_due(frame, wind, setup, now, t) is none }

  // Only those make it stop short of the horizon, and it says which.
  claim result.reach <= setup.horizon
  claim if result.reach == setup.horizon {
    result.limit == :horizon
  } else {
    stop_due(frame, wind, setup, now, result.reach + 1) == result.limit
  }

  // It starts from the sun's own place, and lists just the changes within its reach, in order.
  claim result.state == state_at(frame, setup, now)
  claim lists_changes(result.changes, frame, wind, setup, now, result.reach)

  // With no drift, nothing is forecast to change for a fixed sun.
  claim if setup.sun is :fixed(_) and wind.x == 0 and wind.y == 0 { result.changes.is_empty() }

  // A fixed sun gets a copy of the loop that places it only once, which is up to a third faster.
  match setup.sun {
    :fixed(_) => walk(frame, wind, setup, now, is_moving: false)
    :moving(_, _) => walk(frame, wind, setup, now, is_moving: true)
  }
}

inline fn walk(frame: Frame, wind: Drift, setup: Setup, now: Size, is_moving: Bool) -> Forecast {
  proved require setup.sun.is_in(frame, now), is_moving or setup.sun is :fixed(_)

  unit = parts_per_cell * setup.interval
  state = state_now(frame, setup, now)
  var changes = List<Change>(), latest = state, reach: Seconds = 0
  var sun = setup.sun.place_at(now) else panic("the sun is in the picture")
  var is_blocked = state == :blocked, limit = Limit.horizon
  while reach < setup.horizon {
    // What's been found so far is the whole forecast, up to `reach`.
    invariant every t in 0..reach + 1 { stop_due(frame, wind, setup, now, t) is none }
    invariant lists_changes(changes, frame, wind, setup, now, reach)
    invariant latest == state_due(frame, wind, setup, now, reach)
    invariant sun == setup.sun.place_at(now + reach)
    invariant is_blocked == weighs_hidden(setup.mask, sun.x, sun.y, 1000)

    after = reach + 1
    if is_moving {
      sun = setup.sun.place_at(now + after) else {
        limit = :end_of_path
        break
      }

      is_blocked = is_hidden(setup.mask, sun.x, sun.y, parts_per_cell)
    }

    var next = State.blocked
    if not is_blocked {
      x = sun.x * setup.interval - wind.x * after
      y = sun.y * setup.interval - wind.y * after
      if not (0 <= x <= (frame.width - 1) * unit and 0 <= y <= (frame.height - 1) * unit) {
        limit = :edge_of_picture
        break
      }

      if is_hidden(setup.mask, x, y, unit) {
        limit = :hidden_sky
        break
      }

      next = if is_cloud(frame, x, y, unit, setup.threshold) { :shaded } else { :clear }
    }

    if next != latest { changes.push(Change { after, state: next }) }
    (latest, reach) = (next, after)
  }

  Forecast { state, changes, reach, limit }
}

pub fn state_now(frame: Frame, setup: Setup, now: Size) -> State {
  require setup.sun.is_in(frame, now)
  claim result == state_at(frame, setup, now)

  // A fixed sun on a sky cell goes by that cell alone.
  claim if setup.sun is :fixed(cell) and not setup.mask.hides(cell.x, cell.y) {
    result == if frame.at(cell.x, cell.y) < setup.threshold { State.shaded } else { State.clear }
  }

  sun = setup.sun.place_at(now) else panic("the sun is in the picture")
  if is_hidden(setup.mask, sun.x, sun.y, parts_per_cell) { return :blocked }
  (x, y, unit) = (sun.x * setup.interval, sun.y * setup.interval, parts_per_cell * setup.interval)
  if is_cloud(frame, x, y, unit, setup.threshold) { :shaded } else { :clear }
}

// How many steps of a position make a cell. It's chosen so that a second's drift is a whole number.
type Unit = Int where 1 <= it <= parts_per_cell * max_seconds

// Whether a hidden cell has any weight at a position. One that's exactly on a row or a column gives
// none to the next.
inline fn is_hidden(mask: Mask, x: Int, y: Int, unit: Unit) -> Bool {
  require x >= 0, y >= 0
  claim result == weighs_hidden(mask, x, y, unit)

  if mask.hides_nothing() { return false }
  (left, right, top, bottom) = (x / unit, x.ceil_div(unit), y / unit, y.ceil_div(unit))
  mask.hides(left, top)
    or mask.hides(right, top)
    or mask.hides(left, bottom)
    or mask.hides(right, bottom)
}

// Blends the four cells around a position. On the last row or column, the next one has no weight.
fn is_cloud(frame: Frame, x: Int, y: Int, unit: Unit, threshold: u8) -> Bool {
  require 0 <= x <= (frame.width - 1) * unit, 0 <= y <= (frame.height - 1) * unit
  claim result == is_dark_at(frame, x, y, unit, threshold)

  // Blending never promises sun inside a cloud, or makes up a cloud in clear sky.
  claim if dark_corners(frame, x / unit, y / unit, threshold) == 4 { result }
  claim if dark_corners(frame, x / unit, y / unit, threshold) == 0 { not result }

  (column, row, right, down) = (x / unit, y / unit, x % unit, y % unit)
  top = (unit - right) * frame.nearest(column, row) + right * frame.nearest(column + 1, row)
  bottom =
    (unit - right) * frame.nearest(column, row + 1) + right * frame.nearest(column + 1, row + 1)
  proof blend_keeps_side(
    frame.nearest(column, row),
    frame.nearest(column + 1, row),
    right,
    unit,
    threshold,
  )
  proof blend_keeps_side(
    frame.nearest(column, row + 1),
    frame.nearest(column + 1, row + 1),
    right,
    unit,
    threshold,
  )
  proof blend_keeps_side(top, bottom, down, unit, threshold * unit)
  (unit - down) * top + down * bottom < threshold * unit * unit
}

proof fn blend_keeps_side(from: Int, to: Int, part: Int, unit: Int, limit: Int) {
  require 0 <= part < unit
  claim if from < limit and (to < limit or part == 0) {
    (unit - part) * from + part * to < limit * unit
  }

  claim if from >= limit and to >= limit { (unit - part) * from + part * to >= limit * unit }
}

// Where the sky that reaches the sun in `t` seconds is now, along one axis.
spec fn upwind(sun: Int, speed: Int, setup: Setup, t: Int) -> Int {
  sun * setup.interval - speed * t
}

// Why nothing can be said of the sun in `t` seconds, if that's so.
pub spec fn stop_due(frame: Frame, wind: Drift, setup: Setup, now: Size, t: Int) -> Limit? {
  sun = setup.sun.place_at(now + t) else return :end_of_path
  if weighs_hidden(setup.mask, sun.x, sun.y, 1000) { return none }
  (x, y) = (upwind(sun.x, wind.x, setup, t), upwind(sun.y, wind.y, setup, t))
  unit = 1000 * setup.interval
  if not (0 <= x <= (frame.width - 1) * unit and 0 <= y <= (frame.height - 1) * unit) {
    return :edge_of_picture
  }

  if weighs_hidden(setup.mask, x, y, unit) { :hidden_sky } else { none }
}

pub spec fn state_due(frame: Frame, wind: Drift, setup: Setup, now: Size, t: Int) -> State? {
  sun = try setup.sun.place_at(now + t)
  if weighs_hidden(setup.mask, sun.x, sun.y, 1000) { return :blocked }
  (x, y) = (upwind(sun.x, wind.x, setup, t), upwind(sun.y, wind.y, setup, t))
  if is_dark_at(frame, x, y, 1000 * setup.interval, setup.threshold) { :shaded } else { :clear }
}

// How the sun is in the frame itself, whatever the drift.
pub spec fn state_at(frame: Frame, setup: Setup, now: Size) -> State? {
  state_due(frame, Drift { x: 0, y: 0 }, setup, now, 0)
}

// A hidden cell has a weight above zero in `is_dark_at`.
spec fn weighs_hidden(mask: Mask, x: Int, y: Int, unit: Int) -> Bool {
  if unit <= 0 { return false }
  (column, row, right, down) = (x / unit, y / unit, x % unit, y % unit)
  mask.hides(column, row)
    or (right > 0 and mask.hides(column + 1, row))
    or (down > 0 and mask.hides(column, row + 1))
    or (right > 0 and down > 0 and mask.hides(column + 1, row + 1))
}

// Sky outside the picture counts as black here, so the code can't agree by giving it any weight.
spec fn level_at(frame: Frame, column: Int, row: Int) -> Int {
  if 0 <= column < frame.width and 0 <= row < frame.height {
    frame.cells.get(row * frame.width + column) else 0
  } else {
    0
  }
}

spec fn is_dark_at(frame: Frame, x: Int, y: Int, unit: Int, threshold: Int) -> Bool {
  if unit <= 0 { return false }
  (unit - y % unit) * along_row(frame, x, y / unit, unit)
      + (y % unit) * along_row(frame, x, y / unit + 1, unit)
    < threshold * unit * unit
}

spec fn along_row(frame: Frame, x: Int, row: Int, unit: Int) -> Int {
  if unit <= 0 { return 0 }
  (unit - x % unit) * level_at(frame, x / unit, row)
    + (x % unit) * level_at(frame, x / unit + 1, row)
}

spec fn dark_corners(frame: Frame, column: Int, row: Int, threshold: Int) -> Int {
  Int(level_at(frame, column, row) < threshold)
    + Int(level_at(frame, column + 1, row) < threshold)
    + Int(level_at(frame, column, row + 1) < threshold)
    + Int(level_at(frame, column + 1, row + 1) < threshold)
}

spec fn lists_changes(
  changes: [Change],
  frame: Frame,
  wind: Drift,
  setup: Setup,
  now: Size,
  reach: Int,
) -> Bool {
  (every change in changes {
    1 <= change.after <= reach
      and change.state == state_due(frame, wind, setup, now, change.after)
      and change.state != state_due(frame, wind, setup, now, change.after - 1)
  })
    and (every i in 1..changes.size { changes[i - 1].after < changes[i].after })
    and (every t in 1..reach + 1 {
      if state_due(frame, wind, setup, now, t) != state_due(frame, wind, setup, now, t - 1) {
        any change in changes { change.after == t }
      }
    })
}
