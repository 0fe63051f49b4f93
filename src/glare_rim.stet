// The sun's disc whites out any cloud in front of it. So in starting a load, the ring of cells just
// outside its glare is all there is to go by.
import ./forecast { Setup }
import ./grid { Frame, Place, parts_per_cell }
import ./sun_glare { Radius, is_within, square }

pub fn has_cloud(frame: Frame, setup: Setup, now: Size) -> Bool {
  claim result == is_cloudy(frame, setup, now)

  radius = setup.glare else return false
  sun = setup.sun.place_at(now) else return false
  (column, row, outer) = (sun.x / parts_per_cell, sun.y / parts_per_cell, radius + 1)
  (left, right) = (max(column - outer, 0), min(column + outer + 1, frame.width))
  (top, bottom) = (max(row - outer, 0), min(row + outer + 1, frame.height))
  prove every y in 0..frame.height {
    every x in 0..frame.width {
      if is_rim(radius, sun, x, y) { left <= x < right and top <= y < bottom }
    }
  } by {
    rim_is_near(radius, sun, x, y)
  }

  for y in top..bottom {
    invariant every above in top..y {
      every x in left..right {
        not (is_rim(radius, sun, x, above) and is_dark_sky(frame, setup, x, above))
      }
    }

    for x in left..right {
      invariant every earlier in left..x {
        not (is_rim(radius, sun, earlier, y) and is_dark_sky(frame, setup, earlier, y))
      }

      is_on_rim = is_within(outer, sun, x, y) and not is_within(radius, sun, x, y)
      prove is_on_rim == is_rim(radius, sun, x, y)
      if is_on_rim and not setup.mask.hides(x, y) and frame.at(x, y) < setup.threshold {
        return true
      }
    }
  }

  false
}

// An unmasked cell on the glare's rim is cloud in the frame itself.
pub spec fn is_cloudy(frame: Frame, setup: Setup, now: Size) -> Bool {
  radius = setup.glare else return false
  sun = setup.sun.place_at(now) else return false
  any y in 0..frame.height {
    any x in 0..frame.width {
      is_rim(radius, sun, x, y) and is_dark_sky(frame, setup, x, y)
    }
  }
}

// The cell is further than the radius from the sun, and at most one cell further than that.
spec fn is_rim(radius: Int, sun: Place, x: Int, y: Int) -> Bool {
  opaque

  square(1000 * radius)
    < square(1000 * x - sun.x) + square(1000 * y - sun.y)
    <= square(1000 * (radius + 1))
}

spec fn is_dark_sky(frame: Frame, setup: Setup, x: Int, y: Int) -> Bool {
  require 0 <= x < frame.width, 0 <= y < frame.height

  not setup.mask.hides(x, y) and frame.at(x, y) < setup.threshold
}

proof fn rim_is_near(radius: Radius, sun: Place, x: Int, y: Int) {
  claim if is_rim(radius, sun, x, y) {
    (1000 * x - sun.x).abs() <= 1000 * (radius + 1)
      and (1000 * y - sun.y).abs() <= 1000 * (radius + 1)
  }

  // Neither square is negative, so each alone is within the outer radius's.
  square_bounds(1000 * x - sun.x, 1000 * (radius + 1))
  square_bounds(1000 * y - sun.y, 1000 * (radius + 1))  // The same goes for the rows.
}

proof fn square_bounds(n: Int, limit: Int) {
  require limit >= 0
  claim square(n) >= 0, square(n) > square(limit) or n.abs() <= limit
}
