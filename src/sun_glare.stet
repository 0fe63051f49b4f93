// The sun's disc would pass for a still cloud, so no motion is measured in the cells around it.
import ./grid { Coordinate, Frame, Place, Side, parts_per_cell }
import ./masking { Mask }

const max_radius = 4096

pub type Radius = Int where 1 <= it <= max_radius

// The glare's radius, or its rim's.
type Reach = Int where 1 <= it <= max_radius + 1

// A pair's glare. The sun has no place in a frame that's outside its path.
pub data Glare { radius: Radius, sun_before: Place?, sun_after: Place? }

// Returns the mask that a pair's drift and grain are measured with.
pub fn added_to(mask: Mask, glare: Glare?, width: Side, height: Side) -> Mask {
  require mask.fits(width, height)
  claim never panics
  claim terminates
  claim result.fits(width, height)
  claim every y in 0..height {
    every x in 0..width {
      result.hides(x, y) == (mask.hides(x, y) or is_glare(glare, x, y))
    }
  }

  claim if glare is none { result == mask }

  given = glare else return mask
  cells = List.filled_by(width * height, at => {
    (x, y) = (at % width, at / width)
    u8(if mask.hides(x, y) or given.covers(x, y) { 0 } else { 255 })
  })

  masking.of_picture(Frame { width, height, cells })
}

// The disc whites out what's behind it, so the cells just outside it are all there is to go by.
pub fn has_cloud_on_rim(
  frame: Frame,
  mask: Mask,
  radius: Radius,
  sun: Place,
  threshold: u8,
) -> Bool {
  claim result == any y in 0..frame.height {
    any x in 0..frame.width {
      is_rim(radius, sun, x, y) and is_cloud(frame, mask, threshold, x, y)
    }
  }

  (column, row, outer) = (sun.x / parts_per_cell, sun.y / parts_per_cell, radius + 1)
  (left, right) = (max(column - outer, 0), min(column + outer + 1, frame.width))
  (top, bottom) = (max(row - outer, 0), min(row + outer + 1, frame.height))
  prove every y in 0..frame.height {
    every x in 0..frame.width {
      if is_rim(radius, sun, x, y) { left <= x < right and top <= y < bottom }
    }
  } by {
    rim_is_near(radius, sun, x, y)
  }

  for y in top..bottom {
    invariant every above in top..y {
      every x in left..right {
        not (is_rim(radius, sun, x, above) and is_cloud(frame, mask, threshold, x, above))
      }
    }

    for x in left..right {
      invariant every earlier in left..x {
        not (is_rim(radius, sun, earlier, y) and is_cloud(frame, mask, threshold, earlier, y))
      }

      is_on_rim = is_within(outer, sun, x, y) and not is_within(radius, sun, x, y)
      prove is_on_rim == is_rim(radius, sun, x, y)
      if is_on_rim and not mask.hides(x, y) and frame.at(x, y) < threshold { return true }
    }
  }

  false
}

fn Glare.covers(self, x: Coordinate, y: Coordinate) -> Bool {
  is_within(@radius, @sun_before, x, y) or is_within(@radius, @sun_after, x, y)
}

fn is_within(radius: Reach, sun: Place?, x: Coordinate, y: Coordinate) -> Bool {
  center = sun else return false
  (across, down) = (x * parts_per_cell - center.x, y * parts_per_cell - center.y)
  reach = radius * parts_per_cell
  across * across + down * down <= reach * reach
}

// The cell is no further than the radius from the sun's place in either frame.
pub spec fn is_glare(glare: Glare?, x: Int, y: Int) -> Bool {
  given = glare else return false
  any sun in [given.sun_before, given.sun_after] {
    sun is some(place)
      and square(1000 * x - place.x) + square(1000 * y - place.y) <= square(1000 * given.radius)
  }
}

// The cell is further than the radius from the sun, and at most one cell further than that.
pub spec fn is_rim(radius: Int, sun: Place, x: Int, y: Int) -> Bool {
  opaque

  square(1000 * radius)
    < square(1000 * x - sun.x) + square(1000 * y - sun.y)
    <= square(1000 * (radius + 1))
}

proof fn rim_is_near(radius: Radius, sun: Place, x: Int, y: Int) {
  claim if is_rim(radius, sun, x, y) {
    (1000 * x - sun.x).abs() <= 1000 * (radius + 1)
      and (1000 * y - sun.y).abs() <= 1000 * (radius + 1)
  }

  // Neither square is negative, so each alone is within the outer radius's.
  square_bounds(1000 * x - sun.x, 1000 * (radius + 1))
  square_bounds(1000 * y - sun.y, 1000 * (radius + 1))
}

proof fn square_bounds(n: Int, limit: Int) {
  require limit >= 0
  claim square(n) >= 0, square(n) > square(limit) or n.abs() <= limit
}

spec fn is_cloud(frame: Frame, mask: Mask, threshold: u8, x: Int, y: Int) -> Bool {
  require 0 <= x < frame.width, 0 <= y < frame.height

  not mask.hides(x, y) and frame.at(x, y) < threshold
}

spec fn square(n: Int) -> Int { n * n }
