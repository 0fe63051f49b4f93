// The sun's disc would pass for a still cloud, so no motion is measured in the cells around it.
import ./grid { Coordinate, Frame, Place, Side, parts_per_cell }
import ./masking { Mask }

const max_radius = 4096

pub type Radius = Int where 1 <= it <= max_radius

// The glare's radius, or its rim's.
type Reach = Int where 1 <= it <= max_radius + 1

// A pair's glare. The sun has no place in a frame that's outside its path.
pub data Glare { radius: Radius, sun_before: Place?, sun_after: Place? }

// Returns the mask that a pair's drift and grain are measured with.
pub fn added_to(mask: Mask, glare: Glare?, width: Side, height: Side) -> Mask {
  require mask.fits(width, height)
  claim never panics
  claim terminates
  claim result.fits(width, height)
  claim every y in 0..height {
    every x in 0..width {
      result.hides(x, y) == (mask.hides(x, y) or is_glare(glare, x, y))
    }
  }

  claim if glare is none { result == mask }

  given = glare else return mask
  cells = List.filled_by(width * height, at => {
    (x, y) = (at % width, at / width)
    u8(if mask.hides(x, y) or given.covers(x, y) { 0 } else { 255 })
  })

  masking.of_picture(Frame { width, height, cells })
}

fn Glare.covers(self, x: Coordinate, y: Coordinate) -> Bool {
  is_within(@radius, @sun_before, x, y) or is_within(@radius, @sun_after, x, y)
}

pub fn is_within(radius: Reach, sun: Place?, x: Coordinate, y: Coordinate) -> Bool {
  center = sun else return false
  (across, down) = (x * parts_per_cell - center.x, y * parts_per_cell - center.y)
  reach = radius * parts_per_cell
  across * across + down * down <= reach * reach
}

// The cell is no further than the radius from the sun's place in either frame.
pub spec fn is_glare(glare: Glare?, x: Int, y: Int) -> Bool {
  given = glare else return false
  any sun in [given.sun_before, given.sun_after] {
    sun is some(place)
      and square(1000 * x - place.x) + square(1000 * y - place.y) <= square(1000 * given.radius)
  }
}

pub spec fn square(n: Int) -> Int { n * n }
