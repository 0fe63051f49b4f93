// What goes into Horn-Schunck optical flow and what comes out, for both the plain and the fast
// version.
import ./grid { Grid }
import ./masking { Mask }

// Brightness is kept in 256ths of a frame's level, so that blurring a frame rounds nothing.
pub const steps_per_level = 256

pub type Brightness = Grid<u16>

pub data Pair { before: Brightness, after: Brightness, mask: Mask = masking.open_sky() }
  where before.width == after.width,
    before.height == after.height,
    mask.fits(before.width, before.height)

// Horn and Schunck's alpha, in levels of brightness.
pub type Smoothing = Int where 1 <= it <= 255

pub type Rounds = Int where it >= 1

pub data Refinement { smoothing: Smoothing, rounds: Rounds }

// In cells per frame, to the right and downward.
pub data Velocity { x: F32, y: F32 }

// Velocities fade as they spread into blank sky, until they're subnormal floats, which are many
// times slower. Adding this to an average and taking it off again rounds such a trace to zero.
pub const trace_guard: F32 = 1.0 / 1_048_576.0

// The pairs have one mask, and differ only where it says that no motion is measured.
pub spec fn Pair.is_like(self, other: Pair) -> Bool {
  opaque

  @mask == other.mask
    and @before.width == other.before.width
    and @before.height == other.before.height
    and every y in 0..@before.height {
      every x in 0..@before.width {
        @mask.is_near_hidden(x, y)
          or (agree_around(@before, other.before, x, y) and agree_around(@after, other.after, x, y))
      }
    }
}

pub spec fn agree_around(one: Brightness, other: Brightness, x: Int, y: Int) -> Bool {
  require 0 <= x < one.width, 0 <= y < one.height

  one.nearest(x, y) == other.nearest(x, y)
    and one.nearest(x - 1, y) == other.nearest(x - 1, y)
    and one.nearest(x + 1, y) == other.nearest(x + 1, y)
    and one.nearest(x, y - 1) == other.nearest(x, y - 1)
    and one.nearest(x, y + 1) == other.nearest(x, y + 1)
}
