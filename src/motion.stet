// What goes into Horn-Schunck optical flow and what comes out, for both the plain and the fast
// version.
import ./grid { Grid }
import ./masking { Mask }

// Brightness is kept in 256ths of a frame's level, so that blurring a frame rounds nothing.
pub const steps_per_level = 256

pub type Brightness = Grid<u16>

pub data Pair { before: Brightness, after: Brightness, mask: Mask = masking.open_sky() }
  where before.width == after.width,
    before.height == after.height,
    mask.fits(before.width, before.height)

// Horn and Schunck's alpha, in levels of brightness.
pub type Smoothing = Int where 1 <= it <= 255

pub type Rounds = Int where it >= 1

pub data Refinement { smoothing: Smoothing, rounds: Rounds }

// In cells per frame, to the right and downward.
pub data Velocity { x: F32, y: F32 }

// Velocities fade as they spread into blank sky, until they're subnormal floats, which are many
// times slower. Adding this to an average and taking it off again rounds such a trace to zero.
pub const trace_guard: F32 = 1.0 / 1_048_576.0
