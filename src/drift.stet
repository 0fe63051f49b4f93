// Sums up the velocities of all cells as one drift for the whole sky.
//
// Motion only shows at a cloud's edge, and only across it. The rounds spread it along the edge and
// into blank sky, but slowly, so a plain average would be too slow and the warnings late. Here a
// cell's velocity counts by the steepness of its edge, and almost wholly across that edge. If
// the edges all run one way, as on a straight front, the drift is fitted only across them.
import ./blur
import ./edges
import ./fit
import ./flow { Lanes }
import ./grain
import ./grid { Frame }
import ./masking { Mask }
import ./motion { Pair, Refinement }
import ./plain_drift
import ./summing { Totals, totals_of }
import ./sun_glare { Glare }

// The method only holds for moves of under 3 cells, which it may measure as somewhat more. This is
// in thousandths of a cell per frame.
pub const max_speed = 3500

pub type Speed = Int where -max_speed <= it <= max_speed

// In thousandths of a cell per frame, to the right and downward.
pub data Drift { x: Speed, y: Speed }

// Frames can't tell a frozen camera from a still sky, so both read as `repeated`.
pub type Reading = steady(Drift) | repeated | no_edges | too_fast | scattered

pub fn between(
  before: Frame,
  after: Frame,
  refinement: Refinement,
  lanes: Lanes,
  mask: Mask = masking.open_sky(),
  glare: Glare? = none,
) -> Reading {
  require before.width == after.width, before.height == after.height
  require mask.fits(before.width, before.height)

  // It's what the plain version's velocities give, if they're weighed one cell at a time.
  claim result == plain_drift.plain_reading(
    before,
    after,
    refinement,
    mask,
    sun_glare.added_to(mask, glare, before.width, before.height),
  )

  // A frame that's sent again is never taken for a measurement, and no other is taken for a repeat.
  claim (result == :repeated) == mask.sees_alike(before, after)

  if mask.shows_same_sky(before, after) { return :repeated }

  with_glare = sun_glare.added_to(mask, glare, before.width, before.height)
  pair = Pair { before: blur.blurred(before), after: blur.blurred(after), mask: with_glare }
  noise = grain.deviation(before, after, with_glare)
  min_slope = edges.min_slope_in(noise)
  field = flow.field_of(pair, refinement, lanes)
  Totals { edge_cells, sums } = totals_of(field, pair, min_slope)
  if edge_cells < fit.min_edge_cells or sums.is_lost_in(noise) { return :no_edges }

  mean = if sums.is_straight(edge_cells, min_slope) {
    sums.best_fit_toward(totals_of(field, pair, edges.facing_cutoff(min_slope)).sums.facing())
  } else {
    sums.best_fit()
  }

  sums.reading(mean)
}
