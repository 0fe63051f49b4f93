// Fits one drift to the sums over a pair's edges, and says whether it can be trusted.
import ./drift { Drift, Reading, max_speed }
import ./edges { MinSlope }
import ./grid { parts_per_cell }

// Fewer cells on an edge than this may be only specks.
pub const min_edge_cells = 25

// The edges' squared slopes have to add up to this many times the grain's variance. Grain then
// moves the drift across them by only about a twentieth of a cell per frame.
const min_weight_over_grain = 1000.0

// How much a velocity counts along its edge, compared with across it. It isn't zero, so that the
// fit never divides by zero.
pub const weight_along_edge = 0.002

// Even a straight front has some slope along it. On a sharp edge, the grid puts up to this share of
// the squared slopes there.
const max_stray_share = 0.001

// Rounding and grain add up to this much in each cell, times the square of the gentlest edge's
// slope.
const max_stray_per_cell = 0.02

// If velocities typically differ from the drift by more than this, in cells per frame, then no one
// drift explains the frames. That happens after a gap in the recording.
const max_scatter = 1.0

// For weighted least squares. Each cell's weight is the symmetric matrix [xx xy; xy yy].
pub data Sums {
  xx: F64 = 0.0,
  xy: F64 = 0.0,
  yy: F64 = 0.0,
  pull_x: F64 = 0.0,
  pull_y: F64 = 0.0,
  squares: F64 = 0.0,
}

pub fn Sums.is_lost_in(self, noise: F64) -> Bool {
  @xx + @yy < min_weight_over_grain * noise * noise
}

// The weighted mean of the velocities, in cells per frame.
pub fn Sums.best_fit(self) -> (F64, F64) {
  determinant = @xx * @yy - @xy * @xy  // The weight along edges keeps this above zero.
  ((@yy * @pull_x - @xy * @pull_y) / determinant, (@xx * @pull_y - @xy * @pull_x) / determinant)
}

// Whether the edges all run one way. Nothing then shows the wind along them, and a free fit would
// make one up from the errors in their slopes.
pub fn Sums.is_straight(self, edge_cells: Size, min_slope: MinSlope) -> Bool {
  least_weight = (@xx + @yy - (@xx - @yy).hypot(2.0 * @xy)) / 2.0
  least_weight
    <= (weight_along_edge + max_stray_share) * (@xx + @yy)
      + max_stray_per_cell * F64(edge_cells) * min_slope * min_slope
}

// The direction that has the most weight, in radians.
pub fn Sums.facing(self) -> F64 { (2.0 * @xy).atan2(@xx - @yy) / 2.0 }

// The best of the drifts that go in that direction, or the opposite one.
pub fn Sums.best_fit_toward(self, angle: F64) -> (F64, F64) {
  (x, y) = (angle.cos(), angle.sin())
  speed = (x * @pull_x + y * @pull_y) / (@xx * x * x + 2.0 * @xy * x * y + @yy * y * y)
  (speed * x, speed * y)
}

// The verdict on a fit, which is in cells per frame.
pub fn Sums.reading(self, mean: (F64, F64)) -> Reading {
  // Clouds are too fast just when the drift that would be printed is longer than 3.5 cells a frame.
  claim (result == :too_fast)
    == (in_parts(mean.0) * in_parts(mean.0) + in_parts(mean.1) * in_parts(mean.1) > 3500 * 3500)

  (mean_x, mean_y) = mean
  (x, y) = (in_parts(mean_x), in_parts(mean_y))
  if x * x + y * y > max_speed * max_speed { return :too_fast }

  variance = (@squares - mean_x * @pull_x - mean_y * @pull_y) / (@xx + @yy)
  if variance > max_scatter * max_scatter { :scattered } else { :steady(Drift { x, y }) }
}

fn in_parts(cells: F64) -> Int {
  (cells * F64(parts_per_cell)).round().to_int() else panic("an average of velocities is finite")
}
