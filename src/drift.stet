// Sums up the velocities of all cells as one drift for the whole sky.
//
// Motion only shows at a cloud's edge, and only across it. The rounds spread it along the edge and
// into blank sky, but slowly, so a plain average would be too slow and the warnings late. Here a
// cell's velocity counts by the steepness of its edge, and almost wholly across that edge.
import chip { VectorWidth }
import ./blur
import ./flow
import ./grid { Frame, Grid }
import ./motion { Pair, Refinement, Velocity, steps_per_level }

// Drift and positions are counted in thousandths of a cell, so that a forecast is exact arithmetic.
pub const parts_per_cell = 1000

// The method only holds for small moves. This is in thousandths of a cell per frame.
const max_speed = 3000

pub type Speed = Int where -max_speed <= it <= max_speed

// In thousandths of a cell per frame, to the right and downward.
pub data Drift { x: Speed, y: Speed }

pub type Reading = steady(Drift) | no_edges | too_fast | scattered

// A gentler slope than this, in levels per cell, may be only grain.
const min_slope = 1.0

// Fewer cells on an edge than this may be only specks.
const min_edge_cells = 25

// How much a velocity counts along its edge, compared with across it. This settles the drift when
// all edges run the same way.
const weight_along_edge = 0.002

// If velocities typically differ from the drift by more than this, in cells per frame, then no one
// drift explains the frames. That happens after a gap in the recording.
const max_scatter = 1.0

// This near the border, a slope depends on sky outside the picture.
const margin = blur.radius + 1

pub fn between(
  before: Frame,
  after: Frame,
  refinement: Refinement,
  vectors: VectorWidth,
) -> Reading {
  require before.width == after.width, before.height == after.height

  pair = Pair { before: blur.blurred(before), after: blur.blurred(after) }
  average(flow.velocities(pair, refinement, vectors), pair)
}

// Weighted least squares. Each cell's weight is the symmetric matrix [xx xy; xy yy].
fn average(field: Grid<Velocity>, pair: Pair) -> Reading {
  var edge_cells = 0, sum_xx = 0.0, sum_xy = 0.0, sum_yy = 0.0, pull_x = 0.0, pull_y = 0.0
  var squares = 0.0
  for y in margin..field.height - margin {
    for x in margin..field.width - margin {
      slope_x = (mean_level(pair, x + 1, y) - mean_level(pair, x - 1, y)) / 2.0
      slope_y = (mean_level(pair, x, y + 1) - mean_level(pair, x, y - 1)) / 2.0
      steepness = slope_x * slope_x + slope_y * slope_y
      if steepness < min_slope * min_slope { continue }

      xx = slope_x * slope_x + weight_along_edge * steepness
      xy = slope_x * slope_y
      yy = slope_y * slope_y + weight_along_edge * steepness
      (u, v) = (F64(field.at(x, y).x), F64(field.at(x, y).y))
      edge_cells += 1
      (sum_xx, sum_xy, sum_yy) = (sum_xx + xx, sum_xy + xy, sum_yy + yy)
      (pull_x, pull_y) = (pull_x + xx * u + xy * v, pull_y + xy * u + yy * v)
      squares += xx * u * u + 2.0 * xy * u * v + yy * v * v
    }
  }

  if edge_cells < min_edge_cells { return :no_edges }

  determinant = sum_xx * sum_yy - sum_xy * sum_xy  // The weight along edges keeps this above zero.
  mean_x = (sum_yy * pull_x - sum_xy * pull_y) / determinant
  mean_y = (sum_xx * pull_y - sum_xy * pull_x) / determinant
  (x, y) = (in_parts(mean_x), in_parts(mean_y))
  if x * x + y * y > max_speed * max_speed { return :too_fast }

  variance = (squares - mean_x * pull_x - mean_y * pull_y) / (sum_xx + sum_yy)
  if variance > max_scatter * max_scatter { :scattered } else { :steady(Drift { x, y }) }
}

fn mean_level(pair: Pair, x: Int, y: Int) -> F64 {
  F64(Int(pair.before.at(x, y)) + pair.after.at(x, y)) / F64(2 * steps_per_level)
}

fn in_parts(cells: F64) -> Int {
  (cells * F64(parts_per_cell)).round().to_int() else panic("an average of velocities is finite")
}
