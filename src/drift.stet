// Sums up the velocities of all cells as one drift for the whole sky.
//
// Motion only shows at a cloud's edge, and only across it. The rounds spread it along the edge and
// into blank sky, but slowly, so a plain average would be too slow and the warnings late. Here a
// cell's velocity counts by the steepness of its edge, and almost wholly across that edge.
import cpu/simd512
import ./blur
import ./flow { Lanes }
import ./grid { Frame }
import ./motion { Pair, Refinement }
import ./slopes { Slopes, steps_per_slope }

// Drift and positions are counted in thousandths of a cell, so that a forecast is exact arithmetic.
pub const parts_per_cell = 1000

// The method only holds for small moves. This is in thousandths of a cell per frame.
const max_speed = 3000

pub type Speed = Int where -max_speed <= it <= max_speed

// In thousandths of a cell per frame, to the right and downward.
pub data Drift { x: Speed, y: Speed }

pub type Reading = steady(Drift) | no_edges | too_fast | scattered

// A gentler slope than this, in levels per cell, may be only grain.
const min_slope = 1.0

// Fewer cells on an edge than this may be only specks.
const min_edge_cells = 25

// How much a velocity counts along its edge, compared with across it. This settles the drift when
// all edges run the same way.
const weight_along_edge = 0.002

// If velocities typically differ from the drift by more than this, in cells per frame, then no one
// drift explains the frames. That happens after a gap in the recording.
const max_scatter = 1.0

// This near the border, a slope depends on sky outside the picture.
const margin = blur.radius + 1

pub fn between(before: Frame, after: Frame, refinement: Refinement, lanes: Lanes) -> Reading {
  require before.width == after.width, before.height == after.height

  pair = Pair { before: blur.blurred(before), after: blur.blurred(after) }
  totals_of(flow.field_of(pair, refinement, lanes), pair).reading()
}

// For weighted least squares. Each cell's weight is the symmetric matrix [xx xy; xy yy].
data Totals {
  edge_cells: Size = 0,
  xx: F64 = 0.0,
  xy: F64 = 0.0,
  yy: F64 = 0.0,
  pull_x: F64 = 0.0,
  pull_y: F64 = 0.0,
  squares: F64 = 0.0,
}

// How many cells are weighed at once. It divides the largest width.
const group = 8

type Group = [F64; group]

const zeros: Group = [0.0; group]

// What a group's cells add to the totals, which is zero for those that aren't on an edge.
data Terms {
  xx: Group = zeros,
  xy: Group = zeros,
  yy: Group = zeros,
  xx_u: Group = zeros,
  xy_v: Group = zeros,
  xy_u: Group = zeros,
  yy_v: Group = zeros,
  squares: Group = zeros,
}

// The terms are worked out in vectors, but added one by one, since the order decides the rounding.
simd fn totals_of(field: flow.Field, pair: Pair) -> Totals {
  proved require identical(field.source().pair, pair)

  simd512.enable()
  (width, height) = (pair.before.width, pair.before.height)
  if width <= 2 * margin { return Totals {} }

  var totals = Totals {}, row = Slopes {}, velocities = flow.Row {}
  var terms = List.filled(width.ceil_div(group), Terms {})
  for y in margin..height - margin {
    row.measure(pair, y)
    row.flatten_margins(width, margin)
    field.copy_row(y, edit velocities)
    var used = 0
    for start in 0..width - margin by group {
      (slope_x, slope_y) =
        (in_levels(row.across[start..][..group]), in_levels(row.down[start..][..group]))
      edge_cells = count_edges(slope_x, slope_y)
      if edge_cells == 0 { continue }

      terms[used] =
        terms_of(slope_x, slope_y, velocities.x[start..][..group], velocities.y[start..][..group])
      totals.edge_cells += edge_cells
      used += 1
    }

    for next in terms[..used] { totals.add(next) }
  }

  totals
}

inline fn in_levels(steps: [i32]) -> Group {
  require steps.size == group

  var levels = zeros
  for k in 0..group { levels[k] = F64(steps[k]) / F64(steps_per_slope) }
  levels
}

inline fn is_edge(slope_x: F64, slope_y: F64) -> Bool {
  slope_x * slope_x + slope_y * slope_y >= min_slope * min_slope
}

inline fn count_edges(slope_x: Group, slope_y: Group) -> Int {
  var edges: u32 = 0
  for k in 0..group {
    edges |= if is_edge(slope_x[k], slope_y[k]) { u32(1) << k } else { 0 }
  }

  edges.count_ones()
}

inline fn terms_of(slope_x: Group, slope_y: Group, us: [F32], vs: [F32]) -> Terms {
  require us.size == group, vs.size == group

  var terms = Terms {}
  for k in 0..group {
    x = if is_edge(slope_x[k], slope_y[k]) { slope_x[k] } else { 0.0 }
    y = if is_edge(slope_x[k], slope_y[k]) { slope_y[k] } else { 0.0 }
    along_edge = weight_along_edge * (x * x + y * y)
    (xx, xy, yy) = (x * x + along_edge, x * y, y * y + along_edge)
    (u, v) = (F64(us[k]), F64(vs[k]))
    (terms.xx[k], terms.xy[k], terms.yy[k]) = (xx, xy, yy)
    (terms.xx_u[k], terms.xy_v[k], terms.xy_u[k], terms.yy_v[k]) = (xx * u, xy * v, xy * u, yy * v)
    terms.squares[k] = xx * u * u + 2.0 * xy * u * v + yy * v * v
  }

  terms
}

inline fn Totals.add(edit self, terms: Terms) {
  for k in 0..group {
    (@xx, @xy, @yy) = (@xx + terms.xx[k], @xy + terms.xy[k], @yy + terms.yy[k])
    @pull_x = @pull_x + terms.xx_u[k] + terms.xy_v[k]
    @pull_y = @pull_y + terms.xy_u[k] + terms.yy_v[k]
    @squares += terms.squares[k]
  }
}

fn Totals.reading(self) -> Reading {
  if @edge_cells < min_edge_cells { return :no_edges }

  determinant = @xx * @yy - @xy * @xy  // The weight along edges keeps this above zero.
  mean_x = (@yy * @pull_x - @xy * @pull_y) / determinant
  mean_y = (@xx * @pull_y - @xy * @pull_x) / determinant
  (x, y) = (in_parts(mean_x), in_parts(mean_y))
  if x * x + y * y > max_speed * max_speed { return :too_fast }

  variance = (@squares - mean_x * @pull_x - mean_y * @pull_y) / (@xx + @yy)
  if variance > max_scatter * max_scatter { :scattered } else { :steady(Drift { x, y }) }
}

fn in_parts(cells: F64) -> Int {
  (cells * F64(parts_per_cell)).round().to_int() else panic("an average of velocities is finite")
}
