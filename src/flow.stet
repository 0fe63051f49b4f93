// Horn-Schunck optical flow in vector instructions, with exactly plain_flow's answers.
//
// Each row is folded across `n` lanes, as `folding` describes. The inner loop then needs no
// shuffles, and it adds up each column once and keeps the sum in a register for its three uses.
import chip { VectorWidth }
import cpu/simd
import cpu/simd512
import ./folding { Folding }
import ./grid { Grid, Side }
import ./motion { Pair, Refinement, Smoothing, Velocity, steps_per_level, trace_guard }
import ./plain_flow
import ./slopes { Slopes, steps_per_slope }

data Velocities<n> { x: [F32; n], y: [F32; n] }

// These are scaled as plain_flow's Constraint is.
data Constraints<n> { x: [F32; n], y: [F32; n], time: [F32; n] }

// `vectors` only changes the speed.
pub fn velocities(pair: Pair, refinement: Refinement, vectors: VectorWidth) -> Grid<Velocity> {
  tested claim same as plain_flow.velocities

  if vectors is :bytes64 { solve<16>(pair, refinement) } else { solve<8>(pair, refinement) }
}

fn solve<n>(pair: Pair, refinement: Refinement) -> Grid<Velocity> {
  (width, height) = (pair.before.width, pair.before.height)
  layout = folding.of_width<n>(width)
  constraints = constraints_of(pair, refinement.smoothing, layout)
  var field = List.filled(height * layout.run, Velocities { x: [F32(0); n], y: [F32(0); n] })
  var next = copy field
  for _ in 0..refinement.rounds {
    refine(field, constraints, layout, height, edit next)
    swap(edit field, edit next)
  }

  unfold(field, layout, width, height)
}

// Returns `layout.run` blocks for each row.
simd fn constraints_of<n>(
  pair: Pair,
  smoothing: Smoothing,
  layout: Folding<n>,
) -> List<Constraints<n>> {
  simd512.enable()
  simd.enable_gathers()
  smoothing_squared = F32(smoothing * smoothing)
  var blocks = List<Constraints<n>>(), row = Slopes {}
  blocks.reserve(pair.before.height * layout.run)
  for row_number in 0..pair.before.height {
    row.measure(pair, row_number)
    for columns in layout.columns {
      var x = [F32(0); n], y = [F32(0); n], time = [F32(0); n]
      for k in 0..n {
        x[k] = F32(row.across[columns[k]]) / F32(steps_per_slope)
        y[k] = F32(row.down[columns[k]]) / F32(steps_per_slope)
        time[k] = F32(row.change[columns[k]]) / F32(steps_per_level)
      }

      for k in 0..n {
        scale = 1.0 / (smoothing_squared + x[k] * x[k] + y[k] * y[k]).sqrt()
        (x[k], y[k], time[k]) = (x[k] * scale, y[k] * scale, time[k] * scale)
      }

      blocks.push(Constraints { x, y, time })
    }
  }

  blocks
}

// Runs one round, which reads only `field` and writes all of `next`.
simd fn refine<n>(
  field: [Velocities<n>],
  constraints: [Constraints<n>],
  layout: Folding<n>,
  height: Side,
  edit next: [Velocities<n>],
) {
  simd512.enable()
  run = layout.run
  for y in 0..height {
    refine_row(
      field.chunk(max(y - 1, 0), run),
      field.chunk(y, run),
      field.chunk(min(y + 1, height - 1), run),
      constraints.chunk(y, run),
      layout,
      edit next.chunk(y, run),
    )
  }
}

// Sums over three cells, one above another. `ends` leaves out the middle, and `all` has it twice.
data Column<n> { ends: [F32; n], all: [F32; n] }

inline fn column<n>(above: [F32; n], middle: [F32; n], below: [F32; n]) -> Column<n> {
  var ends = middle, all = middle
  for k in 0..n {
    ends[k] = above[k] + below[k]
    all[k] = middle[k].mul_add(2.0, ends[k])  // Doubling is exact, so fusing changes no bit.
  }

  Column { ends, all }
}

// `left` and `right` are the `all` of those columns, and `ends` is the middle column's.
inline fn neighbors_average<n>(left: [F32; n], ends: [F32; n], right: [F32; n]) -> [F32; n] {
  var average = ends
  for k in 0..n {
    total = ends[k].mul_add(2.0, left[k] + right[k])
    average[k] = total.mul_add(1.0 / 12.0, trace_guard) - trace_guard
  }

  average
}

inline fn refined<n>(average: Velocities<n>, constraint: Constraints<n>) -> Velocities<n> {
  var x = average.x, y = average.y
  for k in 0..n {
    error = constraint.x[k].mul_add(x[k], constraint.y[k].mul_add(y[k], constraint.time[k]))
    x[k] = (-constraint.x[k]).mul_add(error, x[k])
    y[k] = (-constraint.y[k]).mul_add(error, y[k])
  }

  Velocities { x, y }
}

inline fn refine_row<n>(
  above: [Velocities<n>],
  row: [Velocities<n>],
  below: [Velocities<n>],
  constraints: [Constraints<n>],
  layout: Folding<n>,
  edit next: [Velocities<n>],
) {
  require row.size >= 2, constraints.size == row.size
  require above.size == row.size, below.size == row.size, next.size == row.size

  var middle_x = column(above[0].x, row[0].x, below[0].x)
  var middle_y = column(above[0].y, row[0].y, below[0].y)
  var left_x = layout.before_first(middle_x.all, column(above[1].x, row[1].x, below[1].x).all)
  var left_y = layout.before_first(middle_y.all, column(above[1].y, row[1].y, below[1].y).all)
  for i in 1..row.size {
    right_x = column(above[i].x, row[i].x, below[i].x)
    right_y = column(above[i].y, row[i].y, below[i].y)
    average = Velocities {
      x: neighbors_average(left_x, middle_x.ends, right_x.all),
      y: neighbors_average(left_y, middle_y.ends, right_y.all),
    }

    next[i - 1] = refined(average, constraints[i - 1])
    (left_x, left_y, middle_x, middle_y) = (middle_x.all, middle_y.all, right_x, right_y)
  }

  last_average = Velocities {
    x: neighbors_average(left_x, middle_x.ends, layout.after_last(left_x, middle_x.all)),
    y: neighbors_average(left_y, middle_y.ends, layout.after_last(left_y, middle_y.all)),
  }

  next[row.size - 1] = refined(last_average, constraints[row.size - 1])
}

fn unfold<n>(
  field: [Velocities<n>],
  layout: Folding<n>,
  width: Side,
  height: Side,
) -> Grid<Velocity> {
  var cells = List.filled(width * height, Velocity { x: 0.0, y: 0.0 })
  for y in 0..height {
    edit row = cells.chunk(y, width)
    for i, block in field.chunk(y, layout.run) {
      for k, x in layout.columns[i] { row[x] = Velocity { x: block.x[k], y: block.y[k] } }
    }
  }

  Grid { width, height, cells }
}
