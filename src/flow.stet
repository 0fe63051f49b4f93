// Horn-Schunck optical flow in vector instructions, with exactly plain_flow's answers.
//
// Each row is cut into eight equal runs, one for each lane, and block i of the row holds cell i of
// every run. A row of 24 cells is stored as five blocks, of which the first and last are copies:
//
//     block 0:  0  2  5  8 11 14 17 20   the left neighbors of block 1
//     block 1:  0  3  6  9 12 15 18 21
//     block 2:  1  4  7 10 13 16 19 22
//     block 3:  2  5  8 11 14 17 20 23
//     block 4:  3  6  9 12 15 18 21 23   the right neighbors of block 3
//
// So a cell's neighbors are in the same lane of the blocks around it. The inner loop needs no
// shuffles, and it adds up each column once and keeps the sum in a register for its three uses.
import ./grid { Grid, Side }
import ./motion { Pair, Refinement, Smoothing, Velocity, steps_per_level, trace_guard }
import ./plain_flow

// Eight fill an AVX2 vector. Sixteen gain little with AVX-512, and take twice as long without it.
const lanes = 8

type Lanes = [F32; lanes]

const zeros: Lanes = [0.0; lanes]

data Velocities { x: Lanes, y: Lanes }

// These are scaled as plain_flow's Constraint is.
data Constraints { x: Lanes, y: Lanes, time: Lanes }

// `run` is the number of cells that each lane has of a row. The last lanes may end in padding.
data Layout { width: Side, height: Side, run: Side }

pub fn velocities(pair: Pair, refinement: Refinement) -> Grid<Velocity> {
  tested claim same as plain_flow.velocities

  (width, height) = (pair.before.width, pair.before.height)
  layout = Layout { width, height, run: width.ceil_div(lanes) }
  constraints = constraints_of(pair, refinement.smoothing, layout)
  var field = List.filled(height * (layout.run + 2), Velocities { x: zeros, y: zeros })
  var next = copy field
  for _ in 0..refinement.rounds {
    refine(field, constraints, layout, edit next)
    swap(edit field, edit next)
  }

  unpack(field, layout)
}

// Returns `layout.run` blocks for each row. Padding has no constraint.
fn constraints_of(pair: Pair, smoothing: Smoothing, layout: Layout) -> List<Constraints> {
  Layout { width, height, run } = layout
  sums = grid.filled_by(width, height, (x, y) => {
    F32(Int(pair.before.at(x, y)) + pair.after.at(x, y)) / F32(4 * steps_per_level)
  })

  var blocks = List.filled(height * run, Constraints { x: zeros, y: zeros, time: zeros })
  for y in 0..height {
    for lane in 0..lanes {
      for x in lane * run..min((lane + 1) * run, width) {
        change = Int(pair.after.at(x, y)) - pair.before.at(x, y)
        edit block = blocks[y * run + x - lane * run]
        block.x[lane] = sums.nearest(x + 1, y) - sums.nearest(x - 1, y)
        block.y[lane] = sums.nearest(x, y + 1) - sums.nearest(x, y - 1)
        block.time[lane] = F32(change) / F32(steps_per_level)
      }
    }
  }

  normalize(edit blocks, F32(smoothing * smoothing))
  blocks
}

simd fn normalize(edit blocks: [Constraints], smoothing_squared: F32) {
  for edit block in blocks {
    var x = block.x, y = block.y, time = block.time
    for k in 0..lanes {
      scale = 1.0 / (smoothing_squared + x[k] * x[k] + y[k] * y[k]).sqrt()
      (x[k], y[k], time[k]) = (x[k] * scale, y[k] * scale, time[k] * scale)
    }

    block = Constraints { x, y, time }
  }
}

// Runs one round, which reads only `field` and writes all of `next`.
simd fn refine(
  field: [Velocities],
  constraints: [Constraints],
  layout: Layout,
  edit next: [Velocities],
) {
  Layout { width, height, run } = layout
  stride = run + 2
  for y in 0..height {
    refine_row(
      field[max(y - 1, 0) * stride..][..stride],
      field[y * stride..][..stride],
      field[min(y + 1, height - 1) * stride..][..stride],
      constraints[y * run..][..run],
      edit next[y * stride..][..stride],
    )
  }

  if width < lanes * run { pad_rows(layout, edit next) }
  for y in 0..height { copy_neighbors(edit next[y * stride..][..stride]) }
}

// Sums over three cells, one above another. `ends` leaves out the middle, and `all` has it twice.
data Column { ends: Lanes, all: Lanes }

inline fn column(above: Lanes, middle: Lanes, below: Lanes) -> Column {
  var ends = zeros, all = zeros
  for k in 0..lanes {
    ends[k] = above[k] + below[k]
    all[k] = middle[k].mul_add(2.0, ends[k])  // Doubling is exact, so fusing changes no bit.
  }

  Column { ends, all }
}

inline fn neighbors_average(left: Column, middle: Column, right: Column) -> Lanes {
  var average = zeros
  for k in 0..lanes {
    total = middle.ends[k].mul_add(2.0, left.all[k] + right.all[k])
    average[k] = total.mul_add(1.0 / 12.0, trace_guard) - trace_guard
  }

  average
}

inline fn refine_row(
  above: [Velocities],
  row: [Velocities],
  below: [Velocities],
  constraints: [Constraints],
  edit next: [Velocities],
) {
  require row.size == constraints.size + 2
  require above.size == row.size, below.size == row.size, next.size == row.size

  var left_x = column(above[0].x, row[0].x, below[0].x)
  var left_y = column(above[0].y, row[0].y, below[0].y)
  var middle_x = column(above[1].x, row[1].x, below[1].x)
  var middle_y = column(above[1].y, row[1].y, below[1].y)
  for i, constraint in constraints {
    right_x = column(above[i + 2].x, row[i + 2].x, below[i + 2].x)
    right_y = column(above[i + 2].y, row[i + 2].y, below[i + 2].y)
    var x = neighbors_average(left_x, middle_x, right_x)
    var y = neighbors_average(left_y, middle_y, right_y)
    for k in 0..lanes {
      error = constraint.x[k].mul_add(x[k], constraint.y[k].mul_add(y[k], constraint.time[k]))
      x[k] = (-constraint.x[k]).mul_add(error, x[k])
      y[k] = (-constraint.y[k]).mul_add(error, y[k])
    }

    next[i + 1] = Velocities { x, y }
    (left_x, left_y, middle_x, middle_y) = (middle_x, middle_y, right_x, right_y)
  }
}

// Copies each row's last cell into the padding on its right. No real cell reads the other padding.
fn pad_rows(layout: Layout, edit field: [Velocities]) {
  Layout { width, height, run } = layout
  (last_block, last_lane) = (1 + (width - 1) % run, (width - 1) / run)
  (pad_block, pad_lane) = (1 + width % run, width / run)
  for y in 0..height {
    edit row = field[y * (run + 2)..]
    row[pad_block].x[pad_lane] = row[last_block].x[last_lane]
    row[pad_block].y[pad_lane] = row[last_block].y[last_lane]
  }
}

// Fills in a row's first and last blocks.
inline fn copy_neighbors(edit row: [Velocities]) {
  require row.size >= 3

  (first, last) = (row[1], row[row.size - 2])
  row[0] = Velocities { x: left_of_runs(first.x, last.x), y: left_of_runs(first.y, last.y) }
  row[row.size - 1] = Velocities {
    x: right_of_runs(first.x, last.x),
    y: right_of_runs(first.y, last.y),
  }
}

inline fn left_of_runs(first: Lanes, last: Lanes) -> Lanes {
  var left = zeros
  for k in 0..lanes {
    left[k] = if k == 0 { first[k] } else { last[k - 1] }
  }

  left
}

inline fn right_of_runs(first: Lanes, last: Lanes) -> Lanes {
  var right = zeros
  for k in 0..lanes {
    right[k] = if k == lanes - 1 { last[k] } else { first[k + 1] }
  }

  right
}

fn unpack(field: [Velocities], layout: Layout) -> Grid<Velocity> {
  Layout { width, height, run } = layout
  grid.filled_by(width, height, (x, y) => {
    (block, lane) = (y * (run + 2) + 1 + x % run, x / run)
    Velocity { x: field[block].x[lane], y: field[block].y[lane] }
  })
}
