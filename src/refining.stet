// One round of Horn-Schunck for a few folded rows, in plain_flow's order of arithmetic.
//
// That takes 16 vector operations for each block, since a column's sums are worked out once and
// stay in registers for their three uses. Reading, averaging and writing are each a block apart, so
// that none of them waits for another's result.
import ./folding { Folding, Run }
import ./motion { trace_guard }

pub data Velocities<n> { x: [F32; n], y: [F32; n] }

// These are scaled as plain_flow's Constraint is.
pub data Constraints<n> { x: [F32; n], y: [F32; n], time: [F32; n] }

pub inline fn at_rest<n>() -> Velocities<n> { Velocities { x: [F32(0); n], y: [F32(0); n] } }

// Sums over three cells, one above another. `ends` leaves out the middle, and `all` has it twice.
data Column<n> { ends: Velocities<n>, all: Velocities<n> }

// For each row, the neighbors' average at one block, and the columns at that block and the next.
data Progress<n, rows> {
  averages: [Velocities<n>; rows],
  here: [Column<n>; rows],
  next: [Column<n>; rows],
}

// `window` has the rows, between the one above and the one below. They're written back a row higher
// if `is_downward`, and otherwise a row lower.
pub inline fn refine_rows<n, rows>(
  edit window: [Velocities<n>],
  constraints: [Constraints<n>],
  layout: Folding<n>,
  is_downward: Bool,
) {
  require window.size == (rows + 2) * layout.run, constraints.size == rows * layout.run

  run = layout.run
  out = if is_downward { 0 } else { 2 * run }
  var progress = begin<n, rows>(window, layout), i = 0
  while i + 4 <= run {  // Two at a time, so that the sums move between registers half as often.
    progress.advance(edit window, constraints, run, out, i)
    progress.advance(edit window, constraints, run, out, i + 1)
    i += 2
  }

  if i + 3 <= run { progress.advance(edit window, constraints, run, out, i) }

  lasts = progress.last_averages(layout)
  write(progress.averages, edit window, constraints, run, out, run - 2)
  write(lasts, edit window, constraints, run, out, run - 1)
}

inline fn begin<n, rows>(window: [Velocities<n>], layout: Folding<n>) -> Progress<n, rows> {
  require window.size == (rows + 2) * layout.run

  here = columns_at<n, rows>(window, layout.run, 0)
  next = columns_at<n, rows>(window, layout.run, 1)
  var averages = [at_rest<n>(); rows]
  for j in 0..rows {
    outer = Velocities {
      x: layout.before_first(here[j].all.x, next[j].all.x),
      y: layout.before_first(here[j].all.y, next[j].all.y),
    }

    averages[j] = neighbors_average(outer, here[j].ends, next[j].all)
  }

  Progress { averages, here, next }
}

// Writes block i, and moves on to the next.
inline fn Progress.advance<n, rows>(
  edit self,
  edit window: [Velocities<n>],
  constraints: [Constraints<n>],
  run: Run,
  out: Int,
  i: Int,
) {
  require window.size == (rows + 2) * run, constraints.size == rows * run
  require 0 <= out <= 2 * run, 0 <= i < run - 2

  after_next = columns_at<n, rows>(window, run, i + 2)
  write(@averages, edit window, constraints, run, out, i)
  for j in 0..rows {
    @averages[j] = neighbors_average(@here[j].all, @next[j].ends, after_next[j].all)
  }

  (@here, @next) = (@next, after_next)
}

// The averages at the next block, if that's the last.
inline fn Progress.last_averages<n, rows>(self, layout: Folding<n>) -> [Velocities<n>; rows] {
  var averages = [at_rest<n>(); rows]
  for j in 0..rows {
    outer = Velocities {
      x: layout.after_last(@here[j].all.x, @next[j].all.x),
      y: layout.after_last(@here[j].all.y, @next[j].all.y),
    }

    averages[j] = neighbors_average(@here[j].all, @next[j].ends, outer)
  }

  averages
}

inline fn columns_at<n, rows>(window: [Velocities<n>], run: Run, i: Int) -> [Column<n>; rows] {
  require window.size == (rows + 2) * run, 0 <= i < run

  var blocks = [at_rest<n>(); rows + 2]
  var columns = [Column { ends: at_rest<n>(), all: at_rest<n>() }; rows]
  for j in 0..rows + 2 { blocks[j] = window[j * run + i] }
  for j in 0..rows { columns[j].ends = sum(blocks[j], blocks[j + 2]) }
  for j in 0..rows { columns[j].all = plus_twice(columns[j].ends, blocks[j + 1]) }
  columns
}

inline fn write<n, rows>(
  averages: [Velocities<n>; rows],
  edit window: [Velocities<n>],
  constraints: [Constraints<n>],
  run: Run,
  out: Int,
  i: Int,
) {
  require window.size == (rows + 2) * run, constraints.size == rows * run
  require 0 <= out <= 2 * run, 0 <= i < run

  for j in 0..rows {
    window[out + j * run + i] = refined(averages[j], constraints[j * run + i])
  }
}

inline fn sum<n>(a: Velocities<n>, b: Velocities<n>) -> Velocities<n> {
  var x = a.x, y = a.y
  for k in 0..n { (x[k], y[k]) = (x[k] + b.x[k], y[k] + b.y[k]) }
  Velocities { x, y }
}

inline fn plus_twice<n>(a: Velocities<n>, b: Velocities<n>) -> Velocities<n> {
  var x = b.x, y = b.y
  for k in 0..n {
    (x[k], y[k]) = (x[k].mul_add(2.0, a.x[k]), y[k].mul_add(2.0, a.y[k]))
  }

  Velocities { x, y }
}

// `left` and `right` are the `all` of those columns, and `ends` is the middle column's.
inline fn neighbors_average<n>(
  left: Velocities<n>,
  ends: Velocities<n>,
  right: Velocities<n>,
) -> Velocities<n> {
  total = plus_twice(sum(left, right), ends)
  var x = total.x, y = total.y
  for k in 0..n {
    x[k] = x[k].mul_add(1.0 / 12.0, trace_guard) - trace_guard
    y[k] = y[k].mul_add(1.0 / 12.0, trace_guard) - trace_guard
  }

  Velocities { x, y }
}

inline fn refined<n>(average: Velocities<n>, constraint: Constraints<n>) -> Velocities<n> {
  var x = average.x, y = average.y
  for k in 0..n {
    error = constraint.x[k].mul_add(x[k], constraint.y[k].mul_add(y[k], constraint.time[k]))
    x[k] = (-constraint.x[k]).mul_add(error, x[k])
    y[k] = (-constraint.y[k]).mul_add(error, y[k])
  }

  Velocities { x, y }
}
