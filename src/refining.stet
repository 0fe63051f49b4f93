// One round of Horn-Schunck for a few folded rows, in plain_flow's order of arithmetic.
//
// That takes 16 vector operations for each block, since a column's sums are worked out once and
// stay in registers for their three uses. Reading, averaging and writing are each a block apart, so
// that none of them waits for another's result.
import ./folding { Folding, Run }
import ./motion { Pair, Smoothing, Velocity, trace_guard }
import ./plain_flow

part proofs/lanes, proofs/refining

pub data Velocities<n> { x: [F32; n], y: [F32; n] }

// These are scaled as plain_flow's Constraint is.
pub data Constraints<n> { x: [F32; n], y: [F32; n], time: [F32; n] }

pub inline fn at_rest<n>() -> Velocities<n> { Velocities { x: [F32(0); n], y: [F32(0); n] } }

// Sums over three cells, one above another. `ends` leaves out the middle, and `all` has it twice.
data Column<n> { ends: Velocities<n>, all: Velocities<n> }

// For each row, the neighbors' average at one block, and the columns at that block and the next.
data Progress<n, rows> {
  averages: [Velocities<n>; rows],
  here: [Column<n>; rows],
  next: [Column<n>; rows],
}

// `window` has the rows, between the one above and the one below. They're written back a row higher
// if `is_downward`, and otherwise a row lower.
pub inline fn refine_rows<n, rows>(
  edit window: [Velocities<n>],
  constraints: [Constraints<n>],
  layout: Folding<n>,
  is_downward: Bool,
) {
  require window.size == (rows + 2) * layout.run, constraints.size == rows * layout.run

  // Each row is worked out from the window as it was, and the other two rows are left alone.
  claim is_written<n, rows>(window, old window, constraints, layout, is_downward, layout.run)

  run = layout.run
  out = if is_downward { 0 } else { 2 * run }
  task: ProofOnly<Task<n, rows>> =
    proof_only(Task<n, rows> { original: window, constraints, layout, is_downward })
  var progress = begin<n, rows>(window, layout), i = 0
  while i + 4 <= run {  // Two at a time, so that the sums move between registers half as often.
    // Blocks before i have been written, and the sums for block i are at hand.
    invariant task.has_written(window, i), progress.is_at(task.original, layout, i)

    progress.advance(edit window, constraints, run, out, i, task)
    progress.advance(edit window, constraints, run, out, i + 1, task)
    i += 2
  }

  if i + 3 <= run {
    progress.advance(edit window, constraints, run, out, i, task)
  }

  lasts = progress.last_averages(layout, task)
  write(progress.averages, edit window, constraints, run, out, run - 2, task)
  write(lasts, edit window, constraints, run, out, run - 1, task)
}

inline fn begin<n, rows>(window: [Velocities<n>], layout: Folding<n>) -> Progress<n, rows> {
  require window.size == (rows + 2) * layout.run
  claim result.is_at(window, layout, 0)

  here = columns_at<n, rows>(window, layout.run, 0)
  next = columns_at<n, rows>(window, layout.run, 1)
  var averages = [at_rest<n>(); rows]
  for j in 0..rows {
    outer = Velocities {
      x: layout.before_first(here[j].all.x, next[j].all.x),
      y: layout.before_first(here[j].all.y, next[j].all.y),
    }

    averages[j] = neighbors_average(outer, here[j].ends, next[j].all)
  }

  Progress { averages, here, next }
}

// Writes block i, and moves on to the next.
inline fn Progress.advance<n, rows>(
  edit self,
  edit window: [Velocities<n>],
  constraints: [Constraints<n>],
  run: Run,
  out: Int,
  i: Int,
  task: ProofOnly<Task<n, rows>>,
) {
  require window.size == (rows + 2) * run, constraints.size == rows * run
  require 0 <= out <= 2 * run, 0 <= i < run - 2
  proved require task.is_for(constraints, run, out)
  proved require @is_at(task.original, task.layout, i), task.has_written(window, i)
  claim @is_at(task.original, task.layout, i + 1), task.has_written(window, i + 1)

  after_next = columns_at<n, rows>(window, run, i + 2)
  prove every j in 0..rows {
    identical(after_next[j], stencil_at(task.original, run, j).column(i + 2))
  }

  write(@averages, edit window, constraints, run, out, i, task)
  for j in 0..rows {
    @averages[j] = neighbors_average(@here[j].all, @next[j].ends, after_next[j].all)
  }

  (@here, @next) = (@next, after_next)
}

// The averages at the next block, if that's the last.
inline fn Progress.last_averages<n, rows>(
  self,
  layout: Folding<n>,
  task: ProofOnly<Task<n, rows>>,
) -> [Velocities<n>; rows] {
  proved require @is_at(task.original, layout, layout.run - 2)
  claim are_averages(result, task.original, layout, layout.run - 1)

  var averages = [at_rest<n>(); rows]
  for j in 0..rows {
    outer = Velocities {
      x: layout.after_last(@here[j].all.x, @next[j].all.x),
      y: layout.after_last(@here[j].all.y, @next[j].all.y),
    }

    averages[j] = neighbors_average(@here[j].all, @next[j].ends, outer)
  }

  averages
}

inline fn columns_at<n, rows>(window: [Velocities<n>], run: Run, i: Int) -> [Column<n>; rows] {
  require window.size == (rows + 2) * run, 0 <= i < run
  claim every j in 0..rows {
    identical(
      result[j],
      column_of(window[j * run + i], window[(j + 1) * run + i], window[(j + 2) * run + i]),
    )
  }

  var blocks = [at_rest<n>(); rows + 2]
  var columns = [Column { ends: at_rest<n>(), all: at_rest<n>() }; rows]
  for j in 0..rows + 2 { blocks[j] = window[j * run + i] }
  for j in 0..rows { columns[j].ends = sum(blocks[j], blocks[j + 2]) }
  for j in 0..rows { columns[j].all = plus_twice(columns[j].ends, blocks[j + 1]) }
  columns
}

inline fn write<n, rows>(
  averages: [Velocities<n>; rows],
  edit window: [Velocities<n>],
  constraints: [Constraints<n>],
  run: Run,
  out: Int,
  i: Int,
  task: ProofOnly<Task<n, rows>>,
) {
  require window.size == (rows + 2) * run, constraints.size == rows * run
  require 0 <= out <= 2 * run, 0 <= i < run
  proved require task.is_for(constraints, run, out), task.has_written(window, i)
  proved require are_averages(averages, task.original, task.layout, i)
  claim task.has_written(window, i + 1)

  for j in 0..rows {
    window[out + j * run + i] = refined(averages[j], constraints[j * run + i])
  }
}

inline fn sum<n>(a: Velocities<n>, b: Velocities<n>) -> Velocities<n> {
  var x = a.x, y = a.y
  for k in 0..n { (x[k], y[k]) = (x[k] + b.x[k], y[k] + b.y[k]) }
  Velocities { x, y }
}

inline fn plus_twice<n>(a: Velocities<n>, b: Velocities<n>) -> Velocities<n> {
  var x = b.x, y = b.y
  for k in 0..n {
    (x[k], y[k]) = (x[k].mul_add(2.0, a.x[k]), y[k].mul_add(2.0, a.y[k]))
  }

  Velocities { x, y }
}

// `left` and `right` are the `all` of those columns, and `ends` is the middle column's.
inline fn neighbors_average<n>(
  left: Velocities<n>,
  ends: Velocities<n>,
  right: Velocities<n>,
) -> Velocities<n> {
  claim every k in 0..n {
    identical(result.lane(k), average_of(left.lane(k), ends.lane(k), right.lane(k)))
  }

  total = plus_twice(sum(left, right), ends)
  var x = total.x, y = total.y
  for k in 0..n {
    x[k] = x[k].mul_add(1.0 / 12.0, trace_guard) - trace_guard
    y[k] = y[k].mul_add(1.0 / 12.0, trace_guard) - trace_guard
  }

  Velocities { x, y }
}

inline fn refined<n>(average: Velocities<n>, constraint: Constraints<n>) -> Velocities<n> {
  var x = average.x, y = average.y
  for k in 0..n {
    error = constraint.x[k].mul_add(x[k], constraint.y[k].mul_add(y[k], constraint.time[k]))
    x[k] = (-constraint.x[k]).mul_add(error, x[k])
    y[k] = (-constraint.y[k]).mul_add(error, y[k])
  }

  Velocities { x, y }
}

// A row's blocks, with those of the rows above and below it.
pub spec data Stencil<n> { above: [Velocities<n>], middle: [Velocities<n>], below: [Velocities<n>] }

pub spec fn Stencil.has_run<n>(self, run: Int) -> Bool {
  @above.size == run and @middle.size == run and @below.size == run
}

spec fn column_of<n>(
  above: Velocities<n>,
  middle: Velocities<n>,
  below: Velocities<n>,
) -> Column<n> {
  opaque

  Column { ends: sum(above, below), all: plus_twice(sum(above, below), middle) }
}

spec fn Stencil.column<n>(self, i: Int) -> Column<n> {
  require 0 <= i < @middle.size, @has_run(@middle.size)

  column_of(@above[i], @middle[i], @below[i])
}

// The sums down the columns on either side of block i.
spec fn Stencil.previous<n>(self, layout: Folding<n>, i: Int) -> Velocities<n> {
  require @has_run(layout.run), 0 <= i < layout.run

  if i > 0 { return @column(i - 1).all }
  (first, second) = (@column(0).all, @column(1).all)
  Velocities {
    x: layout.before_first(first.x, second.x),
    y: layout.before_first(first.y, second.y),
  }
}

spec fn Stencil.following<n>(self, layout: Folding<n>, i: Int) -> Velocities<n> {
  require @has_run(layout.run), 0 <= i < layout.run

  if i < layout.run - 1 { return @column(i + 1).all }
  (second_last, last) = (@column(i - 1).all, @column(i).all)
  Velocities {
    x: layout.after_last(second_last.x, last.x),
    y: layout.after_last(second_last.y, last.y),
  }
}

spec fn Stencil.average<n>(self, layout: Folding<n>, i: Int) -> Velocities<n> {
  require @has_run(layout.run), 0 <= i < layout.run

  neighbors_average(@previous(layout, i), @column(i).ends, @following(layout, i))
}

// What a round makes of the middle row's block i.
pub spec fn Stencil.next_block<n>(
  self,
  constraint: Constraints<n>,
  layout: Folding<n>,
  i: Int,
) -> Velocities<n> {
  require @has_run(layout.run), 0 <= i < layout.run

  refined(@average(layout, i), constraint)
}

pub spec fn stencil_at<n>(window: [Velocities<n>], run: Run, j: Int) -> Stencil<n> {
  require 0 <= j, (j + 3) * run <= window.size

  Stencil {
    above: window[j * run..(j + 1) * run],
    middle: window[(j + 1) * run..(j + 2) * run],
    below: window[(j + 2) * run..(j + 3) * run],
  }
}

// The first `count` blocks of each row have been refined, and nothing else has changed.
pub spec fn is_written<n, rows>(
  window: [Velocities<n>],
  original: [Velocities<n>],
  constraints: [Constraints<n>],
  layout: Folding<n>,
  is_downward: Bool,
  count: Int,
) -> Bool {
  run = layout.run
  window.size == (rows + 2) * run
    and original.size == window.size
    and constraints.size == rows * run
    and every row in 0..rows + 2 {
      every i in 0..run {
        j = if is_downward { row } else { row - 2 }
        identical(
          window[row * run + i],
          if 0 <= j < rows and i < count {
            stencil_at(original, run, j).next_block(constraints[j * run + i], layout, i)
          } else {
            original[row * run + i]
          },
        )
      }
    }
}
