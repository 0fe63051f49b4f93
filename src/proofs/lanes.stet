// Ties each lane of a block to a cell of the plain version.
part of refining

// A pair of pictures, and how their rows are folded.
pub spec data Problem<n> { pair: Pair, smoothing: Smoothing, layout: Folding<n> }

pub spec fn Problem.is_valid<n>(self) -> Bool { @layout.fits(@pair.before.width) }

spec fn Problem.has_cell<n>(self, x: Int, y: Int) -> Bool {
  0 <= x < @pair.before.width and 0 <= y < @pair.before.height
}

pub spec fn Problem.is_velocity<n>(self, u: F32, v: F32, rounds: Int, x: Int, y: Int) -> Bool {
  @has_cell(x, y)
    and identical(u, plain_flow.velocity_after(@pair, @smoothing, rounds, x, y).x)
    and identical(v, plain_flow.velocity_after(@pair, @smoothing, rounds, x, y).y)
}

// It's block i of row y, after this many rounds.
pub spec fn Problem.is_block<n>(self, block: Velocities<n>, rounds: Int, y: Int, i: Int) -> Bool {
  opaque

  0 <= i < @layout.run and every k in 0..n {
    @is_velocity(block.x[k], block.y[k], rounds, @layout.columns[i][k], y)
  }
}

pub spec fn Problem.is_constraint<n>(self, block: Constraints<n>, y: Int, i: Int) -> Bool {
  opaque

  0 <= i < @layout.run and every k in 0..n {
    @is_cell_constraint(block.x[k], block.y[k], block.time[k], @layout.columns[i][k], y)
  }
}

pub spec fn Problem.is_cell_constraint<n>(
  self,
  across: F32,
  down: F32,
  time: F32,
  x: Int,
  y: Int,
) -> Bool {
  if not @has_cell(x, y) { return false }
  plain = plain_flow.constraint_at(@pair, @smoothing, x, y)
  identical(across, plain.x) and identical(down, plain.y) and identical(time, plain.time)
}

// Row y, after this many rounds, begins at block `start`.
pub spec fn Problem.has_row<n>(
  self,
  blocks: [Velocities<n>],
  start: Int,
  rounds: Int,
  y: Int,
) -> Bool {
  0 <= start <= blocks.size - @layout.run
    and every i in 0..@layout.run { @is_block(blocks[start + i], rounds, y, i) }
}

pub spec fn Problem.has_constraints<n>(self, blocks: [Constraints<n>], start: Int, y: Int) -> Bool {
  0 <= start <= blocks.size - @layout.run
    and every i in 0..@layout.run { @is_constraint(blocks[start + i], y, i) }
}

spec fn Problem.is_stencil<n>(self, stencil: Stencil<n>, rounds: Int, y: Int) -> Bool {
  stencil.has_run(@layout.run)
    and 0 <= y < @pair.before.height
    and @has_row(stencil.above, 0, rounds, max(y - 1, 0))
    and @has_row(stencil.middle, 0, rounds, y)
    and @has_row(stencil.below, 0, rounds, min(y + 1, @pair.before.height - 1))
}

// The sums down column x, as the plain version adds them.
spec fn Problem.ends<n>(self, rounds: Int, x: Int, y: Int) -> Velocity {
  require @has_cell(x, y)

  above = plain_flow.velocity_after(@pair, @smoothing, rounds, x, max(y - 1, 0))
  below =
    plain_flow.velocity_after(@pair, @smoothing, rounds, x, min(y + 1, @pair.before.height - 1))
  Velocity { x: above.x + below.x, y: above.y + below.y }
}

spec fn Problem.all<n>(self, rounds: Int, x: Int, y: Int) -> Velocity {
  require @has_cell(x, y)

  (middle, ends) = (plain_flow.velocity_after(@pair, @smoothing, rounds, x, y), @ends(rounds, x, y))
  Velocity { x: middle.x.mul_add(2.0, ends.x), y: middle.y.mul_add(2.0, ends.y) }
}

spec fn Velocities.lane<n>(self, k: Int) -> Velocity {
  require 0 <= k < n

  Velocity { x: @x[k], y: @y[k] }
}

spec fn average_of(one: Velocity, ends: Velocity, other: Velocity) -> Velocity {
  opaque
  Velocity {
    x: ends.x.mul_add(2.0, one.x + other.x).mul_add(1.0 / 12.0, trace_guard) - trace_guard,
    y: ends.y.mul_add(2.0, one.y + other.y).mul_add(1.0 / 12.0, trace_guard) - trace_guard,
  }
}

spec fn Problem.average<n>(self, rounds: Int, x: Int, y: Int) -> Velocity {
  opaque

  require @has_cell(x, y)

  (left, right) = (max(x - 1, 0), min(x + 1, @pair.before.width - 1))
  average_of(@all(rounds, left, y), @ends(rounds, x, y), @all(rounds, right, y))
}

proof fn plain_round<n>(problem: Problem<n>, rounds: Int, x: Int, y: Int) {
  require problem.has_cell(x, y), rounds >= 0
  claim identical(
    plain_flow.velocity_after(problem.pair, problem.smoothing, rounds + 1, x, y),
    plain_flow.refined(
      problem.average(rounds, x, y),
      plain_flow.constraint_at(problem.pair, problem.smoothing, x, y),
    ),
  )
}

proof fn column_is_plain<n>(
  problem: Problem<n>,
  stencil: Stencil<n>,
  rounds: Int,
  y: Int,
  i: Int,
  k: Int,
) {
  require problem.is_stencil(stencil, rounds, y), 0 <= i < problem.layout.run, 0 <= k < n
  claim problem.has_cell(problem.layout.columns[i][k], y)
  claim identical(
    stencil.column(i).ends.lane(k),
    problem.ends(rounds, problem.layout.columns[i][k], y),
  )
  claim identical(
    stencil.column(i).all.lane(k),
    problem.all(rounds, problem.layout.columns[i][k], y),
  )

  unfold problem.is_block(stencil.above[i], rounds, max(y - 1, 0), i)
}

proof fn average_in_lane<n>(stencil: Stencil<n>, layout: Folding<n>, i: Int, k: Int) {
  require stencil.has_run(layout.run), 0 <= i < layout.run, 0 <= k < n

  spec one = layout.previous(i, k)
  spec other = layout.following(i, k)
  claim identical(
    stencil.average(layout, i).lane(k),
    average_of(
      stencil.column(one.0).all.lane(one.1),
      stencil.column(i).ends.lane(k),
      stencil.column(other.0).all.lane(other.1),
    ),
  )
}

// Left and right may be exchanged, since their sum is the same either way.
proof fn average_is_plain<n>(
  problem: Problem<n>,
  stencil: Stencil<n>,
  rounds: Int,
  y: Int,
  i: Int,
  k: Int,
) {
  require problem.is_valid(),
    problem.is_stencil(stencil, rounds, y),
    0 <= i < problem.layout.run,
    0 <= k < n
  claim problem.has_cell(problem.layout.columns[i][k], y)
  claim identical(
    stencil.average(problem.layout, i).lane(k),
    problem.average(rounds, problem.layout.columns[i][k], y),
  )

  (one, other) = (problem.layout.previous(i, k), problem.layout.following(i, k))

  column_is_plain(problem, stencil, rounds, y, one.0, one.1)
  column_is_plain(problem, stencil, rounds, y, i, k)
  column_is_plain(problem, stencil, rounds, y, other.0, other.1)
  average_in_lane(stencil, problem.layout, i, k)
  either_way(
    problem,
    rounds,
    problem.layout.columns[one.0][one.1],
    problem.layout.columns[i][k],
    problem.layout.columns[other.0][other.1],
    y,
  )
}

proof fn either_way<n>(problem: Problem<n>, rounds: Int, one: Int, x: Int, other: Int, y: Int) {
  require problem.has_cell(x, y), folding.are_neighbors(one, x, other, problem.pair.before.width)
  claim identical(
    problem.average(rounds, x, y),
    average_of(
      problem.all(rounds, one, y),
      problem.ends(rounds, x, y),
      problem.all(rounds, other, y),
    ),
  )

  sides_commute(
    problem.all(rounds, one, y),
    problem.ends(rounds, x, y),
    problem.all(rounds, other, y),
  )
}

proof fn sides_commute(one: Velocity, ends: Velocity, other: Velocity) {
  claim identical(average_of(one, ends, other), average_of(other, ends, one))
}

proof fn lane_is_plain<n>(
  problem: Problem<n>,
  stencil: Stencil<n>,
  constraint: Constraints<n>,
  rounds: Int,
  y: Int,
  i: Int,
  k: Int,
) {
  require problem.is_valid(),
    problem.is_stencil(stencil, rounds, y),
    rounds >= 0,
    0 <= i < problem.layout.run,
    0 <= k < n
  require problem.is_constraint(constraint, y, i)

  spec block = stencil.next_block(constraint, problem.layout, i)
  claim problem.is_velocity(block.x[k], block.y[k], rounds + 1, problem.layout.columns[i][k], y)

  average_is_plain(problem, stencil, rounds, y, i, k)
  plain_round(problem, rounds, problem.layout.columns[i][k], y)
  unfold problem.is_constraint(constraint, y, i)
}

proof fn block_is_plain<n>(
  problem: Problem<n>,
  stencil: Stencil<n>,
  constraint: Constraints<n>,
  rounds: Int,
  y: Int,
  i: Int,
) {
  require problem.is_valid(),
    problem.is_stencil(stencil, rounds, y),
    rounds >= 0,
    0 <= i < problem.layout.run
  require problem.is_constraint(constraint, y, i)
  claim problem.is_block(stencil.next_block(constraint, problem.layout, i), rounds + 1, y, i)

  block = stencil.next_block(constraint, problem.layout, i)
  prove every k in 0..n {
    problem.is_velocity(block.x[k], block.y[k], rounds + 1, problem.layout.columns[i][k], y)
  } by {
    lane_is_plain(problem, stencil, constraint, rounds, y, i, k)
  }
}

// If `refine_rows` is given rows from y on, it leaves row y + j as one more plain round would.
pub proof fn row_is_plain<n, rows>(
  problem: Problem<n>,
  window: [Velocities<n>],
  original: [Velocities<n>],
  constraints: [Constraints<n>],
  is_downward: Bool,
  rounds: Int,
  y: Int,
  j: Int,
) {
  spec run = problem.layout.run

  require problem.is_valid(), rounds >= 0, 0 <= j < rows, 0 <= y + j < problem.pair.before.height
  require is_written<n, rows>(window, original, constraints, problem.layout, is_downward, run)
  require problem.has_row(original, j * run, rounds, max(y + j - 1, 0))
  require problem.has_row(original, (j + 1) * run, rounds, y + j)
  require problem.has_row(
    original,
    (j + 2) * run,
    rounds,
    min(y + j + 1, problem.pair.before.height - 1),
  )
  require problem.has_constraints(constraints, j * run, y + j)

  claim problem.has_row(window, (if is_downward { j } else { j + 2 }) * run, rounds + 1, y + j)

  stencil = stencil_at(original, run, j)
  row = if is_downward { j } else { j + 2 }
  prove every i in 0..run {
    problem.is_block(window[row * run + i], rounds + 1, y + j, i)
  } by {
    block_is_plain(problem, stencil, constraints[j * run + i], rounds, y + j, i)
  }
}
