// Why sweeping in place gives what whole rounds would, one after another.
//
// A row's *level* is how many of the sweep's rounds it has had, and its *turn* is its place in the
// sweep's order. `counts` has how many rows each round has done. A row has to stay in the field
// only until the next round has passed it, and no round writes where such a row is.
part of flow

spec fn is_set_up<n>(
  problem: Problem<n>,
  field: [Velocities<n>],
  constraints: [Constraints<n>],
  layout: Folding<n>,
  height: Int,
) -> Bool {
  problem.is_valid()
    and identical(layout, problem.layout)
    and height == problem.pair.before.height
    and field.size == (lowest_top + height + 1) * layout.run
    and constraints.size == height * layout.run
    and are_constraints(constraints, problem, height)
}

// The whole picture, after this many rounds, begins at row `top` of the field.
spec fn has_picture<n>(field: [Velocities<n>], problem: Problem<n>, top: Int, rounds: Int) -> Bool {
  every y in 0..problem.pair.before.height { is_in_slot(field, problem, top + y, rounds, y) }
}

spec fn is_in_slot<n>(
  field: [Velocities<n>],
  problem: Problem<n>,
  slot: Int,
  rounds: Int,
  y: Int,
) -> Bool {
  opaque

  problem.has_row(field, slot * problem.layout.run, rounds, y)
}

// `made` is how many rounds came before this sweep.
spec data Sweep<n> { problem: Problem<n>, made: Int, depth: Depth, is_downward: Bool }

spec fn Sweep.height<n>(self) -> Int { @problem.pair.before.height }

spec fn Sweep.top<n>(self, level: Int) -> Int {
  if @is_downward { lowest_top - level } else { highest_top + level }
}

// The highest of `count` rows that begin at this turn.
spec fn Sweep.first_row<n>(self, turn: Int, count: Int) -> Int {
  if @is_downward { turn } else { @height() - count - turn }
}

spec fn Sweep.is_needed<n>(self, counts: [Int], level: Int, y: Int) -> Bool {
  require counts.size == max_depth, 0 <= level <= @depth

  turn = @first_row(y, 1)
  (level == 0 or turn < counts[level - 1])
    and (level == @depth or (counts[level] < @height() and turn >= counts[level] - 1))
}

spec fn Sweep.keeps<n>(self, field: [Velocities<n>], counts: [Int], level: Int, y: Int) -> Bool {
  counts.size == max_depth
    and 0 <= level <= @depth
    and (not @is_needed(counts, level, y)
      or is_in_slot(field, @problem, @top(level) + y, @made + level, y))
}

spec fn Sweep.has_got_to<n>(self, field: [Velocities<n>], counts: [Int]) -> Bool {
  opaque

  every level in 0..@depth + 1 {
    every y in 0..@height() { @keeps(field, counts, level, y) }
  }
}

// Each round is a row behind the last, and those before `next` have gone on by `rows`.
spec fn Sweep.is_at<n>(self, counts: [Int], front: Int, next: Int, rows: Int) -> Bool {
  counts.size == max_depth and every round in 0..@depth {
    counts[round] == min(max(front - round + if round < next { rows } else { 0 }, 0), @height())
  }
}

proof fn row_is_kept<n>(plan: Sweep<n>, field: [Velocities<n>], counts: [Int], level: Int, y: Int) {
  require plan.has_got_to(field, counts), 0 <= level <= plan.depth, 0 <= y < plan.height()
  claim plan.keeps(field, counts, level, y)
}

proof fn window_fits<n>(
  plan: Sweep<n>,
  field: [Velocities<n>],
  constraints: [Constraints<n>],
  round: Int,
  y: Int,
  rows: Int,
) {
  spec run = plan.problem.layout.run

  require field.size == (lowest_top + plan.height() + 1) * run,
    constraints.size == plan.height() * run
  require 0 <= round < plan.depth, 0 <= y, rows >= 1, y + rows <= plan.height()

  claim 0 <= (plan.top(round) + y - 1) * run,
    (plan.top(round) + y - 1) * run + (rows + 2) * run <= field.size
  claim 0 <= y * run, y * run + rows * run <= constraints.size
}

// A round may go on to `rows` rows from y, if it stays behind the rounds before it.
spec fn Sweep.may_go_on<n>(self, counts: [Int], round: Int, y: Int, rows: Int) -> Bool {
  counts.size == max_depth
    and 0 <= round < @depth
    and 0 <= y
    and y + rows <= @height()
    and y == @first_row(counts[round], rows)
    and (every earlier in 0..round { counts[earlier] >= min(counts[round] + rows + 1, @height()) })
    and every later in round + 1..@depth { counts[later] <= counts[round] }
}

// `refine_rows` was given a window of `before`, with an edge's row as its own neighbor.
spec fn Sweep.was_refined<n, rows>(
  self,
  before: [Velocities<n>],
  given: [Velocities<n>],
  field: [Velocities<n>],
  constraints: [Constraints<n>],
  round: Int,
  y: Int,
) -> Bool {
  run = @problem.layout.run
  start = (@top(round) + y - 1) * run
  end = start + (rows + 2) * run
  0 <= start
    and end <= field.size
    and before.size == field.size
    and given.size == (rows + 2) * run
    and 0 <= y * run
    and y * run + rows * run <= constraints.size
    and refining.is_written<n, rows>(
      field[start..end],
      given,
      constraints[y * run..y * run + rows * run],
      @problem.layout,
      @is_downward,
      run,
    )
    and (every at in 0..field.size { start <= at < end or identical(field[at], before[at]) })
    and every j in 0..rows + 2 {
      from = if y - 1 + j < 0 { 1 } else if y - 1 + j >= @height() { rows } else { j }
      every i in 0..run {
        identical(given[j * run + i], before[start + from * run + i])
      }
    }
}

proof fn rows_are_done<n, rows>(
  plan: Sweep<n>,
  before: [Velocities<n>],
  given: [Velocities<n>],
  field: [Velocities<n>],
  constraints: [Constraints<n>],
  counts: [Int],
  round: Int,
  y: Int,
) {
  require plan.problem.is_valid(),
    plan.made >= 0,
    are_constraints(constraints, plan.problem, plan.height())
  require plan.has_got_to(before, counts), plan.may_go_on(counts, round, y, rows)
  require plan.was_refined<rows>(before, given, field, constraints, round, y)

  spec next = counts.with_item_at(round, counts[round] + rows)
  claim plan.has_got_to(field, next)

  prove every level in 0..plan.depth + 1 {
    every row in 0..plan.height() { plan.keeps(field, next, level, row) }
  } by {
    if plan.is_needed(next, level, row) {
      if level == round + 1 and y <= row < y + rows {
        new_row_is_right<n, rows>(
          plan,
          before,
          given,
          field,
          constraints,
          counts,
          round,
          y,
          row - y,
        )
      } else {
        // Any other row that's still needed was needed before, and is out of this round's way.
        stays_clear(plan, counts, round, y, rows, level, row)
        old_row_stays<n, rows>(
          plan,
          before,
          given,
          field,
          constraints,
          round,
          y,
          plan.top(level) + row,
          plan.made + level,
          row,
        )
      }
    }
  }
}

// Whether a round's new rows, or an edge's copy, go in this row of the field.
spec fn Sweep.overwrites<n>(self, round: Int, y: Int, rows: Int, slot: Int) -> Bool {
  (@top(round + 1) + y <= slot < @top(round + 1) + y + rows)
    or (y == 0 and slot == @top(round) - 1)
    or (y + rows == @height() and slot == @top(round) + @height())
}

proof fn stays_clear<n>(
  plan: Sweep<n>,
  counts: [Int],
  round: Int,
  y: Int,
  rows: Int,
  level: Int,
  row: Int,
) {
  require rows >= 1,
    plan.may_go_on(counts, round, y, rows),
    0 <= level <= plan.depth,
    0 <= row < plan.height()
  require plan.is_needed(counts.with_item_at(round, counts[round] + rows), level, row)
  require not (level == round + 1 and y <= row < y + rows)
  claim plan.is_needed(counts, level, row),
    not plan.overwrites(round, y, rows, plan.top(level) + row)
}

proof fn old_row_stays<n, rows>(
  plan: Sweep<n>,
  before: [Velocities<n>],
  given: [Velocities<n>],
  field: [Velocities<n>],
  constraints: [Constraints<n>],
  round: Int,
  y: Int,
  slot: Int,
  rounds: Int,
  row: Int,
) {
  require 0 <= y,
    y + rows <= plan.height(),
    plan.was_refined<rows>(before, given, field, constraints, round, y)
  require not plan.overwrites(round, y, rows, slot),
    is_in_slot(before, plan.problem, slot, rounds, row)
  claim is_in_slot(field, plan.problem, slot, rounds, row)

  run = plan.problem.layout.run
  first = plan.top(round) + y - 1
  prove every i in 0..run { identical(field[slot * run + i], before[slot * run + i]) } by {
    if first <= slot < first + rows + 2 {
      j = slot - first
      prove identical(
        field[first * run..first * run + (rows + 2) * run][j * run + i],
        given[j * run + i],
      )

      prove identical(given[j * run + i], before[first * run + j * run + i])
    }
  }
}

proof fn given_row_is_right<n, rows>(
  plan: Sweep<n>,
  before: [Velocities<n>],
  given: [Velocities<n>],
  field: [Velocities<n>],
  constraints: [Constraints<n>],
  counts: [Int],
  round: Int,
  y: Int,
  j: Int,
) {
  require plan.has_got_to(before, counts), plan.may_go_on(counts, round, y, rows), 0 <= j < rows + 2
  require plan.was_refined<rows>(before, given, field, constraints, round, y)

  spec row = min(max(y - 1 + j, 0), plan.height() - 1)
  spec run = plan.problem.layout.run
  claim plan.problem.has_row(given, j * run, plan.made + round, row)

  row_is_kept(plan, before, counts, round, row)
  prove is_in_slot(before, plan.problem, plan.top(round) + row, plan.made + round, row)
  prove every i in 0..run {
    identical(given[j * run + i], before[(plan.top(round) + row) * run + i])
  }
}

proof fn new_row_is_right<n, rows>(
  plan: Sweep<n>,
  before: [Velocities<n>],
  given: [Velocities<n>],
  field: [Velocities<n>],
  constraints: [Constraints<n>],
  counts: [Int],
  round: Int,
  y: Int,
  j: Int,
) {
  require plan.problem.is_valid(),
    plan.made >= 0,
    are_constraints(constraints, plan.problem, plan.height())
  require plan.has_got_to(before, counts), plan.may_go_on(counts, round, y, rows), 0 <= j < rows
  require plan.was_refined<rows>(before, given, field, constraints, round, y)
  claim is_in_slot(field, plan.problem, plan.top(round + 1) + y + j, plan.made + round + 1, y + j)

  run = plan.problem.layout.run
  start = (plan.top(round) + y - 1) * run
  window = field[start..start + (rows + 2) * run]
  given_row_is_right<n, rows>(plan, before, given, field, constraints, counts, round, y, j)
  given_row_is_right<n, rows>(plan, before, given, field, constraints, counts, round, y, j + 1)
  given_row_is_right<n, rows>(plan, before, given, field, constraints, counts, round, y, j + 2)
  refining.row_is_plain<n, rows>(
    plan.problem,
    window,
    given,
    constraints[y * run..y * run + rows * run],
    plan.is_downward,
    plan.made + round,
    y,
    j,
  )
}
