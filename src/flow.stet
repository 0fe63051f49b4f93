// Horn-Schunck optical flow in vector instructions, with exactly plain_flow's answers.
//
// Each row is folded across `n` lanes, as `folding` describes, and `refining` does the arithmetic.
// This module orders that work so that it stays in the fastest cache:
//
// - A sweep over the picture makes several rounds, each of them one row behind the one before.
// - There's only one field. A row's new velocities go where the row behind it was, which nothing
//   reads any more. So each round moves the field by a row, and the next sweep moves it back by
//   going the other way.
import cpu/simd
import cpu/simd512
import ./folding { Folding }
import ./grid { Grid, Side, max_side }
import ./motion { Pair, Refinement, Rounds, Smoothing, Velocity, steps_per_level }
import ./plain_flow
import ./refining { Constraints, Problem, Velocities, refine_rows }
import ./slopes { Slopes, steps_per_slope }

part proofs/constraints, proofs/sweeps, proofs/unfolding

// The most rounds in a sweep. With rows of a few hundred cells, more would overflow the L1 cache.
const max_depth = 4

type Depth = Int where 1 <= it <= max_depth

// Where the picture's first row is in the field, as a downward and an upward sweep begin. There's
// always a spare row above the picture, and one below it.
const lowest_top = max_depth + 1
const highest_top = 1

// How many cells are refined at once, which only changes the speed.
pub type Lanes = eight | sixteen

// Every cell's velocity, as the rounds left it. Reading it a row at a time saves a copy.
pub type Field = narrow(Folded<8>) | wide(Folded<16>)

// `first` is the first block of the picture's first row.
type Folded<n> {
  layout: Folding<n>,
  blocks: List<Velocities<n>>,
  first: Size,
  source: ProofOnly<Source>,
}
  claim is_solved(@blocks, @first, @layout, @source)

// What a field was worked out from.
pub spec data Source { pair: Pair, refinement: Refinement }

// The velocities of a row's cells. Only as many as the picture is wide mean anything.
pub data Row { x: [F32; max_side] = [0.0; max_side], y: [F32; max_side] = [0.0; max_side] }

pub fn velocities(pair: Pair, refinement: Refinement, lanes: Lanes) -> Grid<Velocity> {
  claim same as plain_flow.velocities

  field = field_of(pair, refinement, lanes)
  (width, height) = (pair.before.width, pair.before.height)
  var cells = List<Velocity>(), row = Row {}
  cells.reserve(width * height)
  for y in 0..height {
    invariant cells.size == y * width, starts_field(cells, field.source())

    field.copy_row(y, edit row)
    for x in 0..width { cells.push(Velocity { x: row.x[x], y: row.y[x] }) }
  }

  proof only_one_field(cells, plain_flow.velocities(pair, refinement), field.source())
  Grid { width, height, cells }
}

// Sixteen lanes are meant for AVX-512, which also has the registers for two rows at once.
pub fn field_of(pair: Pair, refinement: Refinement, lanes: Lanes) -> Field {
  claim identical(result.source(), Source { pair, refinement })
  claim never panics
  claim terminates

  if lanes is :sixteen {
    :wide(solve<16, 2>(pair, refinement))
  } else {
    :narrow(solve<8, 1>(pair, refinement))
  }
}

pub fn Field.copy_row(self, y: Int, edit row: Row) {
  proved require 0 <= y < @source().pair.before.height
  claim never panics

  // These are the plain version's velocities, bit for bit.
  claim every x in 0..@source().pair.before.width { row.is_plain_at(@source(), x, y) }

  match self {
    :narrow(folded) => folded.copy_row(y, edit row)
    :wide(folded) => folded.copy_row(y, edit row)
  }
}

fn Folded.copy_row<n>(self, y: Int, edit row: Row) {
  proved require 0 <= y < @source.pair.before.height
  claim every x in 0..@source.pair.before.width { row.is_plain_at(@source, x, y) }

  proof row_is_solved(@blocks, @first, @layout, @source, y)
  for i, block in @blocks[@first..].chunk(y, @layout.run) {
    columns = @layout.columns[i]
    for k in 0..n {
      invariant every done in 0..i {
        every lane in 0..n { row.is_plain_at(@source, @layout.columns[done][lane], y) }
      }

      invariant every lane in 0..k { row.is_plain_at(@source, columns[lane], y) }

      (row.x[columns[k]], row.y[columns[k]]) = (block.x[k], block.y[k])
    }
  }
}

fn solve<n, rows>(pair: Pair, refinement: Refinement) -> Folded<n> {
  claim identical(result.source, Source { pair, refinement })

  height = pair.before.height
  layout = folding.of_width<n>(pair.before.width)
  problem: ProofOnly<Problem<n>> =
    proof_only(Problem { pair, smoothing: refinement.smoothing, layout })
  constraints = constraints_of(pair, refinement.smoothing, layout)
  var blocks = List.filled((lowest_top + height + 1) * layout.run, refining.at_rest<n>())
  top = refine<n, rows>(edit blocks, constraints, layout, height, refinement.rounds, problem)
  source: ProofOnly<Source> = proof_only(Source { pair, refinement })
  Folded { first: top * layout.run, layout, blocks, source }
}

// Returns `layout.run` blocks for each row.
simd fn constraints_of<n>(
  pair: Pair,
  smoothing: Smoothing,
  layout: Folding<n>,
) -> List<Constraints<n>> {
  spec problem = Problem { pair, smoothing, layout }
  proved require problem.is_valid()
  claim are_constraints(result, problem, pair.before.height)
  claim result.size == pair.before.height * layout.run

  simd512.enable()
  simd.enable_gathers()
  smoothing_squared = F32(smoothing * smoothing)
  var blocks = List<Constraints<n>>(), row = Slopes {}
  blocks.reserve(pair.before.height * layout.run)
  for row_number in 0..pair.before.height {
    invariant blocks.size == row_number * layout.run, are_constraints(blocks, problem, row_number)

    row.measure(pair, row_number)
    spec above = blocks
    for i, columns in layout.columns {
      invariant blocks.size == above.size + i,
        every at in 0..above.size { identical(blocks[at], above[at]) }

      // The blocks that this row has so far hold its constraints.
      invariant every done in 0..i {
        problem.is_constraint(blocks[above.size + done], row_number, done)
      }

      var x = [F32(0); n], y = [F32(0); n], time = [F32(0); n]
      for k in 0..n {
        x[k] = F32(row.across[columns[k]]) / F32(steps_per_slope)
        y[k] = F32(row.down[columns[k]]) / F32(steps_per_slope)
        time[k] = F32(row.change[columns[k]]) / F32(steps_per_level)
      }

      for k in 0..n {
        scale = 1.0 / (smoothing_squared + x[k] * x[k] + y[k] * y[k]).sqrt()
        (x[k], y[k], time[k]) = (x[k] * scale, y[k] * scale, time[k] * scale)
      }

      prove every k in 0..n {
        problem.is_cell_constraint(x[k], y[k], time[k], columns[k], row_number)
      } by {
        columns_are_inside(problem, i, k)
        prove is_scaled(
          x[k],
          y[k],
          time[k],
          row.across[columns[k]],
          row.down[columns[k]],
          row.change[columns[k]],
          smoothing,
        )
        zeros_scale_to_zeros(x[k], y[k], time[k], smoothing)
      }

      blocks.push(Constraints { x, y, time })
    }
  }

  blocks
}

// Makes all of the rounds, and returns where they leave the picture's first row.
simd fn refine<n, rows>(
  edit field: [Velocities<n>],
  constraints: [Constraints<n>],
  layout: Folding<n>,
  height: Side,
  rounds: Rounds,
  problem: ProofOnly<Problem<n>>,
) -> Int {
  proved require is_set_up(problem, field, constraints, layout, height)
  proved require has_picture(field, problem, lowest_top, 0)
  claim highest_top <= result <= lowest_top, has_picture(field, problem, result, rounds)

  simd512.enable()
  var rounds_left: Int = rounds
  loop {
    // A sweep down and a sweep up leave the picture where it was.
    invariant has_picture(field, problem, lowest_top, rounds - rounds_left)
    decreases rounds_left

    down = min(rounds_left, max_depth)
    sweep<n, rows>(
      edit field,
      constraints,
      layout,
      height,
      down,
      is_downward: true,
      problem: problem,
      made: proof_only(rounds - rounds_left),
    )
    rounds_left -= down
    if rounds_left == 0 { return lowest_top - down }

    up = min(rounds_left, max_depth)
    sweep<n, rows>(
      edit field,
      constraints,
      layout,
      height,
      up,
      is_downward: false,
      problem: problem,
      made: proof_only(rounds - rounds_left),
    )
    rounds_left -= up
    if rounds_left == 0 { return highest_top + up }
  }
}

// `front` is how many rows the first of the rounds has done, and `made` is how many rounds came
// before this sweep.
inline fn sweep<n, rows>(
  edit field: [Velocities<n>],
  constraints: [Constraints<n>],
  layout: Folding<n>,
  height: Side,
  depth: Depth,
  is_downward: Bool,
  problem: ProofOnly<Problem<n>>,
  made: ProofOnly<Int>,
) {
  spec plan = Sweep { problem, made, depth, is_downward }
  proved require made >= 0, is_set_up(problem, field, constraints, layout, height)
  proved require has_picture(field, problem, plan.top(0), made)
  claim has_picture(field, problem, plan.top(depth), made + depth)

  run = layout.run
  (first_top, step) = if is_downward { (lowest_top, -1) } else { (highest_top, 1) }
  spec var counts: [Int] = [0, 0, 0, 0]
  for front in 0..height + depth - 1 by rows {
    invariant plan.has_got_to(field, counts), plan.is_at(counts, front, 0, rows)

    if depth <= front < height - rows {
      // No round is at an edge. Each is a row behind the last, in a field that has moved by a row.
      y = if is_downward { front } else { height - rows - front }
      var window_at = (first_top + y - 1) * run, constraints_at = y * run
      for round in 0..depth {
        invariant plan.has_got_to(field, counts), plan.is_at(counts, front, round, rows)
        invariant constraints_at == plan.first_row(front - round, rows) * run
        invariant window_at == (plan.top(round) + plan.first_row(front - round, rows) - 1) * run

        proof window_fits(
          plan,
          field,
          constraints,
          round,
          plan.first_row(front - round, rows),
          rows,
        )
        spec before = field
        edit window = field[window_at..][..(rows + 2) * run]
        spec given = window
        refine_rows<n, rows>(
          edit window,
          constraints[constraints_at..][..rows * run],
          layout,
          is_downward,
        )
        proof rows_are_done<n, rows>(
          plan,
          before,
          given,
          field,
          constraints,
          counts,
          round,
          plan.first_row(front - round, rows),
        )
        spec counts = counts.with_item_at(round, front - round + rows)
        (window_at, constraints_at) = (window_at + 2 * step * run, constraints_at + step * run)
      }

      continue
    }

    for round in 0..depth {
      invariant plan.has_got_to(field, counts), plan.is_at(counts, front, round, rows)

      spec earlier = counts
      for done in max(front - round, 0)..min(front - round + rows, height) {
        invariant plan.has_got_to(field, counts),
          counts == earlier.with_item_at(round, min(done, height))

        y = if is_downward { done } else { height - 1 - done }
        proof window_fits(plan, field, constraints, round, y, 1)
        spec before = field
        edit window = field[(first_top + step * round + y - 1) * run..][..3 * run]

        // An edge's row is its own neighbor.
        if y == 0 { copy_blocks(window[run..][..run], edit window[..run]) }
        if y == height - 1 { copy_blocks(window[run..][..run], edit window[run..][run..]) }
        spec given = window
        refine_rows<n, 1>(edit window, constraints.chunk(y, run), layout, is_downward)
        proof rows_are_done<n, 1>(plan, before, given, field, constraints, counts, round, y)
        spec counts = counts.with_item_at(round, done + 1)
      }
    }
  }
}

// Unlike `copy_from`, this makes no call, which would cost more than a short row's arithmetic.
inline fn copy_blocks<n>(from: [Velocities<n>], edit to: [Velocities<n>]) {
  require from.size == to.size
  claim every i in 0..to.size { identical(to[i], from[i]) }

  for i, block in from { to[i] = Velocities { x: block.x, y: block.y } }
}

pub spec fn Field.source(self) -> Source {
  match self {
    :narrow(folded) => folded.source
    :wide(folded) => folded.source
  }
}

pub spec fn Row.is_plain_at(self, source: Source, x: Int, y: Int) -> Bool {
  0 <= x < source.pair.before.width and source.is_plain(@x[x], @y[x], x, y)
}

// The plain version gives cell (x, y) the velocity (u, v).
pub spec fn Source.is_plain(self, u: F32, v: F32, x: Int, y: Int) -> Bool {
  0 <= x < @pair.before.width
    and 0 <= y < @pair.before.height
    and identical(
      Velocity { x: u, y: v },
      plain_flow.velocity_after(@pair, @refinement.smoothing, @refinement.rounds, x, y),
    )
}
