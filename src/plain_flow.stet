// Horn-Schunck optical flow, one cell at a time. This defines the velocities, down to the order of
// the arithmetic. The fast version is proved against it, so the two must share no code:
// `velocities` is all that other code calls, and the rest that's public is for claims and proofs to
// name.
import ./grid { Grid }
import ./masking { Mask }
import ./motion { Brightness, Pair, Refinement, Smoothing, Velocity, steps_per_level, trace_guard }

part proofs/plain_flow

// A velocity v keeps a cell's brightness constant if x * v.x + y * v.y + time is zero. All three
// are divided by the square root of Horn and Schunck's denominator, so that no round has to divide.
pub data Constraint { x: F32, y: F32, time: F32 }

pub fn velocities(pair: Pair, refinement: Refinement) -> Grid<Velocity> {
  claim is_field_after(result, pair, refinement.smoothing, refinement.rounds)

  // A sky that never changes has no velocity anywhere.
  claim if pair.before == pair.after { is_still(result.cells) } by {
    still_field_has_no_velocity(result, pair, refinement.smoothing, refinement.rounds)
  }

  (width, height) = (pair.before.width, pair.before.height)
  constraints = constraints_of(pair, refinement.smoothing)
  var field = Grid {
    width,
    height,
    cells: List.filled(width * height, Velocity { x: 0.0, y: 0.0 }),
  }

  for round in 0..refinement.rounds {
    // Every cell has had the same number of rounds.
    invariant is_field_after(field, pair, refinement.smoothing, round)

    spec last = field
    field = next_round(field, constraints)
    proof one_more_round(last, field, constraints, pair, refinement.smoothing, round)
  }

  field
}

fn constraints_of(pair: Pair, smoothing: Smoothing) -> Grid<Constraint> {
  claim are_constraints(result, pair, smoothing)

  var cells = List<Constraint>()
  for y in 0..pair.before.height {
    invariant cells.size == y * pair.before.width, starts_constraints(cells, pair, smoothing)

    for x in 0..pair.before.width { cells.push(constraint_at(pair, smoothing, x, y)) }
  }

  Grid { width: pair.before.width, height: pair.before.height, cells }
}

fn next_round(field: Grid<Velocity>, constraints: Grid<Constraint>) -> Grid<Velocity> {
  require constraints.width == field.width, constraints.height == field.height
  claim is_next_round(result, field, constraints)

  var cells = List<Velocity>()
  for y in 0..field.height {
    invariant cells.size == y * field.width, starts_next_round(cells, field, constraints)

    for x in 0..field.width {
      cells.push(refined(neighbors_average(field, x, y), constraints.at(x, y)))
    }
  }

  Grid { width: field.width, height: field.height, cells }
}

// The slopes are central differences, averaged over the two frames.
pub fn constraint_at(pair: Pair, smoothing: Smoothing, x: Int, y: Int) -> Constraint {
  require 0 <= x < pair.before.width, 0 <= y < pair.before.height
  claim never panics

  // Any velocity meets this constraint, so each round gives the cell just its neighbors' average.
  if is_near_hidden(pair.mask, x, y) { return Constraint { x: 0.0, y: 0.0, time: 0.0 } }

  across = steps(pair.before, x + 1, y)
    - steps(pair.before, x - 1, y)
    + steps(pair.after, x + 1, y)
    - steps(pair.after, x - 1, y)
  down = steps(pair.before, x, y + 1)
    - steps(pair.before, x, y - 1)
    + steps(pair.after, x, y + 1)
    - steps(pair.after, x, y - 1)
  slope_x = F32(across) / F32(4 * steps_per_level)
  slope_y = F32(down) / F32(4 * steps_per_level)
  change = to_levels(steps(pair.after, x, y) - steps(pair.before, x, y))
  scale = 1.0 / (F32(smoothing * smoothing) + slope_x * slope_x + slope_y * slope_y).sqrt()
  Constraint { x: slope_x * scale, y: slope_y * scale, time: change * scale }
}

fn is_near_hidden(mask: Mask, x: Int, y: Int) -> Bool {
  require 0 <= x < grid.max_side, 0 <= y < grid.max_side
  claim result == mask.is_near_hidden(x, y)

  if mask.hides_nothing() { return false }
  for row in y - 3..y + 4 {
    for column in x - 3..x + 4 {
      if mask.hides(column, row) { return true }
    }
  }

  false
}

fn steps(brightness: Brightness, x: Int, y: Int) -> Int { brightness.nearest(x, y) }

fn to_levels(count: Int) -> F32 {
  claim if count == 0 { result == 0.0 }

  F32(count) / F32(steps_per_level)
}

fn neighbors_average(field: Grid<Velocity>, x: Int, y: Int) -> Velocity {
  Velocity {
    x: weighted_average((right, down) => field.nearest(x + right, y + down).x),
    y: weighted_average((right, down) => field.nearest(x + right, y + down).y),
  }
}

// The four neighbors that share a side count 1/6 each, and the four at the corners 1/12.
fn weighted_average(neighbor: fn(Int, Int) -> F32) -> F32 {
  left = neighbor(-1, 0).mul_add(2.0, neighbor(-1, -1) + neighbor(-1, 1))
  right = neighbor(1, 0).mul_add(2.0, neighbor(1, -1) + neighbor(1, 1))
  total = (neighbor(0, -1) + neighbor(0, 1)).mul_add(2.0, left + right)
  total.mul_add(1.0 / 12.0, trace_guard) - trace_guard
}

// Moves the neighbors' average toward the velocities that meet the cell's constraint.
pub fn refined(average: Velocity, constraint: Constraint) -> Velocity {
  error = constraint.x.mul_add(average.x, constraint.y.mul_add(average.y, constraint.time))
  Velocity {
    x: (-constraint.x).mul_add(error, average.x),
    y: (-constraint.y).mul_add(error, average.y),
  }
}

// The rest is what the claims hold the velocities to.

spec fn is_zero(velocity: Velocity) -> Bool { velocity.x == 0.0 and velocity.y == 0.0 }

spec fn is_still(cells: [Velocity]) -> Bool {
  every velocity in cells { is_zero(velocity) }
}

// One cell's velocity after some rounds. Both versions are proved to give just this.
pub spec fn velocity_after(
  pair: Pair,
  smoothing: Smoothing,
  rounds: Int,
  x: Int,
  y: Int,
) -> Velocity {
  opaque

  require 0 <= x < pair.before.width, 0 <= y < pair.before.height
  decreases rounds

  if rounds <= 0 { return Velocity { x: 0.0, y: 0.0 } }
  (left, right) = (max(x - 1, 0), min(x + 1, pair.before.width - 1))
  (above, below) = (max(y - 1, 0), min(y + 1, pair.before.height - 1))
  around = [
    velocity_after(pair, smoothing, rounds - 1, left, above),
    velocity_after(pair, smoothing, rounds - 1, x, above),
    velocity_after(pair, smoothing, rounds - 1, right, above),
    velocity_after(pair, smoothing, rounds - 1, left, y),
    velocity_after(pair, smoothing, rounds - 1, x, y),
    velocity_after(pair, smoothing, rounds - 1, right, y),
    velocity_after(pair, smoothing, rounds - 1, left, below),
    velocity_after(pair, smoothing, rounds - 1, x, below),
    velocity_after(pair, smoothing, rounds - 1, right, below),
  ]
  average = Velocity {
    x: weighted_average((across, down) => around[4 + 3 * down + across].x),
    y: weighted_average((across, down) => around[4 + 3 * down + across].y),
  }

  refined(average, constraint_at(pair, smoothing, x, y))
}

pub spec fn is_field_after(
  field: Grid<Velocity>,
  pair: Pair,
  smoothing: Smoothing,
  rounds: Int,
) -> Bool {
  field.width == pair.before.width
    and field.height == pair.before.height
    and every y in 0..field.height {
      every x in 0..field.width {
        identical(field.at(x, y), velocity_after(pair, smoothing, rounds, x, y))
      }
    }
}
