// Horn-Schunck optical flow, one cell at a time. This defines the velocities, down to the order of
// the arithmetic. The fast version is checked against it, so the two must share no code.
import ./grid { Grid }
import ./motion { Brightness, Pair, Refinement, Smoothing, Velocity, steps_per_level, trace_guard }

// A velocity v keeps a cell's brightness constant if x * v.x + y * v.y + time is zero. All three
// are divided by the square root of Horn and Schunck's denominator, so that no round has to divide.
data Constraint { x: F32, y: F32, time: F32 }

pub fn velocities(pair: Pair, refinement: Refinement) -> Grid<Velocity> {
  // A sky that never changes has no velocity anywhere.
  claim if pair.before == pair.after { is_still(result.cells) }

  (width, height) = (pair.before.width, pair.before.height)
  constraints = constraints_of(pair, refinement.smoothing)
  var field = Grid {
    width,
    height,
    cells: List.filled(width * height, Velocity { x: 0.0, y: 0.0 }),
  }

  for _ in 0..refinement.rounds { field = next_round(field, constraints) }

  field
}

fn constraints_of(pair: Pair, smoothing: Smoothing) -> Grid<Constraint> {
  claim if pair.before == pair.after {
    every cell in result.cells { is_met_at_rest(cell) }
  }

  var cells = List<Constraint>()
  for y in 0..pair.before.height {
    for x in 0..pair.before.width { cells.push(constraint_at(pair, smoothing, x, y)) }
  }

  Grid { width: pair.before.width, height: pair.before.height, cells }
}

fn next_round(field: Grid<Velocity>, constraints: Grid<Constraint>) -> Grid<Velocity> {
  claim if is_settled(field, constraints) { is_still(result.cells) }

  var cells = List<Velocity>()
  for y in 0..field.height {
    for x in 0..field.width {
      cells.push(refined(neighbors_average(field, x, y), constraints.at(x, y)))
    }
  }

  Grid { width: field.width, height: field.height, cells }
}

// The slopes are central differences, averaged over the two frames.
fn constraint_at(pair: Pair, smoothing: Smoothing, x: Int, y: Int) -> Constraint {
  claim if pair.before == pair.after { is_met_at_rest(result) }

  across = steps(pair.before, x + 1, y)
    - steps(pair.before, x - 1, y)
    + steps(pair.after, x + 1, y)
    - steps(pair.after, x - 1, y)
  down = steps(pair.before, x, y + 1)
    - steps(pair.before, x, y - 1)
    + steps(pair.after, x, y + 1)
    - steps(pair.after, x, y - 1)
  slope_x = F32(across) / F32(4 * steps_per_level)
  slope_y = F32(down) / F32(4 * steps_per_level)
  change = to_levels(steps(pair.after, x, y) - steps(pair.before, x, y))
  scale = 1.0 / (F32(smoothing * smoothing) + slope_x * slope_x + slope_y * slope_y).sqrt()
  Constraint { x: slope_x * scale, y: slope_y * scale, time: change * scale }
}

fn steps(brightness: Brightness, x: Int, y: Int) -> Int { brightness.nearest(x, y) }

fn to_levels(count: Int) -> F32 {
  claim if count == 0 { result == 0.0 }

  F32(count) / F32(steps_per_level)
}

fn neighbors_average(field: Grid<Velocity>, x: Int, y: Int) -> Velocity {
  claim if is_still(field.cells) { is_zero(result) }

  Velocity {
    x: weighted_average((right, down) => field.nearest(x + right, y + down).x),
    y: weighted_average((right, down) => field.nearest(x + right, y + down).y),
  }
}

// The four neighbors that share a side count 1/6 each, and the four at the corners 1/12.
fn weighted_average(neighbor: fn(Int, Int) -> F32) -> F32 {
  left = neighbor(-1, 0).mul_add(2.0, neighbor(-1, -1) + neighbor(-1, 1))
  right = neighbor(1, 0).mul_add(2.0, neighbor(1, -1) + neighbor(1, 1))
  total = (neighbor(0, -1) + neighbor(0, 1)).mul_add(2.0, left + right)
  total.mul_add(1.0 / 12.0, trace_guard) - trace_guard
}

// Moves the neighbors' average toward the velocities that meet the cell's constraint.
fn refined(average: Velocity, constraint: Constraint) -> Velocity {
  claim if is_zero(average) and is_met_at_rest(constraint) { is_zero(result) }

  error = constraint.x.mul_add(average.x, constraint.y.mul_add(average.y, constraint.time))
  Velocity {
    x: (-constraint.x).mul_add(error, average.x),
    y: (-constraint.y).mul_add(error, average.y),
  }
}

spec fn is_zero(velocity: Velocity) -> Bool { velocity.x == 0.0 and velocity.y == 0.0 }

spec fn is_still(cells: [Velocity]) -> Bool {
  every velocity in cells { is_zero(velocity) }
}

// The slopes have to be finite, since infinity times zero isn't zero.
spec fn is_met_at_rest(constraint: Constraint) -> Bool {
  constraint.time == 0.0 and constraint.x.abs() <= 1000.0 and constraint.y.abs() <= 1000.0
}

spec fn is_settled(field: Grid<Velocity>, constraints: Grid<Constraint>) -> Bool {
  is_still(field.cells) and every cell in constraints.cells { is_met_at_rest(cell) }
}
