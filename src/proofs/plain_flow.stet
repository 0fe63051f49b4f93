// Why the rounds give each cell its `velocity_after`. That's zero in a still sky, and the same for
// pairs that differ only near hidden cells.
part of plain_flow

spec fn are_constraints(constraints: Grid<Constraint>, pair: Pair, smoothing: Smoothing) -> Bool {
  constraints.width == pair.before.width
    and constraints.height == pair.before.height
    and starts_constraints(constraints.cells, pair, smoothing)
}

spec fn starts_constraints(cells: [Constraint], pair: Pair, smoothing: Smoothing) -> Bool {
  every y in 0..pair.before.height {
    every x in 0..pair.before.width {
      if y * pair.before.width + x < cells.size {
        identical(cells[y * pair.before.width + x], constraint_at(pair, smoothing, x, y))
      }
    }
  }
}

spec fn is_next_round(
  next: Grid<Velocity>,
  field: Grid<Velocity>,
  constraints: Grid<Constraint>,
) -> Bool {
  next.width == field.width
    and next.height == field.height
    and starts_next_round(next.cells, field, constraints)
}

spec fn starts_next_round(
  cells: [Velocity],
  field: Grid<Velocity>,
  constraints: Grid<Constraint>,
) -> Bool {
  constraints.width == field.width
    and constraints.height == field.height
    and every y in 0..field.height {
      every x in 0..field.width {
        if y * field.width + x < cells.size {
          identical(
            cells[y * field.width + x],
            refined(neighbors_average(field, x, y), constraints.at(x, y)),
          )
        }
      }
    }
}

proof fn one_more_round(
  field: Grid<Velocity>,
  next: Grid<Velocity>,
  constraints: Grid<Constraint>,
  pair: Pair,
  smoothing: Smoothing,
  rounds: Int,
) {
  require rounds >= 0,
    is_field_after(field, pair, smoothing, rounds),
    are_constraints(constraints, pair, smoothing),
    is_next_round(next, field, constraints)
  claim is_field_after(next, pair, smoothing, rounds + 1)
}

proof fn still_field_has_no_velocity(
  field: Grid<Velocity>,
  pair: Pair,
  smoothing: Smoothing,
  rounds: Int,
) {
  require pair.before == pair.after, is_field_after(field, pair, smoothing, rounds)
  claim every at in 0..field.cells.size { is_zero(field.cells[at]) } by {
    (x, y) = (at % field.width, at / field.width)
    still_cell_has_no_velocity(pair, smoothing, rounds, x, y)
  }
}

proof fn still_cell_has_no_velocity(pair: Pair, smoothing: Smoothing, rounds: Int, x: Int, y: Int) {
  require pair.before == pair.after, 0 <= x < pair.before.width, 0 <= y < pair.before.height
  decreases rounds
  claim is_zero(velocity_after(pair, smoothing, rounds, x, y))

  if rounds > 0 {
    still_cell_is_met_at_rest(pair, smoothing, x, y)
    prove every row in 0..pair.before.height {
      every column in 0..pair.before.width {
        is_zero(velocity_after(pair, smoothing, rounds - 1, column, row))
      }
    } by {
      still_cell_has_no_velocity(pair, smoothing, rounds - 1, column, row)
    }
  }

  unfold velocity_after(pair, smoothing, rounds, x, y)
}

// The slopes have to be finite, since infinity times zero isn't zero.
spec fn is_met_at_rest(constraint: Constraint) -> Bool {
  constraint.time == 0.0 and constraint.x.abs() <= 1000.0 and constraint.y.abs() <= 1000.0
}

proof fn still_cell_is_met_at_rest(pair: Pair, smoothing: Smoothing, x: Int, y: Int) {
  require pair.before == pair.after, 0 <= x < pair.before.width, 0 <= y < pair.before.height
  claim is_met_at_rest(constraint_at(pair, smoothing, x, y))
}

pub proof fn like_cells_move_alike(
  one: Pair,
  other: Pair,
  smoothing: Smoothing,
  rounds: Int,
  x: Int,
  y: Int,
) {
  require one.is_like(other), 0 <= x < one.before.width, 0 <= y < one.before.height
  decreases rounds
  claim identical(
    velocity_after(one, smoothing, rounds, x, y),
    velocity_after(other, smoothing, rounds, x, y),
  )

  if rounds > 0 {
    like_cells_have_one_constraint(one, other, smoothing, x, y)
    prove every row in 0..one.before.height {
      every column in 0..one.before.width {
        identical(
          velocity_after(one, smoothing, rounds - 1, column, row),
          velocity_after(other, smoothing, rounds - 1, column, row),
        )
      }
    } by {
      like_cells_move_alike(one, other, smoothing, rounds - 1, column, row)
    }
  }

  unfold velocity_after(one, smoothing, rounds, x, y)
  unfold velocity_after(other, smoothing, rounds, x, y)
}

proof fn like_cells_have_one_constraint(
  one: Pair,
  other: Pair,
  smoothing: Smoothing,
  x: Int,
  y: Int,
) {
  require one.is_like(other), 0 <= x < one.before.width, 0 <= y < one.before.height
  claim identical(constraint_at(one, smoothing, x, y), constraint_at(other, smoothing, x, y))
}
