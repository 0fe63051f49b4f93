// Why the folded constraints are the plain version's.
part of flow

// The first `rows` rows are in place.
spec fn are_constraints<n>(blocks: [Constraints<n>], problem: Problem<n>, rows: Int) -> Bool {
  every y in 0..rows { problem.has_constraints(blocks, y * problem.layout.run, y) }
}

proof fn columns_are_inside<n>(problem: Problem<n>, i: Int, k: Int) {
  require problem.is_valid(), 0 <= i < problem.layout.run, 0 <= k < n
  claim problem.layout.columns[i][k] < problem.pair.before.width
}

spec fn is_scaled(
  x: F32,
  y: F32,
  time: F32,
  across: i32,
  down: i32,
  change: i32,
  smoothing: Smoothing,
) -> Bool {
  (slope_x, slope_y) = (F32(across) / F32(steps_per_slope), F32(down) / F32(steps_per_slope))
  scale = 1.0 / (F32(smoothing * smoothing) + slope_x * slope_x + slope_y * slope_y).sqrt()
  identical(x, slope_x * scale)
    and identical(y, slope_y * scale)
    and identical(time, F32(change) / F32(steps_per_level) * scale)
}

// So a cell that's near a hidden one gets the plain version's zeros, and not negative ones.
proof fn zeros_scale_to_zeros(x: F32, y: F32, time: F32, smoothing: Smoothing) {
  claim if is_scaled(x, y, time, 0, 0, 0, smoothing) {
    identical(x, 0.0) and identical(y, 0.0) and identical(time, 0.0)
  }

  flat = F32(0) / F32(steps_per_slope)
  zero_times(1.0 / (F32(smoothing * smoothing) + flat * flat + flat * flat).sqrt())
}

proof fn zero_times(scale: F32) {
  require 0.0 < scale <= 2.0
  claim identical(0.0 * scale, 0.0)
}
