// Why a sky that never changes shows no drift.
part of drift

spec fn Sums.is_at_rest(self) -> Bool { @pull_x == 0.0 and @pull_y == 0.0 and @squares == 0.0 }

proof fn still_sky_pulls_nowhere(source: Source, min_slope: MinSlope, x: Int, y: Int) {
  require source.pair.before == source.pair.after
  decreases (y, max(x, 0))
  claim sums_before(source, min_slope, x, y).is_at_rest()

  pair = source.pair
  if x > 0 {
    still_sky_pulls_nowhere(source, min_slope, x - 1, y)
    if is_weighed(pair, min_slope, x - 1, y) {
      (smoothing, rounds) = (source.refinement.smoothing, source.refinement.rounds)
      velocity = plain_flow.velocity_after(pair, smoothing, rounds, x - 1, y)
      plain_flow.still_cell_has_no_velocity(pair, smoothing, rounds, x - 1, y)
      still_cell_pulls_nowhere(
        sums_before(source, min_slope, x - 1, y),
        slopes.across_at(pair, x - 1, y),
        slopes.down_at(pair, x - 1, y),
        velocity.x,
        velocity.y,
      )
    }
  } else if y > margin {
    still_sky_pulls_nowhere(source, min_slope, pair.before.width - margin, y - 1)
  }
}

// The slopes have to be finite, since infinity times zero isn't zero.
proof fn still_cell_pulls_nowhere(sums: Sums, across: Int, down: Int, u: F32, v: F32) {
  require across.abs() < 1 << 17, down.abs() < 1 << 17
  require sums.is_at_rest(), u == 0.0, v == 0.0
  claim sums.plus_cell(slope_of(across), slope_of(down), F64(u), F64(v)).is_at_rest()

  unfold sums.plus_cell(slope_of(across), slope_of(down), F64(u), F64(v))
}
