// Why pairs that differ only near hidden cells have the same sums.
part of plain_drift

pub proof fn like_pairs_read_alike(
  before: Frame,
  after: Frame,
  other_before: Frame,
  other_after: Frame,
  refinement: Refinement,
  mask: Mask,
) {
  require before.width == after.width, before.height == after.height
  require mask.sees_alike(before, other_before), mask.sees_alike(after, other_after)

  spec one = Pair { before: blur.blurred(before), after: blur.blurred(after), mask }
  spec other = Pair { before: blur.blurred(other_before), after: blur.blurred(other_after), mask }

  require one.is_like(other)

  claim plain_measurement(before, after, refinement, mask)
    == plain_measurement(other_before, other_after, refinement, mask)

  grain.hidden_cells_change_no_grain(mask, before, after, other_before, other_after)
  min_slope = min_slope_in(grain.deviation(before, after, mask))
  sums_agree(one, other, refinement, min_slope, 0, before.height - margin)
  sums_agree(one, other, refinement, min_slope / 2.0, 0, before.height - margin)
}

proof fn sums_agree(
  one: Pair,
  other: Pair,
  refinement: Refinement,
  cutoff: Cutoff,
  x: Int,
  y: Int,
) {
  require one.is_like(other)
  decreases (y, max(x, 0))
  claim edges_above(one, cutoff, y) == edges_above(other, cutoff, y)
  claim edges_before(one, cutoff, x, y) == edges_before(other, cutoff, x, y)
  claim identical(
    sums_before(Source { pair: one, refinement }, cutoff, x, y),
    sums_before(Source { pair: other, refinement }, cutoff, x, y),
  )

  if x > 0 {
    sums_agree(one, other, refinement, cutoff, x - 1, y)
    edges_agree(one, other, cutoff, x - 1, y)
    if is_weighed(one, cutoff, x - 1, y) {
      plain_flow.like_cells_move_alike(
        one,
        other,
        refinement.smoothing,
        refinement.rounds,
        x - 1,
        y,
      )
    }
  } else if y > margin {
    sums_agree(one, other, refinement, cutoff, one.before.width - margin, y - 1)
  }
}

proof fn edges_agree(one: Pair, other: Pair, cutoff: Cutoff, x: Int, y: Int) {
  require one.is_like(other)
  claim if 0 <= x < one.before.width and 0 <= y < one.before.height {
    slopes.across_at(one, x, y) == slopes.across_at(other, x, y)
      and slopes.down_at(one, x, y) == slopes.down_at(other, x, y)
  }

  claim is_weighed(one, cutoff, x, y) == is_weighed(other, cutoff, x, y)
}
