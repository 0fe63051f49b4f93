// The plain way to find a drift, which takes the cells one at a time, in the order that they're
// stored. The fast way in `drift` is proved against it, so the two must not share their sums.
import ./blur
import ./drift { Reading }
import ./edges { Cutoff, is_edge, margin, min_slope_in }
import ./fit { Sums, min_edge_cells, weight_along_edge }
import ./flow { Source }
import ./grain
import ./grid { Frame }
import ./masking { Mask }
import ./motion { Pair, Refinement }
import ./plain_flow
import ./slopes { steps_per_slope }

part proofs/like_pairs, proofs/negative_zero

pub spec fn plain_reading(
  before: Frame,
  after: Frame,
  refinement: Refinement,
  mask: Mask,
  with_glare: Mask,
) -> Reading {
  require before.width == after.width, before.height == after.height
  require mask.fits(before.width, before.height), with_glare.fits(before.width, before.height)

  if mask.sees_alike(before, after) { return :repeated }
  plain_measurement(before, after, refinement, with_glare)
}

pub spec fn plain_measurement(
  before: Frame,
  after: Frame,
  refinement: Refinement,
  mask: Mask,
) -> Reading {
  require before.width == after.width, before.height == after.height
  require mask.fits(before.width, before.height)

  pair = Pair { before: blur.blurred(before), after: blur.blurred(after), mask }
  noise = grain.deviation(before, after, mask)
  min_slope = min_slope_in(noise)
  (source, end) = (Source { pair, refinement }, before.height - margin)
  (edge_cells, sums) = (edges_above(pair, min_slope, end), sums_above(source, min_slope, end))
  if edge_cells < min_edge_cells or sums.is_lost_in(noise) { return :no_edges }
  if not sums.is_straight(edge_cells, min_slope) { return sums.reading(sums.best_fit()) }
  sums.reading(sums.best_fit_toward(sums_above(source, min_slope / 2.0, end).facing()))
}

pub spec fn slope_of(steps: Int) -> F64 { F64(steps) / F64(steps_per_slope) }

pub spec fn is_weighed(pair: Pair, cutoff: Cutoff, x: Int, y: Int) -> Bool {
  opaque

  margin <= x < pair.before.width - margin
    and margin <= y < pair.before.height - margin
    and is_edge(
      slope_of(slopes.across_at(pair, x, y)),
      slope_of(slopes.down_at(pair, x, y)),
      cutoff,
    )
}

pub proof fn no_edge_is_near_hidden(pair: Pair, cutoff: Cutoff, x: Int, y: Int) {
  require 0 <= x < pair.before.width, 0 <= y < pair.before.height
  claim if pair.mask.is_near_hidden(x, y) { not is_weighed(pair, cutoff, x, y) }
}

pub spec fn edges_above(pair: Pair, cutoff: Cutoff, y: Int) -> Int {
  claim result <= grid.max_side * max(y, 0)

  if y <= margin {
    0
  } else {
    edges_above(pair, cutoff, y - 1) + edges_before(pair, cutoff, pair.before.width - margin, y - 1)
  }
}

pub spec fn edges_before(pair: Pair, cutoff: Cutoff, x: Int, y: Int) -> Int {
  claim result <= max(x, 0)

  if x <= 0 {
    0
  } else {
    edges_before(pair, cutoff, x - 1, y) + Int(is_weighed(pair, cutoff, x - 1, y))
  }
}

pub spec fn sums_above(source: Source, cutoff: Cutoff, y: Int) -> Sums {
  decreases (y, 0)

  if y <= margin {
    Sums {}
  } else {
    sums_before(source, cutoff, source.pair.before.width - margin, y - 1)
  }
}

pub spec fn sums_before(source: Source, cutoff: Cutoff, x: Int, y: Int) -> Sums {
  decreases (y, max(x, 0) + 1)

  if x <= 0 { return sums_above(source, cutoff, y) }
  (pair, sums) = (source.pair, sums_before(source, cutoff, x - 1, y))
  if not is_weighed(pair, cutoff, x - 1, y) { return sums }
  prove 0 <= x - 1 < pair.before.width, 0 <= y < pair.before.height
  velocity =
    plain_flow.velocity_after(pair, source.refinement.smoothing, source.refinement.rounds, x - 1, y)
  plus_cell(
    sums,
    slope_of(slopes.across_at(pair, x - 1, y)),
    slope_of(slopes.down_at(pair, x - 1, y)),
    F64(velocity.x),
    F64(velocity.y),
  )
}

// (x, y) is the cell's slope, and (u, v) is its velocity.
pub spec fn plus_cell(sums: Sums, x: F64, y: F64, u: F64, v: F64) -> Sums {
  opaque

  along_edge = weight_along_edge * (x * x + y * y)
  (xx, xy, yy) = (x * x + along_edge, x * y, y * y + along_edge)
  Sums {
    xx: sums.xx + xx,
    xy: sums.xy + xy,
    yy: sums.yy + yy,
    pull_x: sums.pull_x + xx * u + xy * v,
    pull_y: sums.pull_y + xy * u + yy * v,
    squares: sums.squares + (xx * u * u + 2.0 * xy * u * v + yy * v * v),
  }
}
