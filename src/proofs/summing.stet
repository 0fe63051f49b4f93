// Why weighing a group of cells at once gives the sums that one cell at a time would.
part of summing

// The slopes are flat outside the margins.
spec fn is_row(row: Slopes, velocities: flow.Row, source: Source, y: Int) -> Bool {
  opaque

  every x in 0..grid.max_side {
    if margin <= x < source.pair.before.width - margin {
      row.across[x] == slopes.across_at(source.pair, x, y)
        and row.down[x] == slopes.down_at(source.pair, x, y)
        and velocities.is_plain_at(source, x, y)
    } else {
      row.across[x] == 0 and row.down[x] == 0
    }
  }
}

spec fn is_cell(
  source: Source,
  cutoff: Cutoff,
  x: Int,
  y: Int,
  slope_x: F64,
  slope_y: F64,
  u: F32,
  v: F32,
) -> Bool {
  is_edge(slope_x, slope_y, cutoff) == is_weighed(source.pair, cutoff, x, y)
    and (not is_edge(slope_x, slope_y, cutoff)
      or (identical(slope_x, slope_of(slopes.across_at(source.pair, x, y)))
        and identical(slope_y, slope_of(slopes.down_at(source.pair, x, y)))
        and source.is_plain(u, v, x, y)))
}

proof fn group_is_read(
  row: Slopes,
  velocities: flow.Row,
  source: Source,
  cutoff: Cutoff,
  start: Int,
  y: Int,
  slope_x: Group,
  slope_y: Group,
) {
  require is_row(row, velocities, source, y),
    0 <= start <= grid.max_side - group,
    margin <= y < source.pair.before.height - margin
  require every k in 0..group {
    identical(slope_x[k], slope_of(row.across[start + k]))
      and identical(slope_y[k], slope_of(row.down[start + k]))
  }

  claim every k in 0..group {
    is_cell(
      source,
      cutoff,
      start + k,
      y,
      slope_x[k],
      slope_y[k],
      velocities.x[start + k],
      velocities.y[start + k],
    )
  } by {
    cell_is_read(row, velocities, source, cutoff, start + k, y)
  }
}

proof fn cell_is_read(
  row: Slopes,
  velocities: flow.Row,
  source: Source,
  cutoff: Cutoff,
  x: Int,
  y: Int,
) {
  require is_row(row, velocities, source, y),
    0 <= x < grid.max_side,
    margin <= y < source.pair.before.height - margin
  claim is_cell(
    source,
    cutoff,
    x,
    y,
    slope_of(row.across[x]),
    slope_of(row.down[x]),
    velocities.x[x],
    velocities.y[x],
  )
}

spec fn edges_in(slope_x: Group, slope_y: Group, cutoff: Cutoff) -> Int {
  var count = 0
  for k in 0..group { count += Int(is_edge(slope_x[k], slope_y[k], cutoff)) }
  count
}

proof fn group_is_counted(
  pair: Pair,
  cutoff: Cutoff,
  start: Int,
  y: Int,
  slope_x: Group,
  slope_y: Group,
) {
  require start >= 0,
    every k in 0..group {
      is_edge(slope_x[k], slope_y[k], cutoff) == is_weighed(pair, cutoff, start + k, y)
    }

  claim edges_before(pair, cutoff, start + group, y)
    == edges_before(pair, cutoff, start, y) + edges_in(slope_x, slope_y, cutoff)
  claim if edges_in(slope_x, slope_y, cutoff) == 0 {
    every x in start..start + group { not is_weighed(pair, cutoff, x, y) }
  }
}

proof fn none_are_added(source: Source, cutoff: Cutoff, from: Int, to: Int, y: Int) {
  require from <= to, every x in from..to { not is_weighed(source.pair, cutoff, x, y) }
  decreases to - from
  claim identical(sums_before(source, cutoff, to, y), sums_before(source, cutoff, from, y))
  claim edges_before(source.pair, cutoff, to, y) == edges_before(source.pair, cutoff, from, y)

  if from < to { none_are_added(source, cutoff, from, to - 1, y) }
}

// The last group may reach past the margin.
proof fn row_ends(source: Source, cutoff: Cutoff, end: Int, y: Int) {
  require y >= margin, end >= source.pair.before.width - margin
  claim identical(sums_before(source, cutoff, end, y), sums_above(source, cutoff, y + 1))
  claim edges_above(source.pair, cutoff, y) + edges_before(source.pair, cutoff, end, y)
    == edges_above(source.pair, cutoff, y + 1)
}

proof fn narrow_has_no_edges(source: Source, cutoff: Cutoff, y: Int) {
  spec end = source.pair.before.width - margin

  require end <= margin
  decreases y

  claim edges_above(source.pair, cutoff, y) == 0, identical(sums_above(source, cutoff, y), Sums {})

  if y > margin { narrow_has_no_edges(source, cutoff, y - 1) }
}

spec fn Terms.weighs(self, k: Int, x: F64, y: F64, u: F32, v: F32, cutoff: Cutoff) -> Bool {
  require 0 <= k < group

  if is_edge(x, y, cutoff) {
    @holds(k, x, y, F64(u), F64(v))
  } else {
    @holds(k, 0.0, 0.0, 0.0, 0.0)
  }
}

spec fn Terms.holds(self, k: Int, x: F64, y: F64, u: F64, v: F64) -> Bool {
  require 0 <= k < group

  along_edge = weight_along_edge * (x * x + y * y)
  (xx, xy, yy) = (x * x + along_edge, x * y, y * y + along_edge)
  identical((@xx[k], @xy[k], @yy[k]), (xx, xy, yy))
    and identical((@xx_u[k], @xy_v[k], @xy_u[k], @yy_v[k]), (xx * u, xy * v, xy * u, yy * v))
    and identical(@squares[k], xx * u * u + 2.0 * xy * u * v + yy * v * v)
}

spec fn plus_terms(sums: Sums, terms: Terms, count: Int) -> Sums {
  require 0 <= count <= group

  if count == 0 {
    sums
  } else {
    plus_term(plus_terms(sums, terms, count - 1), terms, count - 1)
  }
}

spec fn plus_term(sums: Sums, terms: Terms, k: Int) -> Sums {
  opaque

  require 0 <= k < group

  Sums {
    xx: sums.xx + terms.xx[k],
    xy: sums.xy + terms.xy[k],
    yy: sums.yy + terms.yy[k],
    pull_x: sums.pull_x + terms.xx_u[k] + terms.xy_v[k],
    pull_y: sums.pull_y + terms.xy_u[k] + terms.yy_v[k],
    squares: sums.squares + terms.squares[k],
  }
}

// Each of the stages is the one before it, plus a group's terms.
spec fn are_stages(stages: [Sums], terms: [Terms]) -> Bool {
  stages.size <= terms.size + 1 and every at in 0..stages.size - 1 {
    identical(stages[at + 1], plus_terms(stages[at], terms[at], group))
  }
}

proof fn term_is_added(
  sums: Sums,
  terms: Terms,
  k: Int,
  x: F64,
  y: F64,
  u: F32,
  v: F32,
  cutoff: Cutoff,
) {
  require 0 <= k < group,
    plain_drift.has_no_negative_zero(sums),
    terms.weighs(k, x, y, u, v, cutoff)
  claim identical(
    plus_term(sums, terms, k),
    if is_edge(x, y, cutoff) { plus_cell(sums, x, y, F64(u), F64(v)) } else { sums },
  )

  if not is_edge(x, y, cutoff) { plain_drift.adding_to_sum(sums.xx, 0.0) }
}

proof fn group_is_added(
  source: Source,
  cutoff: Cutoff,
  start: Int,
  y: Int,
  slope_x: Group,
  slope_y: Group,
  us: [F32],
  vs: [F32],
  terms: Terms,
  count: Int,
) {
  require start >= 0, us.size == group, vs.size == group, 0 <= count <= group
  require every k in 0..group {
    is_cell(source, cutoff, start + k, y, slope_x[k], slope_y[k], us[k], vs[k])
  }

  require every k in 0..group {
    terms.weighs(k, slope_x[k], slope_y[k], us[k], vs[k], cutoff)
  }

  decreases count
  claim identical(
    sums_before(source, cutoff, start + count, y),
    plus_terms(sums_before(source, cutoff, start, y), terms, count),
  )

  if count > 0 {
    k = count - 1
    group_is_added(source, cutoff, start, y, slope_x, slope_y, us, vs, terms, k)
    plain_drift.no_sum_is_negative_zero(source, cutoff, start + k, y)
    term_is_added(
      sums_before(source, cutoff, start + k, y),
      terms,
      k,
      slope_x[k],
      slope_y[k],
      us[k],
      vs[k],
      cutoff,
    )
  }
}
