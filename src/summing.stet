// Adds up the weighted velocities of a pair's edge cells in vector instructions, with exactly
// plain_drift's sums.
import cpu/simd512
import ./edges { Cutoff, is_edge, margin }
import ./fit { Sums, weight_along_edge }
import ./flow { Source }
import ./grid
import ./motion { Pair }
import ./plain_drift {
  edges_above, edges_before, is_weighed, plus_cell, slope_of, sums_above, sums_before,
}
import ./slopes { Slopes, steps_per_slope }

part proofs/summing

pub data Totals { edge_cells: Size = 0, sums: Sums = Sums {} }

// How many cells are weighed at once. It divides the largest width.
const group = 8

type Group = [F64; group]

const zeros: Group = [0.0; group]

// What a group's cells add to the totals, which is zero for those that aren't on an edge.
data Terms {
  xx: Group = zeros,
  xy: Group = zeros,
  yy: Group = zeros,
  xx_u: Group = zeros,
  xy_v: Group = zeros,
  xy_u: Group = zeros,
  yy_v: Group = zeros,
  squares: Group = zeros,
}

// The terms are worked out in vectors, but added one by one, since the order decides the rounding.
pub simd fn totals_of(field: flow.Field, pair: Pair, cutoff: Cutoff) -> Totals {
  spec source = field.source()
  proved require identical(source.pair, pair)
  claim result.edge_cells == edges_above(pair, cutoff, pair.before.height - margin)
  claim identical(result.sums, sums_above(source, cutoff, pair.before.height - margin))

  simd512.enable()
  (width, height) = (pair.before.width, pair.before.height)
  if width <= 2 * margin {
    proof narrow_has_no_edges(source, cutoff, height - margin)
    return Totals {}
  }

  var totals = Totals {}, row = Slopes {}, velocities = flow.Row {}
  var terms = List.filled(width.ceil_div(group), Terms {})
  for y in margin..height - margin {
    invariant totals.edge_cells == edges_above(pair, cutoff, y),
      identical(totals.sums, sums_above(source, cutoff, y))
    invariant every x in width..grid.max_side { row.across[x] == 0 and row.down[x] == 0 }

    row.measure(pair, y)
    row.flatten_margins(width, margin)
    field.copy_row(y, edit velocities)
    var used = 0
    spec var stages: [Sums] = [totals.sums]
    spec var reached = 0
    for start in 0..width - margin by group {
      invariant stages.size == used + 1,
        are_stages(stages, terms),
        identical(stages[0], totals.sums)
      invariant reached == start, identical(stages[used], sums_before(source, cutoff, reached, y))
      invariant totals.edge_cells
        == edges_above(pair, cutoff, y) + edges_before(pair, cutoff, reached, y)

      spec reached = start + group

      (slope_x, slope_y) =
        (in_levels(row.across[start..][..group]), in_levels(row.down[start..][..group]))
      proof group_is_read(row, velocities, source, cutoff, start, y, slope_x, slope_y)
      edge_cells = count_edges(slope_x, slope_y, cutoff)
      proof group_is_counted(pair, cutoff, start, y, slope_x, slope_y)
      if edge_cells == 0 {
        proof none_are_added(source, cutoff, start, start + group, y)
        continue
      }

      terms[used] = terms_of(
        slope_x,
        slope_y,
        velocities.x[start..][..group],
        velocities.y[start..][..group],
        cutoff,
      )
      proof group_is_added(
        source,
        cutoff,
        start,
        y,
        slope_x,
        slope_y,
        velocities.x[start..][..group],
        velocities.y[start..][..group],
        terms[used],
        group,
      )
      spec stages = stages + [sums_before(source, cutoff, start + group, y)]
      totals.edge_cells += edge_cells
      used += 1
    }

    proof row_ends(source, cutoff, reached, y)
    for at, next in terms[..used] {
      invariant identical(totals.sums, stages[at]),
        totals.edge_cells == edges_above(pair, cutoff, y + 1)

      add_terms(edit totals.sums, next)
    }
  }

  totals
}

inline fn in_levels(steps: [i32]) -> Group {
  require steps.size == group
  claim every k in 0..group { identical(result[k], slope_of(steps[k])) }

  var levels = zeros
  for k in 0..group { levels[k] = F64(steps[k]) / F64(steps_per_slope) }
  levels
}

inline fn count_edges(slope_x: Group, slope_y: Group, cutoff: Cutoff) -> Int {
  claim result == edges_in(slope_x, slope_y, cutoff)

  var edges: u32 = 0
  for k in 0..group {
    edges |= if is_edge(slope_x[k], slope_y[k], cutoff) { u32(1) << k } else { 0 }
  }

  edges.count_ones()
}

inline fn terms_of(slope_x: Group, slope_y: Group, us: [F32], vs: [F32], cutoff: Cutoff) -> Terms {
  require us.size == group, vs.size == group
  claim every k in 0..group {
    result.weighs(k, slope_x[k], slope_y[k], us[k], vs[k], cutoff)
  }

  var terms = Terms {}
  for k in 0..group {
    x = if is_edge(slope_x[k], slope_y[k], cutoff) { slope_x[k] } else { 0.0 }
    y = if is_edge(slope_x[k], slope_y[k], cutoff) { slope_y[k] } else { 0.0 }
    along_edge = weight_along_edge * (x * x + y * y)
    (xx, xy, yy) = (x * x + along_edge, x * y, y * y + along_edge)
    u = if is_edge(slope_x[k], slope_y[k], cutoff) { F64(us[k]) } else { 0.0 }
    v = if is_edge(slope_x[k], slope_y[k], cutoff) { F64(vs[k]) } else { 0.0 }
    (terms.xx[k], terms.xy[k], terms.yy[k]) = (xx, xy, yy)
    (terms.xx_u[k], terms.xy_v[k], terms.xy_u[k], terms.yy_v[k]) = (xx * u, xy * v, xy * u, yy * v)
    terms.squares[k] = xx * u * u + 2.0 * xy * u * v + yy * v * v
  }

  terms
}

inline fn add_terms(edit sums: Sums, terms: Terms) {
  claim identical(sums, plus_terms(old sums, terms, group))

  for k in 0..group {
    (sums.xx, sums.xy, sums.yy) =
      (sums.xx + terms.xx[k], sums.xy + terms.xy[k], sums.yy + terms.yy[k])
    sums.pull_x = sums.pull_x + terms.xx_u[k] + terms.xy_v[k]
    sums.pull_y = sums.pull_y + terms.xy_u[k] + terms.yy_v[k]
    sums.squares += terms.squares[k]
  }
}
