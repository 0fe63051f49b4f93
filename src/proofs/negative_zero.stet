// Why adding zero never changes a plain sum, which lets the fast way add it for a cell that isn't
// on an edge.
part of plain_drift

// Adding zero changes a float only if that's a negative zero.
spec fn is_negative_zero(sum: F64) -> Bool {
  opaque

  identical(sum, -0.0)
}

pub proof fn adding_to_sum(sum: F64, term: F64) {
  require not is_negative_zero(sum)
  claim not is_negative_zero(sum + term), identical(sum + 0.0, sum)
}

pub spec fn has_no_negative_zero(sums: Sums) -> Bool {
  every sum in [sums.xx, sums.xy, sums.yy, sums.pull_x, sums.pull_y, sums.squares] {
    not is_negative_zero(sum)
  }
}

pub proof fn no_sum_is_negative_zero(source: Source, cutoff: Cutoff, x: Int, y: Int) {
  decreases (y, max(x, 0))
  claim has_no_negative_zero(sums_before(source, cutoff, x, y))

  if x > 0 {
    no_sum_is_negative_zero(source, cutoff, x - 1, y)
  } else if y > margin {
    no_sum_is_negative_zero(source, cutoff, source.pair.before.width - margin, y - 1)
  }
}

proof fn cell_makes_no_negative_zero(sums: Sums, x: F64, y: F64, u: F64, v: F64) {
  about plus_cell(sums, x, y, u, v)
  claim if has_no_negative_zero(sums) { has_no_negative_zero(plus_cell(sums, x, y, u, v)) }

  along_edge = weight_along_edge * (x * x + y * y)
  (xx, xy, yy) = (x * x + along_edge, x * y, y * y + along_edge)
  if has_no_negative_zero(sums) { adding_to_sum(sums.xx, xx) }
}
