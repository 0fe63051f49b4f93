// How far `refine_rows` has got, in terms of the window that it was given.
part of refining

spec data Task<n, rows> {
  original: [Velocities<n>],
  constraints: [Constraints<n>],
  layout: Folding<n>,
  is_downward: Bool,
}

spec fn Task.is_for<n, rows>(self, constraints: [Constraints<n>], run: Int, out: Int) -> Bool {
  identical(constraints, @constraints)
    and run == @layout.run
    and out == if @is_downward { 0 } else { 2 * run }
}

spec fn Task.has_written<n, rows>(self, window: [Velocities<n>], count: Int) -> Bool {
  is_written<n, rows>(window, @original, @constraints, @layout, @is_downward, count)
}

spec fn are_averages<n, rows>(
  averages: [Velocities<n>; rows],
  original: [Velocities<n>],
  layout: Folding<n>,
  i: Int,
) -> Bool {
  original.size == (rows + 2) * layout.run and 0 <= i < layout.run and every j in 0..rows {
    identical(averages[j], stencil_at(original, layout.run, j).average(layout, i))
  }
}

spec fn Progress.is_at<n, rows>(
  self,
  original: [Velocities<n>],
  layout: Folding<n>,
  i: Int,
) -> Bool {
  are_averages(@averages, original, layout, i) and i < layout.run - 1 and every j in 0..rows {
    stencil = stencil_at(original, layout.run, j)
    identical(@here[j], stencil.column(i)) and identical(@next[j], stencil.column(i + 1))
  }
}
