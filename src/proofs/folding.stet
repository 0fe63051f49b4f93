// Why a folded row keeps each cell between its neighbors. A position counts cells along the row and
// on through its mirror images, and `repeats` is how many folds repeat a cell.
part of folding

spec fn reflection(position: Int, width: Side) -> Int {
  opaque

  x = position % (2 * width)
  if x < width { x } else { 2 * width - 1 - x }
}

spec fn position_of(lane: Int, along: Int, run: Int, repeats: Int) -> Int {
  lane * run - min(lane, repeats) + along
}

// The lane's first `count` cells are in place.
spec fn is_laid<n>(
  columns: [[Column; n]],
  lane: Int,
  count: Int,
  repeats: Int,
  width: Side,
) -> Bool {
  require 0 <= lane < n

  every i in 0..columns.size {
    along = if lane % 2 == 0 { i } else { columns.size - 1 - i }
    if along < count {
      columns[i][lane] == reflection(position_of(lane, along, columns.size, repeats), width)
    }
  }
}

// Fold k joins lanes k and k + 1, at the last block if k is even.
spec fn are_marked<n>(first: [u32; n], last: [u32; n], repeats: Int) -> Bool {
  every k in 0..n {
    (last[k] != 0) == (k - k % 2 < repeats)
      and (first[k] != 0) == (k > 0 and k - 1 + k % 2 < repeats)
  }
}

// There are fewer repeats than lanes, and the last lane ends at an edge of the picture.
proof fn folds_suffice(lanes: Int, run: Int, width: Side) {
  require lanes >= 2, run == max(width.ceil_div(lanes), 2)
  claim 0 <= (lanes * run) % width < lanes
  claim lanes * run - (lanes * run) % width >= width
  claim (lanes * run - (lanes * run) % width) % width == 0
}

proof fn reflects_neighbors(position: Int, width: Side) {
  require position >= 0
  claim are_neighbors(
    reflection(max(position - 1, 0), width),
    reflection(position, width),
    reflection(position + 1, width),
    width,
  )
}

proof fn next_remainder(a: Int, divisor: Int) {
  require a >= 0, divisor > 0
  claim (a + 1) % divisor == if a % divisor == divisor - 1 { 0 } else { a % divisor + 1 }
}

proof fn turns_at_edge(position: Int, width: Side) {
  require position > 0, position % width == 0
  claim reflection(position, width) == reflection(position - 1, width)

  next_remainder(position - 1, 2 * width)
}

spec fn is_folded<n>(layout: Folding<n>, repeats: Int, width: Side) -> Bool {
  end = n * layout.run - repeats
  0 <= repeats < n
    and end >= width
    and end % width == 0
    and are_marked(layout.repeats_first, layout.repeats_last, repeats)
    and every k in 0..n { is_laid(layout.columns, k, layout.run, repeats, width) }
}

proof fn laid_row_fits<n>(layout: Folding<n>, repeats: Int, width: Side) {
  require is_folded(layout, repeats, width)
  claim layout.fits(width)

  prove every i in 0..layout.run {
    every k in 0..n { layout.is_between_neighbors(i, k, width) }
  } by {
    place_fits(layout, repeats, width, i, k)
  }

  prove every x in 0..width { layout.has_column(x) } by {
    has_place(layout, repeats, width, x, n - 1)
  }
}

proof fn place_fits<n>(layout: Folding<n>, repeats: Int, width: Side, i: Int, k: Int) {
  require is_folded(layout, repeats, width), 0 <= i < layout.run, 0 <= k < n
  claim layout.is_between_neighbors(i, k, width)

  run = layout.run
  position = position_of(k, if k % 2 == 0 { i } else { run - 1 - i }, run, repeats)
  (behind, ahead) = if k % 2 == 0 {
    (layout.previous(i, k), layout.following(i, k))
  } else {
    (layout.following(i, k), layout.previous(i, k))
  }

  prove position >= 0
  prove layout.columns[i][k] == reflection(position, width)
  prove layout.columns[behind.0][behind.1] == reflection(max(position - 1, 0), width)
  turns_at_edge(n * run - repeats, width)
  prove layout.columns[ahead.0][ahead.1] == reflection(position + 1, width)
  reflects_neighbors(position, width)
}

// Looks for column x in this lane and those before it.
proof fn has_place<n>(layout: Folding<n>, repeats: Int, width: Side, x: Int, lane: Int) {
  require is_folded(layout, repeats, width), 0 <= x < width, 0 <= lane < n
  require x < position_of(lane, layout.run, layout.run, repeats)
  decreases lane
  claim layout.has_column(x)

  along = x - position_of(lane, 0, layout.run, repeats)
  if along < 0 {
    has_place(layout, repeats, width, x, lane - 1)
  } else {
    prove layout.columns[if lane % 2 == 0 { along } else { layout.run - 1 - along }][lane] == x
  }
}
