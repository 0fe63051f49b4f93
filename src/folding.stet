// Lays a row of cells across the lanes of a vector, back and forth like a carpenter's rule. Block i
// of the row holds cell i of every lane's run. Here are 14 cells in 4 lanes:
//
//     block 0:  0  6  6 13
//     block 1:  1  5  7 12
//     block 2:  2  4  8 11
//     block 3:  3  3  9 10
//
// So a cell's two neighbors are in the same lane of the blocks on either side, and only the first
// and last blocks need a shuffle. Half of the lanes have left and right exchanged, which makes no
// difference to their sum.
//
// Where the row doesn't fill the lanes, some folds repeat the cell that they turn on, as with 3
// and 6. A row that's very short is first made longer with mirror images of itself, in which an
// edge cell is next to its own copy, just as if the edge went on outward.
import ./grid { Side }

part proofs/folding

pub type Column = u32 where it < u32(grid.max_side)

// How many blocks a row takes.
pub type Run = Int where 2 <= it <= grid.max_side

// `columns` has the picture's column for each lane of each block. The `repeats` are 1 in the lanes
// whose first or last cell is repeated across the fold.
pub type Folding<n> {
  pub readonly run: Run,
  pub readonly columns: List<[Column; n]>,
  repeats_first: [u32; n],
  repeats_last: [u32; n],
} where columns.size == run

pub fn of_width<n>(width: Side) -> Folding<n> {
  require n >= 2, n % 2 == 0
  claim result.fits(width)

  run = max(width.ceil_div(n), 2)

  // This is less than n, so there are folds enough.
  var repeats_left = (n * run) % width, start = 0
  var columns = List.filled(run, [Column(0); n])
  var repeats_first = [u32(0); n], repeats_last = [u32(0); n]
  spec repeats = repeats_left
  proof folds_suffice(n, run, width)  // So the last lane ends at an edge of the picture.
  for lane in 0..n {
    invariant columns.size == run,
      start == lane * run - min(lane, repeats),
      repeats_left == max(repeats - lane, 0)
    invariant are_marked(repeats_first, repeats_last, min(lane, repeats))

    is_forward = lane % 2 == 0
    for i in 0..run {
      invariant every k in 0..lane { is_laid(columns, k, run, repeats, width) }
      invariant is_laid(columns, lane, i, repeats, width)

      columns[if is_forward { i } else { run - 1 - i }][lane] = mirrored(start + i, width)
    }

    start += run
    if repeats_left > 0 {
      edit marks = if is_forward { repeats_last } else { repeats_first }
      (marks[lane], marks[lane + 1]) = (1, 1)
      (start, repeats_left) = (start - 1, repeats_left - 1)
    }
  }

  layout = Folding { run, columns, repeats_first, repeats_last }
  proof laid_row_fits(layout, repeats, width)
  layout
}

fn mirrored(position: Int, width: Side) -> Column {
  require position >= 0
  claim result == reflection(position, width)

  x = position % (2 * width)
  Column(u32(if x < width { x } else { 2 * width - 1 - x }))
}

// Given a value for each cell of the first two blocks, returns those of the first block's other
// neighbors. The outermost lanes begin at the picture's edges, where a cell is its own neighbor.
pub inline fn Folding.before_first<n>(self, first: [F32; n], second: [F32; n]) -> [F32; n] {
  claim every k in 0..n {
    (block, lane) = @previous(0, k)
    identical(result[k], if block == 0 { first[lane] } else { second[lane] })
  }

  var inner = first, outer = first
  for k in 0..n {
    inner[k] = if @repeats_first[k] != 0 { second[k] } else { first[k] }
  }

  for k in 0..n {
    outer[k] = inner[if k == 0 or k == n - 1 { k } else { ((k - 1) ^ 1) + 1 }]
  }

  outer
}

// The same, at the other end.
pub inline fn Folding.after_last<n>(self, second_last: [F32; n], last: [F32; n]) -> [F32; n] {
  claim every k in 0..n {
    (block, lane) = @following(@run - 1, k)
    identical(result[k], if block == @run - 1 { last[lane] } else { second_last[lane] })
  }

  var inner = last, outer = last
  for k in 0..n {
    inner[k] = if @repeats_last[k] != 0 { second_last[k] } else { last[k] }
  }

  for k in 0..n { outer[k] = inner[k ^ 1] }
  outer
}

// Every cell of the row has a place, and every place is between those of its cell's two neighbors.
pub spec fn Folding.fits<n>(self, width: Int) -> Bool {
  opaque

  (every i in 0..@run {
    every k in 0..n { @is_between_neighbors(i, k, width) }
  }) and every x in 0..width { @has_column(x) }
}

pub spec fn Folding.has_column<n>(self, x: Int) -> Bool {
  any i in 0..@run {
    any k in 0..n { @columns[i][k] == x }
  }
}

pub spec fn Folding.is_between_neighbors<n>(self, i: Int, k: Int, width: Int) -> Bool {
  require 0 <= i < @run, 0 <= k < n

  (one, other) = (@previous(i, k), @following(i, k))
  are_neighbors(@columns[one.0][one.1], @columns[i][k], @columns[other.0][other.1], width)
}

pub spec fn are_neighbors(one: Int, x: Int, other: Int, width: Int) -> Bool {
  (left, right) = (max(x - 1, 0), min(x + 1, width - 1))
  0 <= x < width and ((one == left and other == right) or (one == right and other == left))
}

// The block and the lane that come before lane k of block i.
pub spec fn Folding.previous<n>(self, i: Int, k: Int) -> (Int, Int) {
  require 0 <= i < @run, 0 <= k < n

  if i > 0 { return (i - 1, k) }
  lane = if k == 0 or k == n - 1 { k } else if k % 2 == 0 { k - 1 } else { k + 1 }
  (if @repeats_first[lane] != 0 { 1 } else { 0 }, lane)
}

pub spec fn Folding.following<n>(self, i: Int, k: Int) -> (Int, Int) {
  require 0 <= i < @run, 0 <= k < n

  if i < @run - 1 { return (i + 1, k) }
  lane = if k % 2 == 0 { k + 1 } else { k - 1 }
  (if @repeats_last[lane] != 0 { i - 1 } else { i }, lane)
}
