// Lays a row of cells across the lanes of a vector, back and forth like a carpenter's rule. Block i
// of the row holds cell i of every lane's run. Here are 14 cells in 4 lanes:
//
//     block 0:  0  6  6 13
//     block 1:  1  5  7 12
//     block 2:  2  4  8 11
//     block 3:  3  3  9 10
//
// So a cell's two neighbors are in the same lane of the blocks on either side, and only the first
// and last blocks need a shuffle. Half of the lanes have left and right exchanged, which makes no
// difference to their sum.
//
// Where the row doesn't fill the lanes, some folds repeat the cell that they turn on, as with 3
// and 6. A row that's very short is first made longer with mirror images of itself, in which an
// edge cell is next to its own copy, just as if the edge went on outward.
import ./grid { Side }

pub type Column = u32 where it < u32(grid.max_side)

// How many blocks a row takes.
pub type Run = Int where 2 <= it <= grid.max_side

// `columns` has the picture's column for each lane of each block. The `repeats` are 1 in the lanes
// whose first or last cell is repeated across the fold.
pub type Folding<n> {
  pub readonly run: Run,
  pub readonly columns: List<[Column; n]>,
  repeats_first: [u32; n],
  repeats_last: [u32; n],
} where columns.size == run

pub fn of_width<n>(width: Side) -> Folding<n> {
  require n >= 2, n % 2 == 0

  run = max(width.ceil_div(n), 2)

  // This is less than n, so there are folds enough.
  var repeats_left = (n * run) % width, start = 0
  var columns = List.filled(run, [Column(0); n])
  var repeats_first = [u32(0); n], repeats_last = [u32(0); n]
  for lane in 0..n {
    is_forward = lane % 2 == 0
    for i in 0..run {
      columns[if is_forward { i } else { run - 1 - i }][lane] = mirrored(start + i, width)
    }

    start += run
    if repeats_left > 0 {
      edit repeats = if is_forward { repeats_last } else { repeats_first }
      (repeats[lane], repeats[lane + 1]) = (1, 1)
      (start, repeats_left) = (start - 1, repeats_left - 1)
    }
  }

  Folding { run, columns, repeats_first, repeats_last }
}

fn mirrored(position: Int, width: Side) -> Column {
  x = position % (2 * width)
  Column(u32(if x < width { x } else { 2 * width - 1 - x }))
}

// Given a value for each cell of the first two blocks, returns those of the first block's other
// neighbors. The outermost lanes begin at the picture's edges, where a cell is its own neighbor.
pub inline fn Folding.before_first<n>(self, first: [F32; n], second: [F32; n]) -> [F32; n] {
  var inner = first, outer = first
  for k in 0..n {
    inner[k] = if @repeats_first[k] != 0 { second[k] } else { first[k] }
  }

  for k in 0..n {
    outer[k] = inner[if k == 0 or k == n - 1 { k } else { ((k - 1) ^ 1) + 1 }]
  }

  outer
}

// The same, at the other end.
pub inline fn Folding.after_last<n>(self, second_last: [F32; n], last: [F32; n]) -> [F32; n] {
  var inner = last, outer = last
  for k in 0..n {
    inner[k] = if @repeats_last[k] != 0 { second_last[k] } else { last[k] }
  }

  for k in 0..n { outer[k] = inner[k ^ 1] }
  outer
}
