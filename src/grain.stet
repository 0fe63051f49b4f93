// Measures a camera's grain: the noise that differs from cell to cell, and from frame to frame.
//
// Subtracting one frame from the other removes whatever stands still. Crossing the changes of each
// 2 by 2 cells then removes nearly all that smooth clouds did by moving, and leaves the grain.
import ./grid { Frame }
import ./masking { Mask }

// A crossed change adds up the grain of four cells in two frames.
const readings_crossed = 8

const max_square = (4 * 255) * (4 * 255)

// Returns the standard deviation of a cell's grain, in levels.
pub fn deviation(before: Frame, after: Frame, mask: Mask = masking.open_sky()) -> F64 {
  require before.width == after.width, before.height == after.height
  require mask.fits(before.width, before.height)
  claim never panics

  Tally { squares, crossings } = crossed(before, after, mask)
  if crossings == 0 { 0.0 } else { (F64(squares) / F64(readings_crossed * crossings)).sqrt() }
}

data Tally { squares: Int, crossings: Int }

simd fn crossed(before: Frame, after: Frame, mask: Mask) -> Tally {
  require before.width == after.width, before.height == after.height
  require mask.fits(before.width, before.height)

  // It counts every 2 by 2 that's all sky, and no other.
  claim (result.squares, result.crossings) == tally_above(before, after, mask, before.height)

  var squares = 0, crossings = 0
  for y in 1..before.height {
    row = crossed_row(before, after, mask, y)
    (squares, crossings) = (squares + row.squares, crossings + row.crossings)
  }

  Tally { squares, crossings }
}

// Crosses row y with the one above it.
inline fn crossed_row(before: Frame, after: Frame, mask: Mask, y: Int) -> Tally {
  require before.width == after.width, before.height == after.height, 1 <= y < before.height
  require mask.fits(before.width, before.height)
  claim (result.squares, result.crossings) == tally_before(before, after, mask, before.width, y)
  claim 0 <= result.squares <= max_square * grid.max_side, 0 <= result.crossings <= grid.max_side

  rows = rows_at(before, after, y)
  var squares = 0, crossings = 0
  if mask.row(y - 1) is some(above) and mask.row(y) is some(below) {
    for x in 1..before.width {
      invariant (squares, crossings) == tally_before(before, after, mask, x, y)

      is_sky = min(min(above[x - 1], above[x]), min(below[x - 1], below[x])) != 0
      if is_sky {
        (squares, crossings) = (squares + rows.crossed_square(x), crossings + 1)
      }
    }
  } else {
    for x in 1..before.width {
      invariant (squares, crossings) == tally_before(before, after, mask, x, y)

      (squares, crossings) = (squares + rows.crossed_square(x), crossings + 1)
    }
  }

  Tally { squares, crossings }
}

data Rows { was_above: [u8], above: [u8], was_below: [u8], below: [u8] }
  where was_above.size == below.size, above.size == below.size, was_below.size == below.size

inline fn rows_at(before: Frame, after: Frame, y: Int) -> Rows {
  require before.width == after.width, before.height == after.height, 1 <= y < before.height

  Rows {
    was_above: before.row(y - 1),
    above: after.row(y - 1),
    was_below: before.row(y),
    below: after.row(y),
  }
}

inline fn Rows.crossed_square(self, x: Int) -> Int {
  require 1 <= x < @below.size
  claim 0 <= result <= max_square

  left = i32(@below[x - 1]) - i32(@was_below[x - 1]) - i32(@above[x - 1]) + i32(@was_above[x - 1])
  right = i32(@below[x]) - i32(@was_below[x]) - i32(@above[x]) + i32(@was_above[x])
  Int((right - left) * (right - left))
}

// A tally is a sum of squares and their count. Each 2 by 2 goes by its bottom right cell.
spec fn tally_above(before: Frame, after: Frame, mask: Mask, y: Int) -> (Int, Int) {
  require before.width == after.width, before.height == after.height, y <= before.height

  if y <= 1 { return (0, 0) }
  (above, row) = (
    tally_above(before, after, mask, y - 1),
    tally_before(before, after, mask, before.width, y - 1),
  )
  (above.0 + row.0, above.1 + row.1)
}

spec fn tally_before(before: Frame, after: Frame, mask: Mask, end: Int, y: Int) -> (Int, Int) {
  require before.width == after.width, before.height == after.height
  require end <= before.width, 1 <= y < before.height

  if end <= 1 { return (0, 0) }
  x = end - 1
  tally = tally_before(before, after, mask, x, y)
  if mask.hides(x - 1, y - 1) or mask.hides(x, y - 1) or mask.hides(x - 1, y) or mask.hides(x, y) {
    return tally
  }

  (tally.0 + rows_at(before, after, y).crossed_square(x), tally.1 + 1)
}

pub proof fn hidden_cells_change_no_grain(
  mask: Mask,
  before: Frame,
  after: Frame,
  other_before: Frame,
  other_after: Frame,
) {
  require before.width == after.width, before.height == after.height
  require mask.sees_alike(before, other_before), mask.sees_alike(after, other_after)
  claim identical(deviation(before, after, mask), deviation(other_before, other_after, mask))

  tallies_agree(mask, before, after, other_before, other_after, 0, before.height)
}

proof fn tallies_agree(
  mask: Mask,
  before: Frame,
  after: Frame,
  other_before: Frame,
  other_after: Frame,
  x: Int,
  y: Int,
) {
  require before.width == after.width, before.height == after.height
  require mask.sees_alike(before, other_before), mask.sees_alike(after, other_after)
  require 0 <= x <= before.width, 1 <= y <= before.height
  decreases (y, x)
  claim tally_above(before, after, mask, y) == tally_above(other_before, other_after, mask, y)
  claim if y < before.height {
    tally_before(before, after, mask, x, y) == tally_before(other_before, other_after, mask, x, y)
  }

  if x > 0 {
    tallies_agree(mask, before, after, other_before, other_after, x - 1, y)
  }

  if y > 1 {
    tallies_agree(mask, before, after, other_before, other_after, before.width, y - 1)
  }
}
