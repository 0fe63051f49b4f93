// Blurs a frame before its motion is measured. Slopes that come from a camera's grain don't move
// with the clouds, so they would make the drift seem slower than it is.
import ./grid { Frame }
import ./masking { Mask }
import ./motion { Brightness }

// How far the blur reaches on each side, in cells.
pub const radius = 2

// A column's weighted sum, whose weights add up to 16.
type ColumnSum = u16 where it <= 16 * 255

// Each of the two passes multiplies by 16, which makes up motion's 256 steps per level.
pub simd fn blurred(frame: Frame) -> Brightness {
  claim result.width == frame.width, result.height == frame.height
  claim has_rows(result.cells, frame, frame.height)
  claim never panics

  (width, height) = (frame.width, frame.height)
  var cells = List.filled(width * height, u16(0))
  var sums = List.filled(width + 2 * radius, ColumnSum(0))
  for y in 0..height {
    add_down(frame, y, edit sums[radius..][..width])

    // The edges go on outward.
    for x in 0..radius {
      (sums[x], sums[radius + width + x]) = (sums[radius], sums[radius + width - 1])
    }

    prove every x in 0..width + 2 * radius { sums[x] == column_sum(frame, x - radius, y) }
    add_across(sums, edit cells.chunk(y, width))
  }

  Brightness { width, height, cells }
}

inline fn add_down(frame: Frame, y: Int, edit sums: [ColumnSum]) {
  require 0 <= y < frame.height, sums.size == frame.width
  claim every x in 0..sums.size { sums[x] == column_sum(frame, x, y) }

  last = frame.height - 1
  (a, b, c) = (frame.row(max(y - 2, 0)), frame.row(max(y - 1, 0)), frame.row(y))
  (d, e) = (frame.row(min(y + 1, last)), frame.row(min(y + 2, last)))
  for x in 0..sums.size {
    sums[x] = u16(a[x]) + 4 * (u16(b[x]) + u16(d[x])) + 6 * u16(c[x]) + u16(e[x])
  }
}

inline fn add_across(sums: [ColumnSum], edit row: [u16]) {
  require sums.size == row.size + 2 * radius

  for x in 0..row.size {
    row[x] = sums[x] + 4 * (sums[x + 1] + sums[x + 3]) + 6 * sums[x + 2] + sums[x + 4]
  }
}

// The first `rows` rows have been blurred.
spec fn has_rows(cells: [u16], frame: Frame, rows: Int) -> Bool {
  cells.size == frame.cells.size and rows <= frame.height and every y in 0..rows {
    every x in 0..frame.width { cells[y * frame.width + x] == blurred_at(frame, x, y) }
  }
}

// The 5 by 5 cells around (x, y) count 1, 4, 6, 4 and 1 in each direction.
spec fn blurred_at(frame: Frame, x: Int, y: Int) -> Int {
  column_sum(frame, x - 2, y)
    + 4 * column_sum(frame, x - 1, y)
    + 6 * column_sum(frame, x, y)
    + 4 * column_sum(frame, x + 1, y)
    + column_sum(frame, x + 2, y)
}

spec fn column_sum(frame: Frame, x: Int, y: Int) -> Int {
  opaque

  level(frame, x, y - 2)
    + 4 * level(frame, x, y - 1)
    + 6 * level(frame, x, y)
    + 4 * level(frame, x, y + 1)
    + level(frame, x, y + 2)
}

// The edges go on outward.
spec fn level(frame: Frame, x: Int, y: Int) -> Int {
  frame.at(min(max(x, 0), frame.width - 1), min(max(y, 0), frame.height - 1))
}

// The blur spreads a hidden cell's level, but not to the neighbors of a cell that isn't near it.
pub proof fn hidden_levels_stay_near(mask: Mask, one: Frame, other: Frame, x: Int, y: Int) {
  require mask.sees_alike(one, other), 0 <= x < one.width, 0 <= y < one.height
  require not mask.is_near_hidden(x, y)
  claim motion.agree_around(blurred(one), blurred(other), x, y)

  reads_only_radius(one, other, x, y)
  reads_only_radius(one, other, max(x - 1, 0), y)
  reads_only_radius(one, other, min(x + 1, one.width - 1), y)
  reads_only_radius(one, other, x, max(y - 1, 0))
  reads_only_radius(one, other, x, min(y + 1, one.height - 1))
}

proof fn reads_only_radius(one: Frame, other: Frame, x: Int, y: Int) {
  require one.width == other.width,
    one.height == other.height,
    0 <= x < one.width,
    0 <= y < one.height
  require every row in y - 2..y + 3 {
    every column in x - 2..x + 3 { level(one, column, row) == level(other, column, row) }
  }

  claim blurred(one).at(x, y) == blurred(other).at(x, y)

  prove every column in x - 2..x + 3 { column_sum(one, column, y) == column_sum(other, column, y) }
}
