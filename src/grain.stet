// Measures a camera's grain: the noise that differs from cell to cell, and from frame to frame.
//
// Subtracting one frame from the other removes whatever stands still. Crossing the changes of each
// 2 by 2 cells then removes nearly all that smooth clouds did by moving, and leaves the grain.
import ./grid { Frame }
import ./masking { Mask }

// A crossed change adds up the grain of four cells in two frames.
const readings_crossed = 8

// Returns the standard deviation of a cell's grain, in levels.
pub simd fn deviation(before: Frame, after: Frame, mask: Mask = masking.open_sky()) -> F64 {
  require before.width == after.width, before.height == after.height
  require mask.fits(before.width, before.height)

  var squares = 0, crossings = 0
  for y in 1..before.height {
    row = if mask.row(y - 1) is some(above) and mask.row(y) is some(below) {
      crossed_row(
        before,
        after,
        y,
        x => min(min(above[x - 1], above[x]), min(below[x - 1], below[x])) != 0,
      )
    } else {
      crossed_row(before, after, y, _ => true)
    }

    (squares, crossings) = (squares + row.squares, crossings + row.crossings)
  }

  if crossings == 0 { 0.0 } else { (F64(squares) / F64(readings_crossed * crossings)).sqrt() }
}

data Tally { squares: Int, crossings: Int }

// Crosses row y with the one above. `is_sky` says whether all 2 by 2 cells that end at a column
// are.
inline fn crossed_row(before: Frame, after: Frame, y: Int, is_sky: fn(Int) -> Bool) -> Tally {
  require before.width == after.width, before.height == after.height, 1 <= y < before.height

  (was_above, above, was_below, below) =
    (before.row(y - 1), after.row(y - 1), before.row(y), after.row(y))
  var squares = 0, crossings = 0
  for x in 1..below.size {
    left = i32(below[x - 1]) - i32(was_below[x - 1]) - i32(above[x - 1]) + i32(was_above[x - 1])
    right = i32(below[x]) - i32(was_below[x]) - i32(above[x]) + i32(was_above[x])
    if is_sky(x) {
      squares += Int((right - left) * (right - left))
      crossings += 1
    }
  }

  Tally { squares, crossings }
}
