// Measures a camera's grain: the noise that differs from cell to cell, and from frame to frame.
//
// Subtracting one frame from the other removes whatever stands still. Crossing the changes of each
// 2 by 2 cells then removes nearly all that smooth clouds did by moving, and leaves the grain.
import ./grid { Frame }

// A crossed change adds up the grain of four cells in two frames.
const readings_crossed = 8

// Returns the standard deviation of a cell's grain, in levels.
pub simd fn deviation(before: Frame, after: Frame) -> F64 {
  require before.width == after.width, before.height == after.height

  crossings = (before.width - 1) * (before.height - 1)
  if crossings == 0 { return 0.0 }

  var squares = 0
  for y in 1..before.height {
    squares += crossed_squares(before.row(y - 1), after.row(y - 1), before.row(y), after.row(y))
  }

  (F64(squares) / F64(readings_crossed * crossings)).sqrt()
}

inline fn crossed_squares(was_above: [u8], above: [u8], was_below: [u8], below: [u8]) -> Int {
  require was_above.size == below.size, above.size == below.size, was_below.size == below.size
  require below.size <= grid.max_side

  var squares = 0
  for x in 1..below.size {
    left = i32(below[x - 1]) - i32(was_below[x - 1]) - i32(above[x - 1]) + i32(was_above[x - 1])
    right = i32(below[x]) - i32(was_below[x]) - i32(above[x]) + i32(was_above[x])
    squares += Int((right - left) * (right - left))
  }

  squares
}
