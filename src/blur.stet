// Blurs a frame before its motion is measured. Slopes that come from a camera's grain don't move
// with the clouds, so they would make the drift seem slower than it is.
import ./grid { Frame }
import ./motion { Brightness }

// How far the blur reaches on each side, in cells.
pub const radius = 2

// Each of the two passes multiplies by 16, which makes up motion's 256 steps per level.
pub fn blurred(frame: Frame) -> Brightness {
  across = grid.filled_by(frame.width, frame.height, (x, y) => {
    weighted_sum(offset => frame.nearest(x + offset, y))
  })

  grid.filled_by(frame.width, frame.height, (x, y) => {
    weighted_sum(offset => across.nearest(x, y + offset))
  })
}

inline fn weighted_sum(cell: fn(Int) -> Int) -> u16 {
  u16(cell(-2) + 4 * cell(-1) + 6 * cell(0) + 4 * cell(1) + cell(2))
}

test "an even sky keeps its level, up to the edges" (level: u8) {
  even = blurred(grid.filled_by(4, 3, (_, _) => level))
  expect even.cells.all(steps => steps == motion.steps_per_level * Int(level))
}

test "a dot spreads evenly, as far as the radius" {
  dot = blurred(grid.filled_by(7, 7, (x, y) => u8((x, y) == (3, 3))))
  weights = [0, 1, 4, 6, 4, 1, 0]
  expect dot == grid.filled_by(7, 7, (x, y) => u16(weights[x] * weights[y]))
}
