import random

// The same blur, one cell at a time.
fn plain_blurred(frame: Frame) -> Brightness {
  across = grid.filled_by(frame.width, frame.height, (x, y) => {
    weighted_sum(offset => frame.nearest(x + offset, y))
  })

  grid.filled_by(frame.width, frame.height, (x, y) => {
    weighted_sum(offset => across.nearest(x, y + offset))
  })
}

inline fn weighted_sum(cell: fn(Int) -> Int) -> u16 {
  u16(cell(-2) + 4 * cell(-1) + 6 * cell(0) + 4 * cell(1) + cell(2))
}

test "an even sky keeps its level, up to the edges" (level: u8) {
  even = blurred(grid.filled_by(4, 3, (_, _) => level))
  expect even.cells.all(steps => steps == motion.steps_per_level * Int(level))
}

test "a dot spreads evenly, as far as the radius" {
  dot = blurred(grid.filled_by(7, 7, (x, y) => u8((x, y) == (3, 3))))
  weights = [0, 1, 4, 6, 4, 1, 0]
  expect dot == grid.filled_by(7, 7, (x, y) => u16(weights[x] * weights[y]))
}

type Width = Int where 1 <= it <= 70
type Height = Int where 1 <= it <= 8

test "any frame gives the plain version's cells" (width: Width, height: Height, seed: Int) {
  var rng = random.new(seed)
  frame =
    grid.filled_by(width, height, (_, _) => u8(if rng.chance(0.5) { 255 } else { rng.below(256) }))
  expect blurred(frame) == plain_blurred(frame)
}
