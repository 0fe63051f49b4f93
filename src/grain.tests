import ./made_up { Sky, Wind }

fn measured(sky: Sky) -> F64 { deviation(sky.frame(64, 48, 0), sky.frame(64, 48, 1)) }

type Grain = u8 where 3 <= it <= 50

// Noise that's spread evenly from -n to n has a standard deviation of n over the root of 3.
test "grain is measured to within a tenth, under moving clouds" (seed: u32, grain: Grain) {
  expected = F64(grain) / F64(3).sqrt()
  expect measured(Sky { seed, wind: Wind { x: 0.8, y: -0.3 }, grain })
    .is_near(expected, expected / 10.0)
}

test "the fastest clouds aren't taken for grain" (seed: u32) {
  expect measured(Sky { seed, wind: Wind { x: 2.1, y: 2.1 } }) < 1.0
}

test "what's the same in both frames isn't grain, however rough" (levels: [u8; 12]) {
  frame = grid.filled_by(4, 3, (x, y) => levels[4 * y + x])
  expect deviation(frame, frame) == 0.0
}

test "the harshest grain fits the arithmetic, and a single row or column shows none" {
  for (width, height, expected) in [(4096, 3, 1020.0 / F64(8).sqrt()), (9, 1, 0.0), (1, 9, 0.0)] {
    before = grid.filled_by(width, height, (x, y) => u8(255 * ((x + y) % 2)))
    after = grid.filled_by(width, height, (x, y) => 255 - before.at(x, y))
    expect deviation(before, after).is_near(expected, 0.001)
  }
}

test "hiding all but a rectangle measures the grain of just that rectangle" (seed: u32, grain: u8) {
  sky = Sky { seed, wind: Wind { x: 0.8, y: -0.3 }, grain }
  (before, after) = (sky.frame(20, 12, 0), sky.frame(20, 12, 1))
  for (width, height) in [(9, 6), (2, 2), (1, 6)] {
    picture = grid.filled_by(20, 12, (x, y) => u8(0 <= x - 5 < width and 0 <= y - 3 < height))
    expect deviation(before, after, masking.of_picture(picture)) == deviation(
      grid.filled_by(width, height, (x, y) => before.at(x + 5, y + 3)),
      grid.filled_by(width, height, (x, y) => after.at(x + 5, y + 3)),
    )
  }
}
