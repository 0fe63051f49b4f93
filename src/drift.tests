import ./made_up { Sky, Wind }

const usual = Refinement { smoothing: 5, rounds: 300 }

fn reading_of(sky: Sky) -> Reading {
  between(sky.frame(48, 48, 0), sky.frame(48, 48, 1), usual, :bytes64)
}

// The drift has to be within a twentieth of a cell per frame.
fn expect_drift(reading: Reading, wind: Wind) {
  :steady(drift) = reading else panic("the reading is {reading}")
  expect (F64(drift.x) / 1000.0).is_near(wind.x, 0.05)
  expect (F64(drift.y) / 1000.0).is_near(wind.y, 0.05)
}

// A frame that's dark where `distance` is below zero, with an edge 12 cells wide.
fn cloud(distance: fn(F64, F64) -> F64) -> Frame {
  grid.filled_by(48, 48, (x, y) => {
    u8((128.0 + 12.0 * distance(F64(x), F64(y))).round().to_int_clamped(56, 200))
  })
}

test "the drift is the wind, whichever way it blows and despite grain" {
  for (x, y) in [(1.0, 0.0), (-0.3, 0.2), (0.0, -1.5), (-0.9, -1.1)] {
    wind = Wind { x, y }
    expect_drift(reading_of(Sky { seed: 1, wind, grain: 2 }), wind)
  }
}

test "one cloud in a blank sky shows its full speed" {
  before = cloud((x, y) => (x - 20.0).hypot(y - 24.0) - 10.0)
  after = cloud((x, y) => (x - 21.0).hypot(y - 24.5) - 10.0)
  expect_drift(between(before, after, usual, :bytes64), Wind { x: 1.0, y: 0.5 })
}

test "a straight front drifts straight ahead" {
  reading = between(cloud((x, _) => x - 20.0), cloud((x, _) => x - 21.0), usual, :bytes64)
  expect_drift(reading, Wind { x: 1.0, y: 0.0 })
}

type Small = Int where 1 <= it <= 30

test "a sky that never changes shows no drift" (
  width: Small,
  height: Small,
  seed: u32,
  grain: u8,
  smoothing: motion.Smoothing,
  rounds: Small,
  vectors: VectorWidth,
) {
  frame = Sky { seed, wind: Wind { x: 0.0, y: 0.0 }, grain }.frame(width, height, 0)
  reading = between(frame, frame, Refinement { smoothing, rounds }, vectors)
  expect reading == :steady(Drift { x: 0, y: 0 }) or reading == :no_edges
}

test "still clouds read as still, and a blank sky as having no edges" {
  expect reading_of(Sky { seed: 1, wind: Wind { x: 0.0, y: 0.0 } }) == :steady(Drift { x: 0, y: 0 })
  speckled = grid.filled_by(48, 48, (x, y) => u8(198 + (7 * x * x + 3 * y * x + y) % 5))
  expect between(speckled, cloud((_, _) => 99.0), usual, :bytes64) == :no_edges
}

test "a gale is too fast to follow" {
  expect reading_of(Sky { seed: 1, wind: Wind { x: 3.0, y: 3.0 } }) == :too_fast
}

test "clouds that rush apart have no one drift" {
  before = cloud((x, _) => (x - 24.0).abs() - 10.0)
  after = cloud((x, _) => (x - 24.0).abs() - 12.0)
  expect between(before, after, usual, :bytes64) == :scattered
}
