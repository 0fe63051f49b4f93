import ./masking
import ./sun_path

const strip = Frame { width: 7, height: 1, cells: [200, 200, 56, 56, 200, 200, 200] }

const usual = Setup {
  sun: :fixed(grid.Cell { x: 6, y: 0 }),
  threshold: 128,
  interval: 10,
  horizon: 600,
}

test "a line gives each change, and how far ahead it looks" {
  expect line(strip, :steady(Drift { x: 500, y: 0 }), usual)
    == "clear now, shaded in 51s, clear in 1m30s; looks 2m00s ahead (edge of picture); drift 0.500,0.000"
  expect line(strip, :steady(Drift { x: 500, y: 0 }), Setup { ..usual, horizon: 65 })
    == "clear now, shaded in 51s; looks 1m05s ahead; drift 0.500,0.000"
  expect line(strip, :steady(Drift { x: 0, y: -1 }), usual)
    == "clear now; looks 0s ahead (edge of picture); drift 0.000,-0.001"
  expect line(strip, :steady(Drift { x: 0, y: 0 }), Setup { ..usual, threshold: 201 })
    == "shaded now; looks 10m00s ahead; no drift"
}

test "without a drift, a line promises nothing and says why" {
  expect line(strip, :repeated, usual) == "clear now; looks 0s ahead (frame repeated); no drift"
  expect line(strip, :no_edges, usual) == "clear now; looks 0s ahead (no cloud edges to follow)"
  expect line(strip, :too_fast, usual) == "clear now; looks 0s ahead (clouds too fast to follow)"
  expect line(strip, :scattered, Setup { ..usual, threshold: 201 })
    == "shaded now; looks 0s ahead (clouds not moving together)"
}

test "a line tells of a blocked sun, and of the path's end" {
  setup = Setup {
    ..usual,
    sun: :moving(sun_path.parse("00:00:00 6,0\n00:00:40 2,0"), 0),
    mask: masking.of_picture(Frame { width: 7, height: 1, cells: [1, 1, 1, 1, 0, 1, 1] }),
  }

  expect line(strip, :steady(Drift { x: 0, y: 0 }), setup)
    == "clear now, blocked in 11s, shaded in 30s; looks 40s ahead (end of sun path); no drift"
  for (now, state) in [(10, "clear"), (11, "blocked"), (40, "shaded")] {
    expect line(strip, :repeated, setup, now)
      == "{state} now; looks 0s ahead (frame repeated); no drift"
    expect line(strip, :no_edges, setup, now)
      == "{state} now; looks 0s ahead (no cloud edges to follow)"
  }
}

test "every speed prints as a decimal number of cells" {
  for parts in -3500..=3500 { expect speed(parts) == (F64(parts) / 1000.0).to_fixed(3) }
}

fn seconds_in(text: Str) -> Int? {
  (first, rest) = (try text.strip_suffix("s")).cut('m')
  if rest is some(seconds) {
    60 * (try first.to_int()) + (try seconds.to_int())
  } else {
    first.to_int()
  }
}

test "a reader gets back the very second of any time" (seconds: Seconds) {
  for time in [seconds, 0, 59, 60, 61, 599, 600, 3600, forecast.max_seconds] {
    expect seconds_in(span(time)) == time
  }
}

test "without a drift, a load has to wait though the sun is clear" {
  reading = each(Reading.repeated, Reading.no_edges, Reading.too_fast, Reading.scattered)
  expect line(strip, reading, usual, need: 1) == line(strip, reading, usual) + "; wait"
}

test "a load needs a drift whose length is 0.2, whichever way it points" {
  sky = grid.filled_by(3, 3, (_, _) => u8(200))
  setup = Setup { ..usual, sun: :fixed(grid.Cell { x: 1, y: 1 }) }
  for (x, y, ending) in [
    (-120, 160, "; start now"),
    (-120, 159, "; wait"),
    (0, -200, "; start now"),
    (0, -199, "; wait"),
  ] {
    reading = Reading.steady(Drift { x, y })
    expect line(sky, reading, setup, need: 1) == line(sky, reading, setup) + ending
  }
}
