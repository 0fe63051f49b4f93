// In these pictures, # is cloud at 56 and . is clear sky at 200, so an edge is halfway between.
fn picture(rows: [Str]) -> Frame {
  grid.filled_by(rows[0].size, rows.size, (x, y) => u8(if rows[y][x] == '#' { 56 } else { 200 }))
}

fn sun_at(x: grid.Coordinate, y: grid.Coordinate) -> Setup {
  Setup { sun: Cell { x, y }, threshold: 128, interval: 10, horizon: 600 }
}

fn shade(after: Seconds) -> Change { Change { after, is_shaded: true } }

fn sun(after: Seconds) -> Change { Change { after, is_shaded: false } }

test "a cloud upwind covers the sun and clears, until the picture runs out" {
  expect predict(picture(["..##....#"]), Drift { x: 1000, y: 0 }, sun_at(6, 0)) == Forecast {
    is_shaded: false,
    changes: [shade(26), sun(45)],
    reach: 60,
    limit: :edge_of_picture,
  }
}

test "each direction of drift looks the opposite way" {
  frame = picture(["..#..", ".....", "....#", ".....", "....."])
  expect predict(frame, Drift { x: -500, y: 0 }, sun_at(2, 2)).changes == [shade(31)]
  expect predict(frame, Drift { x: 0, y: 1000 }, sun_at(2, 2)).changes == [shade(16)]
  expect predict(frame, Drift { x: 500, y: 0 }, sun_at(2, 2)).changes == []
  expect predict(frame, Drift { x: 0, y: -1000 }, sun_at(2, 2)).changes == []
}

test "a change past the horizon isn't forecast" {
  frame = picture(["..##"])
  wind = Drift { x: 1000, y: 0 }
  expect predict(frame, wind, Setup { ..sun_at(3, 0), horizon: 14 })
    == Forecast { is_shaded: true, changes: [], reach: 14, limit: :horizon }
  expect predict(frame, wind, Setup { ..sun_at(3, 0), horizon: 15 }).changes == [sun(15)]
}

test "a sun on the upwind border has no forecast, however slow the drift" {
  expect predict(picture(["..", ".."]), Drift { x: 1, y: 0 }, sun_at(0, 1)).reach == 0
}

test "the longest interval and horizon fit the arithmetic" {
  setup = Setup { ..sun_at(3, 3), threshold: 255, interval: max_seconds, horizon: max_seconds }
  white = grid.filled_by(4, 4, (_, _) => u8(255))
  expect predict(white, Drift { x: 3000, y: 3000 }, setup)
    == Forecast { is_shaded: false, changes: [], reach: max_seconds, limit: :horizon }
}

type Small = Int where 0 <= it <= 5

// A larger picture of the same sky shows what was outside the smaller one.
test "no sky outside the picture could change a forecast" (
  levels: [u8; 64],
  wind: Drift,
  x: Small,
  y: Small,
  threshold: u8,
) {
  whole = grid.filled_by(8, 8, (column, row) => levels[8 * row + column])
  part = grid.filled_by(6, 6, (column, row) => whole.at(column + 1, row + 1))
  from_part = predict(part, wind, Setup { ..sun_at(x, y), threshold })
  from_whole = predict(whole, wind, Setup { ..sun_at(x + 1, y + 1), threshold })
  expect from_part.reach <= from_whole.reach
  expect from_part.is_shaded == from_whole.is_shaded
  expect from_part.changes == from_whole.changes.filter(change => change.after <= from_part.reach)
}

// Here # is a hidden cell.
fn masked(setup: Setup, rows: [Str]) -> Setup {
  levels = grid.filled_by(rows[0].size, rows.size, (x, y) => u8(rows[y][x] != '#'))
  Setup { ..setup, mask: masking.of_picture(levels) }
}

fn stop_in(rows: [Str], wind: Drift, setup: Setup) -> (Seconds, Limit) {
  outlook = predict(picture(rows), wind, masked(setup, rows))
  expect outlook.changes == []
  (outlook.reach, outlook.limit)
}

test "a forecast stops before a hidden cell has the least weight, from any side" {
  ring = ["#####", "#...#", "#...#", "#...#", "#####"]
  for (x, y) in [(1000, 0), (-1000, 0), (0, 1000), (0, -1000), (1000, -1000)] {
    expect stop_in(ring, Drift { x, y }, sun_at(2, 2)) == (10, :hidden_sky)
  }

  corner = ["...", "..#"]
  expect stop_in(corner, Drift { x: -1000, y: -1 }, sun_at(0, 0)) == (10, :hidden_sky)
  expect stop_in(corner, Drift { x: -1000, y: 0 }, sun_at(0, 0)) == (20, :edge_of_picture)
}

test "the horizon and the picture's edge come before hidden sky as the reason" {
  expect stop_in(["#.."], Drift { x: 1000, y: 0 }, Setup { ..sun_at(2, 0), horizon: 10 })
    == (10, :horizon)
  expect stop_in(["#.."], Drift { x: 2500, y: 0 }, Setup { ..sun_at(2, 0), interval: 1 })
    == (0, :edge_of_picture)
}

test "hidden sky that passes between two whole seconds doesn't stop a forecast" {
  expect stop_in([".#."], Drift { x: 2000, y: 0 }, Setup { ..sun_at(2, 0), interval: 1 })
    == (1, :edge_of_picture)
}
