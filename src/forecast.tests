// In these pictures, # is cloud at 56 and . is clear sky at 200, so an edge is halfway between.
fn picture(rows: [Str]) -> Frame {
  grid.filled_by(rows[0].size, rows.size, (x, y) => u8(if rows[y][x] == '#' { 56 } else { 200 }))
}

fn sun_at(x: grid.Coordinate, y: grid.Coordinate) -> Setup {
  Setup { sun: :fixed(Cell { x, y }), threshold: 128, interval: 10, horizon: 600 }
}

fn shade(after: Seconds) -> Change { Change { after, state: :shaded } }

fn sun(after: Seconds) -> Change { Change { after, state: :clear } }

test "a cloud upwind covers the sun and clears, until the picture runs out" {
  expect predict(picture(["..##....#"]), Drift { x: 1000, y: 0 }, sun_at(6, 0))
    == Forecast { state: :clear, changes: [shade(26), sun(45)], reach: 60, limit: :edge_of_picture }
}

test "each direction of drift looks the opposite way" {
  frame = picture(["..#..", ".....", "....#", ".....", "....."])
  expect predict(frame, Drift { x: -500, y: 0 }, sun_at(2, 2)).changes == [shade(31)]
  expect predict(frame, Drift { x: 0, y: 1000 }, sun_at(2, 2)).changes == [shade(16)]
  expect predict(frame, Drift { x: 500, y: 0 }, sun_at(2, 2)).changes == []
  expect predict(frame, Drift { x: 0, y: -1000 }, sun_at(2, 2)).changes == []
}

test "a change past the horizon isn't forecast" {
  frame = picture(["..##"])
  wind = Drift { x: 1000, y: 0 }
  expect predict(frame, wind, Setup { ..sun_at(3, 0), horizon: 14 })
    == Forecast { state: :shaded, changes: [], reach: 14, limit: :horizon }
  expect predict(frame, wind, Setup { ..sun_at(3, 0), horizon: 15 }).changes == [sun(15)]
}

test "a sun on the upwind border has no forecast, however slow the drift" {
  expect predict(picture(["..", ".."]), Drift { x: 1, y: 0 }, sun_at(0, 1)).reach == 0
}

test "the longest interval and horizon fit the arithmetic" {
  setup = Setup { ..sun_at(4, 4), threshold: 255, interval: max_seconds, horizon: max_seconds }
  white = grid.filled_by(5, 5, (_, _) => u8(255))
  expect predict(white, Drift { x: 3500, y: 3500 }, setup)
    == Forecast { state: :clear, changes: [], reach: max_seconds, limit: :horizon }
}

type Small = Int where 0 <= it <= 5

// A larger picture of the same sky shows what was outside the smaller one.
test "no sky outside the picture could change a forecast" (
  levels: [u8; 64],
  wind: Drift,
  x: Small,
  y: Small,
  threshold: u8,
) {
  whole = grid.filled_by(8, 8, (column, row) => levels[8 * row + column])
  part = grid.filled_by(6, 6, (column, row) => whole.at(column + 1, row + 1))
  from_part = predict(part, wind, Setup { ..sun_at(x, y), threshold })
  from_whole = predict(whole, wind, Setup { ..sun_at(x + 1, y + 1), threshold })
  expect from_part.reach <= from_whole.reach
  expect from_part.state == from_whole.state
  expect from_part.changes == from_whole.changes.filter(change => change.after <= from_part.reach)
}

// Here # is a hidden cell.
fn masked(setup: Setup, rows: [Str]) -> Setup {
  levels = grid.filled_by(rows[0].size, rows.size, (x, y) => u8(rows[y][x] != '#'))
  Setup { ..setup, mask: masking.of_picture(levels) }
}

fn stop_in(rows: [Str], wind: Drift, setup: Setup) -> (Seconds, Limit) {
  outlook = predict(picture(rows), wind, masked(setup, rows))
  expect outlook.changes == []
  (outlook.reach, outlook.limit)
}

test "a forecast stops before a hidden cell has the least weight, from any side" {
  ring = ["#####", "#...#", "#...#", "#...#", "#####"]
  for (x, y) in [(1000, 0), (-1000, 0), (0, 1000), (0, -1000), (1000, -1000)] {
    expect stop_in(ring, Drift { x, y }, sun_at(2, 2)) == (10, :hidden_sky)
  }

  corner = ["...", "..#"]
  expect stop_in(corner, Drift { x: -1000, y: -1 }, sun_at(0, 0)) == (10, :hidden_sky)
  expect stop_in(corner, Drift { x: -1000, y: 0 }, sun_at(0, 0)) == (20, :edge_of_picture)
}

test "the horizon and the picture's edge come before hidden sky as the reason" {
  expect stop_in(["#.."], Drift { x: 1000, y: 0 }, Setup { ..sun_at(2, 0), horizon: 10 })
    == (10, :horizon)
  expect stop_in(["#.."], Drift { x: 2500, y: 0 }, Setup { ..sun_at(2, 0), interval: 1 })
    == (0, :edge_of_picture)
}

test "hidden sky that passes between two whole seconds doesn't stop a forecast" {
  expect stop_in([".#."], Drift { x: 2000, y: 0 }, Setup { ..sun_at(2, 0), interval: 1 })
    == (1, :edge_of_picture)
}

// The first frame is at midnight.
fn following(path: Str) -> Setup {
  Setup { ..sun_at(0, 0), sun: :moving(sun_path.parse(path), 0) }
}

fn block(after: Seconds) -> Change { Change { after, state: :blocked } }

const calm = Drift { x: 0, y: 0 }

test "the sun enters a still cloud, and now is blended at its present place" {
  (frame, setup) = (picture(["..#.."]), following("00:00:00 0,0\n00:00:40 4,0"))
  expect predict(frame, calm, setup, 15)
    == Forecast { state: :clear, changes: [shade(1), sun(10)], reach: 25, limit: :end_of_path }
  expect predict(frame, calm, setup, 16).state == :shaded
}

test "the path's end is the reason only short of the horizon, and comes before the picture's edge" {
  (frame, setup) = (picture(["..."]), following("00:00:00 2,0\n00:00:20 2,0"))
  expect predict(frame, calm, Setup { ..setup, horizon: 20 }).limit == :horizon
  expect predict(frame, calm, Setup { ..setup, horizon: 21 }).limit == :end_of_path
  expect stop_in(["..."], Drift { x: 1000, y: 0 }, setup) == (20, :end_of_path)
}

test "a blocked second needs no sky, but the next unblocked one does" {
  rows = ["..###."]
  setup = masked(following("00:00:00 1,0\n00:00:40 5,0"), rows)
  expect predict(picture(rows), Drift { x: 3000, y: 0 }, setup)
    == Forecast { state: :clear, changes: [block(1)], reach: 39, limit: :edge_of_picture }
  expect predict(picture(rows), Drift { x: 500, y: 0 }, setup)
    == Forecast { state: :clear, changes: [block(1)], reach: 39, limit: :hidden_sky }
  expect predict(picture(rows), Drift { x: 1000, y: 0 }, setup)
    == Forecast { state: :clear, changes: [block(1), sun(40)], reach: 40, limit: :end_of_path }
}

test "a path that stays on one cell forecasts what a fixed sun does, while it lasts" (
  levels: [u8; 36],
  wind: Drift,
  x: Small,
  y: Small,
  left: u8,
) {
  frame = grid.filled_by(6, 6, (column, row) => levels[6 * row + column])
  mask =
    masking.of_picture(grid.filled_by(6, 6, (column, row) => u8(frame.at(column, row) % 8 != 3)))
  fixed = predict(frame, wind, Setup { ..sun_at(x, y), mask })
  staying = Setup { ..following("00:00:00 {x},{y}\n00:05:00 {x},{y}"), mask }
  outlook = predict(frame, wind, staying, 300 - Int(left))
  expect outlook.state == fixed.state and outlook.reach == min(fixed.reach, Int(left))
  expect outlook.changes == fixed.changes.filter(change => change.after <= left)
  expect outlook.limit == if fixed.reach < left { fixed.limit } else { :end_of_path }
}
