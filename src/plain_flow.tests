fn pair_of(width: grid.Side, height: grid.Side, level: fn(Int, Int, Int) -> Int) -> Pair {
  Pair {
    before: grid.filled_by(width, height, (x, y) => u16(256 * level(x, y, 0))),
    after: grid.filled_by(width, height, (x, y) => u16(256 * level(x, y, 1))),
  }
}

test "the first round gives the value worked out by hand" {
  // The slopes are 2 and 4 and the change is -10, so the velocity is (2, 4) * 10 / (25 + 4 + 16).
  ramp = pair_of(3, 3, (x, y, time) => 100 + 2 * x + 4 * y - 10 * time)
  middle = velocities(ramp, Refinement { smoothing: 5, rounds: 1 }).at(1, 1)
  expect middle.x.is_near(20.0 / 45.0, 1e-6) and middle.y.is_near(40.0 / 45.0, 1e-6)
}

test "a round reads only the previous round, and weighs sides twice as much as corners" {
  // One cell changes. After one round only it moves, and after two its neighbors do too.
  spot = pair_of(7, 7, (x, y, time) => 100 + 3 * x - if (x, y) == (3, 3) { time } else { 0 })
  first = velocities(spot, Refinement { smoothing: 200, rounds: 1 })
  expect first.cells.count(velocity => velocity.x != 0.0) == 1

  second = velocities(spot, Refinement { smoothing: 200, rounds: 2 })
  expect second.cells.count(velocity => velocity.x != 0.0) == 9
  for (x, y) in [(2, 3), (4, 3), (3, 2), (3, 4)] {
    expect (second.at(x, y).x / first.at(3, 3).x).is_near(1.0 / 6.0, 1e-3)
  }

  for (x, y) in [(2, 2), (4, 2), (2, 4), (4, 4)] {
    expect (second.at(x, y).x / first.at(3, 3).x).is_near(1.0 / 12.0, 1e-3)
  }
}

test "the rounds settle on the motion of a bowl that slides right and up" {
  bowl = pair_of(21, 21, (x, y, time) => (x - 10 - time).pow(2) + (y - 10 + time).pow(2))
  middle = velocities(bowl, Refinement { smoothing: 2, rounds: 300 }).at(10, 10)
  expect middle.x.is_near(1.0, 0.02) and middle.y.is_near(-1.0, 0.02)
}

test "velocities that fade into blank sky never become subnormal" {
  strip = pair_of(120, 1, (x, _, time) => if x < 2 + time { 0 } else { 200 })
  for velocity in velocities(strip, Refinement { smoothing: 5, rounds: 100 }).cells {
    expect velocity.x == 0.0 or velocity.x.abs() >= F32.smallest_normal()
  }
}

// These two tests have the formulas as a textbook gives them. Working in whole steps and fusing a
// doubling with an addition both round nothing, so they change no bit.
test "the slopes are those of levels that are subtracted as floats" (
  cells: [u16; 18],
  smoothing: Smoothing,
) {
  before = grid.filled_by(3, 3, (x, y) => cells[3 * y + x])
  after = grid.filled_by(3, 3, (x, y) => cells[9 + 3 * y + x])
  (old_levels, new_levels) = (in_levels(before), in_levels(after))
  slope_x = (old_levels[5] - old_levels[3] + new_levels[5] - new_levels[3]) / 4.0
  slope_y = (old_levels[7] - old_levels[1] + new_levels[7] - new_levels[1]) / 4.0
  scale = 1.0 / (F32(smoothing * smoothing) + slope_x * slope_x + slope_y * slope_y).sqrt()
  constraint = constraint_at(Pair { before, after }, smoothing, 1, 1)
  expect constraint.x.bits() == (slope_x * scale).bits()
  expect constraint.y.bits() == (slope_y * scale).bits()
  expect constraint.time.bits() == ((new_levels[4] - old_levels[4]) * scale).bits()
}

fn in_levels(brightness: Brightness) -> List<F32> {
  brightness.cells.map(cell => F32(cell) / 256.0)
}

test "the average is that of sides that are doubled and then added" (numbers: [i32; 9]) {
  v = numbers.map(number => F32(number) / 977.0)
  total = (v[0] + v[6] + 2.0 * v[3]) + (v[2] + v[8] + 2.0 * v[5]) + 2.0 * (v[1] + v[7])
  expect weighted_average((right, down) => v[3 * (down + 1) + right + 1]).bits()
    == (total.mul_add(1.0 / 12.0, trace_guard) - trace_guard).bits()
}

type Place = Int where 0 <= it < 10

test "just the 7 by 7 around a hidden cell get their neighbors' average" (
  column: Place,
  row: Place,
) {
  mask = masking.of_picture(grid.filled_by(10, 10, (x, y) => u8((x, y) != (column, row))))
  ramp = Pair { ..pair_of(10, 10, (x, y, time) => 100 + 2 * x + 4 * y - 10 * time), mask }
  earlier = velocities(ramp, Refinement { smoothing: 5, rounds: 4 })
  later = velocities(ramp, Refinement { smoothing: 5, rounds: 5 })
  for y in 0..10 {
    for x in 0..10 {
      is_near = (x - column).abs() <= 3 and (y - row).abs() <= 3
      expect (later.at(x, y) == neighbors_average(earlier, x, y)) == is_near
    }
  }
}
