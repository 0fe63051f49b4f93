test "the wind carries the sky along unchanged" (seed: u32) {
  sky = Sky { seed, wind: Wind { x: 1.0, y: -0.5 } }
  (first, later) = (sky.frame(12, 12, 0), sky.frame(12, 12, 4))
  for y in 2..12 {
    for x in 0..8 { expect later.at(x + 4, y - 2) == first.at(x, y) }
  }
}

test "a sky has clear parts and clouds, with smooth edges" {
  frame = Sky { seed: 1, wind: Wind { x: 0.0, y: 0.0 } }.frame(200, 200, 0)
  expect frame.cells.min() == 56 and frame.cells.max() == 200
  for y in 0..200 {
    for x in 1..200 {
      expect (Int(frame.at(x, y)) - frame.at(x - 1, y)).abs() <= 30
    }
  }
}

test "grain differs from frame to frame, within its limit" {
  still = Sky { seed: 1, wind: Wind { x: 0.0, y: 0.0 } }
  grainy = Sky { ..still, grain: 3 }
  expect grainy.frame(20, 20, 0) != grainy.frame(20, 20, 1)
  clean = still.frame(20, 20, 0)
  for i, level in grainy.frame(20, 20, 0).cells { expect (Int(level) - clean.cells[i]).abs() <= 3 }
}
