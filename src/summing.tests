import random
import ./blur
import ./edges { min_clean_slope }
import ./flow { Lanes }
import ./grid { Grid }
import ./made_up { Sky, Wind }
import ./masking { Mask }
import ./motion { Refinement, Velocity, steps_per_level }

// The same totals, one cell at a time.
fn plain_totals(field: Grid<Velocity>, pair: Pair, cutoff: Cutoff) -> Totals {
  var edge_cells = 0, sum_xx = 0.0, sum_xy = 0.0, sum_yy = 0.0, pull_x = 0.0, pull_y = 0.0
  var squares = 0.0
  for y in margin..field.height - margin {
    for x in margin..field.width - margin {
      slope_x = (mean_level(pair, x + 1, y) - mean_level(pair, x - 1, y)) / 2.0
      slope_y = (mean_level(pair, x, y + 1) - mean_level(pair, x, y - 1)) / 2.0
      steepness = slope_x * slope_x + slope_y * slope_y
      if steepness < cutoff * cutoff or has_hidden_around(pair.mask, x, y) { continue }

      xx = slope_x * slope_x + weight_along_edge * steepness
      xy = slope_x * slope_y
      yy = slope_y * slope_y + weight_along_edge * steepness
      (u, v) = (F64(field.at(x, y).x), F64(field.at(x, y).y))
      edge_cells += 1
      (sum_xx, sum_xy, sum_yy) = (sum_xx + xx, sum_xy + xy, sum_yy + yy)
      (pull_x, pull_y) = (pull_x + xx * u + xy * v, pull_y + xy * u + yy * v)
      squares += xx * u * u + 2.0 * xy * u * v + yy * v * v
    }
  }

  Totals { edge_cells, sums: Sums { xx: sum_xx, xy: sum_xy, yy: sum_yy, pull_x, pull_y, squares } }
}

fn has_hidden_around(mask: Mask, x: Int, y: Int) -> Bool {
  offsets = [-3, -2, -1, 0, 1, 2, 3]
  offsets.any(down => offsets.any(right => mask.hides(x + right, y + down)))
}

fn mean_level(pair: Pair, x: Int, y: Int) -> F64 {
  F64(Int(pair.before.at(x, y)) + pair.after.at(x, y)) / F64(2 * steps_per_level)
}

fn expect_plain_totals(pair: Pair, lanes: Lanes, cutoff: Cutoff = min_clean_slope) {
  refinement = Refinement { smoothing: 5, rounds: 2 }
  expect totals_of(flow.field_of(pair, refinement, lanes), pair, cutoff)
    == plain_totals(flow.velocities(pair, refinement, lanes), pair, cutoff)
}

fn pair_in(sky: Sky, width: grid.Side, height: grid.Side) -> Pair {
  Pair {
    before: blur.blurred(sky.frame(width, height, 0)),
    after: blur.blurred(sky.frame(width, height, 1)),
  }
}

type Small = Int where 1 <= it <= 30

test "any sky gives exactly the plain totals" (
  width: Small,
  height: Small,
  seed: u32,
  grain: u8,
  lanes: Lanes,
) {
  sky = Sky { seed, wind: Wind { x: 0.8, y: -0.3 }, grain }
  pair = pair_in(sky, 5 * width, height)
  expect_plain_totals(pair, lanes)
  expect_plain_totals(pair, lanes, 4.5)
  expect_plain_totals(pair, lanes, 0.5)
}

test "the totals leave out the cells that are near a hidden one" (seed: u32, lanes: Lanes) {
  var rng = random.new(seed)
  mask = masking.of_picture(grid.filled_by(30, 20, (_, _) => u8(rng.below(100))))
  sky = Sky { seed, wind: Wind { x: 0.8, y: -0.3 }, grain: 255 }
  expect_plain_totals(Pair { ..pair_in(sky, 30, 20), mask }, lanes)
}

test "the totals stop at the margin, wherever it falls in a group of cells" {
  sky = Sky { seed: 1, wind: Wind { x: 0.8, y: -0.3 }, grain: 255 }
  for width in [1, 3, 6, 7, 8, 9, 10, 11, 12, 13, 14, 131, 4096] {
    expect_plain_totals(pair_in(sky, width, 7), :sixteen)
  }
}

test "a slope of one level per cell is an edge, and any less isn't" {
  for (across, down) in [
    (256, 0),
    (255, 0),
    (0, 256),
    (181, 181),
    (181, 182),
    (255, 22),
    (255, 23),
  ] {
    ramp = grid.filled_by(8, 8, (x, y) => u16(across * x + down * y))
    expect_plain_totals(Pair { before: ramp, after: ramp }, :eight)
  }
}
