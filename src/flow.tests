import random
import ./masking

// Rough cells make any wrong neighbor show, and flat stretches give slopes and velocities of zero.
type Texture = rough | black_and_white | mostly_flat

fn any_brightness(
  width: Side,
  height: Side,
  texture: Texture,
  edit rng: random.Rng,
) -> motion.Brightness {
  grid.filled_by(width, height, (_, _) => match texture {
    :rough => u16(rng.below(65_536))
    :black_and_white => u16(65_535 * rng.below(2))
    :mostly_flat => u16(if rng.chance(0.02) { 30_001 } else { 30_000 })
  })
}

fn any_pair(width: Side, height: Side, texture: Texture, seed: Int) -> Pair {
  var rng = random.new(seed)
  before = any_brightness(width, height, texture, edit rng)
  Pair { before, after: any_brightness(width, height, texture, edit rng) }
}

fn bits_of(field: Grid<Velocity>) -> List<(u32, u32)> {
  field.cells.map(velocity => (velocity.x.bits(), velocity.y.bits()))
}

fn expect_plain_answer(pair: Pair, refinement: Refinement) {
  plain = bits_of(plain_flow.velocities(pair, refinement))
  for lanes in Lanes.all { expect bits_of(velocities(pair, refinement, lanes)) == plain }
}

test "every way that a row can fill its lanes gives the plain version's bits" {
  for width in 1..=49 {
    for height in 1..=3 {
      pair = any_pair(width, height, :rough, width)
      expect_plain_answer(pair, Refinement { smoothing: 5, rounds: 4 })
    }
  }
}

// A sweep makes four rounds, and works differently within four rows or so of an edge.
test "every way that rows and rounds can fill their sweeps gives the plain version's bits" {
  for height in 1..=12 {
    pair = any_pair(3, height, :rough, height)
    for rounds in 1..=13 {
      expect_plain_answer(pair, Refinement { smoothing: 5, rounds })
    }
  }
}

test "rows of several blocks give the plain version's bits away from the edges too" {
  for width in [33, 56, 80, 90] {
    expect_plain_answer(any_pair(width, 11, :rough, width), Refinement { smoothing: 5, rounds: 9 })
  }
}

type Small = Int where 1 <= it <= 24

test "any pair gives the plain version's bits" (
  width: Small,
  height: Small,
  texture: Texture,
  seed: Int,
  smoothing: Smoothing,
  rounds: Small,
) {
  expect_plain_answer(any_pair(width, height, texture, seed), Refinement { smoothing, rounds })
}

test "any mask gives the plain version's bits" (
  width: Small,
  height: Small,
  seed: Int,
  rarity: u8,
  smoothing: Smoothing,
  rounds: Small,
) {
  var rng = random.new(seed)
  picture = grid.filled_by(2 * width, height, (_, _) => u8(rng.below(Int(rarity) + 1)))
  pair = Pair { ..any_pair(2 * width, height, :rough, seed), mask: masking.of_picture(picture) }
  expect_plain_answer(pair, Refinement { smoothing, rounds })
}

test "a sky that never changes has no velocity anywhere" (
  width: Small,
  height: Small,
  texture: Texture,
  seed: Int,
  smoothing: Smoothing,
  rounds: Small,
  lanes: Lanes,
) {
  sky = any_pair(width, height, texture, seed).before
  field = velocities(Pair { before: sky, after: sky }, Refinement { smoothing, rounds }, lanes)
  expect field.cells.all(velocity => velocity.x == 0.0 and velocity.y == 0.0)
}
