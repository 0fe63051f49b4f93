// A made-up sky without end, of smooth dark clouds that one wind carries along unchanged.
import random
import ./grid { Frame, Side }

const clear_level = 200.0
const cloud_level = 56.0

// In cells per frame, to the right and downward.
pub data Wind { x: F64, y: F64 }

// `grain` is the most that the camera's noise adds to a cell's level or takes from it.
pub data Sky { seed: u32, wind: Wind, grain: u8 = 0 }

pub fn Sky.frame(self, width: Side, height: Side, index: Size) -> Frame {
  var rng = random.stream(@seed, index)
  grid.filled_by(width, height, (x, y) => {
    noise = F64(@grain) * (2.0 * rng.float() - 1.0)
    u8((@level(F64(x), F64(y), F64(index)) + noise).round().to_int_clamped(0, 255))
  })
}

// Returns the true brightness at any place and any time, which is counted in frames.
pub fn Sky.level(self, x: F64, y: F64, time: F64) -> F64 {
  (from_x, from_y) = (x - @wind.x * time, y - @wind.y * time)
  banks = hills(2 * u64(@seed), from_x / 44.0, from_y / 44.0)

  // The puffs are turned against the banks, so that the squares of their lattices don't show.
  (turned_x, turned_y) = (0.8 * from_x + 0.6 * from_y, 0.8 * from_y - 0.6 * from_x)
  puffs = hills(2 * u64(@seed) + 1, turned_x / 17.0, turned_y / 17.0)
  cover = ease(((0.7 * banks + 0.3 * puffs - 0.4) / 0.3).clamp(0.0, 1.0))
  blend(clear_level, cloud_level, cover)
}

// Returns a height from 0 to 1, which is random at whole coordinates and smooth between them.
fn hills(seed: u64, x: F64, y: F64) -> F64 {
  column = x.floor().to_int() else panic("the wind is too fast to place the sky")
  row = y.floor().to_int() else panic("the wind is too fast to place the sky")
  across = ease(x - F64(column))
  top = blend(height_at(seed, column, row), height_at(seed, column + 1, row), across)
  bottom = blend(height_at(seed, column, row + 1), height_at(seed, column + 1, row + 1), across)
  blend(top, bottom, ease(y - F64(row)))
}

fn height_at(seed: u64, column: Int, row: Int) -> F64 {
  hash = mix(mix(mix(seed) +% u64.wrap(column)) +% u64.wrap(row))
  F64(Int(hash >> 40)) / F64(1 << 24)
}

fn mix(n: u64) -> u64 {
  spread = (n +% 1) *% 0x9e37_79b9_7f4a_7c15
  (spread ^ (spread >> 31)) *% 0xbf58_476d_1ce4_e5b9
}

fn ease(part: F64) -> F64 { part * part * (3.0 - 2.0 * part) }

fn blend(from: F64, to: F64, part: F64) -> F64 { from + (to - from) * part }
