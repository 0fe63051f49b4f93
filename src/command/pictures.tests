// The frames that the tests in this folder share.
import ../grid { Frame }
import ../made_up { Sky, Wind }
import ../pgm

// A picture's side or a place in it, for a test to generate.
pub type Small = Int where 1 <= it <= 16

pub fn encoded(frames: [Frame]) -> List<u8> { frames.flat_map(frame => pgm.encode(frame)) }

// A frame for each shift, in which every row is the same. `level` takes a column and the shift.
pub fn upright(
  width: grid.Side,
  height: grid.Side,
  shifts: [Int],
  level: fn(Int, Int) -> Int,
) -> List<Frame> {
  shifts.map(shift => grid.filled_by(width, height, (x, _) => u8(level(x, shift))))
}

pub fn blank(width: grid.Side, height: grid.Side, levels: [Int]) -> List<Frame> {
  upright(width, height, levels, (_, level) => level)
}

// A cloud's edge that brightens to the right, from `level` in the first column. Its slope is even,
// so the method finds its speed exactly, unless smoothing spreads in the error at the border.
pub data Ramp { width: grid.Side = 22, height: grid.Side = 12, level: Int = 40, slope: Int = 4 }

// Each frame's levels have all dropped by that much, as if the ramp had moved right.
pub fn Ramp.dimmed(self, drops: [Int]) -> List<Frame> {
  upright(@width, @height, drops, (x, drop) => @level + @slope * x - drop)
}

// Each frame has moved right by that many cells.
pub fn Ramp.moved(self, distances: [Int]) -> List<Frame> {
  @dimmed(distances.map(cells => @slope * cells))
}

pub const ramp = Ramp {}
pub const tall_ramp = Ramp { height: 26 }

// It suits the default threshold, which it passes at column 13.
pub const wide_ramp = Ramp { width: 40, level: 76 }

// A band of cloud in a clear sky. In each frame, its left side is at that column.
pub fn band(width: grid.Side, height: grid.Side, lefts: [Int]) -> List<Frame> {
  upright(width, height, lefts, (x, left) => (30 + 10 * (x - left - 7).abs()).clamp(50, 110))
}

// The wind picks up from frame to frame, so that a line that's out of place shows.
pub fn gusty_frames(count: Size, seed: u32) -> List<Frame> {
  sky = Sky { seed, wind: Wind { x: 0.1, y: -0.05 } }
  List.filled_by(count, index => sky.frame(18, 16, index * index))
}

pub fn painted(frame: Frame, level: u8, is_covered: fn(Int, Int) -> Bool) -> Frame {
  grid.filled_by(frame.width, frame.height, (x, y) => if is_covered(x, y) {
    level
  } else {
    frame.at(x, y)
  })
}

pub fn with_disc(frame: Frame, sun_x: Int, sun_y: Int, radius: Int) -> Frame {
  painted(frame, 127, (x, y) => (x - sun_x).pow(2) + (y - sun_y).pow(2) <= radius * radius)
}
