import random
import ./made_up { Sky, Wind }

const usual = Refinement { smoothing: 5, rounds: 300 }

fn reading_of(sky: Sky) -> Reading {
  between(sky.frame(48, 48, 0), sky.frame(48, 48, 1), usual, :sixteen)
}

// The drift has to be within a twentieth of a cell per frame.
fn expect_drift(reading: Reading, wind: Wind) {
  :steady(drift) = reading else panic("the reading is {reading}")
  expect (F64(drift.x) / 1000.0).is_near(wind.x, 0.05)
  expect (F64(drift.y) / 1000.0).is_near(wind.y, 0.05)
}

// A frame that's dark where `distance` is below zero, with an edge 12 cells wide.
fn cloud(distance: fn(F64, F64) -> F64) -> Frame {
  grid.filled_by(48, 48, (x, y) => {
    u8((128.0 + 12.0 * distance(F64(x), F64(y))).round().to_int_clamped(56, 200))
  })
}

test "the drift is the wind, whichever way it blows and despite grain" {
  for (x, y) in [(1.0, 0.0), (-0.3, 0.2), (0.0, -1.5), (-0.9, -1.1)] {
    wind = Wind { x, y }
    expect_drift(reading_of(Sky { seed: 1, wind, grain: 2 }), wind)
  }
}

test "one cloud in a blank sky shows its full speed" {
  before = cloud((x, y) => (x - 20.0).hypot(y - 24.0) - 10.0)
  after = cloud((x, y) => (x - 21.0).hypot(y - 24.5) - 10.0)
  expect_drift(between(before, after, usual, :sixteen), Wind { x: 1.0, y: 0.5 })
}

test "a straight front drifts straight ahead" {
  reading = between(cloud((x, _) => x - 20.0), cloud((x, _) => x - 21.0), usual, :sixteen)
  expect_drift(reading, Wind { x: 1.0, y: 0.0 })
}

type Degrees = Int where 0 <= it < 360
type EdgeWidth = Int where 4 <= it <= 60
type Contrast = Int where 70 <= it <= 255
type Hundredths = Int where 10 <= it <= 299
type Offset = Int where -10 <= it <= 10

// It moves straight ahead, and is `offset` cells from the middle in the first frame.
data Front {
  slant: Degrees,
  width: EdgeWidth,
  contrast: Contrast,
  is_eased: Bool,
  speed: Hundredths,
  offset: Offset,
}

// How far a point is ahead of the origin, and how far along the front.
fn Front.turned(self, x: F64, y: F64) -> (F64, F64) {
  angle = F64(@slant).to_radians()
  (x * angle.cos() + y * angle.sin(), y * angle.cos() - x * angle.sin())
}

fn Front.frame(self, index: Int) -> Frame {
  grid.filled_by(40, 40, (x, y) => {
    ahead = @turned(F64(x - 20), F64(y - 20)).0 - F64(@offset) - F64(index * @speed) / 100.0
    part = (ahead / F64(@width) + 0.5).clamp(0.0, 1.0)
    height = if @is_eased { part * part * (3.0 - 2.0 * part) } else { part }
    u8((127.5 + F64(@contrast) * (height - 0.5)).round().to_int_clamped(0, 255))
  })
}

fn Front.expect_straight_ahead(self) {
  (before, after) = (@frame(0), @frame(1))
  reading = between(before, after, usual, :sixteen)

  // Rounding to whole levels may move the front by as much as the width of one.
  (speed, rounding) = (F64(@speed) / 100.0, F64(@width) / F64(@contrast))
  if before == after or (reading == :too_fast and speed + rounding > 3.5) { return }

  :steady(drift) = reading else panic("the reading is {reading}")
  (ahead, along) = @turned(F64(drift.x) / 1000.0, F64(drift.y) / 1000.0)
  expect along.abs() <= 0.1
  expect ahead.is_near(speed, 0.15 * speed + rounding)  // A sharp edge seems faster than it is.
}

test "any lone straight front drifts ahead, and by at most 0.1 along itself" (front: Front) {
  front.expect_straight_ahead()
}

test "so does a faint one that rounding tilts, or moves by whole levels" {
  (slant, width, contrast, speed) = each((1, 17, 70, 10), (45, 60, 85, 19), (45, 60, 85, 299))
  Front {
    slant,
    width,
    contrast,
    is_eased: false,
    speed,
    offset: each(0, 1, 8),
  }.expect_straight_ahead()
}

test "a front that's only a little curved still shows most of the wind along it" {
  before = cloud((x, y) => (x + 76.0).hypot(y - 24.0) - 100.0)
  after = cloud((x, y) => (x + 75.0).hypot(y - 24.5) - 100.0)
  expect between(before, after, usual, :sixteen) == :steady(Drift { x: 1013, y: 447 })
}

type Small = Int where 1 <= it <= 30

test "a sky that never changes shows no drift" (
  width: Small,
  height: Small,
  seed: u32,
  grain: u8,
  smoothing: motion.Smoothing,
  rounds: Small,
  lanes: Lanes,
) {
  frame = Sky { seed, wind: Wind { x: 0.0, y: 0.0 }, grain }.frame(width, height, 0)
  reading = between(frame, frame, Refinement { smoothing, rounds }, lanes)
  expect reading == :repeated
}

test "still clouds read as still, and a blank sky as having no edges" {
  sky = Sky { seed: 1, wind: Wind { x: 0.0, y: 0.0 } }
  expect reading_of(sky) == :repeated

  // One cell that flickers shows that the camera is live.
  var flickered = sky.frame(48, 48, 1)
  flickered.cells[0] += 1
  expect between(sky.frame(48, 48, 0), flickered, usual, :sixteen) == :steady(Drift { x: 0, y: 0 })
  speckled = grid.filled_by(48, 48, (x, y) => u8(198 + (7 * x * x + 3 * y * x + y) % 5))
  expect between(speckled, cloud((_, _) => 99.0), usual, :sixteen) == :no_edges
}

// What a camera with this much grain makes of a sky.
fn grainy(frame: Frame, grain: u8, edit rng: random.Rng) -> Frame {
  grid.filled_by(frame.width, frame.height, (x, y) => {
    u8((Int(frame.at(x, y)) + rng.below(2 * Int(grain) + 1) - grain).clamp(0, 255))
  })
}

fn grainy_reading(before: Frame, after: Frame, grain: u8, seed: Int) -> Reading {
  var rng = random.new(seed)
  between(grainy(before, grain, edit rng), grainy(after, grain, edit rng), usual, :sixteen)
}

test "a grainy blank sky has no edges" {
  blank = cloud((_, _) => 99.0)
  expect grainy_reading(blank, blank, 8, 1) == :no_edges
}

test "a soft front in heavy grain isn't taken for a slow one" {
  (before, after) = (cloud((x, _) => (x - 20.0) / 8.0), cloud((x, _) => (x - 21.0) / 8.0))
  expect grainy_reading(before, after, 12, 1) == :no_edges
}

test "no amount of grain gives a blank sky edges" (level: u8, grain: u8, seed: Int) {
  blank = grid.filled_by(48, 48, (_, _) => level)
  expected: Reading = if grain == 0 { :repeated } else { :no_edges }
  expect grainy_reading(blank, blank, grain, seed) == expected
}

type Slope = Int where 2 <= it <= 10
type Tenths = Int where -12 <= it <= 12
type Grain = u8 where it <= 40

test "a front shows its true speed, unless there's so much grain that it shows none" (
  slope: Slope,
  speed: Tenths,
  grain: Grain,
  seed: Int,
) {
  (steepness, moved) = (F64(slope) / 12.0, F64(speed) / 10.0)
  before = cloud((x, _) => steepness * (x - 24.0))
  after = cloud((x, _) => steepness * (x - 24.0 - moved))
  reading = grainy_reading(before, after, grain, seed)
  if before == after and grain == 0 {
    expect reading == :repeated
  } else if reading is :steady(drift) {
    expect (F64(drift.x) / 1000.0).is_near(moved, 0.3)
  } else {
    expect grain > slope
  }
}

test "a front that moves too little to change any level is a repeat" {
  (before, after) = (cloud((x, _) => (x - 24.0) / 6.0), cloud((x, _) => (x - 23.9) / 6.0))
  expect before == after
  expect between(before, after, usual, :sixteen) == :repeated
}

test "a wind just under 3 cells a frame is followed, in any sky and direction" (
  seed: u32,
  direction: Degrees,
) {
  angle = F64(direction).to_radians()
  sky = Sky { seed, wind: Wind { x: 2.99 * angle.cos(), y: 2.99 * angle.sin() } }
  expect reading_of(sky) is :steady(_) | :no_edges | :repeated  // So small a sky may be blank.
}

test "a gale is too fast to follow" {
  expect reading_of(Sky { seed: 1, wind: Wind { x: 3.0, y: 3.0 } }) == :too_fast
}

test "clouds that rush apart have no one drift" {
  before = cloud((x, _) => (x - 24.0).abs() - 10.0)
  after = cloud((x, _) => (x - 24.0).abs() - 12.0)
  expect between(before, after, usual, :sixteen) == :scattered
}

// Straight stripes come closest to leaving the drift undecided, and noise breaks every assumption.
type Pattern = blank | noise | stripes(across: i8, down: i8) | ramp(across: i8, down: i8)

fn drawn(pattern: Pattern, edit rng: random.Rng) -> Frame {
  grid.filled_by(16, 14, (x, y) => u8(match pattern {
    :blank => 255
    :noise => 255 * rng.below(2)
    :stripes(across, down) => if (x * across + y * down).floor_mod(512) < 256 { 0 } else { 255 }
    :ramp(across, down) => (x * across + y * down).clamp(0, 255)
  }))
}

// No proof rules out a drift that's infinite or not a number, which would panic.
test "any two frames get a reading, and any one frame twice is a repeat" (
  first: Pattern,
  second: Pattern,
  seed: Int,
  smoothing: motion.Smoothing,
  rounds: Small,
  lanes: Lanes,
) {
  var rng = random.new(seed)
  (before, after) = (drawn(first, edit rng), drawn(second, edit rng))
  refinement = Refinement { smoothing, rounds }
  if between(before, after, refinement, lanes) is :steady(drift) {
    expect drift.x * drift.x + drift.y * drift.y <= 3500 * 3500
  }

  expect between(before, before, refinement, lanes) == :repeated
}
