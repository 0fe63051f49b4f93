// Which cells of the picture aren't sky, such as those of a mast, a roof or a lens's rim.
import ./grid { Frame }

// Every pair has a copy of the run's mask, so the copies share their cells.
pub type Mask { picture: Frozen<Frame>? }

// It hides nothing, and fits a picture of any size.
pub fn open_sky() -> Mask { Mask { picture: none } }

pub fn of_picture(take picture: Frame) -> Mask {
  claim result.fits(picture.width, picture.height)

  // A cell of level 0 is hidden, and any other is sky.
  claim every y in 0..picture.height {
    every x in 0..picture.width { result.hides(x, y) == (picture.at(x, y) == 0) }
  }

  // A mask that hides nothing changes nothing.
  claim if not picture.cells.has(0) { result == open_sky() }

  if not picture.cells.has(0) { return open_sky() }
  Mask { picture: Frozen.of(picture) }
}

pub fn Mask.fits(self, width: Int, height: Int) -> Bool {
  picture = @picture else return true
  picture.width == width and picture.height == height
}

// What's outside the picture isn't hidden.
pub fn Mask.hides(self, x: Int, y: Int) -> Bool {
  picture = @picture else return false
  0 <= x < picture.width and 0 <= y < picture.height and picture.at(x, y) == 0
}

// The frames have the mask's size, and differ at most in hidden cells.
pub spec fn Mask.sees_alike(self, one: Frame, other: Frame) -> Bool {
  one.width == other.width
    and one.height == other.height
    and @fits(one.width, one.height)
    and every y in 0..one.height {
      every x in 0..one.width { @hides(x, y) or one.at(x, y) == other.at(x, y) }
    }
}

test "only a level of 0 hides a cell" {
  mask = of_picture(Frame { width: 2, height: 2, cells: [1, 0, 255, 128] })
  for y in -1..=2 {
    for x in -1..=2 { expect mask.hides(x, y) == ((x, y) == (1, 0)) }
  }
}
