// Which cells of the picture aren't sky, such as those of a mast, a roof or a lens's rim.
import ./grid { Frame }

// How far a hidden cell's level would reach in a slope: two cells by the blur, and one more.
const reach = 3

// Every pair has a copy of the run's mask, so the copies share their cells.
pub type Mask { cells: Frozen<Cells>? }

// `near_hidden` has a list for each row. It's worked out once, for all of a run's pairs.
type Cells { picture: Frame, near_hidden: List<List<Bool>> }
  claim marks_near(@near_hidden, @picture)

// It hides nothing, and fits a picture of any size.
pub fn open_sky() -> Mask { Mask { cells: none } }

pub fn of_picture(take picture: Frame) -> Mask {
  claim result.fits(picture.width, picture.height)

  // A cell of level 0 is hidden, and any other is sky.
  claim every y in 0..picture.height {
    every x in 0..picture.width { result.hides(x, y) == (picture.at(x, y) == 0) }
  }

  // A mask that hides nothing changes nothing.
  claim if not picture.cells.has(0) { result == open_sky() }

  if not picture.cells.has(0) { return open_sky() }
  Mask { cells: Frozen.of(Cells { near_hidden: near_hidden_in(picture), picture }) }
}

// Spreads the hidden cells along the rows, and then along the columns.
fn near_hidden_in(picture: Frame) -> List<List<Bool>> {
  claim never panics
  claim marks_near(result, picture)

  beside = List.filled_by(picture.height, y => {
    List.filled_by(picture.width, x => has_hidden_beside(picture, x, y))
  })

  prove every row in 0..picture.height { beside[row].size == picture.width }
  List.filled_by(picture.height, y => {
    List.filled_by(picture.width, x => any_in_reach(y, picture.height, row => beside[row][x]))
  })
}

fn has_hidden_beside(picture: Frame, x: Int, y: Int) -> Bool {
  require 0 <= x < picture.width, 0 <= y < picture.height
  claim result == is_beside_hidden(picture, x, y)

  any_in_reach(x, picture.width, column => is_hidden_in(picture, column, y))
}

inline fn any_in_reach(center: Int, side: grid.Side, is_marked: fn(Int) -> Bool) -> Bool {
  for at in max(center - reach, 0)..min(center + reach + 1, side) {
    if is_marked(at) { return true }
  }

  false
}

pub fn Mask.fits(self, width: Int, height: Int) -> Bool {
  cells = @cells else return true
  cells.picture.width == width and cells.picture.height == height
}

pub fn Mask.hides_nothing(self) -> Bool { @cells is none }

pub fn Mask.hides(self, x: Int, y: Int) -> Bool {
  @cells is some(cells) and is_hidden_in(cells.picture, x, y)
}

// What's outside the picture isn't hidden.
fn is_hidden_in(picture: Frame, x: Int, y: Int) -> Bool {
  0 <= x < picture.width and 0 <= y < picture.height and picture.at(x, y) == 0
}

// Whether two frames are the same in every sky cell.
pub fn Mask.shows_same_sky(self, one: Frame, other: Frame) -> Bool {
  require one.width == other.width, one.height == other.height, @fits(one.width, one.height)
  claim result == @sees_alike(one, other)

  for y in 0..one.height {
    if one.row(y) == other.row(y) { continue }
    for x in 0..one.width {
      if one.at(x, y) != other.at(x, y) and not @hides(x, y) { return false }
    }
  }

  true
}

// A row's levels, which are 0 where it's hidden. It's none if nothing is hidden.
pub fn Mask.row(self, y: Int) -> [u8]? { (try @cells).picture.row(y) }

// Says of each cell in a row whether it's near a hidden one. It's none if nothing is hidden.
pub fn Mask.near_hidden_row(self, y: Int) -> [Bool]? {
  cells = try @cells
  cells.near_hidden[y][..]
}

// There's a hidden cell in the 7 by 7 that's centered on (x, y).
pub spec fn Mask.is_near_hidden(self, x: Int, y: Int) -> Bool {
  opaque

  any row in y - 3..y + 4 {
    any column in x - 3..x + 4 { @hides(column, row) }
  }
}

spec fn marks_near(rows: [List<Bool>], picture: Frame) -> Bool {
  opaque

  rows.size == picture.height and every y in 0..picture.height {
    rows[y].size == picture.width and every x in 0..picture.width {
      rows[y][x] == any row in y - 3..y + 4 { is_beside_hidden(picture, x, row) }
    }
  }
}

spec fn is_beside_hidden(picture: Frame, x: Int, y: Int) -> Bool {
  opaque

  any column in x - 3..x + 4 { is_hidden_in(picture, column, y) }
}

// The frames have the mask's size, and differ at most in hidden cells.
pub spec fn Mask.sees_alike(self, one: Frame, other: Frame) -> Bool {
  one.width == other.width
    and one.height == other.height
    and @fits(one.width, one.height)
    and every y in 0..one.height {
      every x in 0..one.width { @hides(x, y) or one.at(x, y) == other.at(x, y) }
    }
}

test "only a level of 0 hides a cell" {
  mask = of_picture(Frame { width: 2, height: 2, cells: [1, 0, 255, 128] })
  for y in -1..=2 {
    for x in -1..=2 { expect mask.hides(x, y) == ((x, y) == (1, 0)) }
  }
}
