// A rectangle of cells. x counts columns from the left, and y counts rows from the top.

pub const max_side = 4096

pub type Side = Int where 1 <= it <= max_side
pub type Coordinate = Int where 0 <= it < max_side

pub data Cell { x: Coordinate, y: Coordinate }

// Drift and positions are counted in thousandths of a cell, so that a forecast is exact arithmetic.
pub const parts_per_cell = 1000

pub type Parts = Int where 0 <= it < max_side * parts_per_cell

// A point that may be between cells.
pub data Place { x: Parts, y: Parts }

pub fn Cell.place(self) -> Place { Place { x: @x * parts_per_cell, y: @y * parts_per_cell } }

// The cells are stored row by row.
pub data Grid<T> { width: Side, height: Side, cells: List<T> } where cells.size == width * height

// A picture of the sky, from 0 for black to 255 for white.
pub type Frame = Grid<u8>

pub fn filled_by<T>(width: Side, height: Side, cell: fn(Int, Int) -> T) -> Grid<T> {
  var cells = List<T>()
  cells.reserve(width * height)
  for y in 0..height {
    for x in 0..width { cells.push(cell(x, y)) }
  }

  Grid { width, height, cells }
}

pub fn Grid.at<T: Copy>(self, x: Int, y: Int) -> T {
  require 0 <= x < @width, 0 <= y < @height

  @cells[y * @width + x]
}

pub inline fn Grid.row<T>(self, y: Int) -> [T] {
  require 0 <= y < @height
  claim result.size == @width

  @cells[y * @width..][..@width]
}

// Returns the cell that's nearest to (x, y), as if the edges went on outward.
pub fn Grid.nearest<T: Copy>(self, x: Int, y: Int) -> T {
  @at(x.clamp(0, @width - 1), y.clamp(0, @height - 1))
}

test "cells are stored row by row, and the edges go on outward" {
  grid = filled_by(3, 2, (x, y) => 10 * y + x)
  expect grid.cells == [0, 1, 2, 10, 11, 12]
  expect grid.at(2, 1) == 12
  expect grid.row(1) == [10, 11, 12]
  expect grid.nearest(-1, 5) == 10
  expect grid.nearest(3, -1) == 2
}
