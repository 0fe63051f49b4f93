import ./masking { Mask }
import ./sun_path

// Draws as # each cell that would put cloud on the rim, if it were the only dark one. The sun
// leaves the cell 3,1 at midnight, and moves right by a thousandth of a cell each second.
fn drawn_rim(mask: Mask, now: Size) -> List<Text> {
  path = sun_path.parse("00:00:00 3,1\n00:16:40 4,1")
  setup = Setup { sun: :moving(path, 0), threshold: 80, interval: 1, horizon: 1, mask, glare: 1 }
  marks = grid.filled_by(7, 4, (x, y) => {
    frame = grid.filled_by(7, 4, (column, row) => u8(if (column, row) == (x, y) { 79 } else { 80 }))
    if has_cloud(frame, setup, now) { "#" } else { "." }
  })

  marks.cells.chunks(7).map(row => row.join(""))
}

test "the rim is past the radius by up to a cell, to a thousandth, and leaves out hidden cells" {
  expect drawn_rim(masking.open_sky(), 0) == ["..#.#..", ".#...#.", "..#.#..", "...#..."]
  expect drawn_rim(masking.open_sky(), 1) == ["..###..", "..#..#.", "..###..", "......."]
  mast = masking.of_picture(grid.filled_by(7, 4, (x, _) => u8(x != 4)))
  expect drawn_rim(mast, 0) == ["..#....", ".#...#.", "..#....", "...#..."]
}
