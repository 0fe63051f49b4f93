// Draws the hidden cells as #.
fn drawn(mask: Mask, sun_before: Place?, sun_after: Place?) -> List<Text> {
  both = added_to(mask, Glare { radius: 1, sun_before, sun_after }, 7, 3)
  List.filled_by(3, y => List.filled_by(7, x => if both.hides(x, y) { "#" } else { "." }).join(""))
}

test "glare is what's within the radius in either frame, and not what's between" {
  expect drawn(masking.open_sky(), Place { x: 1000, y: 1000 }, Place { x: 6000, y: 0 })
    == [".#...##", "###...#", ".#....."]
}

test "a thousandth of a cell counts, and a frame outside the path adds no glare" {
  expect drawn(masking.open_sky(), none, Place { x: 1001, y: 1000 })
    == [".......", ".##....", "......."]
}

test "hidden cells stay hidden" {
  mast = masking.of_picture(grid.filled_by(7, 3, (x, _) => u8(x != 4)))
  expect drawn(mast, none, Place { x: 0, y: 2000 }) == ["....#..", "#...#..", "##..#.."]
}
