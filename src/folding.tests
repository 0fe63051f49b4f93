test "a row goes back and forth, and repeats a cell at as many folds as it has to" {
  expect of_width<4>(12).columns == [[0, 5, 6, 11], [1, 4, 7, 10], [2, 3, 8, 9]]
  expect of_width<4>(10).columns == [[0, 4, 4, 9], [1, 3, 5, 8], [2, 2, 6, 7]]
}

fn as_floats<n>(block: [Column; n]) -> [F32; n] {
  var floats = [F32(0); n]
  for lane, x in block { floats[lane] = F32(x) }
  floats
}

fn expect_neighbors<n>(width: Side) {
  folding = of_width<n>(width)
  var blocks = folding.columns.map(block => as_floats(block))
  blocks.push(folding.after_last(blocks[folding.run - 2], blocks[folding.run - 1]))
  blocks.insert(0, folding.before_first(blocks[0], blocks[1]))
  var seen = Set<Int>()
  for i, block in folding.columns {
    for lane, column in block {
      (one, other, x) = (blocks[i][lane], blocks[i + 2][lane], Int(column))
      expect (min(one, other), max(one, other)) == (F32(max(x - 1, 0)), F32(min(x + 1, width - 1)))
      seen.add(x)
    }
  }

  expect seen.size == width
}

test "every cell has a place, between its two neighbors" {
  for width in List.filled_by(70, i => i + 1) + [200, 4081, 4095, 4096] {
    expect_neighbors<8>(width)
    expect_neighbors<16>(width)
  }
}
