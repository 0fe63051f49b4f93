// How a pair's brightness varies at each cell of one row, in exact integers.
import ./grid { Side, max_side }
import ./motion { Pair, steps_per_level }

// A slope is a difference over two cells, summed over two frames.
pub const steps_per_slope = 4 * steps_per_level

// Cells past the picture's width stay zero.
pub data Slopes {
  across: [i32; max_side] = [0; max_side],
  down: [i32; max_side] = [0; max_side],
  change: [i32; max_side] = [0; max_side],
}

pub simd fn Slopes.measure(edit self, pair: Pair, y: Int) {
  require 0 <= y < pair.before.height
  claim every x in 0..pair.before.width {
    @across[x] == across_at(pair, x, y)
      and @down[x] == down_at(pair, x, y)
      and @change[x] == change_at(pair, x, y)
  }

  claim every x in pair.before.width..max_side {
    @across[x] == (old @across)[x] and @down[x] == (old @down)[x]
  }

  (before, after) = (pair.before.row(y), pair.after.row(y))
  (above, below) = (max(y - 1, 0), min(y + 1, pair.before.height - 1))
  last = before.size - 1
  subtract(
    pair.before.row(below),
    pair.after.row(below),
    pair.before.row(above),
    pair.after.row(above),
    edit @down[..=last],
  )
  for x in 0..=last { @change[x] = i32(after[x]) - i32(before[x]) }
  if last >= 2 {
    subtract(before[2..], after[2..], before[..last - 1], after[..last - 1], edit @across[1..last])
  }

  for x in [0, last] {
    (left, right) = (max(x - 1, 0), min(x + 1, last))
    @across[x] = i32(before[right]) + i32(after[right]) - i32(before[left]) - i32(after[left])
  }

  // A cell that's near a hidden one shows no motion of its own, and isn't a cloud's edge.
  if pair.mask.near_hidden_row(y) is some(near_hidden) {
    for x, is_near in near_hidden {
      if is_near { (@across[x], @down[x], @change[x]) = (0, 0, 0) }
    }
  }
}

// Gives the first and last `margin` cells no slope.
pub inline fn Slopes.flatten_margins(edit self, width: Side, margin: Size) {
  require margin <= width
  claim every x in 0..max_side {
    if x < margin or width - margin <= x < width {
      @across[x] == 0 and @down[x] == 0
    } else {
      @across[x] == (old @across)[x] and @down[x] == (old @down)[x]
    }
  }

  for x in 0..margin {
    (@across[x], @down[x], @across[width - 1 - x], @down[width - 1 - x]) = (0, 0, 0, 0)
  }
}

inline fn subtract(a: [u16], b: [u16], less_a: [u16], less_b: [u16], edit out: [i32]) {
  require a.size == out.size, b.size == out.size, less_a.size == out.size, less_b.size == out.size
  claim every x in 0..out.size { out[x] == Int(a[x]) + b[x] - less_a[x] - less_b[x] }

  for x in 0..out.size {
    out[x] = i32(a[x]) + i32(b[x]) - i32(less_a[x]) - i32(less_b[x])
  }
}

pub spec fn across_at(pair: Pair, x: Int, y: Int) -> Int {
  if pair.mask.is_near_hidden(x, y) { return 0 }
  both_at(pair, x + 1, y) - both_at(pair, x - 1, y)
}

pub spec fn down_at(pair: Pair, x: Int, y: Int) -> Int {
  if pair.mask.is_near_hidden(x, y) { return 0 }
  both_at(pair, x, y + 1) - both_at(pair, x, y - 1)
}

pub spec fn change_at(pair: Pair, x: Int, y: Int) -> Int {
  if pair.mask.is_near_hidden(x, y) { return 0 }
  Int(pair.after.nearest(x, y)) - pair.before.nearest(x, y)
}

spec fn both_at(pair: Pair, x: Int, y: Int) -> Int {
  Int(pair.before.nearest(x, y)) + pair.after.nearest(x, y)
}
