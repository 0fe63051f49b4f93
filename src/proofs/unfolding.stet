// Why reading a field's rows gives the plain version's grid.
part of flow

spec fn Source.problem<n>(self, layout: Folding<n>) -> Problem<n> {
  Problem { pair: @pair, smoothing: @refinement.smoothing, layout }
}

spec fn is_solved<n>(
  blocks: [Velocities<n>],
  first: Int,
  layout: Folding<n>,
  source: Source,
) -> Bool {
  opaque

  source.problem(layout).is_valid() and every y in 0..source.pair.before.height {
    source.problem(layout).has_row(blocks, first + y * layout.run, source.refinement.rounds, y)
  }
}

proof fn row_is_solved<n>(
  blocks: [Velocities<n>],
  first: Int,
  layout: Folding<n>,
  source: Source,
  y: Int,
) {
  spec start = first + y * layout.run

  require is_solved(blocks, first, layout, source), 0 <= y < source.pair.before.height

  claim 0 <= start <= blocks.size - layout.run
  claim every x in 0..source.pair.before.width { layout.has_column(x) }
  claim every i in 0..layout.run {
    every k in 0..n {
      source.is_plain(blocks[start + i].x[k], blocks[start + i].y[k], layout.columns[i][k], y)
    }
  }

  prove source.problem(layout).has_row(blocks, start, source.refinement.rounds, y)
}

spec fn starts_field(cells: [Velocity], source: Source) -> Bool {
  width = source.pair.before.width
  every y in 0..source.pair.before.height {
    every x in 0..width {
      if y * width + x < cells.size {
        source.is_plain(cells[y * width + x].x, cells[y * width + x].y, x, y)
      }
    }
  }
}

proof fn only_one_field(cells: [Velocity], plain: Grid<Velocity>, source: Source) {
  require cells.size == plain.cells.size, starts_field(cells, source)
  require plain_flow.is_field_after(
    plain, source.pair, source.refinement.smoothing, source.refinement.rounds,
  )
  claim identical(cells, plain.cells)

  prove every at in 0..cells.size { identical(cells[at], plain.cells[at]) } by {
    (x, y) = (at % plain.width, at / plain.width)
    prove source.is_plain(plain.at(x, y).x, plain.at(x, y).y, x, y)
  }
}
