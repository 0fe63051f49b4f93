// What the frames hold in hidden cells never changes anything that's printed.
part of main

pub proof fn hidden_cells_change_no_line(
  one: Job,
  other: Job,
  refinement: Refinement,
  setup: Setup,
  lanes: Lanes,
) {
  require one.before.width == one.after.width, one.before.height == one.after.height
  require setup.sun.x < one.after.width, setup.sun.y < one.after.height
  require not setup.mask.hides(setup.sun.x, setup.sun.y), one.number == other.number
  require setup.mask.sees_alike(one.before, other.before),
    setup.mask.sees_alike(one.after, other.after)
  claim one.line(refinement, setup, lanes) == other.line(refinement, setup, lanes)
}
