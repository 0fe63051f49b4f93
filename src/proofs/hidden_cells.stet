// What the frames hold in hidden cells never changes anything that's printed, and what they hold in
// glare cells never changes a measured drift.
part of jobs

spec fn Job.is_like(self, other: Job, mask: Mask) -> Bool {
  @before.width == @after.width
    and @before.height == @after.height
    and @number == other.number
    and mask.sees_alike(@before, other.before)
    and mask.sees_alike(@after, other.after)
}

spec fn Job.pair(self, mask: Mask) -> Pair {
  require @before.width == @after.width, @before.height == @after.height
  require mask.fits(@before.width, @before.height)

  Pair { before: blur.blurred(@before), after: blur.blurred(@after), mask }
}

proof fn pairs_are_alike(one: Job, other: Job, mask: Mask) {
  require one.is_like(other, mask)
  claim one.pair(mask).is_like(other.pair(mask))

  prove every y in 0..one.before.height {
    every x in 0..one.before.width {
      if not mask.is_near_hidden(x, y) {
        motion.agree_around(blur.blurred(one.before), blur.blurred(other.before), x, y)
          and motion.agree_around(blur.blurred(one.after), blur.blurred(other.after), x, y)
      }
    }
  } by {
    // The same reason holds for each of the two frames.
    blur.hidden_levels_stay_near(mask, one.before, other.before, x, y)
    blur.hidden_levels_stay_near(mask, one.after, other.after, x, y)
  }
}

pub proof fn hidden_cells_change_no_velocity(
  one: Job,
  other: Job,
  mask: Mask,
  refinement: Refinement,
) {
  require one.is_like(other, mask)

  spec ones = plain_flow.velocities(one.pair(mask), refinement)
  spec others = plain_flow.velocities(other.pair(mask), refinement)
  claim every y in 0..ones.height {
    every x in 0..ones.width { identical(ones.at(x, y), others.at(x, y)) }
  } by {
    pairs_are_alike(one, other, mask)
    plain_flow.like_cells_move_alike(
      one.pair(mask),
      other.pair(mask),
      refinement.smoothing,
      refinement.rounds,
      x,
      y,
    )
  }
}

pub proof fn hidden_cells_change_no_line(
  one: Job,
  other: Job,
  refinement: Refinement,
  setup: Setup,
  lanes: Lanes,
  need: Period?,
) {
  require one.is_like(other, setup.mask)
  claim if one.line(refinement, setup, lanes, need) returns line
      and other.line(refinement, setup, lanes, need) returns other_line {
    line == other_line
  }

  now = setup.time_of(one.number)
  with_glare =
    sun_glare.added_to(setup.mask, setup.glare_at(now), one.after.width, one.after.height)
  prove one.is_like(other, with_glare)
  pairs_are_alike(one, other, with_glare)
  plain_drift.like_pairs_read_alike(
    one.before, one.after, other.before, other.after, refinement, with_glare,
  )
  reading = plain_drift.plain_reading(one.before, one.after, refinement, setup.mask, with_glare)
  prove setup.mask.sees_alike(one.before, one.after)
    == setup.mask.sees_alike(other.before, other.after)
  prove reading
    == plain_drift.plain_reading(other.before, other.after, refinement, setup.mask, with_glare)
  prove glare_rim.is_cloudy(one.after, setup, now) == glare_rim.is_cloudy(other.after, setup, now)
  forecast.hidden_cells_change_no_state(one.after, other.after, setup, now)
  if setup.sun.is_in(one.after, now) and reading is :steady(wind) {
    forecast.hidden_cells_change_no_forecast(one.after, other.after, wind, setup, now)
  }
}

spec fn differ_only_in(glare: sun_glare.Glare?, one: Frame, other: Frame) -> Bool {
  one.width == other.width and one.height == other.height and every y in 0..one.height {
    every x in 0..one.width {
      sun_glare.is_glare(glare, x, y) or one.at(x, y) == other.at(x, y)
    }
  }
}

// Glare cells count in telling a repeat, which isn't a measurement.
pub proof fn glare_changes_no_measured_drift(
  one: Job,
  other: Job,
  refinement: Refinement,
  lanes: Lanes,
  mask: Mask,
  glare: sun_glare.Glare?,
) {
  require one.before.width == one.after.width, one.before.height == one.after.height
  require mask.fits(one.before.width, one.before.height)
  require differ_only_in(glare, one.before, other.before),
    differ_only_in(glare, one.after, other.after)
  claim if drift.between(one.before, one.after, refinement, lanes, mask, glare) returns reading
      and drift.between(
        other.before, other.after, refinement, lanes, mask, glare,
      ) returns other_reading {
    reading == other_reading or reading == :repeated or other_reading == :repeated
  }

  with_glare = sun_glare.added_to(mask, glare, one.before.width, one.before.height)
  pairs_are_alike(one, Job { ..other, number: one.number }, with_glare)
  plain_drift.like_pairs_read_alike(
    one.before, one.after, other.before, other.after, refinement, with_glare,
  )
}
