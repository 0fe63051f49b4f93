// Which cells are on a cloud's edge, for both the plain and the fast way to find a drift.
import ./blur

// This near the border, a slope depends on sky outside the picture.
pub const margin = blur.radius + 1

// A gentler slope than this, in levels per cell, may be only the rounding to whole levels.
pub const min_clean_slope = 1.0

// The least slope of a cloud's edge.
pub type MinSlope = F64 where it >= min_clean_slope

// The gentlest slope that one pass over the cells weighs. It's an edge's least slope, except in the
// pass that finds which way a straight front faces.
pub type Cutoff = F64 where it >= min_clean_slope / 2.0

// Blurred grain has slopes too, which don't move with the clouds. They're typically a seventh of
// `noise`, the grain's standard deviation, so even in the largest picture they stay below it.
pub fn min_slope_in(noise: F64) -> MinSlope {
  if noise > min_clean_slope { noise } else { min_clean_slope }
}

// On a faint front, the cells that count as edges are those that rounding has tilted one way. So
// gentler slopes have a say in which way it faces.
pub fn facing_cutoff(min_slope: MinSlope) -> Cutoff { min_slope / 2.0 }

pub inline fn is_edge(slope_x: F64, slope_y: F64, cutoff: Cutoff) -> Bool {
  slope_x * slope_x + slope_y * slope_y >= cutoff * cutoff
}
