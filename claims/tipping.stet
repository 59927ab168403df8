// Where a flange's edge really is during an air bend. The planner and rules.stet use simple limits
// on its rise and its swing, and the lemmas here show that the geometry keeps within them.

import ../backgauge { Bend, Die }

// One moment of the bend. The sheet's underside curves with `radius` under the punch, runs straight
// for `run` to the die's shoulder, and carries on for `overhang` to the edge. `sin` and `cos` are
// of the angle that the flange has tipped by.
//
// Proofs have no real numbers, so each is a fraction over `unit`, which can be as large as you
// like.
pub spec data Pose { unit: Int, sin: Int, cos: Int, radius: Int, run: Int, overhang: Int }

// Where the edge starts, with the sheet pushed up to the corrected fingers.
pub spec fn edge_x(bend: Bend) -> Int { bend.flange_length + bend.correction }

pub spec fn is_air_bend(die: Die, bend: Bend, pose: Pose) -> Bool {
  is_angle(pose)
    and pose.radius >= 0
    and pose.run >= 0
    // The curve and the run together span half the opening.
    and 2 * (pose.radius * pose.sin + pose.run * pose.cos) == die.opening * pose.unit * pose.unit
    // Any amount of the flange may have been drawn into the die, but none is pushed out.
    and 2 * pose.overhang <= (2 * edge_x(bend) - die.opening) * pose.unit
}

// The flange is between flat and upright.
spec fn is_angle(pose: Pose) -> Bool {
  pose.unit > 0
    and 0 <= pose.sin <= pose.unit
    and 0 <= pose.cos <= pose.unit
    and pose.sin * pose.sin + pose.cos * pose.cos == pose.unit * pose.unit
}

pub spec fn ram_is_no_deeper(pose: Pose, depth: Int) -> Bool {
  pose.radius * (pose.unit - pose.cos) + pose.run * pose.sin <= depth * pose.unit * pose.unit
}

// The edge's top corner, which is its highest, is below `r`.
pub spec fn edge_is_under(thickness: Int, bend: Bend, pose: Pose, r: Int) -> Bool {
  pose.overhang * pose.sin + (bend.edge_height + thickness) * pose.cos * pose.unit
    < r * pose.unit * pose.unit
}

// The edge's bottom corner, which is its furthest back, hasn't passed `x`.
pub spec fn edge_is_in_front(die: Die, bend: Bend, pose: Pose, x: Int) -> Bool {
  2 * (pose.overhang * pose.cos - bend.edge_height * pose.sin * pose.unit)
    <= (2 * x - die.opening) * pose.unit * pose.unit
}

// A 3-4-5 triangle, worked by hand. If no pose met the definitions above, claims about every pose
// would say nothing.
pub proof fn worked_example(die: Die, bend: Bend, pose: Pose) {
  require die.opening == 16_000, bend.edge_height == -30_000
  require bend.flange_length == 48_100, bend.correction == -100
  require pose.unit == 5, pose.sin == 3, pose.cos == 4
  require pose.radius == 5 * 8_000, pose.run == 5 * 4_000, pose.overhang == 5 * 38_000

  claim is_air_bend(die, bend, pose)
  claim ram_is_no_deeper(pose, 4_000) and not ram_is_no_deeper(pose, 3_999)
  claim edge_is_under(2_000, bend, pose, 401) and not edge_is_under(2_000, bend, pose, 400)
  claim edge_is_in_front(die, bend, pose, 56_400) and not edge_is_in_front(die, bend, pose, 56_399)
}

// An edge swings back by no more than it hangs below the die's top, and only once it has tipped.
pub proof fn swing_is_limited(die: Die, bend: Bend, pose: Pose, x: Int) {
  about edge_is_in_front

  require is_air_bend(die, bend, pose), 2 * edge_x(bend) > die.opening
  require x >= edge_x(bend)
  require x >= edge_x(bend) - bend.edge_height or pose.sin == 0

  claim edge_is_in_front(die, bend, pose, x)
}

// The sine of the flange's angle is at most 4 * depth / opening, however the sheet curves.
pub proof fn tilt_is_limited(die: Die, bend: Bend, pose: Pose, depth: Int) {
  about is_air_bend(die, bend, pose), ram_is_no_deeper(pose, depth)

  require is_air_bend(die, bend, pose), ram_is_no_deeper(pose, depth)

  claim die.opening * pose.sin <= 4 * depth * pose.unit

  (u, s, c) = (pose.unit, pose.sin, pose.cos)

  // This is where the 4 comes from: sin² is (1 + cos)(1 - cos), so a curve can tip the flange
  // twice as far as a sharp fold does for the same depth.
  prove s * s <= 2 * u * (u - c)
  multiply_both_sides(2 * (pose.radius * s + pose.run * c), die.opening * u * u, s)
  mul_monotonic(pose.radius * (u - c) + pose.run * s, depth * u * u, u)
}

// The edge rises by at most 4 * depth * overhang / opening.
pub proof fn rise_is_limited(die: Die, thickness: Int, bend: Bend, pose: Pose, depth: Int, r: Int) {
  about is_air_bend(die, bend, pose),
    ram_is_no_deeper(pose, depth),
    edge_is_under(thickness, bend, pose, r)

  require is_air_bend(die, bend, pose), 2 * edge_x(bend) > die.opening
  require ram_is_no_deeper(pose, depth)
  require bend.edge_height + thickness >= 0 or depth == 0
  require 2 * depth * (2 * edge_x(bend) - die.opening)
    < (r - bend.edge_height - thickness) * die.opening

  claim edge_is_under(thickness, bend, pose, r)

  // The edge rises by at most its overhang times the sine, and this limits the sine.
  tilt_is_limited(die, bend, pose, depth)
  (u, s, c) = (pose.unit, pose.sin, pose.cos)
  twice_overhang = 2 * edge_x(bend) - die.opening
  top = bend.edge_height + thickness
  prove twice_overhang * s * die.opening < 2 * (r - top) * u * die.opening
  prove twice_overhang * s * u < 2 * (r - top) * u * u
}
