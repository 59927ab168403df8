// Why fingers that keep to the limits on the edge's rise and swing, and a step that keeps to its
// bend's outline, do no harm. These are for claims/harm.stet.

part of proved

proof fn retract_is_in_time(die: Die, thickness: Int, bend: Bend, stop: Stop) {
  require stop.position.x == edge_x(bend), 2 * edge_x(bend) > die.opening, thickness > 0
  require bend.edge_height >= 0 or stop.retract.finish_depth == 0
  require 2 * stop.retract.finish_depth * (2 * edge_x(bend) - die.opening)
    < (stop.position.r - bend.edge_height - thickness) * die.opening

  claim leaves_in_time(die, thickness, bend, stop)
}

proof fn swing_is_cleared(die: Die, bend: Bend, at: Position) {
  require 2 * edge_x(bend) > die.opening, at.x >= edge_x(bend) + max(-bend.edge_height, 0)

  claim is_never_hit(die, bend, at)
}

spec fn keeps_to_outline(die: Die, bend: Bend, outcome: Outcome) -> Bool {
  outline = bend.outline else return true
  furthest = edge_x(bend) + outline.swing
  fits = wing_fits(die, outline.gain, outline.behind, bend.correction)
    and wing_fits(die, outline.gain, outline.in_front, -bend.correction)
  match outcome {
    :two_fingers(left, right) =>
      fits and leaves_for(bend, furthest, left) and leaves_for(bend, furthest, right)
    :one_finger(_, stop, parked) =>
      fits and leaves_for(bend, furthest, stop) and parked.x >= furthest
    :refused(_) => true
  }
}

spec fn wing_fits(die: Die, gain: Int, wing: Wing, shift: Int) -> Bool {
  shift + wing.flat_length > 0
    and 100 * (shift + wing.flat_length + gain) >= 71 * die.opening
    and not shape.enters(wing.overhead, shift, 1)
    and not shape.enters(wing.hanging, shift, max(die.width, die.opening))
}

spec fn leaves_for(bend: Bend, furthest: Int, stop: Stop) -> Bool {
  stop.position.x == edge_x(bend)
    and (stop.retract.finish_depth == 0 or stop.position.x >= furthest)
    and stop.retract.to.x >= furthest
}

proof fn outline_is_enough(
  die: Die,
  profile: Profile,
  made: [Bool],
  step: Step,
  bend: Bend,
  outcome: Outcome,
) {
  require validity.has_valid_sizes(profile), 0 <= step.line < profile.lines.size
  require made.size == profile.lines.size, not made[step.line]
  require shape.is_bend_for(profile, made, step, bend), keeps_to_outline(die, bend, outcome)

  claim is_harmless_step(die, profile, made, step, outcome)

  if outcome is not :refused(_) {
    wing_lies_clear(die, shape.wing_behind(profile, made, step))

    // The wing in front is clear for the same reasons.
    wing_lies_clear(die, shape.wing_in_front(profile, made, step))
    long_leg_stays_on_shoulder(die, shape.wing_behind(profile, made, step))
    long_leg_stays_on_shoulder(die, shape.wing_in_front(profile, made, step))
  }
}

proof fn long_leg_stays_on_shoulder(die: Die, wing: ExactWing) {
  require 100 * (wing.shift + shape.flat_run(wing, 0) + wing.profile.gain) >= 71 * die.opening

  claim stays_on_shoulder(die, wing)
}

// The step's line is there to be made, and its correction is within the limits.
spec fn is_real_wing(wing: ExactWing) -> Bool {
  validity.has_valid_sizes(wing.profile)
    and 0 <= wing.line < wing.profile.lines.size
    and shape.is_flat(wing, 0)
    and wing.shift.abs() <= 1_000_000_000
}

proof fn wing_lies_clear(die: Die, wing: ExactWing) {
  require is_real_wing(wing), wing.shift + shape.flat_run(wing, 0) > 0
  require not shape.reaches_punch(wing)
  require every x: Int, r: Int {
    if shape.is_sheet(wing, x, r) and r < 0 { 2 * x.abs() >= max(die.width, die.opening) }
  }

  claim lies_clear(die, wing)

  prove every n in 0..shape.leg_count(wing) {
    every x: Int, r: Int {
      if shape.is_in_leg(wing, n, x, r) {
        if shape.is_flat(wing, n) { r >= 0 } else { x > 0 }
      }
    }
  } by {
    stays_off_centre_line(wing, n)
  }
}

// Each leg touches the next, so the sheet can't get past the centre line without being on it.
proof fn stays_off_centre_line(wing: ExactWing, n: Int) {
  require is_real_wing(wing), wing.shift + shape.flat_run(wing, 0) > 0
  require 0 <= n < shape.leg_count(wing)
  require not shape.reaches_punch(wing)
  require every r: Int {
    if shape.is_sheet(wing, 0, r) { r >= 0 }
  }

  claim every x: Int, r: Int {
    if shape.is_in_leg(wing, n, x, r) {
      if shape.is_flat(wing, n) { r >= 0 } else { x > 0 }
    }
  }

  start_is_limited(wing, n)
  start = shape.start_of(wing, n)
  if shape.is_flat(wing, n) {
    flat_leg_is_on_die(wing, n)
  } else if shape.is_flat(wing, n - 1) {
    // The first made bend's outside face is where the flat legs end.
    flat_leg_is_on_die(wing, n - 1)
    leg_crosses_centre(wing, n, wing.shift + shape.flat_run(wing, 0) + wing.profile.gain, start.r)
  } else {
    stays_off_centre_line(wing, n - 1)
    legs_touch(wing, n)
    leg_crosses_centre(wing, n, start.x, start.r)
  }
}

proof fn flat_leg_is_on_die(wing: ExactWing, n: Int) {
  require is_real_wing(wing), 0 <= n < shape.leg_count(wing), shape.is_flat(wing, n)

  claim shape.start_of(wing, n).r == 0 and shape.start_of(wing, n).turns == 0
  claim shape.start_of(wing, n).x + shape.flat_run(wing, n) == wing.shift + shape.flat_run(wing, 0)

  if n > 0 { flat_leg_is_on_die(wing, n - 1) }
}

proof fn legs_touch(wing: ExactWing, n: Int) {
  require is_real_wing(wing), 0 < n < shape.leg_count(wing)

  claim shape.is_in_leg(wing, n - 1, shape.start_of(wing, n).x, shape.start_of(wing, n).r)
}

// A leg that has a point on each side of the centre line is on it, above or below the die's top.
proof fn leg_crosses_centre(wing: ExactWing, n: Int, near_x: Int, near_r: Int) {
  require is_real_wing(wing), 0 < n < shape.leg_count(wing)
  require shape.is_in_leg(wing, n, near_x, near_r), near_x > 0

  claim every x: Int, r: Int {
    if shape.is_in_leg(wing, n, x, r) and x <= 0 {
      (r != 0 and shape.is_in_leg(wing, n, 0, r))
        or shape.is_in_leg(wing, n, 0, 1)
        or shape.is_in_leg(wing, n, 0, -1)
    }
  }
}

// An `every` only covers 64 bits, and this loose limit keeps each leg's start within those.
proof fn start_is_limited(wing: ExactWing, n: Int) {
  require is_real_wing(wing), 0 <= n < shape.leg_count(wing)

  claim n <= 1_000_000_000
  claim (shape.start_of(wing, n).x - wing.shift).abs() <= n * 4_000_000_000
  claim shape.start_of(wing, n).r.abs() <= n * 4_000_000_000

  if n > 0 { start_is_limited(wing, n - 1) }
}
