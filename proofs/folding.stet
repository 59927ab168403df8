// What the proofs in folding.stet and outline.stet need, to tie the legs' rectangles to the points
// in claims/shape.stet.

part of backgauge

spec fn Rectangle.is_within(self, limit: Int) -> Bool {
  -limit <= @min_x < @max_x <= limit and -limit <= @min_r < @max_r <= limit
}

spec fn first_legs(profile: Profile, line: Size, end: End, n: Size) -> [Int] {
  require 0 <= line < profile.legs.size
    and 0 <= n <= if end is :a { line + 1 } else { profile.legs.size - line - 1 }

  if end is :a {
    profile.legs[line + 1 - n..line + 1]
  } else {
    profile.legs[line + 1..line + 1 + n]
  }
}

proof fn first_legs_are_limited(profile: Profile, line: Size, end: End, n: Size) {
  require has_valid_sizes(profile), 0 <= line < profile.lines.size
  require 0 < n <= if end is :a { line + 1 } else { profile.legs.size - line - 1 }

  claim 0 < first_legs(profile, line, end, n).sum()
  claim first_legs(profile, line, end, n).sum() + 2 * profile.gain * n <= kilometre
}

// The rectangle is where leg `n` of the wing lies, measured from the step's line.
spec fn Rectangle.is_leg(self, wing: ExactWing, n: Int) -> Bool {
  opaque

  Start { x, r, turns } = shape.start_of(wing, n)
  (length, thickness) = (shape.outside_length(wing, n), wing.profile.thickness)
  bounds = match turns {
    0 => (x, x + length, r, r + thickness)
    1 => (x - thickness, x, r, r + length)
    2 => (x - length, x, r - thickness, r)
    else => (x, x + thickness, r - length, r)
  }

  @min_x + wing.shift == bounds.0
    and @max_x + wing.shift == bounds.1
    and @min_r == bounds.2
    and @max_r == bounds.3
}

spec fn are_legs(legs: [Rectangle], wing: ExactWing) -> Bool {
  legs.size == shape.leg_count(wing)
    and wing.shift.abs() <= kilometre
    and every n, leg in legs { leg.is_leg(wing, n) and leg.is_within(kilometre) }
}

spec fn Rectangle.has(self, x: Int, r: Int) -> Bool {
  @min_x <= x <= @max_x and @min_r <= r <= @max_r
}

proof fn legs_cover_sheet(legs: [Rectangle], wing: ExactWing) {
  require are_legs(legs, wing)

  claim every n, leg in legs {
    every x: Int, r: Int { shape.is_in_leg(wing, n, x, r) == leg.has(x - wing.shift, r) }
  }

  claim every x: Int, r: Int {
    if shape.is_sheet(wing, x, r) {
      any leg in legs { leg.has(x - wing.shift, r) }
    }
  }

  claim every leg in legs { shape.is_sheet(wing, leg.max_x + wing.shift, leg.min_r) }
  claim every leg in legs {
    shape.is_sheet(wing, max(leg.min_x + wing.shift, min(leg.max_x + wing.shift, 0)), leg.min_r)
  }
}

// Just the first `count` legs lie flat.
spec fn are_flat_legs(wing: ExactWing, count: Int) -> Bool {
  0 < count <= shape.leg_count(wing)
    and every n in 0..shape.leg_count(wing) { shape.is_flat(wing, n) == (n < count) }
}

proof fn punch_is_reached(legs: [Rectangle], wing: ExactWing, flat_count: Int) {
  require are_legs(legs, wing), are_flat_legs(wing, flat_count)

  claim shape.reaches_punch(wing)
    == any leg in legs[flat_count..] { leg.min_x <= -wing.shift <= leg.max_x and leg.max_r > 0 }

  prove every n, leg in legs {
    shape.is_in_leg(wing, n, 0, leg.max_r) == (leg.min_x <= -wing.shift <= leg.max_x)
  }
}

proof fn gauged_point_is_found(legs: [Rectangle], wing: ExactWing, gauged: Rectangle) {
  require are_legs(legs, wing), legs.has(gauged)
  require every leg in legs {
    leg.max_x < gauged.max_x or (leg.max_x == gauged.max_x and leg.min_r >= gauged.min_r)
  }

  claim shape.is_gauged_point(wing, gauged.max_x + wing.shift, gauged.min_r)
}

proof fn furthest_swing_is_found(legs: [Rectangle], wing: ExactWing, furthest: Int) {
  require are_legs(legs, wing)
  require any leg in legs { leg.max_x + max(-leg.min_r, 0) == furthest }
  require every leg in legs { leg.max_x + max(-leg.min_r, 0) <= furthest }

  claim shape.is_furthest_swing(wing, furthest + wing.shift)

  legs_cover_sheet(legs, wing)
}

// Once it's moved by `shift`, the leg is less than half of `width` from the centre line.
spec fn Rectangle.enters(self, shift: Int, width: Int) -> Bool {
  2 * (@min_x + shift) < width and 2 * (@max_x + shift) > -width
}

spec fn are_spans_of(legs: [Rectangle], flat_length: Int, spans: [Span]) -> Bool {
  every shift: Coordinate, width: Length {
    if shift + flat_length > 0 {
      shape.enters(spans, shift, width) == any leg in legs { leg.enters(shift, width) }
    }
  }
}

spec fn is_wing_for(legs: [Rectangle], flat: Stretch, wing: Wing) -> Bool {
  wing.flat_length == flat.length
    and flat.leg_count <= legs.size
    and are_spans_of(legs.filter(leg => leg.min_r < 0), flat.length, wing.hanging)
    and are_spans_of(
      legs[flat.leg_count..].filter(leg => leg.max_r > 0),
      flat.length,
      wing.overhead,
    )
}

proof fn wing_is_found(legs: [Rectangle], flat: Stretch, exact: ExactWing, wing: Wing) {
  require are_legs(legs, exact), are_flat_legs(exact, flat.leg_count)
  require flat.length == shape.flat_run(exact, 0), is_wing_for(legs, flat, wing)

  claim shape.is_wing(exact, wing)

  punch_is_reached(legs, exact, flat.leg_count)
  prove every width: Length {
    shape.hangs_in(exact, width)
      == any leg in legs { leg.min_r < 0 and leg.enters(exact.shift, width) }
  } by {
    die_is_reached(legs, exact, width)
  }
}

proof fn die_is_reached(legs: [Rectangle], wing: ExactWing, width: Length) {
  require are_legs(legs, wing)

  claim shape.hangs_in(wing, width)
    == any leg in legs { leg.min_r < 0 and leg.enters(wing.shift, width) }

  legs_cover_sheet(legs, wing)
}

spec fn unshifted(wing: ExactWing) -> ExactWing { ExactWing { ..wing, shift: 0 } }

// A wing is folded with no correction, which would only move all of it along X.
proof fn wing_moves(legs: [Rectangle], flat: Stretch, wing: ExactWing) {
  require wing.shift.abs() <= kilometre
  require are_legs(legs, unshifted(wing)), are_flat_legs(unshifted(wing), flat.leg_count)

  claim are_legs(legs, wing) and are_flat_legs(wing, flat.leg_count)
  claim shape.flat_run(wing, 0) == shape.flat_run(unshifted(wing), 0)

  prove every n, leg in legs { leg.is_leg(wing, n) } by { start_moves(wing, n) }
}

proof fn start_moves(wing: ExactWing, n: Int) {
  still = shape.start_of(unshifted(wing), n)

  claim shape.start_of(wing, n) == Start { ..still, x: still.x + wing.shift }

  if n > 0 { start_moves(wing, n - 1) }
}

// A step's correction is only copied to its bend.
internal proof fn fold_passes_correction_on(
  profile: Profile,
  steps: [Step],
  corrected: [Step],
  i: Size,
) {
  require has_valid_sizes(profile)
  require are_valid_steps(profile, steps), are_valid_steps(profile, corrected)
  require i < steps.size == corrected.size
  require every k, step in steps { step.line == corrected[k].line }
  require corrected[i] == Step { ..steps[i], correction: corrected[i].correction }

  claim fold(profile, corrected).bends[i]
    == Bend { ..fold(profile, steps).bends[i], correction: corrected[i].correction }

  made = shape.made_by(profile, steps[..i])
  prove made == shape.made_by(profile, corrected[..i])
  bend_for_passes_correction_on(profile, made, steps[i], corrected[i].correction)
}

proof fn bend_for_passes_correction_on(
  profile: Profile,
  made: [Bool],
  step: Step,
  correction: Coordinate,
) {
  require profile.can_fold(made, step.line)

  claim profile.bend_for(made, Step { ..step, correction })
    == Bend { ..profile.bend_for(made, step), correction }
}
