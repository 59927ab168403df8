// What the proofs in folding.stet need, to tie its rectangles to the points in shape.stet.

part of backgauge

spec fn Rectangle.is_within(self, limit: Int) -> Bool {
  -limit <= @min_x < @max_x <= limit and -limit <= @min_r < @max_r <= limit
}

spec fn first_legs(profile: Profile, line: Size, end: End, n: Size) -> [Int] {
  require 0 <= line < profile.legs.size
    and 0 <= n <= if end is :a { line + 1 } else { profile.legs.size - line - 1 }

  if end is :a {
    profile.legs[line + 1 - n..line + 1]
  } else {
    profile.legs[line + 1..line + 1 + n]
  }
}

proof fn first_legs_are_limited(profile: Profile, line: Size, end: End, n: Size) {
  require has_valid_sizes(profile), 0 <= line < profile.lines.size
  require 0 < n <= if end is :a { line + 1 } else { profile.legs.size - line - 1 }

  claim 0 < first_legs(profile, line, end, n).sum()
  claim first_legs(profile, line, end, n).sum() + 2 * profile.gain * n <= kilometre
}

// The rectangle is where leg `n` of the half lies, measured from the step's line.
spec fn Rectangle.is_leg(self, half: Half, n: Int) -> Bool {
  opaque

  Start { x, r, turns } = shape.start_of(half, n)
  (length, thickness) = (shape.outside_length(half, n), half.profile.thickness)
  bounds = match turns {
    0 => (x, x + length, r, r + thickness)
    1 => (x - thickness, x, r, r + length)
    2 => (x - length, x, r - thickness, r)
    else => (x, x + thickness, r - length, r)
  }

  @min_x + half.shift == bounds.0
    and @max_x + half.shift == bounds.1
    and @min_r == bounds.2
    and @max_r == bounds.3
}

spec fn are_legs(side: [Rectangle], half: Half) -> Bool {
  side.size == shape.leg_count(half)
    and half.shift.abs() <= kilometre
    and every n, leg in side { leg.is_leg(half, n) and leg.is_within(kilometre) }
}

spec fn Rectangle.has(self, x: Int, r: Int) -> Bool {
  @min_x <= x <= @max_x and @min_r <= r <= @max_r
}

proof fn legs_cover_sheet(side: [Rectangle], half: Half) {
  require are_legs(side, half)

  claim every n, leg in side {
    every x: Int, r: Int { shape.is_in_leg(half, n, x, r) == leg.has(x - half.shift, r) }
  }

  claim every x: Int, r: Int {
    if shape.is_sheet(half, x, r) {
      any leg in side { leg.has(x - half.shift, r) }
    }
  }

  claim every leg in side { shape.is_sheet(half, leg.max_x + half.shift, leg.min_r) }
  claim every leg in side {
    shape.is_sheet(half, max(leg.min_x + half.shift, min(leg.max_x + half.shift, 0)), leg.min_r)
  }
}

// Just the first `count` legs lie flat.
spec fn are_flat_legs(half: Half, count: Int) -> Bool {
  0 < count <= shape.leg_count(half)
    and every n in 0..shape.leg_count(half) { shape.is_flat(half, n) == (n < count) }
}

proof fn punch_is_reached(side: [Rectangle], half: Half, flat_count: Int) {
  require are_legs(side, half), are_flat_legs(half, flat_count)

  claim shape.reaches_punch(half)
    == any leg in side[flat_count..] { leg.min_x <= -half.shift <= leg.max_x and leg.max_r > 0 }

  prove every n, leg in side {
    shape.is_in_leg(half, n, 0, leg.max_r) == (leg.min_x <= -half.shift <= leg.max_x)
  }
}

proof fn gauged_point_is_found(side: [Rectangle], half: Half, gauged: Rectangle) {
  require are_legs(side, half), side.has(gauged)
  require every leg in side {
    leg.max_x < gauged.max_x or (leg.max_x == gauged.max_x and leg.min_r >= gauged.min_r)
  }

  claim shape.is_gauged_point(half, gauged.max_x + half.shift, gauged.min_r)
}

proof fn furthest_swing_is_found(side: [Rectangle], half: Half, furthest: Int) {
  require are_legs(side, half)
  require any leg in side { leg.max_x + max(-leg.min_r, 0) == furthest }
  require every leg in side { leg.max_x + max(-leg.min_r, 0) <= furthest }

  claim shape.is_furthest_swing(half, furthest + half.shift)

  legs_cover_sheet(side, half)
}

// Once it's moved by `shift`, the leg is less than half of `width` from the centre line.
spec fn Rectangle.enters(self, shift: Int, width: Int) -> Bool {
  2 * (@min_x + shift) < width and 2 * (@max_x + shift) > -width
}

spec fn are_spans_of(legs: [Rectangle], flat_length: Int, spans: [Span]) -> Bool {
  every shift: Coordinate, width: Length {
    if shift + flat_length > 0 {
      shape.enters(spans, shift, width) == any leg in legs { leg.enters(shift, width) }
    }
  }
}

spec fn is_wing_for(side: [Rectangle], flat: Stretch, wing: Wing) -> Bool {
  wing.flat_length == flat.length
    and flat.leg_count <= side.size
    and are_spans_of(side.filter(leg => leg.min_r < 0), flat.length, wing.hanging)
    and are_spans_of(
      side[flat.leg_count..].filter(leg => leg.max_r > 0),
      flat.length,
      wing.overhead,
    )
}

proof fn wing_is_found(side: [Rectangle], flat: Stretch, half: Half, wing: Wing) {
  require are_legs(side, half), are_flat_legs(half, flat.leg_count)
  require flat.length == shape.flat_run(half, 0), is_wing_for(side, flat, wing)

  claim shape.is_wing(half, wing)

  punch_is_reached(side, half, flat.leg_count)
  prove every width: Length {
    shape.hangs_in(half, width)
      == any leg in side { leg.min_r < 0 and leg.enters(half.shift, width) }
  } by {
    die_is_reached(side, half, width)
  }
}

proof fn die_is_reached(side: [Rectangle], half: Half, width: Length) {
  require are_legs(side, half)

  claim shape.hangs_in(half, width)
    == any leg in side { leg.min_r < 0 and leg.enters(half.shift, width) }

  legs_cover_sheet(side, half)
}

spec fn unshifted(half: Half) -> Half { Half { ..half, shift: 0 } }

// A side is folded with no correction, which would only move all of it along X.
proof fn side_moves(side: [Rectangle], flat: Stretch, half: Half) {
  require half.shift.abs() <= kilometre
  require are_legs(side, unshifted(half)), are_flat_legs(unshifted(half), flat.leg_count)

  claim are_legs(side, half) and are_flat_legs(half, flat.leg_count)
  claim shape.flat_run(half, 0) == shape.flat_run(unshifted(half), 0)

  prove every n, leg in side { leg.is_leg(half, n) } by { start_moves(half, n) }
}

proof fn start_moves(half: Half, n: Int) {
  still = shape.start_of(unshifted(half), n)

  claim shape.start_of(half, n) == Start { ..still, x: still.x + half.shift }

  if n > 0 { start_moves(half, n - 1) }
}

// A step's correction is only copied to its bend.
internal proof fn fold_passes_correction_on(
  profile: Profile,
  steps: [Step],
  corrected: [Step],
  i: Size,
) {
  require has_valid_sizes(profile)
  require are_valid_steps(profile, steps), are_valid_steps(profile, corrected)
  require i < steps.size == corrected.size
  require every k, step in steps { step.line == corrected[k].line }
  require corrected[i] == Step { ..steps[i], correction: corrected[i].correction }

  claim fold(profile, corrected).bends[i]
    == Bend { ..fold(profile, steps).bends[i], correction: corrected[i].correction }

  made = shape.made_by(profile, steps[..i])
  prove made == shape.made_by(profile, corrected[..i])
  bend_for_passes_correction_on(profile, made, steps[i], corrected[i].correction)
}

proof fn bend_for_passes_correction_on(
  profile: Profile,
  made: [Bool],
  step: Step,
  correction: Coordinate,
) {
  require profile.can_fold(made, step.line)

  claim profile.bend_for(made, Step { ..step, correction })
    == Bend { ..profile.bend_for(made, step), correction }
}
