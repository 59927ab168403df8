// What the proofs in folding.stet need, to tie its rectangles to the points in shape.stet.

part of backgauge

spec fn Rectangle.is_within(self, shift: Int, limit: Int) -> Bool {
  shift - limit <= @min_x < @max_x <= shift + limit and -limit <= @min_r < @max_r <= limit
}

spec fn first_legs(profile: Profile, line: Size, end: End, n: Size) -> [Int] {
  require 0 <= line < profile.legs.size
    and 0 <= n <= if end is :a { line + 1 } else { profile.legs.size - line - 1 }

  if end is :a {
    profile.legs[line + 1 - n..line + 1]
  } else {
    profile.legs[line + 1..line + 1 + n]
  }
}

proof fn first_legs_are_limited(profile: Profile, line: Size, end: End, n: Size) {
  require has_valid_sizes(profile), 0 <= line < profile.lines.size
  require 0 < n <= if end is :a { line + 1 } else { profile.legs.size - line - 1 }

  claim 0 < first_legs(profile, line, end, n).sum()
  claim first_legs(profile, line, end, n).sum() + 2 * profile.gain * n <= kilometre
}

// The rectangle is where leg `n` of the half lies.
spec fn Rectangle.is_leg(self, half: Half, n: Int) -> Bool {
  opaque

  Start { x, r, turns } = shape.start_of(half, n)
  (length, thickness) = (shape.outside_length(half, n), half.profile.thickness)
  bounds = match turns {
    0 => (x, x + length, r, r + thickness)
    1 => (x - thickness, x, r, r + length)
    2 => (x - length, x, r - thickness, r)
    else => (x, x + thickness, r - length, r)
  }

  @min_x == bounds.0 and @max_x == bounds.1 and @min_r == bounds.2 and @max_r == bounds.3
}

spec fn are_legs(side: [Rectangle], half: Half) -> Bool {
  side.size == shape.leg_count(half)
    and every n, leg in side { leg.is_leg(half, n) and leg.is_within(half.shift, kilometre) }
}

spec fn Rectangle.has(self, x: Int, r: Int) -> Bool {
  @min_x <= x <= @max_x and @min_r <= r <= @max_r
}

proof fn legs_cover_sheet(side: [Rectangle], half: Half) {
  require are_legs(side, half)

  claim every n, leg in side {
    every x: Int, r: Int { shape.is_in_leg(half, n, x, r) == leg.has(x, r) }
  }

  claim every x: Int, r: Int {
    if shape.is_sheet(half, x, r) {
      any leg in side { leg.has(x, r) }
    }
  }

  claim every leg in side { shape.is_sheet(half, leg.max_x, leg.min_r) }
  claim every leg in side {
    shape.is_sheet(half, max(leg.min_x, min(leg.max_x, 0)), leg.min_r)
  }
}

// Just the first `count` legs lie flat.
spec fn are_flat_legs(half: Half, count: Int) -> Bool {
  0 < count <= shape.leg_count(half)
    and every n in 0..shape.leg_count(half) { shape.is_flat(half, n) == (n < count) }
}

proof fn punch_is_reached(side: [Rectangle], half: Half, flat_count: Int) {
  require are_legs(side, half), are_flat_legs(half, flat_count)

  claim shape.reaches_punch(half)
    == any leg in side[flat_count..] { leg.min_x <= 0 <= leg.max_x and leg.max_r > 0 }

  prove every n, leg in side {
    shape.is_in_leg(half, n, 0, leg.max_r) == (leg.min_x <= 0 <= leg.max_x)
  }
}

spec fn Rectangle.distance(self) -> Int { max(max(@min_x, -@max_x), 0) }

proof fn gauged_point_is_found(side: [Rectangle], half: Half, gauged: Rectangle) {
  require are_legs(side, half), side.has(gauged)
  require every leg in side {
    leg.max_x < gauged.max_x or (leg.max_x == gauged.max_x and leg.min_r >= gauged.min_r)
  }

  claim shape.is_gauged_point(half, gauged.max_x, gauged.min_r)
}

proof fn furthest_swing_is_found(side: [Rectangle], half: Half, furthest: Int) {
  require are_legs(side, half)
  require any leg in side { leg.max_x + max(-leg.min_r, 0) == furthest }
  require every leg in side { leg.max_x + max(-leg.min_r, 0) <= furthest }

  claim shape.is_furthest_swing(half, furthest)

  legs_cover_sheet(side, half)
}

proof fn hanging_points(side: [Rectangle], half: Half) {
  require are_legs(side, half)

  claim every leg in side {
    if leg.min_r < 0 { shape.hangs_at(half, leg.distance()) }
  }

  claim every x: Int {
    if every leg in side { leg.min_r >= 0 or leg.distance() >= x } {
      shape.hangs_no_nearer(half, x)
    }
  }

  claim if every leg in side { leg.min_r >= 0 } { shape.never_hangs(half) }

  legs_cover_sheet(side, half)
}
