// Which points the sheet covers as it lies for a step, and what a step's bend has to say about
// them. Only the claims use these, and they call nothing that the planner does.

import ../backgauge { Bend, End, Length, Profile, Span, Step, Wing }
import ./validity { is_named }

// A wing, which is the sheet from a step's line to one end. This gives every point of it, where an
// outline's `Wing` only sums it up. Its legs are counted from the line, and its X is from the die's
// centre line toward that end. The step's line is at an X of `shift`.
pub spec data ExactWing { profile: Profile, made: [Bool], line: Int, end: End, shift: Int }

// A correction takes the step's line toward the fingers, and so away from the front.
pub spec fn wing_behind(profile: Profile, made: [Bool], step: Step) -> ExactWing {
  ExactWing { profile, made, line: step.line, end: step.facing, shift: step.correction }
}

pub spec fn wing_in_front(profile: Profile, made: [Bool], step: Step) -> ExactWing {
  end: End = if step.facing is :a { :b } else { :a }
  ExactWing { profile, made, line: step.line, end, shift: -step.correction }
}

// Which lines these steps make.
pub spec fn made_by(profile: Profile, steps: [Step]) -> [Bool] {
  range_list(0, profile.lines.size).map(line => is_named(steps, line))
}

pub spec fn leg_count(wing: ExactWing) -> Int {
  if wing.end is :a { wing.line + 1 } else { wing.profile.legs.size - wing.line - 1 }
}

// The line that leg `n` starts at.
spec fn line_before(wing: ExactWing, n: Int) -> Int {
  if wing.end is :a { wing.line - n } else { wing.line + n }
}

spec fn is_bent_before(wing: ExactWing, n: Int) -> Bool {
  wing.made.get(line_before(wing, n)) == true
}

// No made bend comes between the step's line and leg `n`, so it lies on the die.
pub spec fn is_flat(wing: ExactWing, n: Int) -> Bool {
  every k in 0..=n { not is_bent_before(wing, k) }
}

spec fn flat_length(wing: ExactWing, n: Int) -> Int {
  wing.profile.legs.get(if wing.end is :a { wing.line - n } else { wing.line + 1 + n }) else 0
}

pub spec fn outside_length(wing: ExactWing, n: Int) -> Int {
  flat_length(wing, n)
    + (if is_bent_before(wing, n) { wing.profile.gain } else { 0 })
    + (if is_bent_before(wing, n + 1) { wing.profile.gain } else { 0 })
}

// From the start of leg `n` to the next made bend, or the end.
pub spec fn flat_run(wing: ExactWing, n: Int) -> Int {
  decreases leg_count(wing) - n

  if n >= leg_count(wing) or is_bent_before(wing, n) {
    0
  } else {
    flat_length(wing, n) + flat_run(wing, n + 1)
  }
}

// Where a leg's underside starts, and how many quarter turns it has made toward the top face.
pub spec data Start { x: Int, r: Int, turns: Int }

pub spec fn start_of(wing: ExactWing, n: Int) -> Start {
  claim 0 <= result.turns < 4

  if n <= 0 { return Start { x: wing.shift, r: 0, turns: 0 } }
  last = start_of(wing, n - 1)
  (length, thickness) = (outside_length(wing, n - 1), wing.profile.thickness)
  if not is_bent_before(wing, n) {
    moved(last, length, 0, 0)
  } else if wing.profile.lines.get(line_before(wing, n)) == wing.profile.lines.get(wing.line) {
    // The sheet curls toward its top face, so its underside is the outside of the corner.
    moved(last, length, 0, 1)
  } else {
    moved(last, length - thickness, thickness, 3)
  }
}

// Goes `along` a leg and `across` toward its top face, and then turns.
spec fn moved(from: Start, along: Int, across: Int, turns: Int) -> Start {
  (x, r) = rotated(along, across, from.turns)
  Start { x: from.x + x, r: from.r + r, turns: (from.turns + turns) % 4 }
}

spec fn rotated(x: Int, r: Int, turns: Int) -> (Int, Int) {
  match turns {
    1 => (-r, x)
    2 => (-x, -r)
    3 => (r, -x)
    else => (x, r)
  }
}

pub spec fn is_in_leg(wing: ExactWing, n: Int, x: Int, r: Int) -> Bool {
  start = start_of(wing, n)
  (along, across) = rotated(x - start.x, r - start.r, 4 - start.turns)
  0 <= along <= outside_length(wing, n) and 0 <= across <= wing.profile.thickness
}

pub spec fn is_sheet(wing: ExactWing, x: Int, r: Int) -> Bool {
  any n in 0..leg_count(wing) { is_in_leg(wing, n, x, r) }
}

pub spec fn is_bend_for(profile: Profile, made: [Bool], step: Step, bend: Bend) -> Bool {
  opaque

  behind = wing_behind(profile, made, step)
  in_front = wing_in_front(profile, made, step)
  depth = bend.flange_length + step.correction
  bend.edge == profile.edge
    and bend.sag == step.sag
    and bend.ram_waits == step.ram_waits
    and bend.correction == step.correction
    and is_gauged_point(behind, depth, bend.edge_height)
    and bend.outline is some(outline)
    and is_furthest_swing(behind, depth + outline.swing)
    and outline.gain == profile.gain
    and is_wing(behind, outline.behind)
    and is_wing(in_front, outline.in_front)
}

// So long as the flat length ends on its own side of the centre line, the spans tell just when the
// sheet is in the punch's way, or in a die of any width.
pub spec fn is_wing(exact: ExactWing, wing: Wing) -> Bool {
  opaque

  wing.flat_length == flat_run(exact, 0)
    and if exact.shift + wing.flat_length > 0 {
      reaches_punch(exact) == enters(wing.overhead, exact.shift, 1) and every width: Length {
        hangs_in(exact, width) == enters(wing.hanging, exact.shift, width)
      }
    }
}

// Once it's moved by `shift`, a span is less than half of `width` from the centre line. With a
// width of 1, it's on that line.
pub spec fn enters(spans: [Span], shift: Int, width: Int) -> Bool {
  any span in spans {
    2 * (span.min + shift) < width and 2 * (span.max + shift) > -width
  }
}

// The greatest X, and the lowest R at that depth.
pub spec fn is_gauged_point(wing: ExactWing, depth: Int, height: Int) -> Bool {
  opaque

  is_sheet(wing, depth, height) and every x: Int, r: Int {
    if is_sheet(wing, x, r) { x < depth or (x == depth and r >= height) }
  }
}

// A point can swing back by as far as it hangs below the die's top.
pub spec fn is_furthest_swing(wing: ExactWing, furthest: Int) -> Bool {
  opaque

  (any x: Int, r: Int { is_sheet(wing, x, r) and x + max(-r, 0) == furthest })
    and every x: Int, r: Int {
      if is_sheet(wing, x, r) { x + max(-r, 0) <= furthest }
    }
}

// A leg other than those that lie flat there is on the centre line, above the die.
pub spec fn reaches_punch(wing: ExactWing) -> Bool {
  opaque

  any n in 0..leg_count(wing) {
    not is_flat(wing, n) and any r: Int { r > 0 and is_in_leg(wing, n, 0, r) }
  }
}

pub spec fn hangs_in(wing: ExactWing, width: Int) -> Bool {
  opaque

  any x: Int, r: Int { is_sheet(wing, x, r) and r < 0 and 2 * x.abs() < width }
}
