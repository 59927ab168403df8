// Why a step that keeps to its bend's outline does the sheet no harm, for proved.stet.

part of proved

spec fn keeps_to_outline(die: Die, bend: Bend, outcome: Outcome) -> Bool {
  outline = bend.outline else return true
  furthest = edge_x(bend) + outline.swing
  fits = not outline.folds_over_centre
    and if outline.nearest_hanging is some(x) { 2 * x >= max(die.width, die.opening) }
  match outcome {
    :two_fingers(left, right) =>
      fits and leaves_for(bend, furthest, left) and leaves_for(bend, furthest, right)
    :one_finger(_, stop, parked) =>
      fits and leaves_for(bend, furthest, stop) and parked.x >= furthest
    :refused(_) => true
  }
}

spec fn leaves_for(bend: Bend, furthest: Int, stop: Stop) -> Bool {
  stop.position.x == edge_x(bend)
    and (stop.retract.finish_depth == 0 or stop.position.x >= furthest)
    and stop.retract.to.x >= furthest
}

proof fn outline_is_enough(
  die: Die,
  profile: Profile,
  made: [Bool],
  step: Step,
  bend: Bend,
  outcome: Outcome,
) {
  require validity.has_valid_sizes(profile), 0 <= step.line < profile.lines.size
  require shape.is_bend_for(profile, made, step, bend), keeps_to_outline(die, bend, outcome)

  claim is_harmless_step(die, profile, made, step, outcome)

  if outcome is not :refused(_) {
    half_lies_clear(die, shape.half_behind(profile, made, step))

    // The side in front is clear for the same reasons.
    half_lies_clear(die, shape.half_in_front(profile, made, step))
  }
}

proof fn half_lies_clear(die: Die, half: Half) {
  require validity.has_valid_sizes(half.profile), 0 <= half.line < half.profile.lines.size
  require not shape.reaches_punch(half)
  require every x: Int, r: Int {
    if shape.is_sheet(half, x, r) and r < 0 { 2 * x.abs() >= max(die.width, die.opening) }
  }

  claim lies_clear(die, half)

  prove every n in 0..shape.leg_count(half) {
    every x: Int, r: Int {
      if shape.is_in_leg(half, n, x, r) { x > 0 or (n == 0 and x == 0) }
    }
  } by {
    stays_on_its_side(half, n)
  }
}

// Each leg touches the next, so the sheet can't get past the centre line without being on it.
proof fn stays_on_its_side(half: Half, n: Int) {
  require validity.has_valid_sizes(half.profile), 0 <= half.line < half.profile.lines.size
  require 0 <= n < shape.leg_count(half)
  require not shape.reaches_punch(half)
  require every r: Int {
    if shape.is_sheet(half, 0, r) { r >= 0 }
  }

  claim every x: Int, r: Int {
    if shape.is_in_leg(half, n, x, r) { x > 0 or (n == 0 and x == 0) }
  }

  if n > 0 {
    stays_on_its_side(half, n - 1)
    start_is_limited(half, n)
    legs_touch(half, n)
    leg_crosses_centre(half, n)
  }
}

proof fn legs_touch(half: Half, n: Int) {
  require validity.has_valid_sizes(half.profile), 0 <= half.line < half.profile.lines.size
  require 0 < n < shape.leg_count(half)

  claim shape.is_in_leg(half, n - 1, shape.start_of(half, n).x, shape.start_of(half, n).r)
  claim if n == 1 { shape.start_of(half, n).x > 0 }
}

proof fn leg_crosses_centre(half: Half, n: Int) {
  require validity.has_valid_sizes(half.profile), 0 <= half.line < half.profile.lines.size
  require 0 < n < shape.leg_count(half), shape.start_of(half, n).x > 0

  claim every x: Int, r: Int {
    if shape.is_in_leg(half, n, x, r) and x <= 0 {
      (r != 0 and shape.is_in_leg(half, n, 0, r))
        or shape.is_in_leg(half, n, 0, 1)
        or shape.is_in_leg(half, n, 0, -1)
    }
  }
}

// An `every` only covers 64 bits, and this loose limit keeps each leg's start within those.
proof fn start_is_limited(half: Half, n: Int) {
  require validity.has_valid_sizes(half.profile), 0 <= half.line < half.profile.lines.size
  require 0 <= n < shape.leg_count(half)

  claim n <= 1_000_000_000
  claim shape.start_of(half, n).x.abs() <= n * 4_000_000_000
  claim shape.start_of(half, n).r.abs() <= n * 4_000_000_000

  if n > 0 { start_is_limited(half, n - 1) }
}
