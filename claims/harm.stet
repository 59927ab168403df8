// Harm that must never happen, as a caller would see it. These claims use none of the definitions
// in rules.stet, so a mistake there can't hide here too. They're in another module, which can't see
// those definitions.

part of proved

// Whether a finger is out from under the punch, and out of the sheet's way as it's pushed in.
spec fn is_out_of_the_way(die: Die, bend: Bend, at: Position) -> Bool {
  2 * at.x > die.opening and at.x >= edge_x(bend)
}

// The edge never swings back as far as a finger that waits here.
spec fn is_never_hit(die: Die, bend: Bend, at: Position) -> Bool {
  every pose: Pose {
    if is_air_bend(die, bend, pose) { edge_is_in_front(die, bend, pose, at.x) }
  }
}

// Until the finger has finished pulling back, the edge neither pushes into it nor rises to its top.
spec fn leaves_in_time(die: Die, thickness: Int, bend: Bend, stop: Stop) -> Bool {
  every pose: Pose {
    if is_air_bend(die, bend, pose) and ram_is_no_deeper(pose, stop.retract.finish_depth) {
      edge_is_in_front(die, bend, pose, stop.position.x)
        and edge_is_under(thickness, bend, pose, stop.position.r)
    }
  }
}

// No point of the face is in the die, or within the clearance of it.
spec fn is_outside_die(finger: Finger, die: Die, x: Int, top: Int) -> Bool {
  every r in top - finger.face_height..=top {
    not (r < 0 and 2 * (x.abs() - die.clearance) < max(die.width, die.opening))
  }
}

// However far the edge has drooped, it can neither slide under the face nor ride over it.
spec fn catches_edge(finger: Finger, thickness: Int, bend: Bend, top: Int) -> Bool {
  every underside in bend.edge_height - bend.sag..=bend.edge_height {
    top - finger.face_height <= underside and underside + thickness < top
  }
}

spec fn gauges_harmlessly(finger: Finger, die: Die, blank: Blank, bend: Bend, stop: Stop) -> Bool {
  stop.position.x == bend.flange_length + bend.correction
    and is_out_of_the_way(die, bend, stop.position)
    and catches_edge(finger, blank.thickness, bend, stop.position.r)
    // The sheet isn't let go before the punch holds it.
    and stop.retract.start_depth >= 0
    // The finger moves away from the punch, and is outside the die all the way.
    and stop.retract.to.x > stop.position.x
    and stop.retract.to.r == stop.position.r
    and (every x in stop.position.x..=stop.retract.to.x {
      is_outside_die(finger, die, x, stop.position.r)
    })
    and leaves_in_time(die, blank.thickness, bend, stop)
    and is_never_hit(die, bend, stop.retract.to)
}

spec fn waits_harmlessly(finger: Finger, die: Die, bend: Bend, at: Position) -> Bool {
  is_out_of_the_way(die, bend, at)
    and is_outside_die(finger, die, at.x, at.r)
    and is_never_hit(die, bend, at)
}

spec fn is_harmless(
  gauge: Backgauge,
  die: Die,
  blank: Blank,
  bend: Bend,
  outcome: Outcome,
) -> Bool {
  match outcome {
    :two_fingers(left, right) => gauges_harmlessly(gauge.left, die, blank, bend, left)
      and gauges_harmlessly(gauge.right, die, blank, bend, right)
    :one_finger(:left, stop, parked) => gauges_harmlessly(gauge.left, die, blank, bend, stop)
      and waits_harmlessly(gauge.right, die, bend, parked)
    :one_finger(:right, stop, parked) => gauges_harmlessly(gauge.right, die, blank, bend, stop)
      and waits_harmlessly(gauge.left, die, bend, parked)
    :refused(_) => true
  }
}

pub proof fn plan_does_no_harm(gauge: Backgauge, die: Die, blank: Blank) {
  claim every i, outcome in backgauge.plan(gauge, die, blank) {
    is_harmless(gauge, die, blank, blank.bends[i], outcome) and outcome is not :one_finger(_, _, _)
  }
}

pub fn plan_with_single_fingers_does_no_harm(
  gauge: Backgauge,
  die: Die,
  blank: Blank,
  chosen: [Int],
) -> List<Outcome> {
  // This would catch a `require` on the call, which its own claims would take as given.
  claim never panics
  claim if every index in chosen { 0 <= index < blank.bends.size } {
    succeeds
      and result.size == blank.bends.size
      and every i, outcome in result { is_harmless(gauge, die, blank, blank.bends[i], outcome) }
  }

  outcomes = backgauge.plan_allowing_single_finger(gauge, die, blank, chosen)
  prove every i, outcome in outcomes {
    is_harmless(gauge, die, blank, blank.bends[i], outcome)
  } by {
    bend = blank.bends[i]
    if outcome is :two_fingers(left, right) {
      retract_is_in_time(die, blank.thickness, bend, left)
      retract_is_in_time(die, blank.thickness, bend, right)
      swing_is_cleared(die, bend, left.retract.to)
      swing_is_cleared(die, bend, right.retract.to)
    } else if outcome is :one_finger(_, stop, parked) {
      retract_is_in_time(die, blank.thickness, bend, stop)
      swing_is_cleared(die, bend, stop.retract.to)
      swing_is_cleared(die, bend, parked)
    }
  }

  outcomes
}

// Past the legs that lie flat, the sheet stays on its own side of the punch, and none of it is in
// the die.
spec fn lies_clear(die: Die, wing: ExactWing) -> Bool {
  every n in 0..shape.leg_count(wing) {
    every x: Int, r: Int {
      if shape.is_in_leg(wing, n, x, r) {
        (x > 0 or shape.is_flat(wing, n)) and (r >= 0 or 2 * x >= max(die.width, die.opening))
      }
    }
  }
}

// Once the bend is square, the leg lies at 45 degrees, so its outside has to run for the opening
// over √2 to get from the middle of the die to the shoulder.
spec fn stays_on_shoulder(die: Die, wing: ExactWing) -> Bool {
  outside = wing.shift + shape.flat_run(wing, 0) + wing.profile.gain
  outside > 0 and 2 * outside * outside >= die.opening * die.opening
}

// No point of the sheet can swing past a finger that waits here.
spec fn is_beyond_sheet(wing: ExactWing, at: Position) -> Bool {
  every x: Int, r: Int {
    if shape.is_sheet(wing, x, r) { x <= at.x and x - r <= at.x }
  }
}

// The sheet is pushed in against the finger, and only swings past there once the finger has gone.
spec fn escapes_sheet(wing: ExactWing, stop: Stop) -> Bool {
  (any r: Int { shape.is_sheet(wing, stop.position.x, r) })
    and (every x: Int, r: Int {
      if shape.is_sheet(wing, x, r) { x <= stop.position.x }
    })
    and (stop.retract.finish_depth == 0 or is_beyond_sheet(wing, stop.position))
    and is_beyond_sheet(wing, stop.retract.to)
}

spec fn is_harmless_step(
  die: Die,
  profile: Profile,
  made: [Bool],
  step: Step,
  outcome: Outcome,
) -> Bool {
  opaque

  behind = shape.wing_behind(profile, made, step)
  in_front = shape.wing_in_front(profile, made, step)
  fits = lies_clear(die, behind)
    and lies_clear(die, in_front)
    and stays_on_shoulder(die, behind)
    and stays_on_shoulder(die, in_front)
  match outcome {
    :two_fingers(left, right) =>
      fits and escapes_sheet(behind, left) and escapes_sheet(behind, right)
    :one_finger(_, stop, parked) =>
      fits and escapes_sheet(behind, stop) and is_beyond_sheet(behind, parked)
    :refused(_) => true
  }
}

pub fn plan_profile_does_no_harm(
  gauge: Backgauge,
  die: Die,
  profile: Profile,
  steps: [Step],
) -> List<StepAnswer> {
  claim never panics
  claim if succeeds {
    every i, step in steps {
      is_harmless_step(die, profile, shape.made_by(profile, steps[..i]), step, result[i].outcome)
    }
  }

  answers = backgauge.plan_profile(gauge, die, profile, steps)
  spec bends = backgauge.fold(profile, steps).bends
  prove every i, step in steps {
    is_harmless_step(die, profile, shape.made_by(profile, steps[..i]), step, answers[i].outcome)
  } by {
    outline_is_enough(
      die,
      profile,
      shape.made_by(profile, steps[..i]),
      step,
      bends[i],
      answers[i].outcome,
    )
  }

  answers
}

pub fn chosen_steps_do_no_harm(
  gauge: Backgauge,
  die: Die,
  profile: Profile,
  steps: [Step],
  chosen: [Int],
) -> List<Outcome> {
  claim never panics
  claim if succeeds {
    every i, step in steps {
      is_harmless_step(die, profile, shape.made_by(profile, steps[..i]), step, result[i])
    }
  }

  blank = backgauge.fold(profile, steps)
  outcomes = backgauge.plan_allowing_single_finger(gauge, die, blank, chosen)
  prove every i, step in steps {
    is_harmless_step(die, profile, shape.made_by(profile, steps[..i]), step, outcomes[i])
  } by {
    outline_is_enough(
      die,
      profile,
      shape.made_by(profile, steps[..i]),
      step,
      blank.bends[i],
      outcomes[i],
    )
  }

  outcomes
}
