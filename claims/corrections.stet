// A correction moves the fingers by just that much, changes no other answer, and may be put on a
// step or on its folded bend.

part of proved

// Every finger that gauges is at this X.
spec fn gauges_at(outcome: Outcome, x: Int) -> Bool {
  match outcome {
    :two_fingers(left, right) => left.position.x == x and right.position.x == x
    :one_finger(_, stop, _) => stop.position.x == x
    :refused(_) => true
  }
}

pub proof fn steps_are_gauged_at_corrected_depth(
  gauge: Backgauge,
  die: Die,
  profile: Profile,
  steps: [Step],
  chosen: [Int],
) {
  require validity.has_valid_sizes(profile), validity.are_valid_steps(profile, steps)
  require every index in chosen { 0 <= index < steps.size }

  answers = backgauge.plan_profile(gauge, die, profile, steps)
  outcomes =
    backgauge.plan_allowing_single_finger(gauge, die, backgauge.fold(profile, steps), chosen)

  claim every i, step in steps {
    gauges_at(answers[i].outcome, answers[i].depth + step.correction)
      and gauges_at(outcomes[i], answers[i].depth + step.correction)
  }
}

// A bend's answer doesn't depend on the other bends at all, so their corrections can't change it.
pub proof fn other_bends_change_nothing(
  gauge: Backgauge,
  die: Die,
  one: Blank,
  other: Blank,
  chosen: [Int],
  i: Size,
) {
  require one.thickness == other.thickness, i < one.bends.size == other.bends.size
  require one.bends[i] == other.bends[i]
  require every index in chosen { 0 <= index < one.bends.size }

  claim backgauge.plan(gauge, die, one)[i] == backgauge.plan(gauge, die, other)[i]
  claim backgauge.plan_allowing_single_finger(gauge, die, one, chosen)[i]
    == backgauge.plan_allowing_single_finger(gauge, die, other, chosen)[i]
}

// The two lists make the same lines in the same order, and step `i` is the same in both.
pub proof fn other_steps_change_nothing(
  gauge: Backgauge,
  die: Die,
  profile: Profile,
  one: [Step],
  other: [Step],
  i: Size,
) {
  require validity.has_valid_sizes(profile)
  require validity.are_valid_steps(profile, one), validity.are_valid_steps(profile, other)
  require i < one.size == other.size, one[i] == other[i]
  require every k, step in one { step.line == other[k].line }

  claim backgauge.fold(profile, one).bends[i] == backgauge.fold(profile, other).bends[i]
  claim backgauge.plan_profile(gauge, die, profile, one)[i]
    == backgauge.plan_profile(gauge, die, profile, other)[i]
}

// `blank` was folded for `steps`, and its bend `i` was then given the correction that step `i` has
// in `corrected`. The other steps' corrections may differ too, and anything may have been done to
// the blank's other bends.
pub proof fn correction_may_go_on_step_or_bend(
  gauge: Backgauge,
  die: Die,
  profile: Profile,
  steps: [Step],
  corrected: [Step],
  blank: Blank,
  chosen: [Int],
  i: Size,
) {
  require validity.has_valid_sizes(profile)
  require validity.are_valid_steps(profile, steps), validity.are_valid_steps(profile, corrected)
  require i < steps.size == corrected.size, blank.bends.size == steps.size
  require every k, step in steps {
    corrected[k] == Step { ..step, correction: corrected[k].correction }
  }

  require blank.thickness == profile.thickness
  require blank.bends[i]
    == Bend { ..backgauge.fold(profile, steps).bends[i], correction: corrected[i].correction }
  require every index in chosen { 0 <= index < steps.size }

  refolded = backgauge.fold(profile, corrected)

  claim backgauge.plan(gauge, die, blank)[i]
    == backgauge.plan_profile(gauge, die, profile, corrected)[i].outcome
  claim backgauge.plan_allowing_single_finger(gauge, die, blank, chosen)[i]
    == backgauge.plan_allowing_single_finger(gauge, die, refolded, chosen)[i]

  backgauge.fold_passes_correction_on(profile, steps, corrected, i)
}
