// Which profiles and steps can be planned, and what each failure says about the others. Only the
// claims use these.

import ../backgauge { BadProfile, Profile, Step }

pub spec fn has_valid_sizes(profile: Profile) -> Bool {
  profile.legs.size >= 2
    and profile.lines.size == profile.legs.size - 1
    and (every leg in profile.legs { leg >= 2 * profile.thickness })
    and overall_length(profile) <= 1_000_000_000
}

pub spec fn are_valid_steps(profile: Profile, steps: [Step]) -> Bool {
  every i, step in steps {
    0 <= step.line < profile.lines.size and not is_named(steps[..i], step.line)
  }
}

pub spec fn is_true_fault(profile: Profile, steps: [Step], fault: BadProfile) -> Bool {
  match fault {
    :too_few_legs => profile.legs.size < 2
    :wrong_line_count => profile.lines.size != profile.legs.size - 1
    :leg_too_short(leg) =>
      0 <= leg < profile.legs.size and profile.legs[leg] < 2 * profile.thickness
    :too_long => overall_length(profile) > 1_000_000_000
    :no_such_line(i, line) =>
      0 <= i < steps.size and steps[i].line == line and not (0 <= line < profile.lines.size)
    :line_named_twice(i, line) =>
      0 <= i < steps.size and steps[i].line == line and is_named(steps[..i], line)
  }
}

pub spec fn is_named(steps: [Step], line: Int) -> Bool {
  any step in steps { step.line == line }
}

spec fn overall_length(profile: Profile) -> Int {
  profile.legs.sum() + 2 * profile.gain * profile.lines.size
}
