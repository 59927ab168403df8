// Places a press brake's backgauge fingers for each bend of a part.
//
// The planner is this file and the parts beside it. Nothing in claims/ or proofs/ runs when a part
// is planned. The first says what the claims mean, and the second has lemmas that help prove them.

pub module

must not panic

import ./claims/shape { ExactWing, Start }
import ./claims/validity { are_valid_steps, has_valid_sizes, is_named, is_true_fault }

part setup
part profile
part folding
part outline
part flange
part finger
part placement
part single
part messages

part claims/rules
part claims/choices
part claims/reasons
part proofs/folding

// A shop bans one finger by naming that one call, so no other public function may lead to it.
claim never uses place_one except [plan_allowing_single_finger]

// Returns an outcome for each of the blank's bends, in order. A bend that two fingers can't gauge
// is refused, and the others are still placed.
pub fn plan(gauge: Backgauge, die: Die, blank: Blank) -> List<Outcome> {
  claim terminates
  claim result.size == blank.bends.size
  claim every i, bend in blank.bends {
    is_right_for_two(gauge, die, blank.thickness, bend, result[i])
      and is_best_choice(gauge, die, blank.thickness, bend, result[i])
      and has_true_reason_for_two(gauge, die, blank.thickness, bend, result[i])
  }

  blank.bends.map(bend => place_two(gauge, die, blank.thickness, bend))
}

// A bend was chosen by an index that the blank doesn't have.
pub data NoSuchBend { index: Int }

// Like `plan`, but a chosen bend gets one finger if two can't gauge it. Bends are chosen by their
// index in `blank.bends`, from 0.
pub restricted fn plan_allowing_single_finger(
  gauge: Backgauge,
  die: Die,
  blank: Blank,
  chosen: [Int],
) -> List<Outcome> fails NoSuchBend {
  weakens "A chosen bend may rest on only one finger, which can't hold the part square to the die."

  claim terminates
  claim fails == any index in chosen { index < 0 or index >= blank.bends.size }
  claim if fails NoSuchBend(missing) {
    chosen.has(missing.index) and not (0 <= missing.index < blank.bends.size)
  }

  claim if succeeds { result.size == blank.bends.size }
  claim if succeeds {
    every i, bend in blank.bends {
      if chosen.has(i) {
        is_right_for_one_or_two(gauge, die, blank.thickness, bend, result[i])
          and has_true_reason_for_one(gauge, die, blank.thickness, bend, result[i])
      } else {
        is_right_for_two(gauge, die, blank.thickness, bend, result[i])
          and has_true_reason_for_two(gauge, die, blank.thickness, bend, result[i])
      }
    }
  }

  claim if succeeds {
    every i, bend in blank.bends { is_best_choice(gauge, die, blank.thickness, bend, result[i]) }
  }

  // Each bend is placed by itself, with no knowledge of the others.
  claim if succeeds {
    every i, bend in blank.bends {
      result[i]
        == if chosen.has(i) {
          place_one_or_two(gauge, die, blank.thickness, bend)
        } else {
          place_two(gauge, die, blank.thickness, bend)
        }
    }
  }

  for index in chosen {
    if index < 0 or index >= blank.bends.size { fail NoSuchBend { index } }
  }

  allowed = Set.of(chosen)
  List.filled_by(blank.bends.size, i => {
    if allowed.has(i) {
      place_one_or_two(gauge, die, blank.thickness, blank.bends[i])
    } else {
      place_two(gauge, die, blank.thickness, blank.bends[i])
    }
  })
}

// A step's depth and edge height are given even if it's refused, and leave out its correction.
pub data StepAnswer { depth: Length, edge_height: Coordinate, outcome: Outcome }

// Like `plan`, but works out each step's flange from the profile, and follows the rest of the part.
pub fn plan_profile(gauge: Backgauge, die: Die, profile: Profile, steps: [Step]) -> List<StepAnswer>
    fails BadProfile {
  claim terminates
  claim succeeds == (has_valid_sizes(profile) and are_valid_steps(profile, steps))
  claim if fails BadProfile(fault) { is_true_fault(profile, steps, fault) }
  claim if succeeds {
    result.size == steps.size and every i, bend in fold(profile, steps).bends {
      result[i].depth == bend.flange_length
        and result[i].edge_height == bend.edge_height
        and is_right_for_two(gauge, die, profile.thickness, bend, result[i].outcome)
        and is_best_choice(gauge, die, profile.thickness, bend, result[i].outcome)
        and has_true_reason_for_two(gauge, die, profile.thickness, bend, result[i].outcome)
    }
  }

  fold(profile, steps).bends.map(bend => StepAnswer {
    depth: bend.flange_length,
    edge_height: bend.edge_height,
    outcome: place_two(gauge, die, profile.thickness, bend),
  })
}

// Returns a bend for each step, as the part lies once all of the earlier steps' bends are made.
//
// To choose steps for one finger, give this blank to `plan_allowing_single_finger`. A second call
// for that would either escape a shop's ban or, if it called the first, break every build under it.
pub fn fold(profile: Profile, steps: [Step]) -> Blank fails BadProfile {
  claim terminates
  claim succeeds == (has_valid_sizes(profile) and are_valid_steps(profile, steps))
  claim if fails BadProfile(fault) { is_true_fault(profile, steps, fault) }
  claim if succeeds {
    result.thickness == profile.thickness
      and result.bends.size == steps.size
      and every i, step in steps {
        shape.is_bend_for(profile, shape.made_by(profile, steps[..i]), step, result.bends[i])
      }
  }

  // Each step is folded by itself, knowing only which lines are made.
  claim if succeeds {
    every i, step in steps {
      result.bends[i] == profile.bend_for(shape.made_by(profile, steps[..i]), step)
    }
  }

  profile.check_sizes()
  profile.check_steps(steps)

  var made = List.filled(profile.lines.size, false), bends = List<Bend>()
  for i, step in steps {
    invariant made == shape.made_by(profile, steps[..i])

    bends.push(profile.bend_for(made, step))
    made[step.line] = true
  }

  Blank { thickness: profile.thickness, bends }
}
