// What each reason for a refusal says about the bend. A programmer acts on it, so it has to be
// true, and so does any number in it. Only the claims use these.

part of backgauge

// A bend that needs two fingers is refused for a reason about one of them, the pair or the part.
spec fn has_true_reason_for_two(
  gauge: Backgauge,
  die: Die,
  thickness: Int,
  bend: Bend,
  outcome: Outcome,
) -> Bool {
  if outcome is :refused(reason) {
    match reason {
      :finger_blocked(side, obstacle) =>
        is_true_of_finger(finger_on(gauge, side), die, thickness, bend, obstacle)
      :no_room_for_two => has_safe_stop(gauge.left, die, thickness, bend)
        and has_safe_stop(gauge.right, die, thickness, bend)
        and has_no_safe_pair(gauge, die, thickness, bend)
      else => is_true_of_part(die, bend, reason)
    }
  }
}

// If one finger would do, the reason has to rule out both.
spec fn has_true_reason_for_one(
  gauge: Backgauge,
  die: Die,
  thickness: Int,
  bend: Bend,
  outcome: Outcome,
) -> Bool {
  if outcome is :refused(reason) {
    match reason {
      :both_fingers_blocked(left, right) => is_true_of_side(
        gauge, die, thickness, bend, :left, left,
      ) and is_true_of_side(gauge, die, thickness, bend, :right, right)
      else => is_true_of_part(die, bend, reason)
    }
  }
}

// These reasons hold however many fingers would do. An outline only tells of the die and the punch
// while the part rests on the die.
spec fn is_true_of_part(die: Die, bend: Bend, reason: Refusal) -> Bool {
  match reason {
    :flange_too_short(shortest) => is_too_short(die, bend, shortest)
    :leg_too_short_to_rest => drops_into_die(die, bend)
    :part_hits_die => hangs_in_die(die, bend) and not drops_into_die(die, bend)
    :part_in_punch_way => blocks_punch(bend) and not drops_into_die(die, bend)
    :leg_slips_into_die => slips_into_die(die, bend)
    :finger_blocked(_, _) | :no_room_for_two | :both_fingers_blocked(_, _) => false
  }
}

spec fn is_too_short(die: Die, bend: Bend, shortest: Int) -> Bool {
  corrected_depth(bend) < shortest and is_shortest_flange(die, shortest)
}

spec fn is_shortest_flange(die: Die, length: Int) -> Bool {
  is_long_enough(die, length) and not is_long_enough(die, length - 1)
}

spec fn is_long_enough(die: Die, length: Int) -> Bool {
  2 * length > die.opening and 2 * length >= die.opening + 2 * die.clearance
}

// The other finger is only blamed if this one could gauge the bend without it.
spec fn is_true_of_side(
  gauge: Backgauge,
  die: Die,
  thickness: Int,
  bend: Bend,
  side: Side,
  obstacle: Obstacle,
) -> Bool {
  if obstacle is :other_finger_in_the_way {
    has_safe_stop(finger_on(gauge, side), die, thickness, bend)
      and has_no_safe_single(gauge, die, thickness, bend, side)
  } else {
    is_true_of_finger(finger_on(gauge, side), die, thickness, bend, obstacle)
  }
}

// An axis's travel is only blamed if more of it would get past that obstacle.
spec fn is_true_of_finger(
  finger: Finger,
  die: Die,
  thickness: Int,
  bend: Bend,
  obstacle: Obstacle,
) -> Bool {
  match obstacle {
    :depth_out_of_reach =>
      corrected_depth(bend) < finger.x.min or corrected_depth(bend) > finger.x.max
    :no_room_to_retract => finger.x.min <= corrected_depth(bend) <= finger.x.max
      and finger.x.max - corrected_depth(bend) < finger.retract_stroke
    :face_too_low => finger.face_height <= thickness
    :face_too_low_for_sag => thickness < finger.face_height <= thickness + bend.sag
    :height_out_of_reach => finger.face_height > thickness + bend.sag
      and every r in finger.r.min..=finger.r.max { not covers_edge(finger, thickness, bend, r) }
    :die_body_in_the_way => die.width > die.opening
      and (any r in finger.r.min..=finger.r.max { covers_edge(finger, thickness, bend, r) })
      and every r in finger.r.min..=finger.r.max {
        not (covers_edge(finger, thickness, bend, r)
          and clears_body(finger, die, corrected_depth(bend), r))
      }
    :wider_than_edge => every z: Int { not is_on_edge(finger, bend, z) }
    :edge_out_of_reach => (any z: Int { is_on_edge(finger, bend, z) })
      and every z in finger.z.min..=finger.z.max { not is_on_edge(finger, bend, z) }
    :retract_too_short(least) =>
      least == max(-bend.edge_height, part_swing(bend)) and finger.retract_stroke < least
    :retract_too_slow(depth) => ram_travel_for(finger, bend) > depth
      and is_latest_deadline(finger, die, thickness, bend, depth)
    :other_finger_in_the_way => false
  }
}

// At its best height the finger is safe until the ram is at `depth`, and at no height any longer.
spec fn is_latest_deadline(
  finger: Finger,
  die: Die,
  thickness: Int,
  bend: Bend,
  depth: Int,
) -> Bool {
  depth >= 0
    and (any r in finger.r.min..=finger.r.max {
      covers_edge(finger, thickness, bend, r)
        and clears_body(finger, die, corrected_depth(bend), r)
        and edge_is_below(die, thickness, bend, depth, r)
    })
    and every r in finger.r.min..=finger.r.max {
      not (covers_edge(finger, thickness, bend, r)
        and edge_is_below(die, thickness, bend, depth + 1, r))
    }
}

spec fn has_safe_stop(finger: Finger, die: Die, thickness: Int, bend: Bend) -> Bool {
  any stop: Stop { is_safe_stop(finger, die, thickness, bend, stop) }
}
