// Places both of a backgauge's fingers for one bend.

part of backgauge

pub type Side = left | right

// Why a bend can't be gauged.
pub type Refusal =
  | flange_too_short(shortest: Int)
  | finger_blocked(Side, Obstacle)
  | no_room_for_two
  | both_fingers_blocked(left: Obstacle, right: Obstacle)
  // Only a bend that has an outline gets these.
  | leg_too_short_to_rest
  | part_hits_die
  | part_in_punch_way
  | leg_slips_into_die

pub type Outcome =
  | two_fingers(left: Stop, right: Stop)
  // Only `plan_allowing_single_finger` gives this. The other finger waits at `parked`.
  | one_finger(side: Side, stop: Stop, parked: Position)
  | refused(Refusal)

fn place_two(gauge: Backgauge, die: Die, thickness: Length, bend: Bend) -> Outcome {
  claim is_right_for_two(gauge, die, thickness, bend, result)
  claim is_best_choice(gauge, die, thickness, bend, result)
  claim has_true_reason_for_two(gauge, die, thickness, bend, result)

  if bend.misfit(die) is some(reason) { return :refused(reason) }

  left = gauge.left.reach(die, thickness, bend) catch obstacle {
    return :refused(:finger_blocked(:left, obstacle))
  }

  right = gauge.right.reach(die, thickness, bend) catch obstacle {
    return :refused(:finger_blocked(:right, obstacle))
  }

  // The further apart the fingers are, the better they square the part.
  if right.max_z - left.min_z < gauge.least_spacing() { return :refused(:no_room_for_two) }
  :two_fingers(left.stop_at(left.min_z), right.stop_at(right.max_z))
}

// The least distance along Z from the middle of one finger to the middle of the other.
fn Backgauge.least_spacing(self) -> Int { (@left.width + @right.width).ceil_div(2) + @finger_gap }
