// Which of the safe placements is picked, as README.md has it. Only the claims use these.

part of backgauge

spec fn is_best_choice(
  gauge: Backgauge,
  die: Die,
  thickness: Int,
  bend: Bend,
  outcome: Outcome,
) -> Bool {
  match outcome {
    :two_fingers(left, right) => is_widest_pair(gauge, die, thickness, bend, left, right)
      and is_highest_and_latest(gauge.left, die, thickness, bend, left)
      and is_highest_and_latest(gauge.right, die, thickness, bend, right)
    :one_finger(side, stop, parked) => is_best_for_side(
      gauge, die, thickness, bend, side, stop, parked,
    ) and is_better_side(gauge, die, thickness, bend, side, stop)
    :refused(_) => true
  }
}

spec fn is_widest_pair(
  gauge: Backgauge,
  die: Die,
  thickness: Int,
  bend: Bend,
  left: Stop,
  right: Stop,
) -> Bool {
  every other_left: Stop, other_right: Stop {
    if is_safe_pair(gauge, die, thickness, bend, other_left, other_right) {
      other_right.position.z - other_left.position.z <= right.position.z - left.position.z
    }
  }
}

// The finger stands as high as it safely can. Its retract starts as late as it safely can, but no
// deeper than half the die's opening.
spec fn is_highest_and_latest(
  finger: Finger,
  die: Die,
  thickness: Int,
  bend: Bend,
  stop: Stop,
) -> Bool {
  2 * stop.retract.start_depth <= die.opening and every other: Stop {
    if is_safe_stop(finger, die, thickness, bend, other) {
      other.position.r <= stop.position.r
        and (other.retract.start_depth <= stop.retract.start_depth
          or 2 * other.retract.start_depth > die.opening)
    }
  }
}

// The finger on this side couldn't gauge the bend alone from any nearer the middle of the edge,
// or from as near at a lower Z.
spec fn is_best_for_side(
  gauge: Backgauge,
  die: Die,
  thickness: Int,
  bend: Bend,
  side: Side,
  stop: Stop,
  parked: Position,
) -> Bool {
  is_highest_and_latest(finger_on(gauge, side), die, thickness, bend, stop)
    and is_parked_in_corner(gauge, side, parked)
    and every other: Stop, other_parked: Position {
      if is_safe_single(gauge, die, thickness, bend, side, other, other_parked) {
        is_preferred(bend, stop, other)
      }
    }
}

// The other finger couldn't gauge the bend from any nearer the middle. The left one wins a tie,
// and is then at no higher a Z.
spec fn is_better_side(
  gauge: Backgauge,
  die: Die,
  thickness: Int,
  bend: Bend,
  side: Side,
  stop: Stop,
) -> Bool {
  every other: Stop, parked: Position {
    match side {
      :left => if is_safe_single(gauge, die, thickness, bend, :right, other, parked) {
        is_preferred(bend, stop, other)
      }
      :right => if is_safe_single(gauge, die, thickness, bend, :left, other, parked) {
        imbalance(bend, stop) < imbalance(bend, other)
      }
    }
  }
}

// The finger that isn't working is at the back and top of its travel, at its own end of Z.
spec fn is_parked_in_corner(gauge: Backgauge, working: Side, at: Position) -> Bool {
  match working {
    :left => at.x == gauge.right.x.max and at.r == gauge.right.r.max and at.z == gauge.right.z.max
    :right => at.x == gauge.left.x.max and at.r == gauge.left.r.max and at.z == gauge.left.z.min
  }
}

// The more central place is preferred, or the lower Z if they're equally central.
spec fn is_preferred(bend: Bend, stop: Stop, other: Stop) -> Bool {
  imbalance(bend, stop) < imbalance(bend, other)
    or (imbalance(bend, stop) == imbalance(bend, other) and stop.position.z <= other.position.z)
}

// How much more of the edge is on one side of the finger than on the other.
spec fn imbalance(bend: Bend, stop: Stop) -> Int {
  ((stop.position.z - bend.edge.min) - (bend.edge.max - stop.position.z)).abs()
}

spec fn finger_on(gauge: Backgauge, side: Side) -> Finger {
  match side {
    :left => gauge.left
    :right => gauge.right
  }
}

// The claims leave the planner no freedom: a bend has only one placement that meets them. So any
// edit that moves a finger or a retract has to break one.
pub proof fn placement_is_unique(
  gauge: Backgauge,
  die: Die,
  thickness: Length,
  bend: Bend,
  one: Outcome,
  other: Outcome,
) {
  require is_right_for_one_or_two(gauge, die, thickness, bend, one)
  require is_right_for_one_or_two(gauge, die, thickness, bend, other)
  require is_best_choice(gauge, die, thickness, bend, one)
  require is_best_choice(gauge, die, thickness, bend, other)

  claim one == other or (one is :refused(_) and other is :refused(_))

  // If two different pairs were both the widest, one finger from each would make a wider one.
  if one is :two_fingers(left, right) and other is :two_fingers(other_left, other_right) {
    prove is_safe_pair(gauge, die, thickness, bend, left, other_right)
      or is_safe_pair(gauge, die, thickness, bend, other_left, right)
  }
}
