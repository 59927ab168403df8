// Gauges a bend on one finger, and parks the other.

part of backgauge

type Attempt = placed(stop: Stop, parked: Position) | blocked(Obstacle)

fn place_one_or_two(gauge: Backgauge, die: Die, thickness: Length, bend: Bend) -> Outcome {
  claim is_right_for_one_or_two(gauge, die, thickness, bend, result)
  claim is_best_choice(gauge, die, thickness, bend, result)
  claim has_true_reason_for_one(gauge, die, thickness, bend, result)

  // One finger is no help if the part doesn't fit the die.
  pair = place_two(gauge, die, thickness, bend)
  if pair is :two_fingers(_, _) or bend.misfit(die) is not none { return pair }

  on_left = place_one(gauge, :left, die, thickness, bend)
  on_right = place_one(gauge, :right, die, thickness, bend)
  match (on_left, on_right) {
    (:placed(left, _), :placed(right, parked)) if is_more_central(bend, right, left) =>
      :one_finger(:right, right, parked)
    (:placed(left, parked), _) => :one_finger(:left, left, parked)
    (_, :placed(right, parked)) => :one_finger(:right, right, parked)
    (:blocked(left), :blocked(right)) => :refused(:both_fingers_blocked(left, right))
  }
}

// Puts one finger as near the middle of the edge as it can go. The other waits at the back of its
// travel, at the top and on its own side.
fn place_one(gauge: Backgauge, side: Side, die: Die, thickness: Length, bend: Bend) -> Attempt {
  require bend.misfit(die) is none

  claim match result {
    :placed(stop, parked) => is_safe_single(gauge, die, thickness, bend, side, stop, parked)
      and is_best_for_side(gauge, die, thickness, bend, side, stop, parked)
    :blocked(obstacle) => has_no_safe_single(gauge, die, thickness, bend, side)
      and is_true_of_side(gauge, die, thickness, bend, side, obstacle)
  }

  working = if side is :left { gauge.left } else { gauge.right }
  idle = if side is :left { gauge.right } else { gauge.left }
  reach = working.reach(die, thickness, bend) catch obstacle { return :blocked(obstacle) }

  // The idle finger never pulls back, so it has to begin as far behind the edge as if it had.
  if idle.x.max < bend.gauged_depth() + max(idle.retract_stroke, bend.back_swing()) {
    return :blocked(:other_finger_in_the_way)
  }

  if idle.hits_die_body(die, idle.x.max, idle.r.max) { return :blocked(:other_finger_in_the_way) }

  (parked_z, min_z, max_z) = match side {
    :left => (idle.z.max, reach.min_z, min(reach.max_z, idle.z.max - gauge.least_spacing()))
    :right => (idle.z.min, max(reach.min_z, idle.z.min + gauge.least_spacing()), reach.max_z)
  }

  if min_z > max_z { return :blocked(:other_finger_in_the_way) }
  stop = reach.stop_at(bend.edge.middle().clamp(min_z, max_z))
  :placed(stop, Position { x: idle.x.max, r: idle.r.max, z: parked_z })
}

// The part is least likely to pivot on a finger that's near the middle of its edge. The distances
// are doubled, since the middle may fall between two micrometres.
fn is_more_central(bend: Bend, stop: Stop, other: Stop) -> Bool {
  twice_middle = bend.edge.min + bend.edge.max
  (2 * stop.position.z - twice_middle).abs() < (2 * other.position.z - twice_middle).abs()
}

// A middle that falls between two micrometres is taken as the lower one, even below zero.
fn Span.middle(self) -> Int { (@min + @max).floor_div(2) }
