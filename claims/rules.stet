// The rules in NOTES.md, as the claims use them. They call nothing that the planner does, so that
// one slip can't change both. Lengths are doubled where half of one may not be a whole number.

part of backgauge

spec fn is_safe_pair(
  gauge: Backgauge,
  die: Die,
  thickness: Int,
  bend: Bend,
  left: Stop,
  right: Stop,
) -> Bool {
  is_safe_stop(gauge.left, die, thickness, bend, left)
    and is_safe_stop(gauge.right, die, thickness, bend, right)
    and left.position.x == right.position.x
    and are_apart(gauge, left.position, right.position)
}

spec fn is_safe_stop(finger: Finger, die: Die, thickness: Int, bend: Bend, stop: Stop) -> Bool {
  not (drops_into_die(die, bend) or slips_into_die(die, bend))
    and not (hangs_in_die(die, bend) or blocks_punch(bend))
    and edge_rests_on(finger, die, thickness, bend, stop.position)
    and clears_die(finger, die, stop.position)
    and clears_die(finger, die, stop.retract.to)
    and is_within_travel(finger, stop.position)
    and is_within_travel(finger, stop.retract.to)
    and is_full_retract(finger, bend, stop)
    and clears_swing(bend, stop.retract.to)
    and edge_is_below(die, thickness, bend, stop.retract.finish_depth, stop.position.r)
}

// The flat length from the centre line to the next made bend or the end, on the shorter wing.
spec fn shortest_leg(outline: Outline, correction: Int) -> Int {
  min(outline.behind.flat_length + correction, outline.in_front.flat_length - correction)
}

spec fn drops_into_die(die: Die, bend: Bend) -> Bool {
  bend.outline is some(outline) and not (2 * shortest_leg(outline, bend.correction) > die.opening)
}

spec fn slips_into_die(die: Die, bend: Bend) -> Bool {
  bend.outline is some(outline)
    and 100 * (shortest_leg(outline, bend.correction) + outline.gain) < 71 * die.opening
}

// The sheet may touch the die's body, which is at least as wide as the opening.
spec fn hangs_in_die(die: Die, bend: Bend) -> Bool {
  body = max(die.width, die.opening)
  bend.outline is some(outline)
    and (shape.enters(outline.behind.hanging, bend.correction, body)
      or shape.enters(outline.in_front.hanging, -bend.correction, body))
}

spec fn blocks_punch(bend: Bend) -> Bool {
  bend.outline is some(outline)
    and (shape.enters(outline.behind.overhead, bend.correction, 1)
      or shape.enters(outline.in_front.overhead, -bend.correction, 1))
}

spec fn corrected_depth(bend: Bend) -> Int { bend.flange_length + bend.correction }

// The flange lies over the die's shoulder, and its edge meets the finger's face across the sheet's
// whole thickness and the finger's whole width, however far it droops within its sag.
spec fn edge_rests_on(finger: Finger, die: Die, thickness: Int, bend: Bend, at: Position) -> Bool {
  2 * corrected_depth(bend) > die.opening
    and at.x == corrected_depth(bend)
    and covers_edge(finger, thickness, bend, at.r)
    and is_on_edge(finger, bend, at.z)
}

// With its top at `r`, the face covers the sag and the sheet's thickness, and stands above them. A
// top that's level with the sheet's won't do, since the edge has reached it before the ram moves.
spec fn covers_edge(finger: Finger, thickness: Int, bend: Bend, r: Int) -> Bool {
  r - finger.face_height <= bend.edge_height - bend.sag and bend.edge_height + thickness < r
}

// With its middle at `z`, the face's whole width is on the edge.
spec fn is_on_edge(finger: Finger, bend: Bend, z: Int) -> Bool {
  2 * bend.edge.min <= 2 * z - finger.width and 2 * z + finger.width <= 2 * bend.edge.max
}

spec fn clears_die(finger: Finger, die: Die, at: Position) -> Bool {
  2 * at.x >= die.opening + 2 * die.clearance and clears_body(finger, die, at.x, at.r)
}

// The face is over the die's top, or else it's the clearance behind the die's body.
spec fn clears_body(finger: Finger, die: Die, x: Int, r: Int) -> Bool {
  r >= finger.face_height or 2 * x >= die.width + 2 * die.clearance
}

// An edge that hangs below the die's top can swing back by as much as it hangs, and the rest of
// the part may swing further.
spec fn clears_swing(bend: Bend, at: Position) -> Bool {
  at.x >= corrected_depth(bend) - bend.edge_height
    and at.x >= corrected_depth(bend) + part_swing(bend)
}

spec fn part_swing(bend: Bend) -> Int {
  if bend.outline is some(outline) { outline.swing } else { 0 }
}

spec fn is_within_travel(finger: Finger, at: Position) -> Bool {
  finger.x.min <= at.x <= finger.x.max
    and finger.r.min <= at.r <= finger.r.max
    and finger.z.min <= at.z <= finger.z.max
}

spec fn are_apart(gauge: Backgauge, left: Position, right: Position) -> Bool {
  2 * left.z + gauge.left.width + 2 * gauge.finger_gap <= 2 * right.z - gauge.right.width
}

// The finger waits until the sheet is pinched, and then has the time to go straight back by its
// whole stroke.
spec fn is_full_retract(finger: Finger, bend: Bend, stop: Stop) -> Bool {
  stop.retract.start_depth >= 0
    and stop.retract.finish_depth == stop.retract.start_depth + ram_travel_for(finger, bend)
    and stop.retract.to.x == stop.position.x + finger.retract_stroke
    and stop.retract.to.r == stop.position.r
    and stop.retract.to.z == stop.position.z
}

spec fn ram_travel_for(finger: Finger, bend: Bend) -> Int {
  if bend.ram_waits { 0 } else { finger.ram_travel_during_retract }
}

// With the ram at `depth`, the top of the edge is below `height`, even if it has risen by all of
// 4 * depth * overhang / opening. If the edge hangs below the die's top, or the rest of the part
// can swing behind it, the ram mustn't have moved at all.
spec fn edge_is_below(die: Die, thickness: Int, bend: Bend, depth: Int, height: Int) -> Bool {
  ((bend.edge_height >= 0 and part_swing(bend) == 0) or depth == 0)
    and 2 * depth * (2 * corrected_depth(bend) - die.opening)
      < (height - bend.edge_height - thickness) * die.opening
}

// Whether an outcome is right for a bend that needs two fingers.
spec fn is_right_for_two(
  gauge: Backgauge,
  die: Die,
  thickness: Int,
  bend: Bend,
  outcome: Outcome,
) -> Bool {
  match outcome {
    :two_fingers(left, right) => is_safe_pair(gauge, die, thickness, bend, left, right)
    :one_finger(_, _, _) => false
    :refused(_) => has_no_safe_pair(gauge, die, thickness, bend)
  }
}

spec fn has_no_safe_pair(gauge: Backgauge, die: Die, thickness: Int, bend: Bend) -> Bool {
  every left: Stop, right: Stop { not is_safe_pair(gauge, die, thickness, bend, left, right) }
}

// Whether an outcome is right for a bend that was chosen in the single-finger call.
spec fn is_right_for_one_or_two(
  gauge: Backgauge,
  die: Die,
  thickness: Int,
  bend: Bend,
  outcome: Outcome,
) -> Bool {
  match outcome {
    :two_fingers(left, right) => is_safe_pair(gauge, die, thickness, bend, left, right)
    :one_finger(side, stop, parked) => is_safe_single(
      gauge, die, thickness, bend, side, stop, parked,
    ) and has_no_safe_pair(gauge, die, thickness, bend)
    :refused(_) => has_no_safe_pair(gauge, die, thickness, bend)
      and has_no_safe_single(gauge, die, thickness, bend, :left)
      and has_no_safe_single(gauge, die, thickness, bend, :right)
  }
}

spec fn is_safe_single(
  gauge: Backgauge,
  die: Die,
  thickness: Int,
  bend: Bend,
  side: Side,
  stop: Stop,
  parked: Position,
) -> Bool {
  match side {
    :left => is_safe_stop(gauge.left, die, thickness, bend, stop)
      and is_safely_parked(gauge.right, die, bend, parked)
      and are_apart(gauge, stop.position, parked)
    :right => is_safe_stop(gauge.right, die, thickness, bend, stop)
      and is_safely_parked(gauge.left, die, bend, parked)
      and are_apart(gauge, parked, stop.position)
  }
}

// The finger is at least as far behind the edge as if it had already pulled back.
spec fn is_safely_parked(finger: Finger, die: Die, bend: Bend, at: Position) -> Bool {
  at.x >= corrected_depth(bend) + finger.retract_stroke
    and clears_swing(bend, at)
    and clears_die(finger, die, at)
    and is_within_travel(finger, at)
}

spec fn has_no_safe_single(
  gauge: Backgauge,
  die: Die,
  thickness: Int,
  bend: Bend,
  side: Side,
) -> Bool {
  every stop: Stop, parked: Position {
    not is_safe_single(gauge, die, thickness, bend, side, stop, parked)
  }
}
