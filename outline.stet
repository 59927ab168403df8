// The outline of the whole part as it lies for one bend: what it holds, how it's built from the
// folded legs, and whether it fits a die.
//
// A bend's line divides the sheet into two wings. One is behind the die, toward the fingers, and
// the other is in front. In each, X counts from the line toward that wing's own end of the sheet,
// so the same code serves both.

part of backgauge

// What matters about the rest of the part, as it lies for one bend. `fold` works it out. It's
// measured from the bend's line and not from the die, so it holds for any correction.
pub data Outline {
  // How far behind the edge any point of the wing behind can swing.
  swing: Distance,
  // How far a made bend's outside face lies beyond its line, as in the profile. Making this bend
  // adds that much to the outside of each leg beside it, which helps it stay on the die's shoulder.
  gain: Distance,
  behind: Wing,
  in_front: Wing,
}

// The sheet from a bend's line to one end, with X counted from the line toward that end.
//
// The spans only serve to tell whether the wing hits the die or the punch. Beyond the flat length,
// one may also cover a gap that has no sheet in it, and `can_join` says why that's safe.
pub data Wing {
  // From the line to the next made bend, or the end. This much of the wing lies flat on the die.
  flat_length: Length,
  // Where along X the sheet is below the die's top.
  hanging: List<Span>,
  // Where along X it's above the die's top, apart from what lies flat.
  overhead: List<Span>,
}

// The step's bend, with its outline. A caller can change the bend's correction, so nothing else in
// the bend may depend on it.
fn Profile.bend_for(self, made: [Bool], step: Step) -> Bend {
  proved require @can_fold(made, step.line)

  claim shape.is_bend_for(self, made, step, result)

  front_end: End = if step.facing is :a { :b } else { :a }
  behind = @fold_wing(made, step.line, step.facing)
  in_front = @fold_wing(made, step.line, front_end)
  flat_behind = @flat_stretch(made, step.line, step.facing)
  flat_in_front = @flat_stretch(made, step.line, front_end)

  gauged = behind.max_by(leg => (leg.max_x, -leg.min_r)) else never
  furthest_swing = behind.map(leg => leg.max_x + max(-leg.min_r, 0)).max() else never
  outline = Outline {
    swing: furthest_swing - gauged.max_x,
    gain: @gain,
    behind: wing_of(behind, flat_behind),
    in_front: wing_of(in_front, flat_in_front),
  }

  spec back = shape.wing_behind(self, made, step)
  spec front = shape.wing_in_front(self, made, step)
  proof wing_moves(behind, flat_behind, back)
  proof wing_moves(in_front, flat_in_front, front)
  proof gauged_point_is_found(behind, back, gauged)
  proof furthest_swing_is_found(behind, back, furthest_swing)
  proof wing_is_found(behind, flat_behind, back, outline.behind)

  // The wing in front is right for the same reasons.
  proof wing_is_found(in_front, flat_in_front, front, outline.in_front)

  Bend {
    flange_length: gauged.max_x,
    edge: @edge,
    edge_height: gauged.min_r,
    sag: step.sag,
    ram_waits: step.ram_waits,
    correction: step.correction,
    outline,
  }
}

// Sums up a wing from its folded legs, which are in order from the bend's line.
fn wing_of(legs: [Rectangle], flat: Stretch) -> Wing {
  proved require flat.leg_count <= legs.size and every leg in legs { leg.is_within(kilometre) }

  claim is_wing_for(legs, flat, result)

  // The flat stretch lies across the centre line, and doesn't count as folding back to it.
  Wing {
    flat_length: flat.length,
    hanging: spans_of(legs.filter(leg => leg.min_r < 0), flat.length),
    overhead: spans_of(legs[flat.leg_count..].filter(leg => leg.max_r > 0), flat.length),
  }
}

// Where these legs lie along X. Each is joined to the span before it where that's safe. With a
// span for every leg, a blank's size would grow with the legs times the steps.
fn spans_of(legs: [Rectangle], flat_length: Length) -> List<Span> {
  proved require every leg in legs { leg.is_within(kilometre) }

  claim are_spans_of(legs, flat_length, result)

  var spans = List<Span>()
  for leg in legs {
    span = Span { min: leg.min_x, max: leg.max_x }
    if edit spans.last() is some(last) and can_join(last, span, flat_length) {
      last = Span { min: min(last.min, span.min), max: max(last.max, span.max) }
    } else {
      spans.push(span)
    }
  }

  spans
}

// Whether one span that covers both of these would hit the die and the punch just when they do.
//
// That's so if they have no gap between them. It's also so if the gap begins at the flat length or
// beyond. The spans are only used while the wing rests on the die, and the centre line then comes
// before the flat length ends. So the gap can't be on that line, and a die that's wide enough to
// reach into it has already reached the real sheet where it begins.
fn can_join(one: Span, other: Span, flat_length: Length) -> Bool {
  gap_start = min(one.max, other.max)
  gap_end = max(one.min, other.min)
  gap_start >= gap_end or gap_start >= flat_length
}

// Why the part can't lie on this die, if there's a reason. The sheet is pushed up to the fingers,
// so the correction moves all of it toward the back.
fn Outline.misfit(self, die: Die, correction: Coordinate) -> Refusal? {
  // This has to come first, since a wing's spans can only be trusted while it rests on the die.
  shortest_leg = min(@behind.flat_length + correction, @in_front.flat_length - correction)
  if 2 * shortest_leg <= die.opening { return :leg_too_short_to_rest }

  if @behind.hits_die(die, correction) or @in_front.hits_die(die, -correction) {
    return :part_hits_die
  }

  if @behind.folds_over_centre(correction) or @in_front.folds_over_centre(-correction) {
    return :part_in_punch_way
  }

  if shortest_leg + @gain < die.shortest_square_leg() { :leg_slips_into_die } else { none }
}

// In these two, the bend's line lies `shift` beyond the die's centre line, toward the wing's end.
// The flat length has to end beyond the centre line, as `can_join` assumes.
fn Wing.hits_die(self, die: Die, shift: Coordinate) -> Bool {
  proved require shift + @flat_length > 0

  @hanging.any(span => 2 * span.distance_to(-shift) < max(die.width, die.opening))
}

fn Wing.folds_over_centre(self, shift: Coordinate) -> Bool {
  proved require shift + @flat_length > 0

  @overhead.any(span => span.distance_to(-shift) == 0)
}

fn Span.distance_to(self, x: Coordinate) -> Int { max(max(@min - x, x - @max), 0) }

// The least outside length that's still on the shoulder once the bend is square. The leg then lies
// at 45 degrees, so that's the opening over √2, which is rounded up to 71%.
fn Die.shortest_square_leg(self) -> Int { (71 * @opening).ceil_div(100) }
