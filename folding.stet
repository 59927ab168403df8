// Folds a profile's earlier bends, to find how the part lies on the die for a step.

part of backgauge

// One leg, in cross-section. X counts from the step's line toward the side that the leg is on, so
// the two sides are folded alike.
type Rectangle { min_x: Coordinate, max_x: Coordinate, min_r: Coordinate, max_r: Coordinate }

// The legs from a step's line to the next made bend or the end, which all lie flat on the die.
type Stretch { leg_count: Size, length: Length }

// The way that the sheet runs, going away from the step's line.
type Heading = outward | upward | inward | downward

// `made` says which lines earlier steps have made.
spec fn Profile.can_fold(self, made: [Bool], line: Size) -> Bool {
  has_valid_sizes(self) and made.size == @lines.size and 0 <= line < made.size and not made[line]
}

// A caller can change the bend's correction, so nothing else in the bend may depend on it.
fn Profile.bend_for(self, made: [Bool], step: Step) -> Bend {
  proved require @can_fold(made, step.line)

  claim shape.is_bend_for(self, made, step, result)

  front_end: End = if step.facing is :a { :b } else { :a }
  behind = @fold_side(made, step.line, step.facing)
  in_front = @fold_side(made, step.line, front_end)
  flat_behind = @flat_stretch(made, step.line, step.facing)
  flat_in_front = @flat_stretch(made, step.line, front_end)

  gauged = behind.max_by(leg => (leg.max_x, -leg.min_r)) else never
  furthest_swing = behind.map(leg => leg.max_x + max(-leg.min_r, 0)).max() else never
  outline = Outline {
    swing: furthest_swing - gauged.max_x,
    gain: @gain,
    behind: wing_of(behind, flat_behind),
    in_front: wing_of(in_front, flat_in_front),
  }

  spec back = shape.half_behind(self, made, step)
  spec front = shape.half_in_front(self, made, step)
  proof side_moves(behind, flat_behind, back)
  proof side_moves(in_front, flat_in_front, front)
  proof gauged_point_is_found(behind, back, gauged)
  proof furthest_swing_is_found(behind, back, furthest_swing)
  proof wing_is_found(behind, flat_behind, back, outline.behind)

  // The wing in front is right for the same reasons.
  proof wing_is_found(in_front, flat_in_front, front, outline.in_front)

  Bend {
    flange_length: gauged.max_x,
    edge: @edge,
    edge_height: gauged.min_r,
    sag: step.sag,
    ram_waits: step.ram_waits,
    correction: step.correction,
    outline,
  }
}

fn wing_of(side: [Rectangle], flat: Stretch) -> Wing {
  proved require flat.leg_count <= side.size and every leg in side { leg.is_within(kilometre) }

  claim is_wing_for(side, flat, result)

  // The flat stretch lies across the centre line, and doesn't count as folding back to it.
  Wing {
    flat_length: flat.length,
    hanging: spans_of(side.filter(leg => leg.min_r < 0), flat.length),
    overhead: spans_of(side[flat.leg_count..].filter(leg => leg.max_r > 0), flat.length),
  }
}

// Where these legs lie along X. Each is joined to the one before, unless the die could be between
// them. With a span for every leg, a blank's size would grow with the legs times the steps.
fn spans_of(legs: [Rectangle], flat_length: Length) -> List<Span> {
  proved require every leg in legs { leg.is_within(kilometre) }

  claim are_spans_of(legs, flat_length, result)

  var spans = List<Span>()
  for leg in legs {
    span = Span { min: leg.min_x, max: leg.max_x }
    if edit spans.last() is some(last) and not has_gap_before(flat_length, last, span) {
      last = Span { min: min(last.min, span.min), max: max(last.max, span.max) }
    } else {
      spans.push(span)
    }
  }

  spans
}

// Whether there's a gap between the two spans, which begins before `x`.
fn has_gap_before(x: Length, one: Span, other: Span) -> Bool {
  gap_start = min(one.max, other.max)
  gap_start < max(one.min, other.min) and gap_start < x
}

// From `line` toward `end`, as far as the next made bend or the end itself.
fn Profile.flat_stretch(self, made: [Bool], line: Size, end: End) -> Stretch {
  proved require @can_fold(made, line)

  spec half = Half { profile: self, made, line, end, shift: 0 }

  claim result.length == shape.flat_run(half, 0)
  claim are_flat_legs(half, result.leg_count)

  var length = 0
  for n in 0..@leg_count(line, end) {
    invariant length == first_legs(self, line, end, n).sum()
    invariant length + shape.flat_run(half, n) == shape.flat_run(half, 0)

    (near_line, leg) = line_and_leg(line, end, n)
    if made[near_line] { return Stretch { leg_count: n, length } }
    length += @legs[leg]
  }

  Stretch { leg_count: @leg_count(line, end), length }
}

// The legs from `line` to `end`, in that order, with the sheet turned so that `line` folds upward.
fn Profile.fold_side(self, made: [Bool], line: Size, end: End) -> List<Rectangle> {
  proved require @can_fold(made, line)

  spec half = Half { profile: self, made, line, end, shift: 0 }

  claim are_legs(result, half)
  claim result[0].max_x > 0

  var side = List<Rectangle>(), heading = Heading.outward
  var last = Rectangle { min_x: 0, max_x: 0, min_r: 0, max_r: @thickness }
  for n in 0..@leg_count(line, end) {
    invariant side.size == n
    invariant if n > 0 {
      last.is_leg(half, n - 1) and Int(heading) == shape.start_of(half, n - 1).turns
    } else {
      heading is :outward and last == Rectangle { min_x: 0, max_x: 0, min_r: 0, max_r: @thickness }
    }

    invariant if n > 0 {
      last.is_within(first_legs(self, line, end, n).sum() + 2 * @gain * n)
    }

    invariant if n > 0 {
      last.max_x - last.min_x >= @thickness and last.max_r - last.min_r >= @thickness
    }

    invariant every i, placed in side { placed.is_leg(half, i) and placed.is_within(kilometre) }

    proof first_legs_are_limited(self, line, end, n + 1)
    (near_line, leg) = line_and_leg(line, end, n)

    // Legs share a square at a made bend, and otherwise only meet.
    joint = last.tip(heading, if made[near_line] { @thickness } else { 0 })
    if made[near_line] { heading = turned(heading, @lines[near_line] == @lines[line]) }
    last = joint.extended(heading, @outside_length(made, leg))
    side.push(last)
  }

  side
}

fn Profile.leg_count(self, line: Size, end: End) -> Int {
  if end is :a { line + 1 } else { @lines.size - line }
}

// Going from `line` toward `end`, the line that's reached after `n` legs, and the leg beyond it.
fn line_and_leg(line: Size, end: End, n: Size) -> (Int, Int) {
  if end is :a { (line - n, line - n) } else { (line + n, line + n + 1) }
}

fn Profile.outside_length(self, made: [Bool], leg: Size) -> Int {
  proved require has_valid_sizes(self) and made.size == @lines.size and leg < @legs.size

  before = if leg > 0 and made[leg - 1] { @gain } else { 0 }
  after = if leg < made.size and made[leg] { @gain } else { 0 }
  before + @legs[leg] + after
}

table turned(heading: Heading, toward_top_face: Bool) -> Heading {
  :outward  | true  => :upward
  :upward   | true  => :inward
  :inward   | true  => :downward
  :downward | true  => :outward
  :outward  | false => :downward
  :downward | false => :inward
  :inward   | false => :upward
  :upward   | false => :outward
}

// The last `length` of the rectangle, along `heading`.
fn Rectangle.tip(self, heading: Heading, length: Distance) -> Rectangle {
  require length <= if heading is :outward | :inward { @max_x - @min_x } else { @max_r - @min_r }

  match heading {
    :outward => Rectangle { ..self, min_x: @max_x - length }
    :upward => Rectangle { ..self, min_r: @max_r - length }
    :inward => Rectangle { ..self, max_x: @min_x + length }
    :downward => Rectangle { ..self, max_r: @min_r + length }
  }
}

// Starts where the rectangle does, and runs for `length` along `heading`.
fn Rectangle.extended(self, heading: Heading, length: Length) -> Rectangle {
  require length <= match heading {
    :outward => kilometre - @min_x
    :upward => kilometre - @min_r
    :inward => kilometre + @max_x
    :downward => kilometre + @max_r
  }

  match heading {
    :outward => Rectangle { ..self, max_x: @min_x + length }
    :upward => Rectangle { ..self, max_r: @min_r + length }
    :inward => Rectangle { ..self, min_x: @max_x - length }
    :downward => Rectangle { ..self, min_r: @max_r - length }
  }
}
