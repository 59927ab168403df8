// Folds a profile's earlier bends, to find where each leg lies for a step. It folds one wing at a
// time, which is the sheet from the step's line to one end.

part of backgauge

// One leg, in cross-section. X counts from the step's line toward the end of the leg's own wing, so
// the two wings are folded alike.
type Rectangle { min_x: Coordinate, max_x: Coordinate, min_r: Coordinate, max_r: Coordinate }

// The legs from a step's line to the next made bend or the end, which all lie flat on the die.
type Stretch { leg_count: Size, length: Length }

// The way that the sheet runs, going away from the step's line.
type Heading = outward | upward | inward | downward

// `made` says which lines earlier steps have made.
spec fn Profile.can_fold(self, made: [Bool], line: Size) -> Bool {
  has_valid_sizes(self) and made.size == @lines.size and 0 <= line < made.size and not made[line]
}

// From `line` toward `end`, as far as the next made bend or the end itself.
fn Profile.flat_stretch(self, made: [Bool], line: Size, end: End) -> Stretch {
  proved require @can_fold(made, line)

  spec wing = ExactWing { profile: self, made, line, end, shift: 0 }

  claim result.length == shape.flat_run(wing, 0)
  claim are_flat_legs(wing, result.leg_count)

  var length = 0
  for n in 0..@leg_count(line, end) {
    invariant length == first_legs(self, line, end, n).sum()
    invariant length + shape.flat_run(wing, n) == shape.flat_run(wing, 0)

    (near_line, leg) = line_and_leg(line, end, n)
    if made[near_line] { return Stretch { leg_count: n, length } }
    length += @legs[leg]
  }

  Stretch { leg_count: @leg_count(line, end), length }
}

// The legs from `line` to `end`, in that order, with the sheet turned so that `line` folds upward.
fn Profile.fold_wing(self, made: [Bool], line: Size, end: End) -> List<Rectangle> {
  proved require @can_fold(made, line)

  spec wing = ExactWing { profile: self, made, line, end, shift: 0 }

  claim are_legs(result, wing)
  claim result[0].max_x > 0

  var folded = List<Rectangle>(), heading = Heading.outward
  var last = Rectangle { min_x: 0, max_x: 0, min_r: 0, max_r: @thickness }
  for n in 0..@leg_count(line, end) {
    invariant folded.size == n
    invariant if n > 0 {
      last.is_leg(wing, n - 1) and Int(heading) == shape.start_of(wing, n - 1).turns
    } else {
      heading is :outward and last == Rectangle { min_x: 0, max_x: 0, min_r: 0, max_r: @thickness }
    }

    invariant if n > 0 {
      last.is_within(first_legs(self, line, end, n).sum() + 2 * @gain * n)
    }

    invariant if n > 0 {
      last.max_x - last.min_x >= @thickness and last.max_r - last.min_r >= @thickness
    }

    invariant every i, placed in folded { placed.is_leg(wing, i) and placed.is_within(kilometre) }

    proof first_legs_are_limited(self, line, end, n + 1)
    (near_line, leg) = line_and_leg(line, end, n)

    // Legs share a square at a made bend, and otherwise only meet.
    joint = last.tip(heading, if made[near_line] { @thickness } else { 0 })
    if made[near_line] { heading = turned(heading, @lines[near_line] == @lines[line]) }
    last = joint.extended(heading, @outside_length(made, leg))
    folded.push(last)
  }

  folded
}

fn Profile.leg_count(self, line: Size, end: End) -> Int {
  if end is :a { line + 1 } else { @lines.size - line }
}

// Going from `line` toward `end`, the line that's reached after `n` legs, and the leg beyond it.
fn line_and_leg(line: Size, end: End, n: Size) -> (Int, Int) {
  if end is :a { (line - n, line - n) } else { (line + n, line + n + 1) }
}

fn Profile.outside_length(self, made: [Bool], leg: Size) -> Int {
  proved require has_valid_sizes(self) and made.size == @lines.size and leg < @legs.size

  before = if leg > 0 and made[leg - 1] { @gain } else { 0 }
  after = if leg < made.size and made[leg] { @gain } else { 0 }
  before + @legs[leg] + after
}

table turned(heading: Heading, toward_top_face: Bool) -> Heading {
  :outward  | true  => :upward
  :upward   | true  => :inward
  :inward   | true  => :downward
  :downward | true  => :outward
  :outward  | false => :downward
  :downward | false => :inward
  :inward   | false => :upward
  :upward   | false => :outward
}

// The last `length` of the rectangle, along `heading`.
fn Rectangle.tip(self, heading: Heading, length: Distance) -> Rectangle {
  require length <= if heading is :outward | :inward { @max_x - @min_x } else { @max_r - @min_r }

  match heading {
    :outward => Rectangle { ..self, min_x: @max_x - length }
    :upward => Rectangle { ..self, min_r: @max_r - length }
    :inward => Rectangle { ..self, max_x: @min_x + length }
    :downward => Rectangle { ..self, max_r: @min_r + length }
  }
}

// Starts where the rectangle does, and runs for `length` along `heading`.
fn Rectangle.extended(self, heading: Heading, length: Length) -> Rectangle {
  require length <= match heading {
    :outward => kilometre - @min_x
    :upward => kilometre - @min_r
    :inward => kilometre + @max_x
    :downward => kilometre + @max_r
  }

  match heading {
    :outward => Rectangle { ..self, max_x: @min_x + length }
    :upward => Rectangle { ..self, max_r: @min_r + length }
    :inward => Rectangle { ..self, min_x: @max_x - length }
    :downward => Rectangle { ..self, min_r: @max_r - length }
  }
}
