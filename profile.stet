// A part's profile and its order of work, and what can be wrong with them.

part of backgauge

pub type Direction = up | down
pub type End = a | b

// A flat blank, whose bend lines all run along Z and fold square.
pub data Profile {
  thickness: Length,
  // Where the blank is along Z.
  edge: Span,
  // How far a made bend's outside face lies beyond its line, which is half the bend deduction.
  gain: Distance,
  // The flat lengths, from end A to end B. Any number is taken here, since the call that's given
  // the profile fails if a leg is too short or too long.
  legs: List<Int>,
  // Which way each line folds. Line 0 is between legs 0 and 1.
  lines: List<Direction>,
}

// Makes one of a profile's bends.
pub data Step {
  line: Int,
  // The end of the blank that's toward the fingers.
  facing: End,
  // These mean the same as a Bend's.
  sag: Distance = 0,
  ram_waits: Bool = false,
  correction: Coordinate = 0,
}

// Why none of a profile's steps can be planned. Legs and steps are named by their index.
pub type BadProfile =
  | too_few_legs
  | wrong_line_count
  | leg_too_short(leg: Int)
  | too_long
  | no_such_line(step: Int, line: Int)
  | line_named_twice(step: Int, line: Int)

fn Profile.check_sizes(self) fails BadProfile {
  claim succeeds == has_valid_sizes(self)
  claim if fails BadProfile(fault) { is_true_fault(self, [], fault) }

  if @legs.size < 2 { fail :too_few_legs }
  if @lines.size != @legs.size - 1 { fail :wrong_line_count }
  if @legs.find_where(leg => leg < 2 * @thickness) is some(leg) { fail :leg_too_short(leg) }

  // Counting down from the limit can't overflow, however long the legs are.
  var room = kilometre
  for i, leg in @legs {
    invariant 0 <= room == kilometre - @legs[..i].sum() - 2 * @gain * max(i - 1, 0)

    gains = if i == 0 { 0 } else { 2 * @gain }
    if leg > room - gains { fail :too_long }
    room -= leg + gains
  }
}

fn Profile.check_steps(self, steps: [Step]) fails BadProfile {
  claim succeeds == are_valid_steps(self, steps)
  claim if fails BadProfile(fault) { is_true_fault(self, steps, fault) }

  var named = List.filled(@lines.size, false)
  for i, step in steps {
    invariant every line, is_taken in named { is_taken == is_named(steps[..i], line) }

    if not (0 <= step.line < @lines.size) { fail :no_such_line(i, step.line) }
    if named[step.line] { fail :line_named_twice(i, step.line) }
    named[step.line] = true
  }
}
