// Any input within the limits can be built. Every other claim takes its inputs as given, and would
// stay true if a type shut out a real machine or part.

part of proved

pub proof fn sizes_go_up_to_a_kilometre(n: Int) {
  claim (Length.of(n) is not none) == (1 <= n <= 1_000_000_000)
  claim (Distance.of(n) is not none) == (0 <= n <= 1_000_000_000)
  claim (Coordinate.of(n) is not none) == (-1_000_000_000 <= n <= 1_000_000_000)
}

// That includes the travel of an axis that can't move.
pub fn any_ordered_span_can_be_built(min: Coordinate, max: Coordinate) -> Span {
  require min <= max

  claim never panics

  Span { min, max }
}

// No record of inputs narrows one of its fields, or ties it to another. A new field needs a
// parameter here, even if it has a default.
pub fn any_finger_can_be_built(
  x: Span,
  r: Span,
  z: Span,
  width: Length,
  face_height: Length,
  retract_stroke: Length,
  ram_travel_during_retract: Distance,
) -> Finger {
  claim never panics

  Finger { x, r, z, width, face_height, retract_stroke, ram_travel_during_retract }
}

pub fn any_backgauge_can_be_built(left: Finger, right: Finger, finger_gap: Distance) -> Backgauge {
  claim never panics

  Backgauge { left, right, finger_gap }
}

pub fn any_die_can_be_built(opening: Length, clearance: Distance, width: Distance) -> Die {
  claim never panics

  Die { opening, clearance, width }
}

pub fn any_bend_can_be_built(
  flange_length: Length,
  edge: Span,
  edge_height: Coordinate,
  sag: Distance,
  ram_waits: Bool,
  correction: Coordinate,
  take outline: Outline?,
) -> Bend {
  claim never panics

  Bend { flange_length, edge, edge_height, sag, ram_waits, correction, outline }
}

pub fn any_outline_can_be_built(
  swing: Distance,
  gain: Distance,
  take behind: Wing,
  take in_front: Wing,
) -> Outline {
  claim never panics

  Outline { swing, gain, behind, in_front }
}

pub fn any_wing_can_be_built(
  flat_length: Length,
  take hanging: List<Span>,
  take overhead: List<Span>,
) -> Wing {
  claim never panics

  Wing { flat_length, hanging, overhead }
}

pub fn any_blank_can_be_built(thickness: Length, take bends: List<Bend>) -> Blank {
  claim never panics

  Blank { thickness, bends }
}

pub fn any_profile_can_be_built(
  thickness: Length,
  edge: Span,
  gain: Distance,
  take legs: List<Int>,
  take lines: List<Direction>,
) -> Profile {
  claim never panics

  Profile { thickness, edge, gain, legs, lines }
}

pub fn any_step_can_be_built(
  line: Int,
  facing: End,
  sag: Distance,
  ram_waits: Bool,
  correction: Coordinate,
) -> Step {
  claim never panics

  Step { line, facing, sag, ram_waits, correction }
}
