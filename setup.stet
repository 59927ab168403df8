// What the caller tells us about the machine, the die and the part.
//
// Every number is in whole micrometres, along one of these axes:
// - X is depth, from the die's centre line toward the back of the machine.
// - R is height above the die's top.
// - Z runs along the bend, from left to right.
// - Ram depth counts down from the pinch point, where the punch first holds the sheet.

part of backgauge

// This is far beyond any press, and keeps the product of two lengths within an Int.
const kilometre = 1_000_000_000

pub type Coordinate = Int where -kilometre <= it <= kilometre
pub type Distance = Int where 0 <= it <= kilometre
pub type Length = Int where 0 < it <= kilometre

// A stretch of one axis, including both ends.
pub data Span { min: Coordinate, max: Coordinate } where min <= max

// One finger and its three axes.
pub data Finger {
  // The travel of each axis, as limits on the finger's Position.
  x: Span,
  r: Span,
  z: Span,
  // The size of the face that the sheet is pushed against.
  width: Length,
  face_height: Length,
  // How far the finger pulls back along X.
  retract_stroke: Length,
  // How far the ram moves while it does. This is 0 if the ram waits for it.
  ram_travel_during_retract: Distance,
}

// Two fingers that can't pass each other, or come closer along Z than `finger_gap`.
pub data Backgauge { left: Finger, right: Finger, finger_gap: Distance = 0 }

// A V-die. Fingers stay `clearance` away from its opening.
pub data Die {
  opening: Length,
  clearance: Distance,
  // The whole body's, centred on the bend line. A face that reaches below the die's top stays
  // `clearance` behind the body too. A width that's no more than the opening changes nothing.
  width: Distance,
}

// One bend, as the part lies on the die just before it's made.
pub data Bend {
  // From the bend line back to the edge that's gauged.
  flange_length: Length,
  // Where that edge is along Z.
  edge: Span,
  // The R of that edge's underside. It's 0 unless an earlier bend has raised or lowered the edge.
  edge_height: Coordinate = 0,
  // The most that the edge may droop below `edge_height`.
  sag: Distance = 0,
  // Whether the ram waits for the fingers to pull back, whatever it does for other bends.
  ram_waits: Bool = false,
  // How much further back than `flange_length` the fingers gauge. The sheet is pushed up to them,
  // so a positive correction makes the flange longer.
  correction: Coordinate = 0,
  // The rest of the part, which `fold` fills in. If it's left out, only the edge is followed.
  outline: Outline? = none,
}

// A flat blank, with its bends in the order that they're made.
pub data Blank { thickness: Length, bends: List<Bend> }
