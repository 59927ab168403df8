// Prints a setup sheet for a bracket with five bends. The third is a narrow tab, which is allowed
// to rest on one finger, and the last two can't be gauged.

import backgauge { Backgauge, Bend, Blank, Die, Finger, Outcome, Position, Span, Stop }

const mm = 1_000

const finger = Finger {
  x: Span { min: 5 * mm, max: 600 * mm },
  r: Span { min: -20 * mm, max: 150 * mm },
  z: Span { min: 0, max: 1_250 * mm },
  width: 40 * mm,
  face_height: 15 * mm,
  retract_stroke: 20 * mm,
  ram_travel_during_retract: 200,
}

const gauge = Backgauge { left: finger, right: finger, finger_gap: 10 * mm }
const die = Die { opening: 16 * mm, clearance: 2 * mm, width: 60 * mm }

const long_edge = Span { min: 425 * mm, max: 825 * mm }
const tab_edge = Span { min: 595 * mm, max: 655 * mm }
const tab_index = 2

const bracket = Blank {
  thickness: 2 * mm,
  bends: [
    Bend { flange_length: 25 * mm, edge: long_edge },
    Bend { flange_length: 120 * mm, edge: long_edge, edge_height: 18 * mm },
    Bend { flange_length: 30 * mm, edge: tab_edge },
    Bend { flange_length: 8 * mm, edge: long_edge },
    Bend { flange_length: 400 * mm, edge: long_edge },
  ],
}

fn main() {
  Console.print("Positions and ram depths are in micrometres.")
  for index, outcome in backgauge.plan_allowing_single_finger(gauge, die, bracket, [tab_index]) {
    Console.print("Bend {index + 1}: {describe(outcome)}")
  }
}

fn describe(outcome: Outcome) -> Text {
  match outcome {
    :two_fingers(left, right) =>
      "two fingers\n  left  {stop_text(left)}\n  right {stop_text(right)}"
    :one_finger(side, stop, parked) =>
      "ONE FINGER, so square the part by hand\n  {side.name.pad_end(5)} {stop_text(stop)}\n"
        + "  other {position_text(parked)}, parked"
    :refused(reason) => "can't be gauged, because {reason}"
  }
}

fn stop_text(stop: Stop) -> Text {
  retract = stop.retract
  "{position_text(stop.position)}, pulls back to X {retract.to.x} "
    + "from ram depth {retract.start_depth} to {retract.finish_depth}"
}

fn position_text(at: Position) -> Text { "X {at.x} R {at.r} Z {at.z}" }
