// Says what went wrong, in words for a press brake programmer.

part of backgauge

pub Refusal is Shown {
  fn text(self) -> Text {
    match self {
      :flange_too_short(shortest) =>
        "the flange's length with its correction has to be at least {shortest} µm to clear this die"
      :finger_blocked(side, obstacle) => "the {side} finger {obstacle}"
      :no_room_for_two =>
        "there's no room for two fingers side by side on the edge within their Z travel"
      :both_fingers_blocked(left, right) => "the left finger {left}, and the right finger {right}"
      :leg_too_short_to_rest => "a leg is too short to rest on the die"
      :part_hits_die => "the part would hit the die"
      :part_in_punch_way => "the part is in the punch's way"
      :leg_slips_into_die => "a leg would slip into the die before the bend is square"
    }
  }
}

// Each of these follows the words "the left finger" or "the right finger".
pub Obstacle is Shown {
  fn text(self) -> Text {
    match self {
      :depth_out_of_reach => "can't reach the edge within its X travel"
      :no_room_to_retract => "has too little X travel left to pull back"
      :face_too_low => "has a face that's no taller than the sheet is thick"
      :face_too_low_for_sag => "has a face that's too short for the sheet and its sag"
      :height_out_of_reach => "can't cover the edge within its R travel"
      :die_body_in_the_way => "would hit the die's body"
      :wider_than_edge => "is too wide for the edge"
      :edge_out_of_reach => "can't get onto the edge within its Z travel"
      :retract_too_short(stroke) => "has to pull back {stroke} µm to clear the edge as it swings"
      :retract_too_slow(depth) => "can't finish pulling back by a ram depth of {depth} µm"
      :other_finger_in_the_way => "needs the other one parked clear, and there's no room for that"
    }
  }
}

pub NoSuchBend is Shown {
  fn text(self) -> Text { "the blank has no bend at index {@index}" }
}

pub BadProfile is Shown {
  fn text(self) -> Text {
    match self {
      :too_few_legs => "the profile has fewer than two legs"
      :wrong_line_count => "the profile has to have one line between each two legs"
      :leg_too_short(leg) => "leg {leg} is shorter than twice the sheet's thickness"
      :too_long => "the legs, with two gains for each line, come to more than a kilometre"
      :no_such_line(step, line) => "step {step} names line {line}, which the profile doesn't have"
      :line_named_twice(step, line) => "step {step} names line {line}, as an earlier step did"
    }
  }
}
