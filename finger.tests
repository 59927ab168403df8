test "a finger stands at the flange's length, and pulls straight back in time" {
  found = reach(shop_finger, flange(48_000))
  expect found.min_z == 445_000 and found.max_z == 805_000
  expect found.stop_at(500_000) == Stop {
    position: Position { x: 48_000, r: 15_000, z: 500_000 },
    retract: Retract {
      to: Position { x: 68_000, r: 15_000, z: 500_000 },
      start_depth: 1_099,
      finish_depth: 1_299,
    },
  }
}

// The travel of each axis, and the size of the face.

test "the depth and the whole retract have to be within the travel" {
  finger = Finger { ..shop_finger, x: Span { min: 20_000, max: 100_000 } }
  expect reach(finger, flange(19_999)) fails :depth_out_of_reach
  expect reach(finger, flange(each(20_000, 80_000))) succeeds
  expect reach(finger, flange(80_001)) fails :no_room_to_retract
  expect reach(finger, flange(100_001)) fails :depth_out_of_reach
}

test "the face has to cover the edge and stand above it" {
  bend = flange(48_000)
  expect reach(Finger { ..shop_finger, face_height: 2_000 }, bend) fails :face_too_low
  expect reach(shop_finger, Bend {
    ..bend,
    edge_height: each(148_000, -35_001),
  }) fails :height_out_of_reach
}

test "the finger's whole width has to be on the edge" {
  bend = Bend { ..flange(48_000), edge: Span { min: 0, max: 40_000 } }
  expect reach(shop_finger, bend) succeeds
  expect reach(Finger { ..shop_finger, width: 40_001 }, bend) fails :wider_than_edge
  expect reach(
    Finger { ..shop_finger, z: Span { min: 20_001, max: 90_000 } },
    bend,
  ) fails :edge_out_of_reach
}

// When the retract starts, and how far it has to go.

test "a finger that can't go as high pulls back sooner" {
  found = reach(Finger { ..shop_finger, r: Span { min: 0, max: 7_000 } }, flange(48_000))
  expect found.r == 7_000 and found.finish_depth == 499
}

test "a flange that never reaches the finger has its retract start at half the opening" {
  found = reach(shop_finger, flange(10_000))
  expect found.start_depth == 8_000 and found.finish_depth == 8_200
}

test "a retract can't start before the sheet is pinched" {
  bend = flange(48_000)
  expect reach(Finger { ..shop_finger, ram_travel_during_retract: 1_299 }, bend).start_depth == 0
  expect reach(
    Finger { ..shop_finger, ram_travel_during_retract: 1_300 },
    bend,
  ) fails :retract_too_slow(1_299)
}

test "the ram can wait for one bend, and not for the next" {
  long = flange(408_000)
  expect plan(shop_gauge, shop_die, blank_of([Bend { ..long, ram_waits: true }, long]))
      is [:two_fingers(left, right), :refused(:finger_blocked(:left, :retract_too_slow(129)))]
    and [left, right].all(
      stop => stop.retract.start_depth == 129 and stop.retract.finish_depth == 129
    )
}

test "a lowered edge can only be gauged if the ram waits" {
  lowered = Bend { ..flange(48_000), edge_height: -18_000 }
  expect reach(shop_finger, lowered) fails :retract_too_slow(0)
  found = reach(awaited_finger, lowered)
  expect found.r == -3_000 and found.finish_depth == 0
}

test "a Z's hanging flange is only gauged if the ram waits" {
  expect last_answer(z_section(), making([0, 1]))
    == "depth 32000, height -18000: the left finger can't finish pulling back by a ram depth of 0 µm"
  expect last_answer(z_section(), making([0, 1], ram_waits: true))
    == "depth 32000, height -18000: X 32000 R -3000, back to 52000 at 0"
}

test "a finger has to pull back beyond the swing of a lowered edge" {
  expect reach(awaited_finger, Bend { ..flange(48_000), edge_height: -20_000 }) succeeds
  expect reach(awaited_finger, Bend {
    ..flange(48_000),
    edge_height: -20_001,
  }) fails :retract_too_short(20_001)
}

// The die's body.

test "a face that's level with the die's top may stand over its body" {
  expect outcome_of(flange(10_000)).summary() == "X 10000 R 15000, back to 30000 at 8000"
}

test "a finger doesn't follow a hanging edge into the die's body" {
  inside = Bend { ..flange(25_000), edge_height: -10_000 }
  expect outcome_of(inside, pair_of(awaited_finger)).summary()
    == "the left finger would hit the die's body"
  behind = Bend { ..inside, flange_length: 32_000 }
  expect outcome_of(behind, pair_of(awaited_finger)).summary()
    == "X 32000 R 5000, back to 52000 at 0"
}

test "a finger that can't rise above the die stays the clearance behind its body" {
  expect outcome_of(flange(each(10_000, 31_999)), pair_of(low_finger)).summary()
    == "the left finger would hit the die's body"
  expect outcome_of(flange(32_000), pair_of(low_finger)).summary()
    == "X 32000 R 5000, back to 52000 at 299"
  expect outcome_of(flange(32_000), pair_of(low_finger), Die { ..shop_die, width: 60_001 })
      .summary()
    == "the left finger would hit the die's body"
}

test "a width that's no more than the opening changes nothing" {
  die = Die { ..shop_die, width: each(0, 1, 16_000) }
  expect outcome_of(flange(10_000), pair_of(low_finger), die).summary()
    == "X 10000 R 5000, back to 30000 at 5799"
}

// Sag.

test "a face reaches down by the sag, and its retract is timed from the undrooped edge" {
  bend = Bend { ..flange(200_000), sag: 1_300 }
  expect outcome_of(bend, thickness: 800).summary() == "X 200000 R 13700, back to 220000 at 68"
}

test "a finger that's lowered for a sag may have too little time, unless the ram waits" {
  bend = Bend { ..flange(250_000), sag: 3_000 }
  expect outcome_of(bend, pair_of(awaited_finger), thickness: 800).summary()
    == "X 250000 R 12000, back to 270000 at 185"
  expect outcome_of(bend, thickness: 800).summary()
    == "the left finger can't finish pulling back by a ram depth of 185 µm"
}

test "a face has to be taller than the sheet and its sag together" {
  bend = Bend { ..flange(100_000), sag: 12_999 }
  expect outcome_of(bend, pair_of(awaited_finger)).summary()
    == "X 100000 R 2001, back to 120000 at 0"
  expect outcome_of(Bend { ..bend, sag: 13_000 }, pair_of(awaited_finger)).summary()
    == "the left finger has a face that's too short for the sheet and its sag"
}

test "a face that's too short for the sheet alone isn't blamed on the sag" {
  bend = Bend { ..flange(100_000), sag: 1_000 }
  expect outcome_of(bend, thickness: 15_000) == :refused(:finger_blocked(:left, :face_too_low))
}

test "a sag can't lower a face into the die's body" {
  expect outcome_of(Bend { ..flange(10_000), sag: 1 }).summary()
    == "the left finger would hit the die's body"
  raised = Bend { ..flange(10_000), edge_height: 1_000, sag: 1_000 }
  expect outcome_of(raised).summary() == "X 10000 R 15000, back to 30000 at 8000"
}

test "the R travel has to go low enough for the sag" {
  finger = Finger { ..shop_finger, r: Span { min: 14_000, max: 150_000 } }
  bend = Bend { ..flange(48_000), sag: 1_000 }
  expect outcome_of(bend, pair_of(finger)).summary() == "X 48000 R 14000, back to 68000 at 999"
  expect outcome_of(Bend { ..bend, sag: 1_001 }, pair_of(finger))
    == :refused(:finger_blocked(:left, :height_out_of_reach))
}

test "a sag doesn't count as hanging, even if it's more than the retract's stroke" {
  finger = Finger { ..shop_finger, retract_stroke: 1_000 }
  bend = Bend { ..flange(48_000), sag: 3_000 }
  expect outcome_of(bend, pair_of(finger)).summary() == "X 48000 R 12000, back to 49000 at 799"
}

test "a single finger reaches down by the sag too" {
  expect outcome_if_chosen(Bend { ..tab(60_000), sag: 3_000 }) is :one_finger(:left, stop, _)
    and stop.position.r == 12_000
}
