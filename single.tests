// Which bends get one finger.

test "only a chosen bend gets one finger, and only if two don't fit" {
  blank = blank_of([tab(60_000), tab(60_000), tab(90_000)])
  expect plan_allowing_single_finger(shop_gauge, shop_die, blank, [2, 1, 1])
    is [:refused(:no_room_for_two), :one_finger(_, _, _), :two_fingers(_, _)]
  expect plan_allowing_single_finger(shop_gauge, shop_die, blank, [])
    == plan(shop_gauge, shop_die, blank)
}

test "choosing a bend that isn't there fails" {
  index = each(-1, 1)
  expect plan_allowing_single_finger(shop_gauge, shop_die, blank_of([tab(60_000)]), [
    0,
    index,
  ]) fails NoSuchBend { index }
}

// Which finger gauges, and where it stands.

test "one finger stands in the middle of the edge, and the other is parked" {
  expect outcome_if_chosen(tab(60_000)).summary()
    == "left alone at Z 625000: X 48000 R 15000, back to 68000 at 1099; "
      + "parked at X 600000 R 150000 Z 1250000"
}

test "the finger that gets nearer the middle is used" {
  gauge = Backgauge {
    ..shop_gauge,
    left: Finger { ..shop_finger, z: Span { min: 0, max: 620_000 } },
  }

  expect outcome_if_chosen(tab(60_000), gauge).summary()
    == "right alone at Z 625000: X 48000 R 15000, back to 68000 at 1099; "
      + "parked at X 600000 R 150000 Z 0"
}

// The finger that gauges a tab alone, if the left one can only go as far as `left_z` and the right
// one can only come as far as `right_z`.
fn side_used(bend: Bend, left_z: Distance, right_z: Distance) -> Side {
  left = Finger { ..shop_finger, z: Span { min: 0, max: left_z } }
  right = Finger { ..shop_finger, z: Span { min: right_z, max: 1_250_000 } }
  :one_finger(side, _, _) =
    outcome_if_chosen(bend, Backgauge { ..shop_gauge, left, right }) else panic("not placed")
  side
}

test "if neither finger gets to the middle, the nearer one is used, or the left in a tie" {
  // The middle is at 625_000.
  expect side_used(tab(60_000), 623_000, 630_000) == :left
  expect side_used(tab(60_000), 620_000, 627_000) == :right
  expect side_used(tab(60_000), 620_000, 630_000) == :left
}

test "the middle of an edge can fall between two micrometres" {
  // The middle is at 625_000.5.
  expect side_used(tab(60_001), 625_000, 625_001) == :left
  expect side_used(tab(60_001), 624_999, 625_001) == :right
  expect side_used(tab(60_001), 624_999, 625_002) == :left
}

test "of two equally central places, a single finger takes the lower Z" {
  bend = Bend { flange_length: 30_000, edge: Span { min: 595_000, max: 655_001 } }
  expect outcome_if_chosen(bend).summary()
    == "left alone at Z 625000: X 30000 R 15000, back to 50000 at 2163; "
      + "parked at X 600000 R 150000 Z 1250000"
}

test "either finger takes the lower Z, even below zero" {
  able = Finger { ..shop_finger, z: Span { min: -1_000_000, max: 0 } }
  unable = Finger { ..able, face_height: 2_000 }
  gauge = each(Backgauge { left: able, right: unable }, Backgauge { left: unable, right: able })
  bend = Bend { flange_length: 30_000, edge: Span { min: -655_001, max: -595_000 } }
  expect outcome_if_chosen(bend, gauge) is :one_finger(_, stop, _) and stop.position.z == -625_001
}

test "a short flange is gauged by the only finger that comes far enough forward" {
  distant = Finger { ..shop_finger, x: Span { min: 30_000, max: 600_000 } }
  expect outcome_if_chosen(flange(12_000), Backgauge { ..shop_gauge, left: distant })
    is :one_finger(:right, _, _)
  expect outcome_if_chosen(flange(12_000), Backgauge { ..shop_gauge, right: distant })
    is :one_finger(:left, _, _)
}

// Where the other finger can be parked.

test "a finger isn't parked where the sheet would hit it" {
  gauge = Backgauge {
    ..shop_gauge,
    right: Finger { ..shop_finger, x: Span { min: 0, max: 67_999 } },
  }

  expect outcome_if_chosen(flange(48_000), gauge)
    == :refused(:both_fingers_blocked(:other_finger_in_the_way, :no_room_to_retract))
}

test "a finger isn't parked where a lowered edge would swing into it" {
  left = Finger { ..shop_finger, retract_stroke: 30_000, ram_travel_during_retract: 0 }
  right = Finger { ..shop_finger, x: Span { min: 0, max: 72_999 } }
  expect outcome_if_chosen(
    Bend { ..flange(48_000), edge_height: -25_000 },
    Backgauge { left, right },
  ) == :refused(:both_fingers_blocked(:other_finger_in_the_way, :retract_too_short(25_000)))
}

// The last step of a narrow trough, with the right finger's X travel ending at `right_x`.
fn narrow_trough_outcome(right_x: Distance, chosen: [Int]) -> Outcome {
  left = Finger { ..shop_finger, retract_stroke: 30_000 }
  right = Finger { ..shop_finger, x: Span { min: 5_000, max: right_x } }
  profile = Profile { ..trough(13_200), edge: narrow_edge }
  blank = fold(profile, making([0, 1, 2, 3, 4], ram_waits: true))
  plan_allowing_single_finger(Backgauge { ..shop_gauge, left, right }, shop_die, blank, chosen)[4]
}

test "a chosen step gets one finger, if the other can park beyond the trough's swing" {
  :one_finger(side, stop, parked) = narrow_trough_outcome(124_200, [4]) else panic("not placed")
  expect side == :left and stop.retract.start_depth == 0 and stop.retract.finish_depth == 0
  expect stop.position == Position { x: 99_200, r: 15_000, z: 625_000 }
  expect parked == Position { x: 124_200, r: 150_000, z: 1_250_000 }
  expect narrow_trough_outcome(124_199, [4])
    == :refused(:both_fingers_blocked(:other_finger_in_the_way, :retract_too_short(25_000)))
  expect narrow_trough_outcome(124_200, [3])
    == :refused(:finger_blocked(:right, :retract_too_short(25_000)))
}

// A short tab is gauged alone, beside a `low_finger` whose X travel ends at `right_x`.
fn outcome_beside_low_finger(right_x: Distance) -> Outcome {
  right = Finger { ..low_finger, x: Span { min: 0, max: right_x } }
  gauge = Backgauge { ..shop_gauge, right }
  bend = Bend { flange_length: 10_000, edge: narrow_edge }
  outcome_if_chosen(bend, gauge)
}

test "a finger isn't parked in the die's body" {
  expect outcome_beside_low_finger(32_000).summary()
    == "left alone at Z 625000: X 10000 R 15000, back to 30000 at 8000; "
      + "parked at X 32000 R 5000 Z 1250000"
  expect outcome_beside_low_finger(31_999).summary()
    == "the left finger needs the other one parked clear, and there's no room for that, "
      + "and the right finger would hit the die's body"
}

test "a finger isn't sent into the one that's parked" {
  cramped = Finger { ..shop_finger, z: narrow_edge }
  expect outcome_if_chosen(tab(60_000), pair_of(cramped))
    == :refused(:both_fingers_blocked(:other_finger_in_the_way, :other_finger_in_the_way))
}
