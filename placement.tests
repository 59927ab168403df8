test "two fingers stand at the ends of the edge, at the same depth" {
  :two_fingers(left, right) = outcome_of(flange(48_000)) else panic("not placed")
  expect left.position == Position { x: 48_000, r: 15_000, z: 445_000 }
  expect right.position == Position { x: 48_000, r: 15_000, z: 805_000 }
}

test "on an edge that's longer than their travel, the fingers go as far as they can" {
  bend = Bend { flange_length: 48_000, edge: Span { min: -500_000, max: 2_000_000 } }
  :two_fingers(left, right) = outcome_of(bend) else panic("not placed")
  expect left.position.z == 0 and right.position.z == 1_250_000
}

test "on an edge that runs far past their travel, both fingers may stand at one end" {
  bend = Bend { flange_length: 50_000, edge: Span { min: 1_180_000, max: 3_180_000 } }
  :two_fingers(left, right) = outcome_of(bend) else panic("not placed")
  expect left.position.z == 1_200_000 and right.position.z == 1_250_000
  for stop in [left, right] {
    expect stop.summary() == "X 50000 R 15000, back to 70000 at 1038"
  }
}

test "fingers whose R and Z are set by hand stay where they are" {
  r = Span { min: 15_000, max: 15_000 }
  left = Finger { ..shop_finger, r, z: Span { min: 500_000, max: 500_000 } }
  right = Finger { ..shop_finger, r, z: Span { min: 700_000, max: 700_000 } }
  expect outcome_of(flange(48_000), Backgauge { left, right }) is :two_fingers(first, second)
    and first.position == Position { x: 48_000, r: 15_000, z: 500_000 }
    and second.position == Position { x: 48_000, r: 15_000, z: 700_000 }
}

test "each finger has its own height and retract depth" {
  gauge = Backgauge { ..shop_gauge, right: Finger { ..shop_finger, face_height: 22_000 } }
  :two_fingers(left, right) = outcome_of(flange(48_000), gauge) else panic("not placed")
  expect left.position.r == 15_000 and left.retract.finish_depth == 1_299
  expect right.position.r == 22_000 and right.retract.finish_depth == 1_999
}

test "two fingers need both their widths and the gap between them" {
  expect outcome_of(tab(90_000)) is :two_fingers(_, _)
  expect outcome_of(tab(89_999)) == :refused(:no_room_for_two)
}

test "fingers may touch unless they're given a gap" {
  gauge = Backgauge { left: shop_finger, right: shop_finger }
  expect outcome_of(tab(80_000), gauge) is :two_fingers(_, _)
  expect outcome_of(tab(79_999), gauge) == :refused(:no_room_for_two)
}

test "a refusal names the finger that's blocked" {
  short = Finger { ..shop_finger, x: Span { min: 0, max: 40_000 } }
  expect outcome_of(flange(48_000), Backgauge { ..shop_gauge, left: short })
    == :refused(:finger_blocked(:left, :depth_out_of_reach))
  expect outcome_of(flange(48_000), Backgauge { ..shop_gauge, right: short })
    == :refused(:finger_blocked(:right, :depth_out_of_reach))
}
