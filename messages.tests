test "a failure or a refusal reads as a sentence" {
  expect "{Refusal.flange_too_short(10_000)}"
    == "the flange's length with its correction has to be at least 10000 µm to clear this die"
  expect "{Refusal.finger_blocked(:right, :retract_too_slow(99))}"
    == "the right finger can't finish pulling back by a ram depth of 99 µm"
  expect "{Refusal.both_fingers_blocked(:wider_than_edge, :no_room_to_retract)}"
    == "the left finger is too wide for the edge, "
      + "and the right finger has too little X travel left to pull back"
  expect "{NoSuchBend { index: 7 }}" == "the blank has no bend at index 7"
}

fn words_with_left(left: Finger, bend: Bend) -> Text {
  outcome_of(bend, Backgauge { ..shop_gauge, left }).summary()
}

test "the words for a blocked finger name the axis or the size that's at fault" {
  expect words_with_left(shop_finger, flange(600_001))
    == "the left finger can't reach the edge within its X travel"
  expect words_with_left(shop_finger, flange(580_001))
    == "the left finger has too little X travel left to pull back"
  expect words_with_left(Finger { ..shop_finger, face_height: 2_000 }, flange(48_000))
    == "the left finger has a face that's no taller than the sheet is thick"
  expect words_with_left(shop_finger, Bend {
    ..flange(48_000),
    edge_height: each(200_000, -50_000),
  }) == "the left finger can't cover the edge within its R travel"

  expect words_with_left(shop_finger, tab(39_999)) == "the left finger is too wide for the edge"
  expect words_with_left(Finger { ..shop_finger, z: Span { min: 0, max: 425_000 } }, flange(48_000))
    == "the left finger can't get onto the edge within its Z travel"
  expect words_with_left(shop_finger, Bend { ..flange(48_000), edge_height: -25_000 })
    == "the left finger has to pull back 25000 µm to clear the edge as it swings"
  expect words_with_left(shop_finger, flange(408_000))
    == "the left finger can't finish pulling back by a ram depth of 129 µm"
}

test "the words for two blocked fingers give each its own obstacle" {
  gauge = Backgauge {
    ..shop_gauge,
    right: Finger { ..shop_finger, x: Span { min: 0, max: 67_999 } },
  }

  expect outcome_if_chosen(flange(48_000), gauge).summary()
    == "the left finger needs the other one parked clear, and there's no room for that, "
      + "and the right finger has too little X travel left to pull back"
}

test "the words for no room fit a short edge, and a long one that's mostly beyond the travel" {
  // This edge would take two fingers if the part were moved to the left.
  off_the_end = Bend { flange_length: 48_000, edge: Span { min: 1_200_000, max: 1_600_000 } }
  expect outcome_of(each(tab(89_999), off_the_end)).summary()
    == "there's no room for two fingers side by side on the edge within their Z travel"
}

test "a flange that its correction makes too short is told of the correction" {
  words = outcome_of(corrected(10_050, each(-100, -51))).summary()
  expect words.contains("correction") and words.contains(" 10000 µm")
  expect outcome_of(corrected(10_050, -50)).summary() == "X 10000 R 15000, back to 30000 at 8000"
}

test "a short flange's words are true of the length that they name" (
  die: Die,
  length: Length,
  correction: Coordinate,
) {
  outcome = outcome_of(corrected(length, correction), die: die)
  if outcome is :refused(:flange_too_short(_)) {
    words = outcome.summary()
    least = words.words().filter_map(word => word.to_int()).first() else panic("no number")
    named = if words.contains("correction") { length + correction } else { length }
    expect named < least
  }
}

test "a bad profile's words name the culprit" {
  expect "{BadProfile.too_few_legs}" == "the profile has fewer than two legs"
  expect "{BadProfile.wrong_line_count}" == "the profile has to have one line between each two legs"
  expect "{BadProfile.leg_too_short(1)}" == "leg 1 is shorter than twice the sheet's thickness"
  expect "{BadProfile.too_long}"
    == "the legs, with two gains for each line, come to more than a kilometre"
  expect "{BadProfile.no_such_line(1, 2)}" == "step 1 names line 2, which the profile doesn't have"
  expect "{BadProfile.line_named_twice(2, 0)}" == "step 2 names line 0, as an earlier step did"
}
