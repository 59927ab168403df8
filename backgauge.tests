// The machine, the die, the parts and the helpers that all of the test files share.

// README.md's machine and die.
const shop_finger = Finger {
  x: Span { min: 5_000, max: 600_000 },
  r: Span { min: -20_000, max: 150_000 },
  z: Span { min: 0, max: 1_250_000 },
  width: 40_000,
  face_height: 15_000,
  retract_stroke: 20_000,
  ram_travel_during_retract: 200,
}

const shop_gauge = pair_of(shop_finger)
const shop_die = Die { opening: 16_000, clearance: 2_000, width: 60_000 }

fn pair_of(finger: Finger) -> Backgauge {
  Backgauge { left: finger, right: finger, finger_gap: 10_000 }
}

// The ram waits while this one pulls back.
const awaited_finger = Finger { ..shop_finger, ram_travel_during_retract: 0 }

// This one can't lift its face above the die's top.
const low_finger = Finger { ..shop_finger, r: Span { min: -20_000, max: 5_000 } }

// Two fingers stand on the wide edge at Z 445 and 805 mm. The narrow one only has room for one.
const wide_edge = Span { min: 425_000, max: 825_000 }
const narrow_edge = Span { min: 595_000, max: 655_000 }

fn flange(length: Length) -> Bend { Bend { flange_length: length, edge: wide_edge } }

// A 48 mm flange, whose edge begins where the narrow one does.
fn tab(edge_length: Length) -> Bend {
  Bend { flange_length: 48_000, edge: Span { ..narrow_edge, max: narrow_edge.min + edge_length } }
}

fn blank_of(bends: [Bend]) -> Blank { Blank { thickness: 2_000, bends } }

fn profile_of(legs: [Int], lines: [Direction]) -> Profile {
  Profile { thickness: 2_000, edge: wide_edge, gain: 1_800, legs, lines }
}

// One bend, with 50 mm toward end A.
fn l_section(second: Int, gain: Distance = 1_800) -> Profile {
  Profile { ..profile_of([50_000, second], [:up]), gain }
}

fn channel(middle: Int = 96_400) -> Profile { profile_of([23_200, middle, 23_200], [:up, :up]) }

fn z_section(middle: Int = 30_200) -> Profile { profile_of([18_200, middle, 38_200], [:up, :down]) }

fn box_section(first: Int) -> Profile {
  profile_of([first, 26_400, 36_400, 23_200], [:up, :up, :up])
}

fn trough(first: Int) -> Profile {
  profile_of([first, 36_400, 36_400, 36_400, 46_400, 50_000], [:down, :up, :up, :down, :up])
}

// Makes these lines in turn, with end A facing the fingers. The other arguments only apply to the
// last step.
fn making(
  lines: [Int],
  last_facing: End = :a,
  sag: Distance = 0,
  ram_waits: Bool = false,
  correction: Coordinate = 0,
) -> List<Step> {
  last = lines.size - 1
  lines[..last].map(line => Step { line, facing: :a })
    + [Step { line: lines[last], facing: last_facing, sag, ram_waits, correction }]
}

// How the tests write an outcome. It's only for two fingers if they do the same thing at the two
// ends of the wide edge, so a test of any other pair looks at their stops.
fn Outcome.summary(self) -> Text {
  match self {
    :two_fingers(left, right) => {
      expect left.position.z == 445_000 and right.position.z == 805_000
      expect left.summary() == right.summary()
      left.summary()
    }
    :one_finger(side, stop, parked) => "{side} alone at Z {stop.position.z}: {stop.summary()}; "
      + "parked at X {parked.x} R {parked.r} Z {parked.z}"
    :refused(reason) => "{reason}"
  }
}

fn Stop.summary(self) -> Text {
  "X {@position.x} R {@position.r}, back to {@retract.to.x} at {@retract.start_depth}"
}

// Plans a blank. It also checks that choosing a bend for one finger changes nothing, unless that
// bend was refused because of the fingers.
fn outcomes_of(blank: Blank, gauge: Backgauge = shop_gauge, die: Die = shop_die) -> List<Outcome> {
  outcomes = plan(gauge, die, blank)
  for i, outcome in outcomes {
    if outcome is not :refused(:finger_blocked(_, _) | :no_room_for_two) {
      expect plan_allowing_single_finger(gauge, die, blank, [i]) == outcomes
    }
  }

  outcomes
}

fn outcome_of(
  bend: Bend,
  gauge: Backgauge = shop_gauge,
  die: Die = shop_die,
  thickness: Length = 2_000,
) -> Outcome {
  outcomes_of(Blank { thickness, bends: [bend] }, gauge, die)[0]
}

fn outcome_if_chosen(bend: Bend, gauge: Backgauge = shop_gauge) -> Outcome {
  plan_allowing_single_finger(gauge, shop_die, blank_of([bend]), [0])[0]
}

// Plans a profile, and checks that its folded blank gets the same outcomes.
fn answers_of(profile: Profile, steps: [Step], die: Die = shop_die) -> List<Text> {
  answers = plan_profile(shop_gauge, die, profile, steps)
  expect answers.map(answer => answer.outcome) == outcomes_of(fold(profile, steps), die: die)
  answers.map(step => "depth {step.depth}, height {step.edge_height}: {step.outcome.summary()}")
}

fn last_answer(profile: Profile, steps: [Step], die: Die = shop_die) -> Text {
  answers_of(profile, steps, die)[steps.size - 1]
}

test "two fingers stand at the ends of the edge, at the same depth" {
  :two_fingers(left, right) = outcome_of(flange(48_000)) else panic("not placed")
  expect left.position == Position { x: 48_000, r: 15_000, z: 445_000 }
  expect right.position == Position { x: 48_000, r: 15_000, z: 805_000 }
}

test "on an edge that's longer than their travel, the fingers go as far as they can" {
  bend = Bend { flange_length: 48_000, edge: Span { min: -500_000, max: 2_000_000 } }
  :two_fingers(left, right) = outcome_of(bend) else panic("not placed")
  expect left.position.z == 0 and right.position.z == 1_250_000
}

test "fingers whose R and Z are set by hand stay where they are" {
  r = Span { min: 15_000, max: 15_000 }
  left = Finger { ..shop_finger, r, z: Span { min: 500_000, max: 500_000 } }
  right = Finger { ..shop_finger, r, z: Span { min: 700_000, max: 700_000 } }
  expect outcome_of(flange(48_000), Backgauge { left, right }) is :two_fingers(first, second)
    and first.position == Position { x: 48_000, r: 15_000, z: 500_000 }
    and second.position == Position { x: 48_000, r: 15_000, z: 700_000 }
}

test "each finger has its own height and retract depth" {
  gauge = Backgauge { ..shop_gauge, right: Finger { ..shop_finger, face_height: 22_000 } }
  :two_fingers(left, right) = outcome_of(flange(48_000), gauge) else panic("not placed")
  expect left.position.r == 15_000 and left.retract.finish_depth == 1_299
  expect right.position.r == 22_000 and right.retract.finish_depth == 1_999
}

test "two fingers need both their widths and the gap between them" {
  expect outcome_of(tab(90_000)) is :two_fingers(_, _)
  expect outcome_of(tab(89_999)) == :refused(:no_room_for_two)
}

test "a refusal names the finger that's blocked" {
  short = Finger { ..shop_finger, x: Span { min: 0, max: 40_000 } }
  expect outcome_of(flange(48_000), Backgauge { ..shop_gauge, left: short })
    == :refused(:finger_blocked(:left, :depth_out_of_reach))
  expect outcome_of(flange(48_000), Backgauge { ..shop_gauge, right: short })
    == :refused(:finger_blocked(:right, :depth_out_of_reach))
}

test "a bend that's refused doesn't stop the ones after it" {
  outcomes = plan(shop_gauge, shop_die, blank_of([flange(9_999), flange(10_000)]))
  expect outcomes is [:refused(:flange_too_short(10_000)), :two_fingers(_, _)]
}

expect plan(shop_gauge, shop_die, blank_of([])) == []

test "only a chosen bend gets one finger, and only if two don't fit" {
  blank = blank_of([tab(60_000), tab(60_000), tab(90_000)])
  expect plan_allowing_single_finger(shop_gauge, shop_die, blank, [2, 1, 1])
    is [:refused(:no_room_for_two), :one_finger(_, _, _), :two_fingers(_, _)]
  expect plan_allowing_single_finger(shop_gauge, shop_die, blank, [])
    == plan(shop_gauge, shop_die, blank)
}

test "choosing a bend that isn't there fails" {
  index = each(-1, 1)
  expect plan_allowing_single_finger(shop_gauge, shop_die, blank_of([tab(60_000)]), [
    0,
    index,
  ]) fails NoSuchBend { index }
}

test "one finger stands in the middle of the edge, and the other is parked" {
  expect outcome_if_chosen(tab(60_000)).summary()
    == "left alone at Z 625000: X 48000 R 15000, back to 68000 at 1099; "
      + "parked at X 600000 R 150000 Z 1250000"
}

test "the finger that gets nearer the middle is used" {
  gauge = Backgauge {
    ..shop_gauge,
    left: Finger { ..shop_finger, z: Span { min: 0, max: 620_000 } },
  }

  expect outcome_if_chosen(tab(60_000), gauge).summary()
    == "right alone at Z 625000: X 48000 R 15000, back to 68000 at 1099; "
      + "parked at X 600000 R 150000 Z 0"
}

// The finger that gauges a tab alone, if the left one can only go as far as `left_z` and the right
// one can only come as far as `right_z`.
fn side_used(bend: Bend, left_z: Distance, right_z: Distance) -> Side {
  left = Finger { ..shop_finger, z: Span { min: 0, max: left_z } }
  right = Finger { ..shop_finger, z: Span { min: right_z, max: 1_250_000 } }
  :one_finger(side, _, _) =
    outcome_if_chosen(bend, Backgauge { ..shop_gauge, left, right }) else panic("not placed")
  side
}

test "if neither finger gets to the middle, the nearer one is used, or the left in a tie" {
  // The middle is at 625_000.
  expect side_used(tab(60_000), 623_000, 630_000) == :left
  expect side_used(tab(60_000), 620_000, 627_000) == :right
  expect side_used(tab(60_000), 620_000, 630_000) == :left
}

test "the middle of an edge can fall between two micrometres" {
  // The middle is at 625_000.5.
  expect side_used(tab(60_001), 625_000, 625_001) == :left
  expect side_used(tab(60_001), 624_999, 625_001) == :right
  expect side_used(tab(60_001), 624_999, 625_002) == :left
}

test "a short flange is gauged by the only finger that comes far enough forward" {
  distant = Finger { ..shop_finger, x: Span { min: 30_000, max: 600_000 } }
  expect outcome_if_chosen(flange(12_000), Backgauge { ..shop_gauge, left: distant })
    is :one_finger(:right, _, _)
  expect outcome_if_chosen(flange(12_000), Backgauge { ..shop_gauge, right: distant })
    is :one_finger(:left, _, _)
}

test "a finger isn't parked where the sheet would hit it" {
  gauge = Backgauge {
    ..shop_gauge,
    right: Finger { ..shop_finger, x: Span { min: 0, max: 67_999 } },
  }

  expect outcome_if_chosen(flange(48_000), gauge)
    == :refused(:both_fingers_blocked(:other_finger_in_the_way, :no_room_to_retract))
}

test "a finger isn't parked where a lowered edge would swing into it" {
  left = Finger { ..shop_finger, retract_stroke: 30_000, ram_travel_during_retract: 0 }
  right = Finger { ..shop_finger, x: Span { min: 0, max: 72_999 } }
  expect outcome_if_chosen(
    Bend { ..flange(48_000), edge_height: -25_000 },
    Backgauge { left, right },
  ) == :refused(:both_fingers_blocked(:other_finger_in_the_way, :retract_too_short(25_000)))
}

test "a finger isn't sent into the one that's parked" {
  cramped = Finger { ..shop_finger, z: narrow_edge }
  expect outcome_if_chosen(tab(60_000), pair_of(cramped))
    == :refused(:both_fingers_blocked(:other_finger_in_the_way, :other_finger_in_the_way))
}

test "a failure or a refusal reads as a sentence" {
  expect "{Refusal.flange_too_short(10_000)}"
    == "the flange's length with its correction has to be at least 10000 µm to clear this die"
  expect "{Refusal.finger_blocked(:right, :retract_too_slow(99))}"
    == "the right finger can't finish pulling back by a ram depth of 99 µm"
  expect "{Refusal.both_fingers_blocked(:wider_than_edge, :no_room_to_retract)}"
    == "the left finger is too wide for the edge, "
      + "and the right finger has too little X travel left to pull back"
  expect "{NoSuchBend { index: 7 }}" == "the blank has no bend at index 7"
}

fn words_with_left(left: Finger, bend: Bend) -> Text {
  outcome_of(bend, Backgauge { ..shop_gauge, left }).summary()
}

test "the words for a blocked finger name the axis or the size that's at fault" {
  expect words_with_left(shop_finger, flange(600_001))
    == "the left finger can't reach the edge within its X travel"
  expect words_with_left(shop_finger, flange(580_001))
    == "the left finger has too little X travel left to pull back"
  expect words_with_left(Finger { ..shop_finger, face_height: 2_000 }, flange(48_000))
    == "the left finger has a face that's no taller than the sheet is thick"
  expect words_with_left(shop_finger, Bend {
    ..flange(48_000),
    edge_height: each(200_000, -50_000),
  }) == "the left finger can't cover the edge within its R travel"

  expect words_with_left(shop_finger, tab(39_999)) == "the left finger is too wide for the edge"
  expect words_with_left(Finger { ..shop_finger, z: Span { min: 0, max: 425_000 } }, flange(48_000))
    == "the left finger can't get onto the edge within its Z travel"
  expect words_with_left(shop_finger, Bend { ..flange(48_000), edge_height: -25_000 })
    == "the left finger has to pull back 25000 µm to clear the edge as it swings"
  expect words_with_left(shop_finger, flange(408_000))
    == "the left finger can't finish pulling back by a ram depth of 129 µm"
}

test "the words for two blocked fingers give each its own obstacle" {
  gauge = Backgauge {
    ..shop_gauge,
    right: Finger { ..shop_finger, x: Span { min: 0, max: 67_999 } },
  }

  expect outcome_if_chosen(flange(48_000), gauge).summary()
    == "the left finger needs the other one parked clear, and there's no room for that, "
      + "and the right finger has too little X travel left to pull back"
}

test "the words for no room fit a short edge, and a long one that's mostly beyond the travel" {
  // This edge would take two fingers if the part were moved to the left.
  off_the_end = Bend { flange_length: 48_000, edge: Span { min: 1_200_000, max: 1_600_000 } }
  expect outcome_of(each(tab(89_999), off_the_end)).summary()
    == "there's no room for two fingers side by side on the edge within their Z travel"
}

test "the largest numbers are still exact" {
  everywhere = Span { min: -kilometre, max: kilometre }
  giant = Finger {
    ..shop_finger,
    x: everywhere,
    r: everywhere,
    z: everywhere,
    face_height: kilometre,
  }

  die = Die { opening: kilometre, clearance: 0, width: 0 }
  bend = Bend { flange_length: kilometre - 20_000, edge: everywhere }
  blank = Blank { thickness: 50_000, bends: [bend] }
  outcomes = plan(Backgauge { left: giant, right: giant }, die, blank)
  expect outcomes is [:two_fingers(left, right)]
    and left.retract.to == Position { x: kilometre, r: kilometre, z: 20_000 - kilometre }
    and right.retract.finish_depth == 499_994_999
}

test "a size or a position can be anything up to a kilometre, and no more" {
  expect Length.of(each(1, 1_000_000_000)) is not none
  expect Length.of(each(0, 1_000_000_001)) is none
  expect Distance.of(each(0, 1_000_000_000)) is not none
  expect Distance.of(each(-1, 1_000_000_001)) is none
  expect Coordinate.of(each(-1_000_000_000, 1_000_000_000)) is not none
  expect Coordinate.of(each(-1_000_000_001, 1_000_000_001)) is none
}

test "fingers may touch unless they're given a gap" {
  gauge = Backgauge { left: shop_finger, right: shop_finger }
  expect outcome_of(tab(80_000), gauge) is :two_fingers(_, _)
  expect outcome_of(tab(79_999), gauge) == :refused(:no_room_for_two)
}

// A short tab is gauged alone, beside a `low_finger` whose X travel ends at `right_x`.
fn outcome_beside_low_finger(right_x: Distance) -> Outcome {
  right = Finger { ..low_finger, x: Span { min: 0, max: right_x } }
  gauge = Backgauge { ..shop_gauge, right }
  bend = Bend { flange_length: 10_000, edge: narrow_edge }
  outcome_if_chosen(bend, gauge)
}

test "a finger isn't parked in the die's body" {
  expect outcome_beside_low_finger(32_000).summary()
    == "left alone at Z 625000: X 10000 R 15000, back to 30000 at 8000; "
      + "parked at X 32000 R 5000 Z 1250000"
  expect outcome_beside_low_finger(31_999).summary()
    == "the left finger needs the other one parked clear, and there's no room for that, "
      + "and the right finger would hit the die's body"
}

test "of two equally central places, a single finger takes the lower Z" {
  bend = Bend { flange_length: 30_000, edge: Span { min: 595_000, max: 655_001 } }
  expect outcome_if_chosen(bend).summary()
    == "left alone at Z 625000: X 30000 R 15000, back to 50000 at 2163; "
      + "parked at X 600000 R 150000 Z 1250000"
}

test "either finger takes the lower Z, even below zero" {
  able = Finger { ..shop_finger, z: Span { min: -1_000_000, max: 0 } }
  unable = Finger { ..able, face_height: 2_000 }
  gauge = each(Backgauge { left: able, right: unable }, Backgauge { left: unable, right: able })
  bend = Bend { flange_length: 30_000, edge: Span { min: -655_001, max: -595_000 } }
  expect outcome_if_chosen(bend, gauge) is :one_finger(_, stop, _) and stop.position.z == -625_001
}

const flat_wing = Wing { flat_length: 48_000, hanging: [], overhead: [] }
const flat_outline = Outline { swing: 0, gain: 1_800, behind: flat_wing, in_front: flat_wing }

fn outlined(outline: Outline) -> Bend { Bend { ..flange(48_000), outline } }

// A flat edge, with this in front of the die.
fn fronted(in_front: Wing) -> Bend { outlined(Outline { ..flat_outline, in_front }) }

fn hanging_from(x: Distance) -> Wing {
  Wing { ..flat_wing, hanging: [Span { min: x, max: 50_000 }] }
}

test "a part that can't lie on the die has one reason, even if the bend was chosen" {
  (wing, words) = each(
    (Wing { ..flat_wing, flat_length: 8_000 }, "a leg is too short to rest on the die"),
    (hanging_from(29_999), "the part would hit the die"),
    (
      Wing { ..flat_wing, overhead: [Span { min: 0, max: 50_000 }] },
      "the part is in the punch's way",
    ),
    (
      Wing { ..flat_wing, flat_length: 9_559 },
      "a leg would slip into the die before the bend is square",
    ),
  )

  expect outcome_of(fronted(wing)).summary() == words
  expect outcome_if_chosen(fronted(wing)).summary() == words
}

test "the sheet may touch the die's body, which is at least as wide as the opening" {
  (width, nearest) = each((0, 8_000), (60_000, 30_000), (60_001, 30_001))
  die = Die { ..shop_die, width }
  touching = fronted(hanging_from(nearest))
  inside = fronted(hanging_from(nearest - 1))
  expect plan(shop_gauge, die, blank_of([touching, inside]))
    is [:two_fingers(_, _), :refused(:part_hits_die)]
}

fn corrected(length: Length, correction: Coordinate) -> Bend {
  Bend { ..flange(length), correction }
}

test "both fingers gauge at the corrected depth, and pull back from there" {
  expect outcome_of(corrected(200_000, 150)).summary() == "X 200150 R 15000, back to 220150 at 70"
  expect outcome_of(corrected(200_000, -100)).summary() == "X 199900 R 15000, back to 219900 at 70"
  expect outcome_of(each(corrected(200_000, 0), flange(200_000))).summary()
    == "X 200000 R 15000, back to 220000 at 70"
}

test "each bend has its own correction" {
  blank = blank_of([corrected(120_000, 1), flange(120_000), corrected(120_000, -1)])
  expect outcomes_of(blank).map(Outcome.summary) == [
    "X 120001 R 15000, back to 140001 at 264",
    "X 120000 R 15000, back to 140000 at 264",
    "X 119999 R 15000, back to 139999 at 264",
  ]
}

test "a single finger takes the correction too" {
  bend = Bend { flange_length: 150_000, edge: narrow_edge, correction: -80 }
  expect outcome_if_chosen(bend).summary()
    == "left alone at Z 625000: X 149920 R 15000, back to 169920 at 166; "
      + "parked at X 600000 R 150000 Z 1250000"
  expect plan_allowing_single_finger(shop_gauge, shop_die, blank_of([bend]), [])
    == [:refused(:no_room_for_two)]
  expect outcome_of(bend) == :refused(:no_room_for_two)
}

test "a hanging edge can be corrected" {
  expect outcome_of(Bend { ..corrected(60_000, -300), edge_height: -18_000, ram_waits: true })
      .summary()
    == "X 59700 R -3000, back to 79700 at 0"
}

test "a corrected flange rises as fast as its new length makes it" {
  expect outcome_of(corrected(25_000, 200)).summary() == "X 25200 R 15000, back to 45200 at 2823"
  expect outcome_of(corrected(25_000, -200)).summary() == "X 24800 R 15000, back to 44800 at 2895"
  expect outcome_of(corrected(267_999, 1)).summary()
    == "the left finger can't finish pulling back by a ram depth of 199 µm"
}

test "a correction can't take a finger into the die's clearance, but can take it out" {
  expect outcome_of(corrected(10_000, -1)).summary()
    == "the flange's length with its correction has to be at least 10000 µm to clear this die"
  expect outcome_of(corrected(9_999, 1)).summary() == "X 10000 R 15000, back to 30000 at 8000"
  expect outcome_of(Bend { ..corrected(32_000, -1), sag: 1 }).summary()
    == "the left finger would hit the die's body"
}

test "a correction can't take a finger beyond its travel, or the sheet up to a parked one" {
  expect outcome_of(corrected(580_000, 1)).summary()
    == "the left finger has too little X travel left to pull back"
  gauge = Backgauge {
    ..shop_gauge,
    right: Finger { ..shop_finger, x: Span { min: 0, max: 68_000 } },
  }

  expect outcome_if_chosen(tab(60_000), gauge) is :one_finger(:left, _, _)
  expect outcome_if_chosen(Bend { ..tab(60_000), correction: 1 }, gauge)
    == :refused(:both_fingers_blocked(:other_finger_in_the_way, :no_room_to_retract))
}

test "a correction that leaves no flange, or one of over a kilometre, is refused" {
  expect outcome_of(corrected(each(1, kilometre), -kilometre)).summary()
    == "the flange's length with its correction has to be at least 10000 µm to clear this die"
  expect outcome_of(corrected(each(1, kilometre), kilometre)).summary()
    == "the left finger can't reach the edge within its X travel"
}

test "a flange that its correction makes too short is told of the correction" {
  words = outcome_of(corrected(10_050, each(-100, -51))).summary()
  expect words.contains("correction") and words.contains(" 10000 µm")
  expect outcome_of(corrected(10_050, -50)).summary() == "X 10000 R 15000, back to 30000 at 8000"
}

test "a short flange's words are true of the length that they name" (
  die: Die,
  length: Length,
  correction: Coordinate,
) {
  outcome = outcome_of(corrected(length, correction), die: die)
  if outcome is :refused(:flange_too_short(_)) {
    words = outcome.summary()
    least = words.words().filter_map(word => word.to_int()).first() else panic("no number")
    named = if words.contains("correction") { length + correction } else { length }
    expect named < least
  }
}
