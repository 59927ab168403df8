// The machine, the die, the parts and the helpers that all of the test files share, and then the
// tests of whole jobs and of corrections. Each other rule is tested beside the file that has it.

// README.md's machine and die.
const shop_finger = Finger {
  x: Span { min: 5_000, max: 600_000 },
  r: Span { min: -20_000, max: 150_000 },
  z: Span { min: 0, max: 1_250_000 },
  width: 40_000,
  face_height: 15_000,
  retract_stroke: 20_000,
  ram_travel_during_retract: 200,
}

const shop_gauge = pair_of(shop_finger)
const shop_die = Die { opening: 16_000, clearance: 2_000, width: 60_000 }

fn pair_of(finger: Finger) -> Backgauge {
  Backgauge { left: finger, right: finger, finger_gap: 10_000 }
}

// The ram waits while this one pulls back.
const awaited_finger = Finger { ..shop_finger, ram_travel_during_retract: 0 }

// This one can't lift its face above the die's top.
const low_finger = Finger { ..shop_finger, r: Span { min: -20_000, max: 5_000 } }

// Two fingers stand on the wide edge at Z 445 and 805 mm. The narrow one only has room for one.
const wide_edge = Span { min: 425_000, max: 825_000 }
const narrow_edge = Span { min: 595_000, max: 655_000 }

fn flange(length: Length) -> Bend { Bend { flange_length: length, edge: wide_edge } }

// A 48 mm flange, whose edge begins where the narrow one does.
fn tab(edge_length: Length) -> Bend {
  Bend { flange_length: 48_000, edge: Span { ..narrow_edge, max: narrow_edge.min + edge_length } }
}

fn blank_of(bends: [Bend]) -> Blank { Blank { thickness: 2_000, bends } }

fn profile_of(legs: [Int], lines: [Direction]) -> Profile {
  Profile { thickness: 2_000, edge: wide_edge, gain: 1_800, legs, lines }
}

// One bend, with 50 mm toward end A.
fn l_section(second: Int, gain: Distance = 1_800) -> Profile {
  Profile { ..profile_of([50_000, second], [:up]), gain }
}

fn channel(middle: Int = 96_400) -> Profile { profile_of([23_200, middle, 23_200], [:up, :up]) }

fn z_section(middle: Int = 30_200) -> Profile { profile_of([18_200, middle, 38_200], [:up, :down]) }

fn box_section(first: Int) -> Profile {
  profile_of([first, 26_400, 36_400, 23_200], [:up, :up, :up])
}

fn trough(first: Int) -> Profile {
  profile_of([first, 36_400, 36_400, 36_400, 46_400, 50_000], [:down, :up, :up, :down, :up])
}

// Makes these lines in turn, with end A facing the fingers. The other arguments only apply to the
// last step.
fn making(
  lines: [Int],
  last_facing: End = :a,
  sag: Distance = 0,
  ram_waits: Bool = false,
  correction: Coordinate = 0,
) -> List<Step> {
  last = lines.size - 1
  lines[..last].map(line => Step { line, facing: :a })
    + [Step { line: lines[last], facing: last_facing, sag, ram_waits, correction }]
}

// The bend for the last of these steps.
fn last_bend(profile: Profile, steps: [Step]) -> Bend { fold(profile, steps).bends[steps.size - 1] }

// A folded blank, whose last bend is then given this correction.
fn fold_and_correct(profile: Profile, steps: [Step], correction: Coordinate) -> Blank {
  var blank = fold(profile, steps)
  blank.bends[steps.size - 1].correction = correction
  blank
}

// How the tests write an outcome. It's only for two fingers if they do the same thing at the two
// ends of the wide edge, so a test of any other pair looks at their stops.
fn Outcome.summary(self) -> Text {
  match self {
    :two_fingers(left, right) => {
      expect left.position.z == 445_000 and right.position.z == 805_000
      expect left.summary() == right.summary()
      left.summary()
    }
    :one_finger(side, stop, parked) => "{side} alone at Z {stop.position.z}: {stop.summary()}; "
      + "parked at X {parked.x} R {parked.r} Z {parked.z}"
    :refused(reason) => "{reason}"
  }
}

fn Stop.summary(self) -> Text {
  "X {@position.x} R {@position.r}, back to {@retract.to.x} at {@retract.start_depth}"
}

// What a finger can do for a bend in 2 mm sheet.
fn reach(finger: Finger, bend: Bend) -> Reach { finger.reach(shop_die, 2_000, bend) }

// Plans a blank. It also checks that choosing a bend for one finger changes nothing, unless that
// bend was refused because of the fingers.
fn outcomes_of(blank: Blank, gauge: Backgauge = shop_gauge, die: Die = shop_die) -> List<Outcome> {
  outcomes = plan(gauge, die, blank)
  for i, outcome in outcomes {
    if outcome is not :refused(:finger_blocked(_, _) | :no_room_for_two) {
      expect plan_allowing_single_finger(gauge, die, blank, [i]) == outcomes
    }
  }

  outcomes
}

fn outcome_of(
  bend: Bend,
  gauge: Backgauge = shop_gauge,
  die: Die = shop_die,
  thickness: Length = 2_000,
) -> Outcome {
  outcomes_of(Blank { thickness, bends: [bend] }, gauge, die)[0]
}

fn outcome_if_chosen(bend: Bend, gauge: Backgauge = shop_gauge) -> Outcome {
  plan_allowing_single_finger(gauge, shop_die, blank_of([bend]), [0])[0]
}

// Plans a profile, and checks that its folded blank gets the same outcomes.
fn answers_of(profile: Profile, steps: [Step], die: Die = shop_die) -> List<Text> {
  answers = plan_profile(shop_gauge, die, profile, steps)
  expect answers.map(answer => answer.outcome) == outcomes_of(fold(profile, steps), die: die)
  answers.map(step => "depth {step.depth}, height {step.edge_height}: {step.outcome.summary()}")
}

fn last_answer(profile: Profile, steps: [Step], die: Die = shop_die) -> Text {
  answers_of(profile, steps, die)[steps.size - 1]
}

// Whole jobs.

test "a bend that's refused doesn't stop the ones after it" {
  outcomes = plan(shop_gauge, shop_die, blank_of([flange(9_999), flange(10_000)]))
  expect outcomes is [:refused(:flange_too_short(10_000)), :two_fingers(_, _)]
}

expect plan(shop_gauge, shop_die, blank_of([])) == []

test "a hat is bent from both ends, and its last two edges hang" {
  hat = profile_of([18_200, 36_400, 96_400, 36_400, 18_200], [:down, :up, :up, :down])
  steps = [
    Step { line: 0, facing: :a },
    Step { line: 3, facing: :b },
    Step { line: 1, facing: :a, ram_waits: true },
    Step { line: 2, facing: :b, ram_waits: true },
  ]

  expect answers_of(hat, steps) == [
    "depth 18200, height 0: X 18200 R 15000, back to 38200 at 4898",
    "depth 18200, height 0: X 18200 R 15000, back to 38200 at 4898",
    "depth 38200, height -18000: X 38200 R -3000, back to 58200 at 0",
    "depth 38200, height -18000: X 38200 R -3000, back to 58200 at 0",
  ]
}

test "a step's sag and its waiting ram apply to that step alone" {
  expect last_answer(channel(396_400), making([0, 1]))
    == "depth 398200, height 0: the left finger can't finish pulling back by a ram depth of 133 µm"
  expect answers_of(channel(396_400), making([0, 1], sag: 3_000, ram_waits: true)) == [
    "depth 23200, height 0: X 23200 R 15000, back to 43200 at 3221",
    "depth 398200, height 0: X 398200 R 12000, back to 418200 at 102",
  ]
}

test "a step can have a sag, a correction and a waiting ram all at once" {
  steps = making([0, 1], sag: 2_000, ram_waits: true, correction: -120)
  expect last_answer(channel(196_400), steps)
    == "depth 198200, height 0: X 198080 R 13000, back to 218080 at 231"
  expect plan_profile(shop_gauge, shop_die, channel(196_400), steps)[1].outcome
      is :two_fingers(left, right)
    and left.retract.finish_depth == 231
    and right.retract.finish_depth == 231
}

test "on a narrow channel, only the chosen step is gauged, by the finger that reaches its middle" {
  left = Finger { ..shop_finger, z: Span { min: 0, max: 615_000 } }
  gauge = Backgauge { ..shop_gauge, left }
  steps = making([0, 1], sag: 1_000, correction: 40)
  blank = fold(Profile { ..channel(), edge: narrow_edge }, steps)
  outcomes = plan_allowing_single_finger(gauge, shop_die, blank, [1])
  expect outcomes[0] == :refused(:no_room_for_two)
  expect outcomes[1].summary()
    == "right alone at Z 625000: X 98240 R 14000, back to 118240 at 331; "
      + "parked at X 600000 R 150000 Z 0"
  expect plan_allowing_single_finger(gauge, shop_die, blank, [2]) fails NoSuchBend { index: 2 }
  expect "{NoSuchBend { index: 2 }}" == "the blank has no bend at index 2"
}

test "the largest numbers are still exact" {
  everywhere = Span { min: -kilometre, max: kilometre }
  giant = Finger {
    ..shop_finger,
    x: everywhere,
    r: everywhere,
    z: everywhere,
    face_height: kilometre,
  }

  die = Die { opening: kilometre, clearance: 0, width: 0 }
  bend = Bend { flange_length: kilometre - 20_000, edge: everywhere }
  blank = Blank { thickness: 50_000, bends: [bend] }
  outcomes = plan(Backgauge { left: giant, right: giant }, die, blank)
  expect outcomes is [:two_fingers(left, right)]
    and left.retract.to == Position { x: kilometre, r: kilometre, z: 20_000 - kilometre }
    and right.retract.finish_depth == 499_994_999
}

// Corrections. How one moves the rest of a profile is tested with each rule in outline.tests.

fn corrected(length: Length, correction: Coordinate) -> Bend {
  Bend { ..flange(length), correction }
}

test "both fingers gauge at the corrected depth, and pull back from there" {
  expect outcome_of(corrected(200_000, 150)).summary() == "X 200150 R 15000, back to 220150 at 70"
  expect outcome_of(corrected(200_000, -100)).summary() == "X 199900 R 15000, back to 219900 at 70"
  expect outcome_of(each(corrected(200_000, 0), flange(200_000))).summary()
    == "X 200000 R 15000, back to 220000 at 70"
}

test "a hanging edge can be corrected" {
  expect outcome_of(Bend { ..corrected(60_000, -300), edge_height: -18_000, ram_waits: true })
      .summary()
    == "X 59700 R -3000, back to 79700 at 0"
}

test "a step is gauged at its corrected depth, and still gives the depth that it folds to" {
  expect answers_of(channel(), making([0, 1], correction: -60)) == [
    "depth 23200, height 0: X 23200 R 15000, back to 43200 at 3221",
    "depth 98200, height 0: X 98140 R 15000, back to 118140 at 376",
  ]
}

test "each bend has its own correction" {
  blank = blank_of([corrected(120_000, 1), flange(120_000), corrected(120_000, -1)])
  expect outcomes_of(blank).map(Outcome.summary) == [
    "X 120001 R 15000, back to 140001 at 264",
    "X 120000 R 15000, back to 140000 at 264",
    "X 119999 R 15000, back to 139999 at 264",
  ]
}

test "later steps fold the profile as it's given, whatever an earlier one's correction" {
  steps = [Step { line: 1, facing: :a, correction: 100 }, Step { line: 0, facing: :b }]
  expect answers_of(channel(), steps) == [
    "depth 119600, height 0: X 119700 R 15000, back to 139700 at 265",
    "depth 98200, height 0: X 98200 R 15000, back to 118200 at 376",
  ]
}

test "a single finger takes the correction too" {
  bend = Bend { flange_length: 150_000, edge: narrow_edge, correction: -80 }
  expect outcome_if_chosen(bend).summary()
    == "left alone at Z 625000: X 149920 R 15000, back to 169920 at 166; "
      + "parked at X 600000 R 150000 Z 1250000"
  expect plan_allowing_single_finger(shop_gauge, shop_die, blank_of([bend]), [])
    == [:refused(:no_room_for_two)]
  expect outcome_of(bend) == :refused(:no_room_for_two)
}

test "a step that's chosen for one finger takes its correction too" {
  blank = fold(Profile { ..channel(), edge: narrow_edge }, making([0, 1], correction: -60))
  expect blank.bends.map(bend => bend.flange_length) == [23_200, 98_200]
  expect plan_allowing_single_finger(shop_gauge, shop_die, blank, [0, 1])
      is [:one_finger(:left, first, _), :one_finger(:left, second, _)]
    and first.position == Position { x: 23_200, r: 15_000, z: 625_000 }
    and second.position == Position { x: 98_140, r: 15_000, z: 625_000 }
}

test "a correction that's put on a folded bend reaches a single finger, or stops it" {
  steps = making([0, 1], last_facing: :b, correction: 150)
  var blank = fold(Profile { ..z_section(), edge: narrow_edge }, steps)
  expect plan_allowing_single_finger(shop_gauge, shop_die, blank, [1])[1]
    == :refused(:part_hits_die)
  blank.bends[1].correction = -150
  expect plan_allowing_single_finger(shop_gauge, shop_die, blank, [1])[1]
      is :one_finger(:left, stop, _)
    and stop.position == Position { x: 38_050, r: 15_000, z: 625_000 }
}

test "a corrected flange rises as fast as its new length makes it" {
  expect outcome_of(corrected(25_000, 200)).summary() == "X 25200 R 15000, back to 45200 at 2823"
  expect outcome_of(corrected(25_000, -200)).summary() == "X 24800 R 15000, back to 44800 at 2895"
  expect outcome_of(corrected(267_999, 1)).summary()
    == "the left finger can't finish pulling back by a ram depth of 199 µm"
}

test "a correction can't take a finger into the die's clearance, but can take it out" {
  expect outcome_of(corrected(10_000, -1)).summary()
    == "the flange's length with its correction has to be at least 10000 µm to clear this die"
  expect outcome_of(corrected(9_999, 1)).summary() == "X 10000 R 15000, back to 30000 at 8000"
  expect outcome_of(Bend { ..corrected(32_000, -1), sag: 1 }).summary()
    == "the left finger would hit the die's body"
}

test "a correction can't take a finger beyond its travel, or the sheet up to a parked one" {
  expect outcome_of(corrected(580_000, 1)).summary()
    == "the left finger has too little X travel left to pull back"
  gauge = Backgauge {
    ..shop_gauge,
    right: Finger { ..shop_finger, x: Span { min: 0, max: 68_000 } },
  }

  expect outcome_if_chosen(tab(60_000), gauge) is :one_finger(:left, _, _)
  expect outcome_if_chosen(Bend { ..tab(60_000), correction: 1 }, gauge)
    == :refused(:both_fingers_blocked(:other_finger_in_the_way, :no_room_to_retract))
}

test "a correction that leaves no flange, or one of over a kilometre, is refused" {
  expect outcome_of(corrected(each(1, kilometre), -kilometre)).summary()
    == "the flange's length with its correction has to be at least 10000 µm to clear this die"
  expect outcome_of(corrected(each(1, kilometre), kilometre)).summary()
    == "the left finger can't reach the edge within its X travel"
}
