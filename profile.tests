import bytes { Bytes }
import codec
import json { Json }

test "a profile needs two legs, and one line between each two" {
  expect profile_of([], []).check_sizes() fails :too_few_legs
  expect profile_of([50_000], []).check_sizes() fails :too_few_legs
  expect profile_of([50_000, 50_000], []).check_sizes() fails :wrong_line_count
  expect profile_of([50_000, 50_000], [:up, :up]).check_sizes() fails :wrong_line_count
}

test "a leg has to be twice as long as the sheet is thick" {
  expect channel(each(3_999, 0, Int.min_value())).check_sizes() fails :leg_too_short(1)
  expect channel(4_000).check_sizes() succeeds
}

test "the legs and two gains for each line can come to a kilometre, and no more" {
  longest = kilometre - 2 * 23_200 - 4 * 1_800
  expect channel(longest).check_sizes() succeeds
  expect channel(each(longest + 1, Int.max_value())).check_sizes() fails :too_long
}

test "each step has to name a line that's there, and that no earlier step did" {
  line = each(-1, 2)
  expect channel().check_steps(from_a([0, line])) fails :no_such_line(1, line)
  expect channel().check_steps(from_a([0, 1, 0])) fails :line_named_twice(2, 0)
  expect channel().check_steps(from_a([1, 0])) succeeds
}

test "a bad profile's words name the culprit" {
  expect "{BadProfile.too_few_legs}" == "the profile has fewer than two legs"
  expect "{BadProfile.wrong_line_count}" == "the profile has to have one line between each two legs"
  expect "{BadProfile.leg_too_short(1)}" == "leg 1 is shorter than twice the sheet's thickness"
  expect "{BadProfile.too_long}"
    == "the legs, with two gains for each line, come to more than a kilometre"
  expect "{BadProfile.no_such_line(1, 2)}" == "step 1 names line 2, which the profile doesn't have"
  expect "{BadProfile.line_named_twice(2, 0)}" == "step 2 names line 0, as an earlier step did"
}

// The bend for the last of these steps.
fn last_bend(profile: Profile, steps: [Step]) -> Bend { fold(profile, steps).bends[steps.size - 1] }

fn depth_and_height(profile: Profile, steps: [Step]) -> (Int, Int) {
  bend = last_bend(profile, steps)
  (bend.flange_length, bend.edge_height)
}

test "a made bend adds its gain, and a line that isn't made yet stays flat" {
  expect depth_and_height(channel(), from_a([0])) == (23_200, 0)
  expect depth_and_height(channel(), from_a([0, 1])) == (98_200, 0)
  expect depth_and_height(channel(), from_a([1])) == (119_600, 0)
}

test "the sheet is turned over for a line that folds down" {
  (same, other) = each((Direction.up, Direction.down), (Direction.down, Direction.up))
  legs = [18_200, 30_200, 38_200]
  expect depth_and_height(profile_of(legs, [same, same]), from_a([0, 1])) == (32_000, 0)
  expect depth_and_height(profile_of(legs, [other, same]), from_a([0, 1])) == (32_000, -18_000)
}

test "the outline covers the side in front of the die, but the swing doesn't" {
  expect last_bend(z_section(), from_a([0]) + [Step { line: 1, facing: :b }]).outline == Outline {
    swing: 0,
    gain: 1_800,
    behind: Wing { flat_length: 38_200, hanging: [], overhead: [] },
    in_front: Wing {
      flat_length: 30_200,
      hanging: [Span { min: 30_000, max: 32_000 }],
      overhead: [Span { min: 30_000, max: 32_000 }],
    },
  }
}

test "a leg's flat length runs on across a line that isn't made" {
  expect last_bend(channel(4_000), from_a([0])).outline?.in_front.flat_length == 27_200
  expect last_bend(channel(4_000), from_a([1, 0])).outline?.in_front.flat_length == 4_000
}

test "a profile or a step that's at fault fails the whole call" {
  expect fold(channel(3_999), []) fails :leg_too_short(1)
  expect fold(channel(), from_a([0, 2])) fails :no_such_line(1, 2)
  expect fold(channel(), []).bends == []
}

// Each step's answer on README.md's machine and die, in the ticket's words.
fn answers(profile: Profile, steps: [Step]) -> List<Text> {
  plan_profile(shop_gauge, shop_die, profile, steps).map(answer => {
    "depth {answer.depth}, height {answer.edge_height}: " + match answer.outcome {
      :two_fingers(left, right) => {
        at = left.position
        expect at.x == answer.depth and at.z == 445_000
        expect right.position == Position { ..at, z: 805_000 }
        expect right.retract.start_depth == left.retract.start_depth
        "R {at.r}, back at {left.retract.start_depth}"
      }
      else => words_for(answer.outcome)
    }
  })
}

fn last_answer(profile: Profile, steps: [Step]) -> Text { answers(profile, steps)[steps.size - 1] }

test "a channel is gauged on its first flange's outside face" {
  expect answers(channel(), from_a([0, 1])) == [
    "depth 23200, height 0: R 15000, back at 3221",
    "depth 98200, height 0: R 15000, back at 376",
  ]
  expect last_answer(channel(), from_a([1])) == "depth 119600, height 0: R 15000, back at 265"
}

test "a step's sag and its waiting ram apply to that step alone" {
  expect last_answer(channel(396_400), from_a([0, 1]))
    == "depth 398200, height 0: the left finger can't finish pulling back by a ram depth of 133 µm"
  expect answers(channel(396_400), waiting_from_a([0, 1], sag: 3_000)) == [
    "depth 23200, height 0: R 15000, back at 3221",
    "depth 398200, height 0: R 12000, back at 102",
  ]
}

test "a Z's hanging flange is only gauged if the ram waits" {
  expect last_answer(z_section(), from_a([0, 1]))
    == "depth 32000, height -18000: the left finger can't finish pulling back by a ram depth of 0 µm"
  expect last_answer(z_section(), waiting_from_a([0, 1]))
    == "depth 32000, height -18000: R -3000, back at 0"
}

test "a Z's flange may touch the die's front, and come no nearer" {
  steps = from_a([0]) + [Step { line: 1, facing: :b }]
  expect last_answer(z_section(), steps) == "depth 38200, height 0: R 15000, back at 1521"
  expect last_answer(z_section(30_199), steps)
    == "depth 38200, height 0: the part would hit the die"
}

test "a refused step's bend is still made for the steps after it" {
  profile = profile_of([38_200, 26_400, 46_400, 23_200], [:down, :up, :up])
  expect answers(profile, from_a([0, 1, 2]))[1..] == [
    "depth 28200, height -38000: the part would hit the die",
    "depth 86200, height 28000: R 43000, back at 464",
  ]
}

test "a trough only hurries the retract if it can swing past the depth" {
  steps = from_a([0, 1, 2, 3, 4])
  expect last_answer(trough(38_200), steps) == "depth 124200, height 0: R 15000, back at 247"
  expect last_answer(trough(38_199), steps)
    == "depth 124199, height 0: the left finger can't finish pulling back by a ram depth of 0 µm"
}

test "the fingers have to pull back as far as a trough can swing" {
  steps = waiting_from_a([0, 1, 2, 3, 4])
  expect last_answer(trough(18_200), steps) == "depth 104200, height 0: R 15000, back at 0"
  expect last_answer(trough(18_199), steps)
    == "depth 104199, height 0: the left finger has to pull back 20001 µm to clear the edge as it swings"
}

test "neither side may fold back as far as the centre line" {
  expect last_answer(box_section(36_399), from_a([0, 1, 2]))
    == "depth 38200, height 0: R 15000, back at 1521"
  expect last_answer(box_section(36_400), from_a([0, 1, 2]))
    == "depth 38200, height 0: the part is in the punch's way"
  expect last_answer(box_section(36_400), from_a([0, 1]) + [Step { line: 2, facing: :b }])
    == "depth 23200, height 0: the part is in the punch's way"
}

test "the leg in front has to reach past the die's shoulder too" {
  expect last_answer(profile_of([50_000, 8_001], [:up]), from_a([0]))
    == "depth 50000, height 0: {slips}"
  expect last_answer(profile_of([50_000, 8_000], [:up]), from_a([0]))
    == "depth 50000, height 0: a leg is too short to rest on the die"
}

test "a channel's plan fails as a whole for a bad step or a short leg" {
  expect answers(channel(), from_a([0, 2])) fails :no_such_line(1, 2)
  expect answers(channel(), from_a([0, 0])) fails :line_named_twice(1, 0)
  expect answers(channel(3_999), from_a([0])) fails :leg_too_short(1)
  expect answers(channel(4_000), from_a([0])) == ["depth 23200, height 0: R 15000, back at 3221"]
}

// The last step of a narrow trough, with the right finger's X travel ending at `right_x`.
fn narrow_trough_outcome(right_x: Distance, chosen: [Int]) -> Outcome {
  left = Finger { ..shop_finger, retract_stroke: 30_000 }
  right = Finger { ..shop_finger, x: Span { min: 5_000, max: right_x } }
  profile = Profile { ..trough(13_200), edge: narrow_edge }
  blank = fold(profile, waiting_from_a([0, 1, 2, 3, 4]))
  plan_allowing_single_finger(Backgauge { ..shop_gauge, left, right }, shop_die, blank, chosen)[4]
}

test "a chosen step gets one finger, if the other can park beyond the trough's swing" {
  :one_finger(side, stop, parked) = narrow_trough_outcome(124_200, [4]) else panic("not placed")
  expect side == :left and stop.retract.start_depth == 0 and stop.retract.finish_depth == 0
  expect stop.position == Position { x: 99_200, r: 15_000, z: 625_000 }
  expect parked == Position { x: 124_200, r: 150_000, z: 1_250_000 }
  expect narrow_trough_outcome(124_199, [4])
    == :refused(:both_fingers_blocked(:other_finger_in_the_way, :retract_too_short(25_000)))
  expect narrow_trough_outcome(124_200, [3])
    == :refused(:finger_blocked(:right, :retract_too_short(25_000)))
}

test "a profile that's a kilometre long is still exact" {
  profile = profile_of([kilometre - 67_200, 30_000, 30_000], [:up, :down])
  expect answers(profile, from_a([0, 1])) == [
    "depth 999932800, height 0: the left finger can't reach the edge within its X travel",
    "depth 31800, height -999932600: the part would hit the die",
  ]
}

// Like `answers`, but with where the fingers stand and pull back to.
fn gauged_answers(profile: Profile, steps: [Step]) -> List<Text> {
  plan_profile(shop_gauge, shop_die, profile, steps)
    .map(answer => "depth {answer.depth}, height {answer.edge_height}: {pair_text(answer.outcome)}")
}

const corrected_channel_steps: List<Step> = [
  Step { line: 0, facing: :a },
  Step { line: 1, facing: :a, correction: -60 },
]

test "a step is gauged at its corrected depth, and still gives the depth that it folds to" {
  expect gauged_answers(channel(), corrected_channel_steps) == [
    "depth 23200, height 0: X 23200 R 15000, back to 43200 at 3221",
    "depth 98200, height 0: X 98140 R 15000, back to 118140 at 376",
  ]
}

test "a step that's chosen for one finger takes its correction too" {
  blank = fold(Profile { ..channel(), edge: narrow_edge }, corrected_channel_steps)
  expect blank.bends.map(bend => bend.flange_length) == [23_200, 98_200]
  expect plan_allowing_single_finger(shop_gauge, shop_die, blank, [0, 1])
      is [:one_finger(:left, first, _), :one_finger(:left, second, _)]
    and first.position == Position { x: 23_200, r: 15_000, z: 625_000 }
    and second.position == Position { x: 98_140, r: 15_000, z: 625_000 }
}

test "later steps fold the profile as it's given, whatever an earlier one's correction" {
  steps = [Step { line: 1, facing: :a, correction: 100 }, Step { line: 0, facing: :b }]
  expect gauged_answers(channel(), steps) == [
    "depth 119600, height 0: X 119700 R 15000, back to 139700 at 265",
    "depth 98200, height 0: X 98200 R 15000, back to 118200 at 376",
  ]
}

// What happens to a corrected step, after these lines are made. Choosing it makes no difference.
fn verdict(
  profile: Profile,
  earlier: [Int],
  line: Int,
  facing: End,
  correction: Coordinate,
) -> Text {
  steps = from_a(earlier) + [Step { line, facing, ram_waits: true, correction }]
  last = earlier.size
  outcome = plan_profile(shop_gauge, shop_die, profile, steps)[last].outcome
  expect plan_allowing_single_finger(shop_gauge, shop_die, fold(profile, steps), [last])[last]
    == outcome
  if outcome is :two_fingers(left, _) { "X {left.position.x}" } else { words_for(outcome) }
}

test "a correction moves a hanging flange into the die, or out of it" {
  expect verdict(z_section(), [0], 1, :b, 1) == "the part would hit the die"
  expect verdict(z_section(), [0], 1, :b, -1) == "X 38199"
  expect verdict(z_section(30_199), [0], 1, :b, -1) == "X 38199"
  expect verdict(z_section(), [0], 1, :a, -1) == "the part would hit the die"
  expect verdict(z_section(30_199), [0], 1, :a, 1) == "X 32000"
}

test "a correction moves a returning leg into the punch's way, or out of it" {
  expect verdict(box_section(36_399), [0, 1], 2, :a, -1) == "the part is in the punch's way"
  expect verdict(box_section(36_400), [0, 1], 2, :a, 1) == "X 38201"
  expect verdict(box_section(36_399), [0, 1], 2, :b, 1) == "the part is in the punch's way"
  expect verdict(box_section(36_400), [0, 1], 2, :b, -1) == "X 23199"
}

test "a correction moves a leg off the die's shoulder, or onto it" {
  too_short = "a leg is too short to rest on the die"
  expect verdict(profile_of([50_000, 8_001], [:up]), [], 0, :a, 1) == too_short
  expect verdict(profile_of([50_000, 8_000], [:up]), [], 0, :a, -1) == slips
  expect verdict(Profile { ..profile_of([50_000, 8_000], [:up]), gain: 4_000 }, [], 0, :a, -1)
    == "X 49999"
  expect verdict(channel(8_001), [0], 1, :a, -1) == too_short
  expect verdict(channel(8_000), [0], 1, :a, 200) == slips
  expect verdict(Profile { ..channel(8_000), gain: 4_000 }, [0], 1, :a, 200) == "X 12200"
}

test "a flat leg that a correction moves under the punch isn't in its way" {
  expect verdict(channel(4_000), [], 1, :a, -5_000) == "X 22200"
  expect verdict(channel(4_000), [], 1, :b, 5_000) == "X 28200"
}

test "the greatest correction on the longest part is refused, and its depth is still exact" {
  profile = profile_of([30_000, kilometre - 67_200, 30_000], [:up, :down])
  correction = each(-kilometre, kilometre)
  expect gauged_answers(profile, from_a([0]) + [Step { line: 1, facing: :a, correction }])[1]
    == "depth 999934600, height -29800: a leg is too short to rest on the die"
}

const slips = "a leg would slip into the die before the bend is square"

test "a leg of thick plate has to stay on the shoulder, though a plain flange keeps its rule" {
  die = Die { opening: 80_000, clearance: 2_000, width: 120_000 }
  (first, expected) =
    each((42_000, slips), (47_799, slips), (47_800, "X 47800 R 15000, back to 67800 at 12620"))

  plate = Profile { ..profile_of([first, 200_000], [:up]), thickness: 10_000, gain: 9_000 }
  answer = plan_profile(shop_gauge, die, plate, from_a([0]))[0]
  expect answer.depth == first and pair_text(answer.outcome) == expected
  expect pair_text(pair_outcome(shop_finger, die, flange(42_000), thickness: 10_000))
    == "X 42000 R 15000, back to 62000 at 40000"
}

// The outcome of a part's only bend, which has 50 mm behind it. Choosing it makes no difference.
fn front_leg_text(leg: Int, correction: Coordinate = 0, gain: Distance = 1_800) -> Text {
  profile = Profile { ..profile_of([50_000, leg], [:up]), gain }
  steps = [Step { line: 0, facing: :a, correction }]
  outcome = plan_profile(shop_gauge, shop_die, profile, steps)[0].outcome
  expect plan_allowing_single_finger(shop_gauge, shop_die, fold(profile, steps), [0]) == [outcome]
  pair_text(outcome)
}

test "the leg in front has to stay on the shoulder too, from where the corrected sheet lies" {
  expect front_leg_text(9_560) == "X 50000 R 15000, back to 70000 at 1038"
  expect front_leg_text(9_560, correction: 1) == slips
  expect front_leg_text(each(9_559, 8_001)) == slips
  expect front_leg_text(9_559, correction: -1) == "X 49999 R 15000, back to 69999 at 1038"
}

test "however large the gain, the flat leg has to reach past the shoulder" {
  expect front_leg_text(8_001, gain: 4_000) == "X 50000 R 15000, back to 70000 at 1038"
  expect front_leg_text(8_000, gain: 4_000) == "a leg is too short to rest on the die"
}

test "a leg that ends at a made bend still only counts one gain" {
  (middle, second) = each((9_560, "X 50000 R 15000, back to 70000 at 1038"), (9_559, slips))
  steps = [Step { line: 0, facing: :a }, Step { line: 1, facing: :b }]
  expect gauged_answers(profile_of([18_200, middle, 50_000], [:up, :up]), steps) == [
    "depth 18200, height 0: X 18200 R 15000, back to 38200 at 4898",
    "depth 50000, height 0: {second}",
  ]
}

// The outcomes once the last bend of a folded blank is given this correction. Choosing that bend
// makes no difference.
fn corrected_after_fold(profile: Profile, steps: [Step], correction: Coordinate) -> List<Text> {
  last = steps.size - 1
  var blank = fold(profile, steps)
  blank.bends[last].correction = correction
  outcomes = plan(shop_gauge, shop_die, blank)
  expect plan_allowing_single_finger(shop_gauge, shop_die, blank, [last]) == outcomes
  outcomes.map(pair_text)
}

test "a correction that's put on a folded Z moves its flange into the die, or out of it" {
  (on_step, on_bend, second) = each(
    (0, 150, "the part would hit the die"),
    (150, 0, "X 38200 R 15000, back to 58200 at 1521"),
    (150, -150, "X 38050 R 15000, back to 58050 at 1530"),
  )

  steps = [Step { line: 0, facing: :a }, Step { line: 1, facing: :b, correction: on_step }]
  expect corrected_after_fold(z_section(), steps, on_bend)
    == ["X 18200 R 15000, back to 38200 at 4898", second]
}

test "a correction that's put on a folded bend moves a returning leg into the punch's way" {
  (correction, third) =
    each((0, "X 38200 R 15000, back to 58200 at 1521"), (-1, "the part is in the punch's way"))
  expect corrected_after_fold(box_section(36_399), from_a([0, 1, 2]), correction)[2] == third
}

test "a correction that's put on a folded bend makes a leg slip" {
  expect corrected_after_fold(profile_of([50_000, 9_560], [:up]), from_a([0]), 1) == [slips]
}

// This correction takes a Z's hanging flange into the die.
const corrected_z_steps: List<Step> = [
  Step { line: 0, facing: :a },
  Step { line: 1, facing: :b, correction: 150 },
]

test "a correction that's put on a folded bend reaches a single finger, or stops it" {
  var blank = fold(Profile { ..z_section(), edge: narrow_edge }, corrected_z_steps)
  expect plan_allowing_single_finger(shop_gauge, shop_die, blank, [1])[1]
    == :refused(:part_hits_die)
  blank.bends[1].correction = -150
  expect plan_allowing_single_finger(shop_gauge, shop_die, blank, [1])[1]
      is :one_finger(:left, stop, _)
    and stop.position == Position { x: 38_050, r: 15_000, z: 625_000 }
}

test "a coiled or corrugated part's outlines don't grow with its legs" {
  pattern: List<Direction> = each([:up], [:up, :down], [:up, :down, :down, :up])
  lines = List.filled_by(200, line => pattern[line % pattern.size])
  for bend in fold(
    profile_of(List.filled(201, 30_000), lines),
    from_a(List.filled_by(200, line => line)),
  ).bends {
    expect bend.outline is some(outline)
      and outline.behind.hanging.size + outline.behind.overhead.size <= 2
  }
}

test "a leg that crosses over the die and hangs in front only hits it once it's corrected that far" {
  profile = profile_of([100_000, 150_000, 26_400, 36_400, 200_000], [:up, :up, :up, :up])
  (correction, words) =
    each((83_400, "the part is in the punch's way"), (83_401, "the part would hit the die"))
  expect corrected_after_fold(profile, from_a([0, 1, 2, 3]), correction)[3] == words
}

data SavedBlank is Json, Bytes { blank: Blank }

test "a folded blank can be saved, loaded and then given another correction" {
  saved = SavedBlank { blank: fold(z_section(), corrected_z_steps) }
  expect bytes.try_decode<SavedBlank>(bytes.encode(saved)) == saved
  var blank = json.decode<SavedBlank>(json.encode(saved)).blank
  expect plan(shop_gauge, shop_die, blank)[1] == :refused(:part_hits_die)
  blank.bends[1].correction = 0
  expect plan(shop_gauge, shop_die, blank)[1] is :two_fingers(_, _)
}

// These were written for that Z by the version whose outlines included the correction.
test "a blank whose outlines only hold for one correction doesn't load" {
  as_json = `{"blank":{"thickness":2000,"bends":[{"flange_length":38200,`
    + `"edge":{"min":425000,"max":825000},"edge_height":0,"sag":0,"ram_waits":false,`
    + `"correction":150,"outline":{"swing":0,"shortest_leg":30050,"nearest_hanging":29850,`
    + `"folds_over_centre":false}}]}}`
  as_bytes = codec.from_base64(
    "ga5zghrIwNwZ0AeiB1U+hkrKjjXE0N+n7sj0AACCuzTYjBqolgwaKHwGAACEDFk8mQGvI/UAGRhH4AAZGEcYlgCCuzTYjB"
      + "qolgwaKHwGAACEDFk8mQGvI/UAGWJ1GZp0ABk4lQ=="
  ) else panic("not base64")

  expect json.decode<SavedBlank>(as_json) fails json.Error {
    path: "blank.bends[0].outline.gain",
    ..,
  }

  expect bytes.try_decode<SavedBlank>(as_bytes) is none
}

test "a Z that hangs within the die's body is refused, unless the width is given as 0" {
  (width, expected) =
    each((60_000, "the part would hit the die"), (0, "X 22000 R -3000, back to 42000 at 0"))
  steps = [0, 1].map(line => Step { line, facing: :a, ram_waits: true })
  answer = plan_profile(shop_gauge, Die { ..shop_die, width }, z_section(20_200), steps)[1]
  expect pair_text(answer.outcome) == expected
}
