test "a profile needs two legs, and one line between each two" {
  expect profile_of([], []).check_sizes() fails :too_few_legs
  expect profile_of([50_000], []).check_sizes() fails :too_few_legs
  expect profile_of([50_000, 50_000], []).check_sizes() fails :wrong_line_count
  expect profile_of([50_000, 50_000], [:up, :up]).check_sizes() fails :wrong_line_count
}

test "a leg has to be twice as long as the sheet is thick" {
  expect channel(each(3_999, 0, Int.min_value())).check_sizes() fails :leg_too_short(1)
  expect channel(4_000).check_sizes() succeeds
}

test "the legs and two gains for each line can come to a kilometre, and no more" {
  longest = kilometre - 2 * 23_200 - 4 * 1_800
  expect channel(longest).check_sizes() succeeds
  expect channel(each(longest + 1, Int.max_value())).check_sizes() fails :too_long
}

test "each step has to name a line that's there, and that no earlier step did" {
  line = each(-1, 2)
  expect channel().check_steps(making([0, line])) fails :no_such_line(1, line)
  expect channel().check_steps(making([0, 1, 0])) fails :line_named_twice(2, 0)
  expect channel().check_steps(making([1, 0])) succeeds
}

// The bend for the last of these steps.
fn last_bend(profile: Profile, steps: [Step]) -> Bend { fold(profile, steps).bends[steps.size - 1] }

fn depth_and_height(profile: Profile, steps: [Step]) -> (Int, Int) {
  bend = last_bend(profile, steps)
  (bend.flange_length, bend.edge_height)
}

test "a made bend adds its gain, and a line that isn't made yet stays flat" {
  expect depth_and_height(channel(), making([0])) == (23_200, 0)
  expect depth_and_height(channel(), making([0, 1])) == (98_200, 0)
  expect depth_and_height(channel(), making([1])) == (119_600, 0)
}

test "the sheet is turned over for a line that folds down" {
  (same, other) = each((Direction.up, Direction.down), (Direction.down, Direction.up))
  legs = [18_200, 30_200, 38_200]
  expect depth_and_height(profile_of(legs, [same, same]), making([0, 1])) == (32_000, 0)
  expect depth_and_height(profile_of(legs, [other, same]), making([0, 1])) == (32_000, -18_000)
}

test "the outline covers the wing in front of the die, but the swing doesn't" {
  expect last_bend(z_section(), making([0, 1], last_facing: :b)).outline == Outline {
    swing: 0,
    gain: 1_800,
    behind: Wing { flat_length: 38_200, hanging: [], overhead: [] },
    in_front: Wing {
      flat_length: 30_200,
      hanging: [Span { min: 30_000, max: 32_000 }],
      overhead: [Span { min: 30_000, max: 32_000 }],
    },
  }
}

test "a leg's flat length runs on across a line that isn't made" {
  expect last_bend(channel(4_000), making([0])).outline?.in_front.flat_length == 27_200
  expect last_bend(channel(4_000), making([1, 0])).outline?.in_front.flat_length == 4_000
}

test "a profile or a step that's at fault fails the whole call" {
  expect fold(channel(3_999), []) fails :leg_too_short(1)
  expect fold(channel(), making([0, 2])) fails :no_such_line(1, 2)
  expect fold(channel(), []).bends == []
}

test "a channel is gauged on its first flange's outside face" {
  expect answers_of(channel(), making([0, 1])) == [
    "depth 23200, height 0: X 23200 R 15000, back to 43200 at 3221",
    "depth 98200, height 0: X 98200 R 15000, back to 118200 at 376",
  ]
  expect last_answer(channel(), making([1]))
    == "depth 119600, height 0: X 119600 R 15000, back to 139600 at 265"
}

test "a step's sag and its waiting ram apply to that step alone" {
  expect last_answer(channel(396_400), making([0, 1]))
    == "depth 398200, height 0: the left finger can't finish pulling back by a ram depth of 133 µm"
  expect answers_of(channel(396_400), making([0, 1], sag: 3_000, ram_waits: true)) == [
    "depth 23200, height 0: X 23200 R 15000, back to 43200 at 3221",
    "depth 398200, height 0: X 398200 R 12000, back to 418200 at 102",
  ]
}

test "a Z's flange may touch the die's front, and come no nearer" {
  steps = making([0, 1], last_facing: :b)
  expect last_answer(z_section(), steps)
    == "depth 38200, height 0: X 38200 R 15000, back to 58200 at 1521"
  expect last_answer(z_section(30_199), steps)
    == "depth 38200, height 0: the part would hit the die"
}

test "a hanging leg only has to clear a narrow die before the ram moves" {
  gauged = "X 38200 R 15000, back to 58200 at 1521"
  (width, expected) =
    each((20_000, gauged), (22_000, gauged), (22_001, "the part would hit the die"))
  expect last_answer(z_section(11_200), making([0, 1], last_facing: :b), Die { ..shop_die, width })
    == "depth 38200, height 0: {expected}"
}

test "a refused step's bend is still made for the steps after it" {
  profile = profile_of([38_200, 26_400, 46_400, 23_200], [:down, :up, :up])
  expect answers_of(profile, making([0, 1, 2]))[1..] == [
    "depth 28200, height -38000: the part would hit the die",
    "depth 86200, height 28000: X 86200 R 43000, back to 106200 at 464",
  ]
}

test "neither wing may fold back as far as the centre line" {
  expect last_answer(box_section(36_399), making([0, 1, 2]))
    == "depth 38200, height 0: X 38200 R 15000, back to 58200 at 1521"
  expect last_answer(box_section(36_400), making([0, 1, 2]))
    == "depth 38200, height 0: the part is in the punch's way"
  expect last_answer(box_section(36_400), making([0, 1, 2], last_facing: :b))
    == "depth 23200, height 0: the part is in the punch's way"
}

test "the leg in front has to reach past the die's shoulder too" {
  expect last_answer(l_section(8_001), making([0])) == "depth 50000, height 0: {slips}"
  expect last_answer(l_section(8_000), making([0])) == "depth 50000, height 0: {too_short}"
}

test "a channel's plan fails as a whole for a bad step or a short leg" {
  expect answers_of(channel(), making([0, 2])) fails :no_such_line(1, 2)
  expect answers_of(channel(), making([0, 0])) fails :line_named_twice(1, 0)
  expect answers_of(channel(3_999), making([0])) fails :leg_too_short(1)
  expect last_answer(channel(4_000), making([0]))
    == "depth 23200, height 0: X 23200 R 15000, back to 43200 at 3221"
}

test "a profile that's a kilometre long is still exact" {
  profile = profile_of([kilometre - 67_200, 30_000, 30_000], [:up, :down])
  expect answers_of(profile, making([0, 1])) == [
    "depth 999932800, height 0: the left finger can't reach the edge within its X travel",
    "depth 31800, height -999932600: the part would hit the die",
  ]
}

test "a step is gauged at its corrected depth, and still gives the depth that it folds to" {
  expect answers_of(channel(), making([0, 1], correction: -60)) == [
    "depth 23200, height 0: X 23200 R 15000, back to 43200 at 3221",
    "depth 98200, height 0: X 98140 R 15000, back to 118140 at 376",
  ]
}

test "a step that's chosen for one finger takes its correction too" {
  blank = fold(Profile { ..channel(), edge: narrow_edge }, making([0, 1], correction: -60))
  expect blank.bends.map(bend => bend.flange_length) == [23_200, 98_200]
  expect plan_allowing_single_finger(shop_gauge, shop_die, blank, [0, 1])
      is [:one_finger(:left, first, _), :one_finger(:left, second, _)]
    and first.position == Position { x: 23_200, r: 15_000, z: 625_000 }
    and second.position == Position { x: 98_140, r: 15_000, z: 625_000 }
}

test "later steps fold the profile as it's given, whatever an earlier one's correction" {
  steps = [Step { line: 1, facing: :a, correction: 100 }, Step { line: 0, facing: :b }]
  expect answers_of(channel(), steps) == [
    "depth 119600, height 0: X 119700 R 15000, back to 139700 at 265",
    "depth 98200, height 0: X 98200 R 15000, back to 118200 at 376",
  ]
}

test "a correction moves a hanging flange into the die, or out of it" {
  expect last_answer(z_section(), making([0, 1], last_facing: :b, correction: 1))
    == "depth 38200, height 0: the part would hit the die"
  expect last_answer(z_section(), making([0, 1], last_facing: :b, correction: -1))
    == "depth 38200, height 0: X 38199 R 15000, back to 58199 at 1521"
  expect last_answer(z_section(30_199), making([0, 1], last_facing: :b, correction: -1))
    == "depth 38200, height 0: X 38199 R 15000, back to 58199 at 1521"
  expect last_answer(z_section(), making([0, 1], ram_waits: true, correction: -1))
    == "depth 32000, height -18000: the part would hit the die"
  expect last_answer(z_section(30_199), making([0, 1], ram_waits: true, correction: 1))
    == "depth 31999, height -18000: X 32000 R -3000, back to 52000 at 0"
}

test "a correction moves a returning leg into the punch's way, or out of it" {
  expect last_answer(box_section(36_399), making([0, 1, 2], correction: -1))
    == "depth 38200, height 0: the part is in the punch's way"
  expect last_answer(box_section(36_400), making([0, 1, 2], correction: 1))
    == "depth 38200, height 0: X 38201 R 15000, back to 58201 at 1521"
  expect last_answer(box_section(36_399), making([0, 1, 2], last_facing: :b, correction: 1))
    == "depth 23200, height 0: the part is in the punch's way"
  expect last_answer(box_section(36_400), making([0, 1, 2], last_facing: :b, correction: -1))
    == "depth 23200, height 0: X 23199 R 15000, back to 43199 at 3221"
}

test "a correction moves a leg off the die's shoulder, or onto it" {
  expect last_answer(l_section(8_001), making([0], correction: 1))
    == "depth 50000, height 0: {too_short}"
  expect last_answer(l_section(8_000), making([0], correction: -1))
    == "depth 50000, height 0: {slips}"
  expect last_answer(l_section(8_000, gain: 4_000), making([0], correction: -1))
    == "depth 50000, height 0: X 49999 R 15000, back to 69999 at 1038"
  expect last_answer(channel(8_001), making([0, 1], correction: -1))
    == "depth 9801, height 0: {too_short}"
  expect last_answer(channel(8_000), making([0, 1], correction: 200))
    == "depth 9800, height 0: {slips}"
  expect last_answer(Profile { ..channel(8_000), gain: 4_000 }, making([0, 1], correction: 200))
    == "depth 12000, height 0: X 12200 R 15000, back to 32200 at 8000"
}

test "a flat leg that a correction moves under the punch isn't in its way" {
  expect last_answer(channel(4_000), making([1], correction: -5_000))
    == "depth 27200, height 0: X 22200 R 15000, back to 42200 at 3461"
  expect last_answer(channel(4_000), making([1], last_facing: :b, correction: 5_000))
    == "depth 23200, height 0: X 28200 R 15000, back to 48200 at 2374"
}

test "the greatest correction on the longest part is refused, and its depth is still exact" {
  profile = profile_of([30_000, kilometre - 67_200, 30_000], [:up, :down])
  correction = each(-kilometre, kilometre)
  expect last_answer(profile, making([0, 1], correction: correction))
    == "depth 999934600, height -29800: {too_short}"
}

const too_short = "a leg is too short to rest on the die"
const slips = "a leg would slip into the die before the bend is square"

test "a leg of thick plate has to stay on the shoulder, though a plain flange keeps its rule" {
  die = Die { opening: 80_000, clearance: 2_000, width: 120_000 }
  (first, expected) =
    each((42_000, slips), (47_799, slips), (47_800, "X 47800 R 15000, back to 67800 at 12620"))

  plate = Profile { ..profile_of([first, 200_000], [:up]), thickness: 10_000, gain: 9_000 }
  expect last_answer(plate, making([0]), die) == "depth {first}, height 0: {expected}"
  expect outcome_of(flange(42_000), die: die, thickness: 10_000).summary()
    == "X 42000 R 15000, back to 62000 at 40000"
}

test "the leg in front has to stay on the shoulder too, from where the corrected sheet lies" {
  expect last_answer(l_section(9_560), making([0]))
    == "depth 50000, height 0: X 50000 R 15000, back to 70000 at 1038"
  expect last_answer(l_section(9_560), making([0], correction: 1))
    == "depth 50000, height 0: {slips}"
  expect last_answer(l_section(each(9_559, 8_001)), making([0])) == "depth 50000, height 0: {slips}"
  expect last_answer(l_section(9_559), making([0], correction: -1))
    == "depth 50000, height 0: X 49999 R 15000, back to 69999 at 1038"
}

test "however large the gain, the flat leg has to reach past the shoulder" {
  expect last_answer(l_section(8_001, gain: 4_000), making([0]))
    == "depth 50000, height 0: X 50000 R 15000, back to 70000 at 1038"
  expect last_answer(l_section(8_000, gain: 4_000), making([0]))
    == "depth 50000, height 0: {too_short}"
}

test "the least leg is rounded up, if 71% of the opening isn't a whole number" {
  die = Die { ..shop_die, opening: 16_001 }
  expect last_answer(l_section(9_560), making([0]), die) == "depth 50000, height 0: {slips}"
  expect last_answer(l_section(9_561), making([0]), die)
    == "depth 50000, height 0: X 50000 R 15000, back to 70000 at 1038"
}

test "a leg that stays on the shoulder can still be too short for the fingers to clear the die" {
  expect last_answer(profile_of([9_560, 50_000], [:up]), making([0]))
    == "depth 9560, height 0: "
      + "the flange's length with its correction has to be at least 10000 µm to clear this die"
  expect last_answer(profile_of([10_000, 50_000], [:up]), making([0]))
    == "depth 10000, height 0: X 10000 R 15000, back to 30000 at 8000"
}

test "a leg that ends at a made bend still only counts one gain" {
  (middle, second) = each((9_560, "X 50000 R 15000, back to 70000 at 1038"), (9_559, slips))
  steps = making([0, 1], last_facing: :b)
  expect answers_of(profile_of([18_200, middle, 50_000], [:up, :up]), steps) == [
    "depth 18200, height 0: X 18200 R 15000, back to 38200 at 4898",
    "depth 50000, height 0: {second}",
  ]
}

// A folded blank, whose last bend is then given this correction.
fn fold_and_correct(profile: Profile, steps: [Step], correction: Coordinate) -> Blank {
  var blank = fold(profile, steps)
  blank.bends[steps.size - 1].correction = correction
  blank
}

test "a correction that's put on a folded Z moves its flange into the die, or out of it" {
  (on_step, on_bend, second) = each(
    (0, 150, "the part would hit the die"),
    (150, 0, "X 38200 R 15000, back to 58200 at 1521"),
    (150, -150, "X 38050 R 15000, back to 58050 at 1530"),
  )

  steps = making([0, 1], last_facing: :b, correction: on_step)
  blank = fold_and_correct(z_section(), steps, on_bend)
  expect outcomes_of(blank).map(Outcome.summary)
    == ["X 18200 R 15000, back to 38200 at 4898", second]
}

test "a correction that's put on a folded bend moves a returning leg into the punch's way" {
  (correction, third) =
    each((0, "X 38200 R 15000, back to 58200 at 1521"), (-1, "the part is in the punch's way"))
  blank = fold_and_correct(box_section(36_399), making([0, 1, 2]), correction)
  expect outcomes_of(blank)[2].summary() == third
}

test "a correction that's put on a folded bend makes a leg slip" {
  blank = fold_and_correct(l_section(9_560), making([0]), 1)
  expect outcomes_of(blank).map(Outcome.summary) == [slips]
}

test "a correction that's put on a folded bend reaches a single finger, or stops it" {
  steps = making([0, 1], last_facing: :b, correction: 150)
  var blank = fold(Profile { ..z_section(), edge: narrow_edge }, steps)
  expect plan_allowing_single_finger(shop_gauge, shop_die, blank, [1])[1]
    == :refused(:part_hits_die)
  blank.bends[1].correction = -150
  expect plan_allowing_single_finger(shop_gauge, shop_die, blank, [1])[1]
      is :one_finger(:left, stop, _)
    and stop.position == Position { x: 38_050, r: 15_000, z: 625_000 }
}

test "a coiled or corrugated part's outlines don't grow with its legs" {
  pattern: List<Direction> = each([:up], [:up, :down], [:up, :down, :down, :up])
  lines = List.filled_by(200, line => pattern[line % pattern.size])
  for bend in fold(
    profile_of(List.filled(201, 30_000), lines),
    making(List.filled_by(200, line => line)),
  ).bends {
    expect bend.outline is some(outline)
      and outline.behind.hanging.size + outline.behind.overhead.size <= 2
  }
}

test "a leg that crosses over the die and hangs in front only hits it once it's corrected that far" {
  profile = profile_of([100_000, 150_000, 26_400, 36_400, 200_000], [:up, :up, :up, :up])
  (correction, words) =
    each((83_400, "the part is in the punch's way"), (83_401, "the part would hit the die"))
  blank = fold_and_correct(profile, making([0, 1, 2, 3]), correction)
  expect outcomes_of(blank)[3].summary() == words
}

test "a Z that hangs within the die's body is refused, unless the width is given as 0" {
  (width, expected) =
    each((60_000, "the part would hit the die"), (0, "X 22000 R -3000, back to 42000 at 0"))
  steps = [0, 1].map(line => Step { line, facing: :a, ram_waits: true })
  expect last_answer(z_section(20_200), steps, Die { ..shop_die, width })
    == "depth 22000, height -18000: {expected}"
}
