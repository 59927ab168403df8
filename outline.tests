const too_short = "a leg is too short to rest on the die"
const slips = "a leg would slip into the die before the bend is square"

// What an outline holds.

test "the outline covers the wing in front of the die, but the swing doesn't" {
  expect last_bend(z_section(), making([0, 1], last_facing: :b)).outline == Outline {
    swing: 0,
    gain: 1_800,
    behind: Wing { flat_length: 38_200, hanging: [], overhead: [] },
    in_front: Wing {
      flat_length: 30_200,
      hanging: [Span { min: 30_000, max: 32_000 }],
      overhead: [Span { min: 30_000, max: 32_000 }],
    },
  }
}

test "a leg's flat length runs on across a line that isn't made" {
  expect last_bend(channel(4_000), making([0])).outline?.in_front.flat_length == 27_200
  expect last_bend(channel(4_000), making([1, 0])).outline?.in_front.flat_length == 4_000
}

test "a coiled or corrugated part's outlines don't grow with its legs" {
  pattern: List<Direction> = each([:up], [:up, :down], [:up, :down, :down, :up])
  lines = List.filled_by(200, line => pattern[line % pattern.size])
  for bend in fold(
    profile_of(List.filled(201, 30_000), lines),
    making(List.filled_by(200, line => line)),
  ).bends {
    expect bend.outline is some(outline)
      and outline.behind.hanging.size + outline.behind.overhead.size <= 2
  }
}

// A refusal for the way that the part lies. These outlines are made by hand.

const flat_wing = Wing { flat_length: 48_000, hanging: [], overhead: [] }
const flat_outline = Outline { swing: 0, gain: 1_800, behind: flat_wing, in_front: flat_wing }

fn outlined(outline: Outline) -> Bend { Bend { ..flange(48_000), outline } }

// A flat edge, with this in front of the die.
fn fronted(in_front: Wing) -> Bend { outlined(Outline { ..flat_outline, in_front }) }

fn hanging_from(x: Distance) -> Wing {
  Wing { ..flat_wing, hanging: [Span { min: x, max: 50_000 }] }
}

test "a part that can't lie on the die has one reason, even if the bend was chosen" {
  (wing, words) = each(
    (Wing { ..flat_wing, flat_length: 8_000 }, too_short),
    (hanging_from(29_999), "the part would hit the die"),
    (
      Wing { ..flat_wing, overhead: [Span { min: 0, max: 50_000 }] },
      "the part is in the punch's way",
    ),
    (Wing { ..flat_wing, flat_length: 9_559 }, slips),
  )

  expect outcome_of(fronted(wing)).summary() == words
  expect outcome_if_chosen(fronted(wing)).summary() == words
}

// The legs have to rest on the die's shoulders, and stay on them until the bend is square.

test "the leg in front has to reach past the die's shoulder too" {
  expect last_answer(l_section(8_001), making([0])) == "depth 50000, height 0: {slips}"
  expect last_answer(l_section(8_000), making([0])) == "depth 50000, height 0: {too_short}"
}

test "however large the gain, the flat leg has to reach past the shoulder" {
  expect last_answer(l_section(8_001, gain: 4_000), making([0]))
    == "depth 50000, height 0: X 50000 R 15000, back to 70000 at 1038"
  expect last_answer(l_section(8_000, gain: 4_000), making([0]))
    == "depth 50000, height 0: {too_short}"
}

test "the leg in front has to stay on the shoulder too, from where the corrected sheet lies" {
  expect last_answer(l_section(9_560), making([0]))
    == "depth 50000, height 0: X 50000 R 15000, back to 70000 at 1038"
  expect last_answer(l_section(9_560), making([0], correction: 1))
    == "depth 50000, height 0: {slips}"
  expect last_answer(l_section(each(9_559, 8_001)), making([0])) == "depth 50000, height 0: {slips}"
  expect last_answer(l_section(9_559), making([0], correction: -1))
    == "depth 50000, height 0: X 49999 R 15000, back to 69999 at 1038"
}

test "the least leg is rounded up, if 71% of the opening isn't a whole number" {
  die = Die { ..shop_die, opening: 16_001 }
  expect last_answer(l_section(9_560), making([0]), die) == "depth 50000, height 0: {slips}"
  expect last_answer(l_section(9_561), making([0]), die)
    == "depth 50000, height 0: X 50000 R 15000, back to 70000 at 1038"
}

test "a leg that ends at a made bend still only counts one gain" {
  (middle, second) = each((9_560, "X 50000 R 15000, back to 70000 at 1038"), (9_559, slips))
  steps = making([0, 1], last_facing: :b)
  expect answers_of(profile_of([18_200, middle, 50_000], [:up, :up]), steps) == [
    "depth 18200, height 0: X 18200 R 15000, back to 38200 at 4898",
    "depth 50000, height 0: {second}",
  ]
}

test "a leg of thick plate has to stay on the shoulder, though a plain flange keeps its rule" {
  die = Die { opening: 80_000, clearance: 2_000, width: 120_000 }
  (first, expected) =
    each((42_000, slips), (47_799, slips), (47_800, "X 47800 R 15000, back to 67800 at 12620"))

  plate = Profile { ..profile_of([first, 200_000], [:up]), thickness: 10_000, gain: 9_000 }
  expect last_answer(plate, making([0]), die) == "depth {first}, height 0: {expected}"
  expect outcome_of(flange(42_000), die: die, thickness: 10_000).summary()
    == "X 42000 R 15000, back to 62000 at 40000"
}

test "a leg that stays on the shoulder can still be too short for the fingers to clear the die" {
  expect last_answer(profile_of([9_560, 50_000], [:up]), making([0]))
    == "depth 9560, height 0: "
      + "the flange's length with its correction has to be at least 10000 µm to clear this die"
  expect last_answer(profile_of([10_000, 50_000], [:up]), making([0]))
    == "depth 10000, height 0: X 10000 R 15000, back to 30000 at 8000"
}

test "a correction moves a leg off the die's shoulder, or onto it" {
  expect last_answer(l_section(8_001), making([0], correction: 1))
    == "depth 50000, height 0: {too_short}"
  expect last_answer(l_section(8_000), making([0], correction: -1))
    == "depth 50000, height 0: {slips}"
  expect last_answer(l_section(8_000, gain: 4_000), making([0], correction: -1))
    == "depth 50000, height 0: X 49999 R 15000, back to 69999 at 1038"
  expect last_answer(channel(8_001), making([0, 1], correction: -1))
    == "depth 9801, height 0: {too_short}"
  expect last_answer(channel(8_000), making([0, 1], correction: 200))
    == "depth 9800, height 0: {slips}"
  expect last_answer(Profile { ..channel(8_000), gain: 4_000 }, making([0, 1], correction: 200))
    == "depth 12000, height 0: X 12200 R 15000, back to 32200 at 8000"
}

test "a correction that's put on a folded bend makes a leg slip" {
  blank = fold_and_correct(l_section(9_560), making([0]), 1)
  expect outcomes_of(blank).map(Outcome.summary) == [slips]
}

test "the greatest correction on the longest part is refused, and its depth is still exact" {
  profile = profile_of([30_000, kilometre - 67_200, 30_000], [:up, :down])
  correction = each(-kilometre, kilometre)
  expect last_answer(profile, making([0, 1], correction: correction))
    == "depth 999934600, height -29800: {too_short}"
}

// No sheet may be in the die's body.

test "the sheet may touch the die's body, which is at least as wide as the opening" {
  (width, nearest) = each((0, 8_000), (60_000, 30_000), (60_001, 30_001))
  die = Die { ..shop_die, width }
  touching = fronted(hanging_from(nearest))
  inside = fronted(hanging_from(nearest - 1))
  expect plan(shop_gauge, die, blank_of([touching, inside]))
    is [:two_fingers(_, _), :refused(:part_hits_die)]
}

test "a Z's flange may touch the die's front, and come no nearer" {
  steps = making([0, 1], last_facing: :b)
  expect last_answer(z_section(), steps)
    == "depth 38200, height 0: X 38200 R 15000, back to 58200 at 1521"
  expect last_answer(z_section(30_199), steps)
    == "depth 38200, height 0: the part would hit the die"
}

test "a Z that hangs within the die's body is refused, unless the width is given as 0" {
  (width, expected) =
    each((60_000, "the part would hit the die"), (0, "X 22000 R -3000, back to 42000 at 0"))
  steps = [0, 1].map(line => Step { line, facing: :a, ram_waits: true })
  expect last_answer(z_section(20_200), steps, Die { ..shop_die, width })
    == "depth 22000, height -18000: {expected}"
}

test "a hanging leg only has to clear a narrow die before the ram moves" {
  gauged = "X 38200 R 15000, back to 58200 at 1521"
  (width, expected) =
    each((20_000, gauged), (22_000, gauged), (22_001, "the part would hit the die"))
  expect last_answer(z_section(11_200), making([0, 1], last_facing: :b), Die { ..shop_die, width })
    == "depth 38200, height 0: {expected}"
}

test "a correction moves a hanging flange into the die, or out of it" {
  expect last_answer(z_section(), making([0, 1], last_facing: :b, correction: 1))
    == "depth 38200, height 0: the part would hit the die"
  expect last_answer(z_section(), making([0, 1], last_facing: :b, correction: -1))
    == "depth 38200, height 0: X 38199 R 15000, back to 58199 at 1521"
  expect last_answer(z_section(30_199), making([0, 1], last_facing: :b, correction: -1))
    == "depth 38200, height 0: X 38199 R 15000, back to 58199 at 1521"
  expect last_answer(z_section(), making([0, 1], ram_waits: true, correction: -1))
    == "depth 32000, height -18000: the part would hit the die"
  expect last_answer(z_section(30_199), making([0, 1], ram_waits: true, correction: 1))
    == "depth 31999, height -18000: X 32000 R -3000, back to 52000 at 0"
}

test "a correction that's put on a folded Z moves its flange into the die, or out of it" {
  (on_step, on_bend, second) = each(
    (0, 150, "the part would hit the die"),
    (150, 0, "X 38200 R 15000, back to 58200 at 1521"),
    (150, -150, "X 38050 R 15000, back to 58050 at 1530"),
  )

  steps = making([0, 1], last_facing: :b, correction: on_step)
  blank = fold_and_correct(z_section(), steps, on_bend)
  expect outcomes_of(blank).map(Outcome.summary)
    == ["X 18200 R 15000, back to 38200 at 4898", second]
}

test "a leg that crosses over the die and hangs in front only hits it once it's corrected that far" {
  profile = profile_of([100_000, 150_000, 26_400, 36_400, 200_000], [:up, :up, :up, :up])
  (correction, words) =
    each((83_400, "the part is in the punch's way"), (83_401, "the part would hit the die"))
  blank = fold_and_correct(profile, making([0, 1, 2, 3]), correction)
  expect outcomes_of(blank)[3].summary() == words
}

// No sheet may be in the punch's way.

test "neither wing may fold back as far as the centre line" {
  expect last_answer(box_section(36_399), making([0, 1, 2]))
    == "depth 38200, height 0: X 38200 R 15000, back to 58200 at 1521"
  expect last_answer(box_section(36_400), making([0, 1, 2]))
    == "depth 38200, height 0: the part is in the punch's way"
  expect last_answer(box_section(36_400), making([0, 1, 2], last_facing: :b))
    == "depth 23200, height 0: the part is in the punch's way"
}

test "a correction moves a returning leg into the punch's way, or out of it" {
  expect last_answer(box_section(36_399), making([0, 1, 2], correction: -1))
    == "depth 38200, height 0: the part is in the punch's way"
  expect last_answer(box_section(36_400), making([0, 1, 2], correction: 1))
    == "depth 38200, height 0: X 38201 R 15000, back to 58201 at 1521"
  expect last_answer(box_section(36_399), making([0, 1, 2], last_facing: :b, correction: 1))
    == "depth 23200, height 0: the part is in the punch's way"
  expect last_answer(box_section(36_400), making([0, 1, 2], last_facing: :b, correction: -1))
    == "depth 23200, height 0: X 23199 R 15000, back to 43199 at 3221"
}

test "a correction that's put on a folded bend moves a returning leg into the punch's way" {
  (correction, third) =
    each((0, "X 38200 R 15000, back to 58200 at 1521"), (-1, "the part is in the punch's way"))
  blank = fold_and_correct(box_section(36_399), making([0, 1, 2]), correction)
  expect outcomes_of(blank)[2].summary() == third
}

test "a flat leg that a correction moves under the punch isn't in its way" {
  expect last_answer(channel(4_000), making([1], correction: -5_000))
    == "depth 27200, height 0: X 22200 R 15000, back to 42200 at 3461"
  expect last_answer(channel(4_000), making([1], last_facing: :b, correction: 5_000))
    == "depth 23200, height 0: X 28200 R 15000, back to 48200 at 2374"
}

// The fingers have to be clear of all that can swing behind the edge.

// A flat edge, with a trough before it that can swing this far behind it.
fn swinging(swing: Distance) -> Bend { outlined(Outline { ..flat_outline, swing }) }

test "if any of the part can swing behind the edge, the retract has to finish at the pinch" {
  expect reach(shop_finger, swinging(0)).finish_depth == 1_299
  expect reach(shop_finger, swinging(1)) fails :retract_too_slow(0)
  expect reach(shop_finger, Bend { ..swinging(1), ram_waits: true }).finish_depth == 0
}

test "a finger pulls back beyond the edge or the rest of the part, whichever swings further" {
  expect reach(awaited_finger, swinging(20_000)) succeeds
  expect reach(awaited_finger, swinging(20_001)) fails :retract_too_short(20_001)
  hanging = Bend { ..swinging(20_001), edge_height: -25_000 }
  expect reach(awaited_finger, hanging) fails :retract_too_short(25_000)
}

test "a trough only hurries the retract if it can swing past the depth" {
  steps = making([0, 1, 2, 3, 4])
  expect last_answer(trough(38_200), steps)
    == "depth 124200, height 0: X 124200 R 15000, back to 144200 at 247"
  expect last_answer(trough(38_199), steps)
    == "depth 124199, height 0: the left finger can't finish pulling back by a ram depth of 0 µm"
}

test "the fingers have to pull back as far as a trough can swing" {
  steps = making([0, 1, 2, 3, 4], ram_waits: true)
  expect last_answer(trough(18_200), steps)
    == "depth 104200, height 0: X 104200 R 15000, back to 124200 at 0"
  expect last_answer(trough(18_199), steps)
    == "depth 104199, height 0: the left finger has to pull back 20001 µm to clear the edge as it swings"
}
