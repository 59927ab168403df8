// A 2 mm sheet with the given legs and lines.
fn profile_of(legs: [Int], lines: [Direction]) -> Profile {
  Profile { thickness: 2_000, edge: Span { min: 425_000, max: 825_000 }, gain: 1_800, legs, lines }
}

fn channel(middle: Int = 96_400) -> Profile { profile_of([23_200, middle, 23_200], [:up, :up]) }

// Makes these lines in turn, with end A facing the fingers.
fn from_a(lines: [Int]) -> List<Step> { lines.map(line => Step { line, facing: :a }) }

test "a profile needs two legs, and one line between each two" {
  expect profile_of([], []).check_sizes() fails :too_few_legs
  expect profile_of([50_000], []).check_sizes() fails :too_few_legs
  expect profile_of([50_000, 50_000], []).check_sizes() fails :wrong_line_count
  expect profile_of([50_000, 50_000], [:up, :up]).check_sizes() fails :wrong_line_count
}

test "a leg has to be twice as long as the sheet is thick" {
  expect channel(each(3_999, 0, Int.min_value())).check_sizes() fails :leg_too_short(1)
  expect channel(4_000).check_sizes() succeeds
}

test "the legs and two gains for each line can come to a kilometre, and no more" {
  longest = kilometre - 2 * 23_200 - 4 * 1_800
  expect channel(longest).check_sizes() succeeds
  expect channel(each(longest + 1, Int.max_value())).check_sizes() fails :too_long
}

test "each step has to name a line that's there, and that no earlier step did" {
  line = each(-1, 2)
  expect channel().check_steps(from_a([0, line])) fails :no_such_line(1, line)
  expect channel().check_steps(from_a([0, 1, 0])) fails :line_named_twice(2, 0)
  expect channel().check_steps(from_a([1, 0])) succeeds
}

test "a bad profile's words name the culprit" {
  expect "{BadProfile.too_few_legs}" == "the profile has fewer than two legs"
  expect "{BadProfile.wrong_line_count}" == "the profile has to have one line between each two legs"
  expect "{BadProfile.leg_too_short(1)}" == "leg 1 is shorter than twice the sheet's thickness"
  expect "{BadProfile.too_long}"
    == "the legs, with two gains for each line, come to more than a kilometre"
  expect "{BadProfile.no_such_line(1, 2)}" == "step 1 names line 2, which the profile doesn't have"
  expect "{BadProfile.line_named_twice(2, 0)}" == "step 2 names line 0, as an earlier step did"
}

// The bend for the last of these steps.
fn last_bend(profile: Profile, steps: [Step]) -> Bend { fold(profile, steps).bends[steps.size - 1] }

fn depth_and_height(profile: Profile, steps: [Step]) -> (Int, Int) {
  bend = last_bend(profile, steps)
  (bend.flange_length, bend.edge_height)
}

test "a made bend adds its gain, and a line that isn't made yet stays flat" {
  expect depth_and_height(channel(), from_a([0])) == (23_200, 0)
  expect depth_and_height(channel(), from_a([0, 1])) == (98_200, 0)
  expect depth_and_height(channel(), from_a([1])) == (119_600, 0)
}

test "the sheet is turned over for a line that folds down" {
  (same, other) = each((Direction.up, Direction.down), (Direction.down, Direction.up))
  legs = [18_200, 30_200, 38_200]
  expect depth_and_height(profile_of(legs, [same, same]), from_a([0, 1])) == (32_000, 0)
  expect depth_and_height(profile_of(legs, [other, same]), from_a([0, 1])) == (32_000, -18_000)
}

test "the outline covers the side in front of the die, but the swing doesn't" {
  z = profile_of([18_200, 30_200, 38_200], [:up, :down])
  expect last_bend(z, from_a([0]) + [Step { line: 1, facing: :b }]).outline
    == Outline { swing: 0, shortest_leg: 30_200, nearest_hanging: 30_000, folds_over_centre: false }
}

test "a leg's flat length runs on across a line that isn't made" {
  expect last_bend(channel(4_000), from_a([0])).outline?.shortest_leg == 23_200
  expect last_bend(channel(4_000), from_a([1, 0])).outline?.shortest_leg == 4_000
}

test "a profile or a step that's at fault fails the whole call" {
  expect fold(channel(3_999), []) fails :leg_too_short(1)
  expect fold(channel(), from_a([0, 2])) fails :no_such_line(1, 2)
  expect fold(channel(), []).bends == []
}
