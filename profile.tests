test "a profile needs two legs, and one line between each two" {
  expect profile_of([], []).check_sizes() fails :too_few_legs
  expect profile_of([50_000], []).check_sizes() fails :too_few_legs
  expect profile_of([50_000, 50_000], []).check_sizes() fails :wrong_line_count
  expect profile_of([50_000, 50_000], [:up, :up]).check_sizes() fails :wrong_line_count
}

test "a leg has to be twice as long as the sheet is thick" {
  expect channel(each(3_999, 0, Int.min_value())).check_sizes() fails :leg_too_short(1)
  expect channel(4_000).check_sizes() succeeds
}

test "the legs and two gains for each line can come to a kilometre, and no more" {
  longest = kilometre - 2 * 23_200 - 4 * 1_800
  expect channel(longest).check_sizes() succeeds
  expect channel(each(longest + 1, Int.max_value())).check_sizes() fails :too_long
}

test "each step has to name a line that's there, and that no earlier step did" {
  line = each(-1, 2)
  expect channel().check_steps(making([0, line])) fails :no_such_line(1, line)
  expect channel().check_steps(making([0, 1, 0])) fails :line_named_twice(2, 0)
  expect channel().check_steps(making([1, 0])) succeeds
}

test "a profile or a step that's at fault fails the whole call" {
  expect fold(channel(3_999), []) fails :leg_too_short(1)
  expect fold(channel(), making([0, 2])) fails :no_such_line(1, 2)
  expect fold(channel(), []).bends == []
}

test "a channel's plan fails as a whole for a bad step or a short leg" {
  expect answers_of(channel(), making([0, 2])) fails :no_such_line(1, 2)
  expect answers_of(channel(), making([0, 0])) fails :line_named_twice(1, 0)
  expect answers_of(channel(3_999), making([0])) fails :leg_too_short(1)
  expect last_answer(channel(4_000), making([0]))
    == "depth 23200, height 0: X 23200 R 15000, back to 43200 at 3221"
}
