import random

fn depth_and_height(profile: Profile, steps: [Step]) -> (Int, Int) {
  bend = last_bend(profile, steps)
  (bend.flange_length, bend.edge_height)
}

test "a made bend adds its gain, and a line that isn't made yet stays flat" {
  expect depth_and_height(channel(), making([0])) == (23_200, 0)
  expect depth_and_height(channel(), making([0, 1])) == (98_200, 0)
  expect depth_and_height(channel(), making([1])) == (119_600, 0)
}

test "the sheet is turned over for a line that folds down" {
  (same, other) = each((Direction.up, Direction.down), (Direction.down, Direction.up))
  legs = [18_200, 30_200, 38_200]
  expect depth_and_height(profile_of(legs, [same, same]), making([0, 1])) == (32_000, 0)
  expect depth_and_height(profile_of(legs, [other, same]), making([0, 1])) == (32_000, -18_000)
}

test "a channel is gauged on its first flange's outside face" {
  expect answers_of(channel(), making([0, 1])) == [
    "depth 23200, height 0: X 23200 R 15000, back to 43200 at 3221",
    "depth 98200, height 0: X 98200 R 15000, back to 118200 at 376",
  ]
  expect last_answer(channel(), making([1]))
    == "depth 119600, height 0: X 119600 R 15000, back to 139600 at 265"
}

test "a refused step's bend is still made for the steps after it" {
  profile = profile_of([38_200, 26_400, 46_400, 23_200], [:down, :up, :up])
  expect answers_of(profile, making([0, 1, 2]))[1..] == [
    "depth 28200, height -38000: the part would hit the die",
    "depth 86200, height 28000: X 86200 R 43000, back to 106200 at 464",
  ]
}

test "a profile that's a kilometre long is still exact" {
  profile = profile_of([kilometre - 67_200, 30_000, 30_000], [:up, :down])
  expect answers_of(profile, making([0, 1])) == [
    "depth 999932800, height 0: the left finger can't reach the edge within its X travel",
    "depth 31800, height -999932600: the part would hit the die",
  ]
}

// The rest compares the planner with a slow model, which follows README.md's account of a profile.
// It folds the whole part from end A, a stretch at a time, and only then lays it on the die.

// The middle of a 1 µm square of sheet. Everything is doubled, so that it's a whole number.
data Cell { x: Int, r: Int, end: End, is_on_die: Bool }

fn left_of(way: (Int, Int)) -> (Int, Int) { (-way.1, way.0) }

fn moved(at: (Int, Int), way: (Int, Int), n: Int) -> (Int, Int) {
  (at.0 + way.0 * n, at.1 + way.1 * n)
}

// The sheet, with X toward the fingers. Only the stretch with the step's line is on the die.
fn cells_for(profile: Profile, earlier: [Step], step: Step) -> List<Cell> {
  t = profile.thickness
  var cells = List<Cell>(), at = (0, 0), way = (1, 0), length = 0
  var end = End.a, line_at: Int? = none, centre = (0, 0), toward_b = (1, 0)
  for leg, flat in profile.legs {
    length += flat
    if leg == step.line {
      line_at = length
      centre = moved(at, way, 2 * length)
      toward_b = way
    }

    is_made = earlier.any(other => other.line == leg)
    if is_made { length += profile.gain } else if leg < profile.lines.size { continue }
    for along in 0..length {
      if line_at == along { end = :b }
      for across in 0..t {
        (x, r) = moved(moved(at, way, 2 * along + 1), left_of(way), 2 * across + 1 - t)
        cells.push(Cell { x, r, end, is_on_die: line_at is not none })
      }
    }

    if is_made {
      corner = moved(at, way, 2 * length - t)
      way = moved((0, 0), left_of(way), if profile.lines[leg] is :up { 1 } else { -1 })
      at = moved(corner, way, -t)
      length = profile.gain
      line_at = none
    }
  }

  back = moved((0, 0), toward_b, if step.facing is :b { 1 } else { -1 })
  top = moved((0, 0), left_of(toward_b), if profile.lines[step.line] is :up { 1 } else { -1 })
  cells.map(cell => {
    (x, r) = (cell.x - centre.0, cell.r - centre.1)
    Cell { ..cell, x: x * back.0 + r * back.1, r: x * top.0 + r * top.1 + t }
  })
}

// The sheet, once it's been pushed up to fingers that stand `correction` further back.
fn pushed(cells: [Cell], correction: Int) -> List<Cell> {
  cells.map(cell => Cell { ..cell, x: cell.x + 2 * correction })
}

// Every reason that's true of the part as it lies on the die.
fn misfits(
  die: Die,
  profile: Profile,
  earlier: [Step],
  step: Step,
  cells: [Cell],
) -> List<Refusal> {
  made = earlier.map(other => other.line)
  first = (made.filter(line => line < step.line).max() else -1) + 1
  last = made.filter(line => line > step.line).min() else profile.lines.size
  toward_a = if step.facing is :a { step.correction } else { -step.correction }
  rests = [
    profile.legs[first..step.line + 1].sum() + toward_a,
    profile.legs[step.line + 1..last + 1].sum() - toward_a,
  ]

  var reasons = List<Refusal>()
  if rests.any(length => 2 * length <= die.opening) { reasons.push(:leg_too_short_to_rest) }
  if rests.any(length => 100 * (length + profile.gain) < 71 * die.opening) {
    reasons.push(:leg_slips_into_die)
  }

  if cells.any(cell => cell.r < 0 and cell.x.abs() - 1 < max(die.width, die.opening)) {
    reasons.push(:part_hits_die)
  }

  if cells.any(cell => cell.r > 0 and cell.x.abs() == 1 and not cell.is_on_die) {
    reasons.push(:part_in_punch_way)
  }

  reasons
}

// Parts are a few micrometres across, so that sheet often just touches the die or the centre line.
fn random_profile(edit rng: random.Rng) -> Profile {
  thickness = 1 + rng.below(3)
  line_count = 1 + rng.below(8)
  Profile {
    thickness,
    edge: Span { min: 0, max: 100 },
    gain: rng.below(4),
    legs: List.filled_by(line_count + 1, _ => 2 * thickness + rng.below(12)),
    lines: List.filled_by(line_count, _ => Direction.all[rng.below(2)]),
  }
}

fn random_steps(edit rng: random.Rng, line_count: Int) -> List<Step> {
  var lines = List.filled_by(line_count, line => line)
  rng.shuffle(edit lines)
  lines[rng.below(2)..].map(line => Step {
    line,
    facing: End.all[rng.below(2)],
    sag: rng.below(3),
    ram_waits: rng.below(2) == 0,
  })
}

// The R travel covers any edge, so that most steps get as far as their retract.
fn tiny_gauge(retract_stroke: Length, ram_travel_during_retract: Distance) -> Backgauge {
  all = Span { min: -1_000, max: 1_000 }
  finger = Finger {
    x: all,
    r: all,
    z: all,
    width: 10,
    face_height: 60,
    retract_stroke,
    ram_travel_during_retract,
  }

  Backgauge { left: finger, right: finger }
}

test "each step agrees with a model that folds the sheet square by square" {
  most_correction = each(0, 2, 12)
  var rng = random.new(14), corrections = random.new(17), seen = Set<Text>()
  for _ in 0..1_500 {
    profile = random_profile(edit rng)
    steps = random_steps(edit rng, profile.lines.size).map(step => Step {
      ..step,
      correction: corrections.below(2 * most_correction + 1) - most_correction,
    })

    die = Die { opening: 1 + rng.below(10), clearance: rng.below(3), width: rng.below(20) }
    stroke = 1 + rng.below(12)
    planned = plan_profile(tiny_gauge(stroke, 1), die, profile, steps)
    expect planned.size == steps.size

    for i, step in steps {
      cells = cells_for(profile, steps[..i], step)
      behind = cells.filter(cell => cell.end == step.facing)
      depth = (behind.map(cell => cell.x + 1).max() else never) / 2
      height = (behind.filter(cell => cell.x + 1 == 2 * depth).map(cell => cell.r - 1).min()
          else never)
        / 2
      swing = (behind.map(cell => cell.x + 1 + max(1 - cell.r, 0)).max() else never) / 2 - depth
      expect planned[i].depth == depth and planned[i].edge_height == height

      outcome = planned[i].outcome
      reasons = misfits(die, profile, steps[..i], step, pushed(cells, step.correction))
      if not reasons.is_empty() {
        expect outcome is :refused(reason) and reasons.has(reason)
        seen.add(outcome.summary())
        continue
      }

      flange_length = depth + step.correction
      bend = Bend { flange_length, edge: profile.edge, edge_height: height, sag: step.sag }
      gauge = tiny_gauge(stroke, if step.ram_waits { 0 } else { 1 })
      as_flange = plan(gauge, die, Blank { thickness: profile.thickness, bends: [bend] })[0]
      if swing == 0
          or as_flange
            is :refused(:flange_too_short(_) | :finger_blocked(_, :die_body_in_the_way)) {
        expect outcome == as_flange
      } else if swing > stroke {
        expect outcome == :refused(:finger_blocked(:left, :retract_too_short(swing)))
      } else if not step.ram_waits {
        expect outcome == :refused(:finger_blocked(:left, :retract_too_slow(0)))
      } else {
        expect outcome is :two_fingers(left, right)
          and as_flange is :two_fingers(flange_left, flange_right)
          and left.position == flange_left.position
          and right.position == flange_right.position
          and left.retract.finish_depth == 0
          and right.retract.finish_depth == 0
        if height >= 0 { seen.add("a trough") }
      }
    }
  }

  // The four reasons came up, and so did a trough that swings past an edge that doesn't hang.
  expect seen.size == 5
}
