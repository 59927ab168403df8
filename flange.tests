// The shortest flange.

test "the shortest flange clears the die and overhangs its shoulder" {
  expect shop_die.shortest_flange() == 10_000
  expect Die { opening: 16_001, clearance: 2_000, width: 0 }.shortest_flange() == 10_001
  expect Die { opening: 16_000, clearance: 0, width: 0 }.shortest_flange() == 8_001
  expect Die { opening: 16_001, clearance: 0, width: 0 }.shortest_flange() == 8_001
}

test "a die's clearance can be several times its opening" {
  die = Die { opening: 8_000, clearance: 24_000, width: 0 }
  expect outcome_of(flange(40_000), die: die, thickness: 1_000).summary()
    == "X 40000 R 15000, back to 60000 at 577"
}

test "one finger can't go inside the die's clearance either" {
  expect outcome_if_chosen(flange(9_999)) == :refused(:flange_too_short(10_000))
}

// How the edge rises and swings, which is also compared with real sines and cosines.

test "a longer flange reaches the finger's height sooner" {
  // With 10 mm of headroom, 40 mm of overhang gets there at exactly 1 mm, which is too late.
  expect last_safe_depth(shop_die, 2_000, flange(48_000), 12_000) == 999
  expect last_safe_depth(shop_die, 2_000, flange(408_000), 12_000) == 99
}

test "a raised edge has less headroom, and a lowered one leaves no time at all" {
  expect last_safe_depth(shop_die, 2_000, Bend { ..flange(48_000), edge_height: 5_000 }, 12_000)
    == 499
  expect last_safe_depth(shop_die, 2_000, Bend { ..flange(48_000), edge_height: -1 }, 12_000) == 0
}

// The height of the top corner of the flange's edge, by trigonometry. The sheet's underside curves
// with `radius` under the punch, and runs straight from there over the shoulder.
fn edge_top(die: Die, thickness: F64, bend: Bend, radius: F64, angle: F64) -> F64 {
  past_shoulder(die, bend, radius, angle) * angle.sin()
    + (F64(bend.edge_height) + thickness) * angle.cos()
}

// The X of the edge's bottom corner, which is the furthest back once the flange has tipped.
fn edge_back(die: Die, bend: Bend, radius: F64, angle: F64) -> F64 {
  F64(die.opening) / 2.0
    + past_shoulder(die, bend, radius, angle) * angle.cos()
    - F64(bend.edge_height) * angle.sin()
}

fn past_shoulder(die: Die, bend: Bend, radius: F64, angle: F64) -> F64 {
  F64(bend.flange_length) - radius * angle - straight_run(die, radius, angle)
}

fn ram_depth(die: Die, radius: F64, angle: F64) -> F64 {
  radius * (1.0 - angle.cos()) + straight_run(die, radius, angle) * angle.sin()
}

fn straight_run(die: Die, radius: F64, angle: F64) -> F64 {
  (F64(die.opening) / 2.0 - radius * angle.sin()) / angle.cos()
}

test "however the sheet curves, the edge is below the finger until the last safe depth" {
  die = Die { opening: each(6_000, 16_001, 80_000), clearance: 0, width: 0 }
  overhang = each(1, 2_000, 40_000, 1_500_000)
  bend = Bend { ..flange(die.opening / 2 + overhang), edge_height: each(0, 30_000) }
  height = bend.edge_height + 2_000 + each(500, 10_000)
  deadline = F64(last_safe_depth(die, 2_000, bend, height))

  // The angles run from a millionth of a radian to 80 degrees.
  for step in 0..=290 {
    angle = 0.000_001 * 1.05.powi(step)

    // 0 is a sharp fold, and 1 is a curve from shoulder to shoulder.
    for curve in [0.0, 0.25, 0.5, 1.0] {
      radius = curve * F64(die.opening) / 2.0 / angle.sin()
      if ram_depth(die, radius, angle) <= deadline {
        expect edge_top(die, 2_000.0, bend, radius, angle) < F64(height)
      }
    }
  }
}

// How far behind its starting place the edge gets, as the flange tips up to 89 degrees.
fn furthest_swing(die: Die, bend: Bend) -> F64 {
  var furthest = 0.0
  for degrees in 1..=89 {
    angle = F64(degrees).to_radians()
    for curve in [0.0, 0.25, 0.5, 1.0] {
      radius = curve * F64(die.opening) / 2.0 / angle.sin()
      furthest = max(furthest, edge_back(die, bend, radius, angle) - F64(bend.flange_length))
    }
  }

  furthest
}

test "however the sheet curves, the edge swings back no further than is allowed for" {
  die = Die { opening: each(6_000, 16_001, 80_000), clearance: 0, width: 0 }
  bend = Bend {
    ..flange(die.opening / 2 + each(1, 2_000, 40_000, 1_500_000)),
    edge_height: each(30_000, 0, -1, -2_000, -30_000, -500_000),
  }

  expect furthest_swing(die, bend) <= F64(bend.back_swing())
}

test "a short flange that hangs far down needs nearly all of that allowance" {
  bend = Bend { ..flange(10_000), edge_height: -500_000 }
  expect furthest_swing(shop_die, bend) > 0.97 * F64(bend.back_swing())
}
