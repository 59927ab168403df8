const v16 = Die { opening: 16_000, clearance: 2_000 }

// A flat flange whose edge is 400 mm long.
fn flange(length: Length) -> Bend {
  Bend { flange_length: length, edge: Span { min: 300_000, max: 700_000 } }
}

test "the shortest flange clears the die and overhangs its shoulder" {
  expect v16.shortest_flange() == 10_000
  expect Die { opening: 16_001, clearance: 2_000 }.shortest_flange() == 10_001
  expect Die { opening: 16_000, clearance: 0 }.shortest_flange() == 8_001
  expect Die { opening: 16_001, clearance: 0 }.shortest_flange() == 8_001
}

test "a longer flange reaches the finger's height sooner" {
  // With 10 mm of headroom, 40 mm of overhang gets there at exactly 1 mm, which is too late.
  expect last_safe_depth(v16, 2_000, flange(48_000), 12_000) == 999
  expect last_safe_depth(v16, 2_000, flange(408_000), 12_000) == 99
}

test "a raised edge has less headroom, and a lowered one leaves no time at all" {
  expect last_safe_depth(v16, 2_000, Bend { ..flange(48_000), edge_height: 5_000 }, 12_000) == 499
  expect last_safe_depth(v16, 2_000, Bend { ..flange(48_000), edge_height: -1 }, 12_000) == 0
}

// The height of the top corner of the flange's edge, by trigonometry. The sheet's underside curves
// with `radius` under the punch, and runs straight from there over the shoulder.
fn edge_top(die: Die, thickness: F64, bend: Bend, radius: F64, angle: F64) -> F64 {
  to_shoulder = radius * angle + straight_run(die, radius, angle)
  (F64(bend.flange_length) - to_shoulder) * angle.sin()
    + (F64(bend.edge_height) + thickness) * angle.cos()
}

fn ram_depth(die: Die, radius: F64, angle: F64) -> F64 {
  radius * (1.0 - angle.cos()) + straight_run(die, radius, angle) * angle.sin()
}

fn straight_run(die: Die, radius: F64, angle: F64) -> F64 {
  (F64(die.opening) / 2.0 - radius * angle.sin()) / angle.cos()
}

test "however the sheet curves, the edge is below the finger until the last safe depth" {
  die = Die { opening: each(6_000, 16_001, 80_000), clearance: 0 }
  overhang = each(1, 2_000, 40_000, 1_500_000)
  bend = Bend { ..flange(die.opening / 2 + overhang), edge_height: each(0, 30_000) }
  height = bend.edge_height + 2_000 + each(500, 10_000)
  deadline = F64(last_safe_depth(die, 2_000, bend, height))

  // The angles run from a millionth of a radian to 80 degrees.
  for step in 0..=290 {
    angle = 0.000_001 * 1.05.powi(step)

    // 0 is a sharp fold, and 1 is a curve from shoulder to shoulder.
    for curve in [0.0, 0.25, 0.5, 1.0] {
      radius = curve * F64(die.opening) / 2.0 / angle.sin()
      if ram_depth(die, radius, angle) <= deadline {
        expect edge_top(die, 2_000.0, bend, radius, angle) < F64(height)
      }
    }
  }
}
