// How a flange lies on the die, and how it rises as the ram comes down.

part of backgauge

// The shortest flange that can be gauged on this die. Its edge has to be outside the clearance,
// and even with no clearance it has to overhang the shoulder.
pub fn Die.shortest_flange(self) -> Int {
  claim is_shortest_flange(self, result)

  max(@opening.ceil_div(2) + @clearance, @opening / 2 + 1)
}

// The X of the edge, once the sheet has been pushed up to the fingers.
fn Bend.gauged_depth(self) -> Int { @flange_length + @correction }

// Why the part can't lie on this die for the bend, wherever the fingers are.
fn Bend.misfit(self, die: Die) -> Refusal? {
  if @outline is some(outline) and outline.misfit(die, @correction) is some(reason) {
    return reason
  }

  shortest = die.shortest_flange()
  if @gauged_depth() < shortest { :flange_too_short(shortest) } else { none }
}

// The deepest that the ram can go with the flange's edge still below `height`.
//
// The flange tips up about the die's shoulder. It tips fastest if the sheet curves all the way
// between the shoulders, and even then the sine of its angle is at most 4 * depth / opening. A
// sharp fold tips half as fast, so that more familiar model would pull the fingers back too late.
fn last_safe_depth(die: Die, thickness: Length, bend: Bend, height: Coordinate) -> Int {
  require bend.gauged_depth() >= die.shortest_flange()
  require height > bend.edge_height + thickness

  claim result >= 0
  claim every depth: Int {
    if depth >= 0 {
      edge_is_below(die, thickness, bend, depth, height) == (depth <= result)
    }
  }

  // What hangs below the die's top swings back toward the finger as soon as the flange tips.
  if bend.back_swing() > 0 { return 0 }

  headroom = height - (bend.edge_height + thickness)
  twice_overhang = 2 * bend.gauged_depth() - die.opening
  (headroom * die.opening - 1) / (2 * twice_overhang)
}

// How far behind the edge's starting place the flange can swing as it tips up. Only what hangs
// below the die's top moves back, and by no more than it hangs.
fn Bend.back_swing(self) -> Int { max(-@edge_height, @outline?.swing else 0) }
