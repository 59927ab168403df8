// Gathers the claims that look at the package from outside, as a caller does. The planner doesn't
// import this file. It stays at the top so that Stet proves the whole library from it.

import ./backgauge {
  Backgauge, Bend, Blank, Coordinate, Die, Direction, Distance, End, Finger, Length, Outcome,
  Outline, Position, Profile, Span, Step, StepAnswer, Stop, Wing,
}
import ./claims/shape { ExactWing }
import ./claims/validity
import ./claims/tipping {
  Pose, edge_is_in_front, edge_is_under, edge_x, is_air_bend, ram_is_no_deeper,
}

part claims/harm
part claims/corrections
part claims/inputs
part proofs/harm
