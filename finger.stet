// Where one finger can stand against a flange's edge, and when it has to pull back.

part of backgauge

// Where a finger is: the X of its face, the R of the face's top, and the Z of the face's middle.
pub data Position { x: Coordinate, r: Coordinate, z: Coordinate }

// The finger has to start back toward `to` by the time that the ram is at `start_depth`, and then
// it's there by `finish_depth`. It may start sooner, once the sheet is pinched.
pub data Retract { to: Position, start_depth: Int, finish_depth: Int }

// A finger that the edge rests on.
pub data Stop { position: Position, retract: Retract }

// Why one finger can't be used for a bend.
pub type Obstacle =
  | depth_out_of_reach
  | no_room_to_retract
  | face_too_low
  | face_too_low_for_sag
  | height_out_of_reach
  | die_body_in_the_way
  | wider_than_edge
  | edge_out_of_reach
  | retract_too_short(least_stroke: Int)
  | retract_too_slow(last_safe_depth: Int)
  | other_finger_in_the_way

// What a finger can do for one bend. Only its Z is left to choose, from `min_z` to `max_z`.
type Reach {
  x: Coordinate,
  r: Coordinate,
  min_z: Coordinate,
  max_z: Coordinate,
  retract_x: Coordinate,
  start_depth: Int,
  finish_depth: Int,
}

fn Finger.reach(self, die: Die, thickness: Length, bend: Bend) -> Reach fails Obstacle {
  require bend.misfit(die) is none

  // It's safe anywhere in the range, and no safe stop is outside it.
  claim if succeeds { result.min_z <= result.max_z }
  claim if succeeds {
    every z in result.min_z..=result.max_z {
      is_safe_stop(self, die, thickness, bend, result.stop_at(z))
        and is_highest_and_latest(self, die, thickness, bend, result.stop_at(z))
    }
  }

  claim every stop: Stop {
    if is_safe_stop(self, die, thickness, bend, stop) {
      succeeds and result.min_z <= stop.position.z <= result.max_z
    }
  }

  claim if fails Obstacle(obstacle) { is_true_of_finger(self, die, thickness, bend, obstacle) }

  x = bend.gauged_depth()
  if not (@x.min <= x <= @x.max) { fail :depth_out_of_reach }
  retract_x = x + @retract_stroke
  if retract_x > @x.max { fail :no_room_to_retract }

  // The higher the finger stands, the longer the flange takes to reach it. It can go up until the
  // bottom of its face is level with the underside of an edge that has drooped by all of its sag.
  if @face_height <= thickness { fail :face_too_low }
  if @face_height <= thickness + bend.sag { fail :face_too_low_for_sag }
  r = min(bend.edge_height - bend.sag + @face_height, @r.max)
  if r < @r.min or r <= bend.edge_height + thickness { fail :height_out_of_reach }
  prove covers_edge(self, thickness, bend, r)

  // Standing lower would be no help, and pulling back only takes it further from the die.
  if @hits_die_body(die, x, r) { fail :die_body_in_the_way }

  half_width = @width.ceil_div(2)
  if bend.edge.max - bend.edge.min < 2 * half_width { fail :wider_than_edge }
  prove is_on_edge(self, bend, bend.edge.min + half_width)
  min_z = max(bend.edge.min + half_width, @z.min)
  max_z = min(bend.edge.max - half_width, @z.max)
  if min_z > max_z { fail :edge_out_of_reach }

  if @retract_stroke < bend.back_swing() { fail :retract_too_short(bend.back_swing()) }
  deadline = last_safe_depth(die, thickness, bend, r)
  ram_travel = if bend.ram_waits { 0 } else { @ram_travel_during_retract }
  if ram_travel > deadline { fail :retract_too_slow(deadline) }

  // A very short flange's deadline can be deeper than the ram will ever go. By half the opening,
  // the bend is already square.
  start_depth = min(deadline - ram_travel, die.opening / 2)
  finish_depth = start_depth + ram_travel
  Reach { x, r, min_z, max_z, retract_x, start_depth, finish_depth }
}

// Whether the face would reach below the die's top, and be less than the clearance behind its body.
fn Finger.hits_die_body(self, die: Die, x: Coordinate, r: Coordinate) -> Bool {
  r - @face_height < 0 and x < die.width.ceil_div(2) + die.clearance
}

fn Reach.stop_at(self, z: Coordinate) -> Stop {
  position = Position { x: @x, r: @r, z }
  to = Position { ..position, x: @retract_x }
  Stop { position, retract: Retract { to, start_depth: @start_depth, finish_depth: @finish_depth } }
}
