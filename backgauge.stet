// Places a press brake's backgauge fingers for each bend of a part.

pub module

must not panic

part setup, flange, finger, placement, rules

// Returns an outcome for each of the blank's bends, in order. A bend that two fingers can't gauge
// is refused, and the others are still placed.
pub fn plan(gauge: Backgauge, die: Die, blank: Blank) -> List<Outcome> {
  claim result.size == blank.bends.size
  claim every i, bend in blank.bends {
    is_right_for_two(gauge, die, blank.thickness, bend, result[i])
  }

  blank.bends.map(bend => place_two(gauge, die, blank.thickness, bend))
}
