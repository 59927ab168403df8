// Places a press brake's backgauge fingers for each bend of a part.

pub module

must not panic

part setup, flange, finger, placement

// Returns an outcome for each of the blank's bends, in order. A bend that two fingers can't gauge
// is refused, and the others are still placed.
pub fn plan(gauge: Backgauge, die: Die, blank: Blank) -> List<Outcome> {
  blank.bends.map(bend => place_two(gauge, die, blank.thickness, bend))
}
