# Notes

## Rules that must always hold
1. The flange's edge rests on two fingers at the same depth, unless that bend was chosen in the single-finger call. A shop's ban on that call stops a program or a page that chooses a bend or a step.
2. No finger is ever inside the die's opening plus its clearance. No finger's face is ever below the die's top and within the die's body plus its clearance, whether it's gauging, pulled back or parked.
3. A gauging face covers the edge wherever it lies within its sag, and has finished pulling back before the rising flange reaches its top.
4. No axis is sent outside its travel, and every position is a whole number of micrometres.
5. The fingers never run into each other, and one that isn't used stays behind the sheet.
6. Every bend gets an answer, and it's only refused if there's no way to gauge it within the rules here and in README.md, going by its limits on the edge's rise and swing. The reason that it's given is true.
7. Every rule for a bend holds for a profile's step too. In a step that's gauged, both legs are also long enough for a square bend on that die, no part of the sheet lies in the die or across the punch's path before the ram moves, and none can swing into a finger.
8. A finger that gauges stands at exactly the flange's length, or the step's depth, plus its correction, and every other rule holds for the sheet once it's pushed up to there. A correction gives the same outcome on a step as on that step's folded bend. It changes no other bend's or step's answer, and nor does it change its own step's depth and edge height.

## Other rules
- A finger may stand exactly at the end of the die's clearance, behind the opening or behind the body.
- A finger's middle is at a whole micrometre, so a finger of odd width needs an edge that's 1 µm longer than it is wide.
- A short flange may never reach the finger, and its bend may be finished before the ram is at the retract's `start_depth`.
- A bend may have more faults than its refusal gives, so putting one right doesn't promise that it can be gauged.
- A step is refused for the way that the part lies on the die before anything is asked of the fingers.
- The die's body is only named as the obstacle for a finger that has the travel in X and R, and the height of face, to gauge the edge.
- A refusal says that "the edge" swings, even if it's another point of the part that swings furthest.
- A short flange's refusal mentions its correction, even if that's 0. A correction that leaves no flange at all is refused in the same way.
- If a profile has several faults, one is named. Legs and steps are numbered from 0, and a line that's named twice is blamed on the later step.
