# Notes

## Open questions
None.

## Rules that must always hold
1. The flange's edge rests on two fingers at the same depth, unless I chose that bend in the single-finger call.
2. No finger is ever inside the die's opening plus its clearance. No finger's face is ever below the die's top and within the die's body plus its clearance, whether it's gauging, pulled back or parked.
3. A gauging face covers the edge wherever it lies within its sag, and has finished pulling back before the rising flange reaches its top.
4. No axis is sent outside its travel, and every position is a whole number of micrometres.
5. The fingers never run into each other, and one that isn't used stays behind the sheet.
6. Every bend gets an answer, and it's only refused if there's no way to gauge it within these rules and those below, going by README.md's limits on the edge's rise and swing. The reason that it's given is true.
7. In a profile's step that's gauged, no part of the sheet lies in the die or across the punch's path before the ram moves, and none can swing into a finger.
8. Every rule for a bend holds for a step too, and a shop's ban on the single-finger call stops a program or a page that chooses a bend or a step.
9. A finger that gauges stands at exactly the corrected depth, which is the flange's length or the step's depth plus its correction. The sheet is pushed up to it, and every other rule holds for the sheet where it then lies.
10. A correction changes no other bend's or step's answer, and nor does it change its own step's depth and edge height.
11. In a step that's gauged, both legs are long enough for a square bend on that die.
12. A correction gives the same outcome whether it's put on a step or on that step's folded bend.

## Other rules
- A finger exactly at the end of the die's clearance is allowed, behind the opening or behind the body. But even with no clearance, the flange has to reach past the die's shoulder, or it would drop in.
- A finger's whole width has to be on the edge, and its face has to reach from the bottom of the sag to above the undrooped sheet's top. Its middle is at a whole micrometre, so a finger of odd width needs an edge that's 1 µm longer.
- A refusal gives one true reason, or one for each finger if the bend was chosen. There may be others, so putting it right doesn't promise that the bend can be gauged. The die's body is only named for a finger that has the travel in X and R, and the height of face, to gauge the edge.
- The fingers may touch each other, unless the backgauge is given a `finger_gap`.
- Two fingers stand as far apart as they can, which squares the part best, and each as high as it can, which gives it the most time to pull back.
- A retract never starts before the punch has pinched the sheet, and it's never cut short to fit the travel.
- An edge that hangs below the die's top swings back into the fingers as soon as the ram moves. It can only be gauged if the ram waits at the pinch point while they pull back. They, and a parked finger, have to end up at least as far behind the edge as it hangs down. In a step, the same goes for any point on the fingers' side that can swing behind the edge, and a refusal's words still call it the edge.
- A retract starts no deeper than half the die's opening, even if the flange is too short ever to reach the finger. The bend may be finished before the ram gets that deep.
- A bend that's chosen in the single-finger call still gets two fingers if they fit. Otherwise it gets the finger that can stand nearer the middle of the edge, or the left one in a tie. That finger stands as near the middle as it can, and takes the lower Z of two equally central places.
- An unused finger is parked at the back and top of its travel, at its own end of Z. If that isn't at least a retract stroke behind the edge, or isn't clear of the die's body, the other finger can't gauge the bend alone.
- A refusal speaks of the corrected flange. So the least length that it gives for a short flange is the die's, and its words say that the flange's length with its correction has to reach that, even if the correction is 0. A correction that leaves no flange at all is refused in the same way.
- A step is refused for the way that the part lies on the die before anything is asked of the fingers. It then has one reason, even if it was chosen.
- A saved blank doesn't load if its outlines have no `gain`, `behind` and `in_front`, as older ones don't. Fold its profile again.
- A profile also fails if it doesn't have one line between each two legs. Legs and steps are numbered from 0, as lines are. If a profile has several faults, one is named, and a line that's named twice is blamed on the later step.
