# Notes

## Open questions
- **How fast does the flange rise?** SPEC.md gives no model. We assume air bending in a symmetric V-die, and take the fastest case, in which the sheet curves all the way from one shoulder to the other. The edge then rises by at most `4 × ram depth × overhang / opening`, where the overhang is the flange's length beyond the shoulder. That's about twice the rate of a sharp fold, so fingers pull back early. Someone should confirm it on a real press.
- **How far does the edge swing back?** We assume that the flange is rigid, tips about a sharp shoulder no further than upright, and is never pushed out of the die. An edge then swings back by at most what it hangs below the die's top, and a flat or raised one not at all. That leaves out sag, whip, and the stretch of the sheet's underside, which could nudge even a flat edge back a little. No margin is added for those, so this needs confirming on a press too.
- **Where do the other numbers come from?** The retract rule can't be worked out from the inputs that SPEC.md lists. So the caller also gives the sheet's thickness, each edge's extent along the bend, and each finger's face height, retract stroke and the ram's travel during a retract. None of these has a default.
- **Should earlier bends change later ones?** The package doesn't fold the part. The caller gives each flange's length and its edge's height as they are when that bend is made. It's assumed that nothing on the part sticks out behind that edge, or hangs down lower beside it.

## Rules that must always hold
1. The flange's edge rests on two fingers at the same depth, unless I chose that bend in the single-finger call.
2. No finger is ever inside the die's opening plus its clearance.
3. Each finger has finished pulling back before the rising flange reaches its height.
4. No axis is sent outside its travel, and every position is a whole number of micrometres.
5. The fingers never run into each other, and one that isn't used stays behind the sheet.
6. Every bend gets an answer, and it's only refused if there's no way to gauge it within these rules.

## Other rules
- A finger exactly at the end of the die's clearance is allowed. But even with no clearance, the flange has to reach past the die's shoulder, or it would drop in.
- A finger's whole width has to be on the edge, and its face has to cover the sheet's whole thickness and stand above it. Its middle is at a whole micrometre, so a finger of odd width needs an edge that's 1 µm longer.
- A refusal gives one true reason, or one for each finger if the bend was chosen. There may be others, so putting it right doesn't promise that the bend can be gauged.
- The fingers may touch each other, unless the backgauge is given a `finger_gap`.
- Two fingers stand as far apart as they can, which squares the part best, and each as high as it can, which gives it the most time to pull back.
- A retract never starts before the punch has pinched the sheet, and it's never cut short to fit the travel.
- An edge that hangs below the die's top swings back into the fingers as soon as the ram moves. It can only be gauged if the ram waits at the pinch point while they pull back. They, and a parked finger, have to end up at least as far behind the edge as it hangs down.
- A retract starts no deeper than half the die's opening, even if the flange is too short ever to reach the finger.
- A bend that's chosen in the single-finger call still gets two fingers if they fit. Otherwise it gets the finger that can stand nearer the middle of the edge, or the left one in a tie. That finger stands as near the middle as it can.
- An unused finger is parked at the back and top of its travel, at its own end of Z. If that isn't at least a retract stroke behind the edge, the bend is refused.
