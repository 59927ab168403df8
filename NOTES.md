# Notes

## Open questions
- **How fast does the flange rise?** SPEC.md gives no model. We assume air bending in a symmetric V-die, and take the fastest case, in which the sheet curves all the way from one shoulder to the other. The edge then rises by at most `4 × ram depth × overhang / opening`, where the overhang is the flange's length beyond the shoulder. That's about twice the rate of a sharp fold, so fingers pull back early, and some bends are refused needlessly. README.md's machine can't gauge a flange of 268 mm, and a slow finger is refused even if the flange is too short ever to reach its top. Someone should confirm the rate on a real press before it's relaxed.
- **How far does the edge swing back?** We assume that the flange is rigid, tips about a sharp shoulder no further than upright, and is never pushed out of the die. An edge then swings back by at most what it hangs below the die's top, and a flat or raised one not at all. That leaves out sag, whip, and the stretch of the sheet's underside, which pushes even a flat edge into the finger before it pulls back. We estimate 0.04 mm for a 25 mm flange in 2 mm sheet, and 0.5 mm for a 60 mm flange in 10 mm plate. If that's too much, thick work has to pull back at the pinch. For a hanging edge the limit can be very cautious: a 200 mm flange that hangs 25 mm swings less than 2 mm, but needs a 25 mm stroke.
- **Where do the other numbers come from?** The retract rule can't be worked out from the inputs that SPEC.md lists. So the caller also gives the sheet's thickness, each edge's extent along the bend, and each finger's face height, retract stroke and the ram's travel during a retract. None of these has a default.
- **Should earlier bends change later ones?** The package doesn't fold the part. The caller gives each flange's length and its edge's height as they are when that bend is made. It's assumed that nothing on the part sticks out behind that edge, and that nothing between the die and the fingers hangs below both the edge and the die's top. A trough in a flange can swing into a finger that has pulled back, and the caller has no way to describe one.
- **May a finger overhang the edge?** We say no, so a 30 mm tab can't be gauged on a 40 mm finger, even in the single-finger call. Allowing it needs a least width of contact.

## Rules that must always hold
1. The flange's edge rests on two fingers at the same depth, unless I chose that bend in the single-finger call.
2. No finger is ever inside the die's opening plus its clearance. No finger's face is ever below the die's top and within the die's body plus its clearance, whether it's gauging, pulled back or parked.
3. A gauging face covers the edge wherever it lies within its sag, and has finished pulling back before the rising flange reaches its top.
4. No axis is sent outside its travel, and every position is a whole number of micrometres.
5. The fingers never run into each other, and one that isn't used stays behind the sheet.
6. Every bend gets an answer, and it's only refused if there's no way to gauge it within these rules and those below, going by the limits above on the edge's rise and swing.

## Other rules
- A finger exactly at the end of the die's clearance is allowed, behind the opening or behind the body. But even with no clearance, the flange has to reach past the die's shoulder, or it would drop in.
- A finger's whole width has to be on the edge, and its face has to reach from the bottom of the sag to above the undrooped sheet's top. Its middle is at a whole micrometre, so a finger of odd width needs an edge that's 1 µm longer.
- A refusal gives one true reason, or one for each finger if the bend was chosen. There may be others, so putting it right doesn't promise that the bend can be gauged.
- The fingers may touch each other, unless the backgauge is given a `finger_gap`.
- Two fingers stand as far apart as they can, which squares the part best, and each as high as it can, which gives it the most time to pull back.
- A retract never starts before the punch has pinched the sheet, and it's never cut short to fit the travel.
- An edge that hangs below the die's top swings back into the fingers as soon as the ram moves. It can only be gauged if the ram waits at the pinch point while they pull back. They, and a parked finger, have to end up at least as far behind the edge as it hangs down.
- A retract starts no deeper than half the die's opening, even if the flange is too short ever to reach the finger. The bend may be finished before the ram gets that deep.
- A bend that's chosen in the single-finger call still gets two fingers if they fit. Otherwise it gets the finger that can stand nearer the middle of the edge, or the left one in a tie. That finger stands as near the middle as it can, and takes the lower Z of two equally central places.
- An unused finger is parked at the back and top of its travel, at its own end of Z. If that isn't at least a retract stroke behind the edge, or isn't clear of the die's body, the other finger can't gauge the bend alone.
