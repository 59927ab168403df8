# backgauge

A Stet package that places a press brake's two backgauge fingers for each bend of a part. It gives each finger's position and height and the ram depth at which it has to pull back, or says why the bend can't be gauged. You can give it each flange, or give it the part's profile and have it follow the earlier bends itself.

## Using it
Add it to your project with `stet add DIR shop/backgauge`, where DIR is this folder.

```stet
import shop/backgauge { Backgauge, Bend, Blank, Die, Finger, Span }

fn main() {
  finger = Finger {
    x: Span { min: 5_000, max: 600_000 },
    r: Span { min: -20_000, max: 150_000 },
    z: Span { min: 0, max: 1_250_000 },
    width: 40_000,
    face_height: 15_000,
    retract_stroke: 20_000,
    ram_travel_during_retract: 200,  // This is 0 if the ram waits for the fingers.
  }

  gauge = Backgauge { left: finger, right: finger, finger_gap: 10_000 }
  die = Die { opening: 16_000, clearance: 2_000, width: 60_000 }
  blank = Blank {
    thickness: 2_000,
    bends: [
      Bend { flange_length: 25_000, edge: Span { min: 425_000, max: 825_000 } },
      Bend { flange_length: 30_000, edge: Span { min: 595_000, max: 655_000 } },
    ],
  }

  for outcome in backgauge.plan(gauge, die, blank) {
    match outcome {
      :two_fingers(left, right) => for stop in [left, right] {
        at = stop.position
        Console.print("X {at.x} R {at.r} Z {at.z}, pull back at {stop.retract.start_depth}")
      }
      :one_finger(side, _, _) => Console.print("only the {side} finger")
      :refused(reason) => Console.print("can't be gauged: {reason}")
    }
  }
}
```

That prints:

```text
X 25000 R 15000 Z 445000, pull back at 2858
X 25000 R 15000 Z 805000, pull back at 2858
can't be gauged: there's no room for two fingers side by side on the edge within their Z travel
```

demo/main.stet prints a fuller setup sheet. Build it with `stet build demo/main.stet -o tmp/demo`.

Every number is in whole micrometres. A size or a position can be up to a kilometre, and a `Span`'s `min` can't be above its `max`. Breaking those limits panics where the value is built, so test outside data first, as with `Length.of(n)`.

`finger_gap`, `edge_height`, `sag` and `correction` can be left out, and each is then 0. So can `ram_waits`, which makes both fingers' `ram_travel_during_retract` 0 for one bend or step, and a bend's `outline`, which `fold` fills in. The rest have no defaults, since a safe placement can't be worked out without them.

| Number | Measured |
|-|-|
| X, `flange_length` | From the die's centre line back to the finger's face, or to the flange's edge |
| `correction` | From the flange's length, or the step's depth, back to where the fingers gauge. It has a position's limits |
| R | From the die's top up to the top of the finger's face |
| `edge_height` | From the die's top up to the edge's underside. Give it if an earlier bend has moved the edge |
| `sag` | From the edge's underside down to the lowest that it may droop |
| The die's `width` | Across its whole body, which is centred on the bend line |
| Z, `edge` | Along the bend, from left to right. A finger's Z is the middle of its face |
| Ram depth | Down from where the punch pinches the sheet. Start a retract between 0 and its `start_depth` |

A finger may not overhang the edge, so a 30 mm tab can't be gauged on a 40 mm finger, even in the single-finger call. `:no_room_for_two` covers both an edge that's too short for two fingers and one that's too far beyond their Z travel.

**The least length in a short flange's refusal only clears the die. A square bend needs more:** an outside length of at least 71% of the opening, or the leg slips into the die before the bend is finished. On the die above, that's a flat length plus a gain of 11,360, where the refusal says 10,000. A plain bend has no angle, so you have to check this yourself. A profile's steps are checked for it.

## Planning from a profile
`plan` only follows the edge that you give it. `plan_profile` folds the flat blank itself, so it works out each flange and checks the rest of the part too. This Z goes on the `gauge` and the `die` above, with `Profile` and `Step` added to the import:

```stet profile
  profile = Profile {
    thickness: 2_000,
    edge: Span { min: 425_000, max: 825_000 },
    gain: 1_800,
    legs: [18_200, 30_199, 38_200],
    lines: [:up, :down],
  }

  steps = [Step { line: 0, facing: :a }, Step { line: 1, facing: :b }]
  for answer in backgauge.plan_profile(gauge, die, profile, steps) {
    Console.print("depth {answer.depth}, edge height {answer.edge_height}")
    if answer.outcome is :refused(reason) { Console.print("can't be gauged: {reason}") }
  }
```

```text profile
depth 18200, edge height 0
depth 38200, edge height 0
can't be gauged: the part would hit the die
```

`legs` are the flat lengths from end A to end B. Between each two is a line, numbered from 0, which folds square. The `gain` is how far a made bend's outside face lies beyond its line, which is half the bend deduction. A step names a line and the end that faces the fingers, and may have a `sag`, `ram_waits` and a `correction`. A line that no step names stays flat.

The call fails with a `BadProfile`, which names the leg or the step at fault, if a leg is shorter than twice the thickness, or a step's line doesn't exist or was named before. It also fails with fewer than two legs, without one line between each two, or if the legs plus two gains for each line exceed a kilometre.

At each step, every earlier step's bend is made, even if it was refused. The sheet lies with the step's line on the die's centre, turned over if need be to fold upward. Corners are sharp, and a straight stretch's outside length is its flat length plus the gain for each made bend at its ends. The `depth` is the greatest X on the fingers' side, and the `edge_height` is the lowest R of that side at that depth. Any correction then moves the whole sheet along X. Fingers are placed as for that flange, with five more rules:

| Rule | If it's broken |
|-|-|
| On both sides, the flat length from the centre line to the next made bend, or the end, exceeds half the opening | `:leg_too_short_to_rest` |
| On both sides, that flat length plus one gain is at least 71% of the opening, so the leg is still on the shoulder when the bend is square | `:leg_slips_into_die` |
| No sheet below the die's top is within its body, in front or behind. It may touch, and the clearance doesn't apply. The body is at least as wide as the opening, and has no bottom | `:part_hits_die` |
| Neither side folds back as far as the centre line above the die | `:part_in_punch_way` |
| A point on the fingers' side can swing back by as far as it hangs below the die's top. If any can pass the depth, retracts finish at the pinch. Pulled-back and parked fingers are at least as far back as any can swing | The same reasons as for a hanging edge |

Each step folds the whole part again, so the time grows with the legs times the steps. A thousand of each take about 15 ms.

## Correcting a depth
If a test piece's flange comes out long or short, leave the drawing's lengths alone and give that bend or step a `correction`. The fingers gauge at the flange's length, or the step's depth, plus the correction. **A positive correction makes the gauged flange longer, and a negative one makes it shorter.** On the `gauge` and the `die` above:

```stet correction
  // The test piece's flange came out 0.15 mm short.
  edge = Span { min: 425_000, max: 825_000 }
  bend = Bend { flange_length: 200_000, edge, correction: 150 }
  outcomes = backgauge.plan(gauge, die, Blank { thickness: 2_000, bends: [bend] })
  if outcomes[0] is :two_fingers(left, _) {
    Console.print("X {left.position.x}, pull back to X {left.retract.to.x}")
  }
```

```text correction
X 200150, pull back to X 220150
```

Both fingers take the same correction, as does a single one, and each pulls back by its usual stroke from there. A step takes one in the same way, as in `Step { line: 1, facing: :a, correction: -60 }`. Its answer's `depth` and `edge_height` leave the correction out, so you can check them against the drawing, and later steps still fold the profile as it's given.

The sheet is pushed up to the fingers, so every rule on this page goes by the corrected flange, and by where the rest of the part then lies. A correction can get a bend refused that was close to a limit. For example, a positive one draws a flange that hangs in front of the die toward its body.

You can also set or change the `correction` of a bend that `fold` returned. It gets the outcome that its step would get with that correction, on two fingers or on one. To change a length, fold again, since the bend's `outline` won't follow that.

## The die's body
A face reaches below the die's top if the edge hangs or sags below it, or the R travel is short. It then has to stand at least the `clearance` behind the die's body, or the bend is refused. A face whose bottom is level with the die's top, or higher, may stand over the body.

**Give the die its real `width`.** A program that leaves it out doesn't build, and a saved die without one doesn't load. If it's 0, or no more than the opening, fingers and sheet are only kept clear of the opening. So check a saved die whose width is 0, which is what older versions wrote for one that was left out.

## Sag
A long, thin flange droops, and could slide under a finger. **Give such a bend its `sag`,** which is 0 if it's left out. The package doesn't estimate it. The face then reaches that far below the edge's underside, so it has to be taller than the sheet and the sag together.

The retract is timed from the undrooped height, so a lowered face has to pull back sooner. Sag doesn't make an edge count as hanging, but a face that it lowers has to clear the die's body. So a flat flange that ends within the body plus its clearance is refused if it has any sag at all.

## Gauging on one finger
`plan` never gives `:one_finger`. If a flange leaves no room for two, choose its bend by its index in `blank.bends`:

    backgauge.plan_allowing_single_finger(gauge, die, blank, [1])

A profile's steps are chosen through the same call, by their index in `steps`. `fold` gives it a blank with a bend for each step, under all of the rules above. That bend's `flange_length`, `edge_height` and `correction` are the step's depth, edge height and correction.

    blank = backgauge.fold(profile, steps)
    outcomes = backgauge.plan_allowing_single_finger(gauge, die, blank, [1])

One finger can't hold the part square, so a shop can ban that call in its package.stet. A program that makes it, for a bend or a step, then doesn't build. Even with no ban, someone else's package can only make it if the shop grants that.

```limits
limits
  nobody may use shop/backgauge.plan_allowing_single_finger
```

That block covers the whole project, so it doesn't build beside another `limits` block, such as a web page's. **Don't just narrow it, as the error advises, since that leaves the rest free.** In such a project, put the `nobody` line in every block, and keep each block's other lines. Then add a block with that line for any program, page or library that has none. With a main program in src/ and a page in site/, the blocks become:

```limits with a page
limits site
  may connect to self
  nobody may use shop/backgauge.plan_allowing_single_finger

limits src
  nobody may use shop/backgauge.plan_allowing_single_finger
  only deps/shop.backgauge may use shop/backgauge.plan_allowing_single_finger
```

If your main program already has a block, put those last two lines there instead. The `only` line also stops a program that no block covers. It doesn't reach a page or a library, so **give each new one the `nobody` line.** To see the lines that apply to one, name its main file, as in `stet needs site/src/app.stet`.

## What's proved
The proofs go by the numbers that you give, so they only keep fingers and sheet out of the die's body if you give its real `width`. They hold with any correction: "the edge" and "the sheet" below are where they lie once they're pushed up to the fingers.

For every machine, die and blank, through both `plan` and the single-finger call:
- Each bend gets one outcome, in order, and neither call panics or runs forever. The single-finger call fails just when a chosen index isn't in the blank, and names such an index.
- A bend's outcome stays the same whatever is changed in the other bends, including their corrections.
- A bend that's gauged rests on two fingers, unless it was chosen and two can't gauge it. Only the single-finger call can place one finger.
- A finger that gauges stands at exactly the flange's length plus its correction, with its whole width on the edge. Its face covers the sheet's whole thickness, wherever the edge lies within its sag.
- No finger is inside the die's opening plus its clearance, or outside its travel, whether it's gauging, pulled back or parked.
- No part of a face is below the die's top and within the die's body plus its clearance, whether it's gauging, on its way back, pulled back or parked.
- The two fingers are at least `finger_gap` apart along Z, and a parked one is at least its retract stroke behind the edge.
- Each retract starts at or after the pinch. Until it has finished, the edge stays below the top of that finger and doesn't push into it.
- The edge never swings back past a finger that's pulled back or parked. If it hangs below the die's top, both fingers are behind it by at least as much as it hangs before the ram passes the pinch point.
- A bend is only refused if no placement meets the conditions in claims/rules.stet. Besides the rules above, those ask that the flange reaches past the die's shoulder, that a finger pulls back by its whole stroke, and that a bend's `outline`, if it has one, fits the die.
- A refusal's reason is true of the bend and of the finger that it names, and so is any number in it. The least length for a short flange is what its length plus its correction has to reach. A chosen bend's refusal gives an obstacle for each finger, unless its flange is too short or the part doesn't fit the die. claims/reasons.stet says what each reason means.

Where several placements are safe, it's proved that these rules pick just one:
- Two fingers stand as far apart as they can.
- A single finger stands as near the middle of the edge as either finger could. A tie goes to the left finger, and to the lower Z. The other finger is parked at the back and top of its travel, at its own end of Z.
- Each gauging finger stands as high as it can, and its `start_depth` is the latest that's safe, up to half the die's opening.

The next list is for every profile and its steps, through `plan_profile`, or through `fold` and the single-finger call. **It only holds for a blank that's passed on as `fold` returned it, apart from its bends' corrections.** Nothing notices if you change anything else.
- `plan_profile` and `fold` never panic or run forever. They fail just when the profile or a step has one of the faults in "Planning from a profile", and the one that they name is real. Otherwise each step gets one answer, in order.
- A step's depth and edge height are those of the folded sheet, without its correction. What its `outline` says of the legs, the die and the punch is true of that sheet once the correction has moved it. The proofs take the sheet's shape from claims/shape.stet, which is only tested against this page.
- A step is gauged or refused as a bend with that depth, edge height, correction and outline would be, under all of the rules above. Its "edge" is one thickness of sheet at the edge height, so a leg that's turned up there may already stand above the finger's top.
- A finger that gauges stands at exactly the step's depth plus its correction, and the sheet reaches that far back and no further. One step's correction changes no other step's answer.
- A folded bend whose correction is set or changed gets exactly the outcome that its step gets with that correction, through either call.
- In a step that's gauged, before the ram moves, both sides are long enough to rest on the die, no sheet is in the die, and neither side folds back as far as the centre line. **That the part stays clear of the die and the punch during the stroke isn't proved or checked.**
- In a step that's gauged, each side's flat length from the centre line, plus one gain, is at least 71% of the opening. That's enough for a sharp corner's outside to reach both shoulders at 45°.
- No point on the fingers' side can swing past a finger that's pulled back or parked. If any can swing past a gauging finger, its retract finishes at the pinch. It's assumed here that each point swings back no further than it hangs, as is proved for the edge.

### How the sheet is taken to move
The proofs about the moving edge are for an ideal air bend in a symmetric V-die, which claims/tipping.stet describes. The sheet curves with any radius under the punch, and the flange stays rigid as it tips about the die's shoulder, from flat to upright. It starts from its undrooped height, and its underside doesn't stretch. **That a real sheet moves this way is assumed.** Nothing has been tried on a press.

Two limits are proved from that:
- An edge that doesn't hang below the die's top rises by at most `4 × ram depth × overhang / opening`, where the overhang is the flange's length beyond the shoulder.
- An edge swings back no further than it hangs.

Refusals, their reasons and the best placement all go by those two limits, which are cautious. So a bend may be refused that a press could have gauged, and a reason may ask for a longer or quicker retract than it really needs.
- The limit on the rise is about twice the rate of a sharp fold. The machine above can't gauge a flat 268 mm flange in 2 mm sheet, and a slow finger is refused even if the flange is too short ever to reach its top.
- A 200 mm flange that hangs 25 mm swings less than 2 mm, but needs a 25 mm stroke.

## What's only tested
- That the two limits also hold with real sines and cosines. The proofs use fractions, as fine as you like, so the rise and the swing are each compared with separate trigonometry, for sharp and curved air bends.
- That claims/shape.stet folds a sheet as this page says. The steps of 1,500 random profiles are compared with a separate model, which folds the whole part square by square. Each is tried with no corrections, small ones and large ones.
- That a folded blank can be saved and loaded, and that one from before outlines had wings fails to load.
- That a die with no width neither builds nor loads.
- The words for each reason and each failure. Every reason's sentence is checked on a bend that causes it.
- That a build is stopped by the ban, for a bend or a step, by a ban on every opt-out, or by a package that makes the call with no grant. The ban is also tried in a project with a web page and several programs.

## What's checked at run time
The limits on sizes, positions and a `Span`'s order are checked where your program builds each value. It's proved that every number within those limits is accepted, and so is every `Span` that's in order. So is every `Finger`, `Backgauge`, `Die`, `Bend`, `Outline`, `Wing`, `Blank`, `Profile` and `Step` that's made of those, in any combination. The proofs can't tell whether your values match the real machine and part.

## What isn't checked
- **How a drooped edge moves.** The face covers it, but no swing is allowed for as it straightens or tips, and nor is any whip. A step's sag only lowers the faces, and the sheet is checked against the die undrooped.
- **Stretch.** A real sheet's underside stretches as it's bent, and pushes even a flat edge into the finger. We estimate 0.04 mm for a 25 mm flange in 2 mm sheet, and 0.5 mm for a 60 mm flange in 10 mm plate. On thick plate, start the retract at the pinch.
- **The rest of the part, if you give the flanges yourself.** Only the gauged edge is followed, and earlier bends don't change later ones, so give each flange as it is when that bend is made. It's assumed that nothing sticks out behind the edge, and that nothing between the die and the fingers hangs below both the edge and the die's top. Anything else can hit the punch, the machine or a finger, as a trough in the flange may when it swings back.
- **Some of a profile's collisions.** Angles other than square, the punch's shape, and legs that hit each other or the machine's frame aren't covered. The die and the centre line are checked as the sheet lies before the ram moves, so a leg can still reach the punch as it tips up. A tall one can do that from well back, as a 150 mm side does on a channel that's 100 mm wide.
- **Whether a correction is right.** It's taken to bring the part back to its drawing. If it doesn't, later steps are planned for a part that differs from the real one.
- **Moves between bends.** One finger's next position may be beyond where the other stands now, and a straight line to it may cut through the die's body. So your program has to order the moves.

NOTES.md has the rest of the rules.
