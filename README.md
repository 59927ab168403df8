# backgauge

This Stet package places a press brake's two backgauge fingers for each bend of a sheet metal part. You describe the machine, the die and the part. For each bend, it tells you where each finger stands and the ram depth at which it has to pull back, or why the bend can't be gauged.

## Which call to use
- **Give `plan_profile` the part's profile** if all of its bends are square and parallel. It folds the flat blank itself, works out each flange, and checks the rest of the part against the die, the punch and the fingers.
- **Give `plan` the flanges** for any other part. It only follows the edge that rests on the fingers, so the rest of the part is yours to check.

Neither call gauges on fewer than two fingers. A separate call allows one finger on a narrow edge, and a shop can ban it. Read "What isn't checked" before you send any answer to a press.

## Planning flanges
In your project, run `stet add DIR shop/backgauge`, where DIR is this folder. Save this as src/main.stet, and run it with `stet run src/main.stet`. Every number is in whole micrometres.

```stet
import shop/backgauge { Backgauge, Bend, Blank, Die, Finger, Span }

const finger = Finger {
  x: Span { min: 5_000, max: 600_000 },  // The travel in depth.
  r: Span { min: -20_000, max: 150_000 },  // The travel in height.
  z: Span { min: 0, max: 1_250_000 },  // The travel along the bend.
  width: 40_000,
  face_height: 15_000,
  retract_stroke: 20_000,
  ram_travel_during_retract: 200,  // This is 0 if the ram waits for the fingers.
}

const gauge = Backgauge { left: finger, right: finger, finger_gap: 10_000 }
const die = Die { opening: 16_000, clearance: 2_000, width: 60_000 }

fn main() {
  blank = Blank {
    thickness: 2_000,
    bends: [
      Bend { flange_length: 25_000, edge: Span { min: 425_000, max: 825_000 } },
      Bend { flange_length: 30_000, edge: Span { min: 595_000, max: 655_000 } },
    ],
  }

  for outcome in backgauge.plan(gauge, die, blank) {
    match outcome {
      :two_fingers(left, right) => for stop in [left, right] {
        at = stop.position
        Console.print("X {at.x} R {at.r} Z {at.z}, pull back at {stop.retract.start_depth}")
      }
      :one_finger(side, _, _) => Console.print("only the {side} finger")
      :refused(reason) => Console.print("can't be gauged: {reason}")
    }
  }
}
```

The first bend gets two fingers, and the second is too narrow for them:

```text
X 25000 R 15000 Z 445000, pull back at 2858
X 25000 R 15000 Z 805000, pull back at 2858
can't be gauged: there's no room for two fingers side by side on the edge within their Z travel
```

A wide edge gets the same refusal if too little of it is within the fingers' travel. demo/main.stet prints a fuller setup sheet.

## Planning a profile
Put this in place of `main` above, to plan a Z section:

```stet profile
fn main() {
  profile = backgauge.Profile {
    thickness: 2_000,
    edge: Span { min: 425_000, max: 825_000 },
    gain: 1_800,
    legs: [18_200, 30_199, 38_200],
    lines: [:up, :down],
  }

  steps = [backgauge.Step { line: 0, facing: :a }, backgauge.Step { line: 1, facing: :b }]
  for answer in backgauge.plan_profile(gauge, die, profile, steps) {
    Console.print("depth {answer.depth}, edge height {answer.edge_height}")
    if answer.outcome is :refused(reason) { Console.print("can't be gauged: {reason}") }
  }
}
```

```text profile
depth 18200, edge height 0
depth 38200, edge height 0
can't be gauged: the part would hit the die
```

The `legs` are the flat lengths from end A to end B, and between each two is a line, numbered from 0. The `gain` is how far a made bend's outside face lies beyond its line, which is half the bend deduction. Each step makes one line, with the given end facing the fingers. A line that no step names stays flat.

For each step, the sheet lies with that line on the die's centre, turned over if need be to fold upward. Every earlier step's bend is made, even if it was refused. Corners are sharp, and a straight stretch gains one `gain` for each made bend at its ends. The answer's `depth` is as far back as the sheet on the fingers' side reaches, and its `edge_height` is that sheet's lowest point at that depth.

The call fails with a `BadProfile` if a leg is shorter than twice the thickness, or a step's line doesn't exist or was named before. It also fails with fewer than two legs, without one line between each two, or if the legs plus two gains for each line exceed a kilometre. Its time grows with the legs times the steps, and a thousand of each take about 15 ms.

## Giving the numbers
| Number | How it's measured |
|-|-|
| X, `flange_length` | It runs from the die's centre line back to the finger's face, or to the flange's edge. |
| R, `edge_height` | It runs from the die's top up to the top of the finger's face, or to the edge's underside. |
| Z, `edge` | It runs along the bend, from left to right. A finger's Z is the middle of its face. |
| Ram depth | It runs down from where the punch pinches the sheet. Start a retract between 0 and its `start_depth`. |

A size or a position can be up to a kilometre, and a `Span`'s `min` can't be above its `max`. Your program panics where it builds a value that breaks those limits, so test outside data first, as with `Length.of(n)`.

You can leave out `finger_gap`, `edge_height`, `sag` and `correction`, and each is then 0. Give a flange its `edge_height` if an earlier bend has raised or lowered its edge. An edge that hangs below the die's top swings back as soon as the ram moves, so it can only be gauged if the ram waits for the fingers. Setting `ram_waits` says that it does for one bend or step.

**Give the die its real `width`,** across its whole body, which is centred on the bend line. If the width is no more than the opening, fingers and sheet are only kept clear of the opening.

**Give a long, thin flange its `sag`,** on its bend or its step. That's the most that its edge may droop, and the package doesn't estimate it. Without it, the edge could slide under a finger. The face then reaches that much lower, so it has to be taller than the sheet and the sag together, and has to pull back sooner. Sag doesn't count as hanging, but a lowered face has to clear the die. So a flat flange that ends within the die's body plus its clearance is refused if it has any sag at all.

## Correcting a depth
If a test piece's flange comes out long or short, leave the drawing's lengths alone and give that bend or step a `correction`. **A positive correction makes the gauged flange longer, and a negative one makes it shorter.** This `main` corrects a flange that came out 0.15 mm short:

```stet correction
fn main() {
  edge = Span { min: 425_000, max: 825_000 }
  bend = Bend { flange_length: 200_000, edge, correction: 150 }
  outcomes = backgauge.plan(gauge, die, Blank { thickness: 2_000, bends: [bend] })
  if outcomes[0] is :two_fingers(left, _) {
    Console.print("X {left.position.x}, pull back to X {left.retract.to.x}")
  }
}
```

```text correction
X 200150, pull back to X 220150
```

The whole sheet is pushed up to the fingers, and every rule on this page goes by where it then lies. So a correction can get a bend refused, as when it draws a hanging flange into the die. A step's `depth` and `edge_height` leave the correction out, so you can check them against the drawing.

## Gauging on one finger
If an edge has no room for two fingers, choose its bend by its index in `blank.bends`. A finger may not overhang the edge, so even this call can't gauge a 30 mm tab on a 40 mm finger.

    outcomes = backgauge.plan_allowing_single_finger(gauge, die, blank, [1])

For a profile, `backgauge.fold(profile, steps)` returns the blank to pass. It has a bend for each step, in order, with the step's depth as its `flange_length`, and an `outline` of the rest of the part. **You may change a folded bend's `correction`, but for anything else, fold again.** The outline won't follow another change, nothing will notice, and the proofs about profiles no longer hold.

### Banning it
One finger can't hold the part square, so a shop can ban that call in its package.stet. A program that makes it then doesn't build. Even with no ban, someone else's package can only make it if the shop grants that.

```limits
limits
  nobody may use shop/backgauge.plan_allowing_single_finger
```

**The ban goes by the package's name.** If a vendor's package bundles a copy under another name, and you grant it the call, only the ban on every opt-out stops it. That line is `nobody may use other opt-outs`.

The block above covers the whole project, so it doesn't build beside another `limits` block, such as a web page's. **Don't just narrow it, as the error advises, since that leaves the rest free.** Add the `nobody` line to every block, and add a block for any program, page or library that has none. With a main program in src/ and a page in site/, the blocks become:

```limits with a page
limits site
  may connect to self
  nobody may use shop/backgauge.plan_allowing_single_finger

limits src
  nobody may use shop/backgauge.plan_allowing_single_finger
  only deps/shop.backgauge may use shop/backgauge.plan_allowing_single_finger
```

If your main program already has a block, put those last two lines there instead. The `only` line also stops a program that no block covers. It doesn't reach a page or a library, so **give each new one the `nobody` line.** `stet needs site/src/app.stet` shows the lines that apply to that page.

## Saved files
You can save the inputs as JSON, including a folded blank. **An `Outcome` can't be read back from JSON,** and a program that puts one in a JSON record doesn't build. So save the inputs, and plan again.

If you have files from an older version of this package:
- Check any die whose width is 0. Older versions wrote that if it was left out, and it still loads. A die with no width at all doesn't load until you add one.
- If a folded blank doesn't load, fold its profile again.

## What's proved
Any input within the limits can be built, and these rules hold for all of them. The proofs can't tell whether your numbers match the real machine and part.

**Every bend and step gets a true answer.**
- Each gets one answer, in order, and no call panics or runs forever. A call fails just when its profile or steps are at fault, or a chosen index isn't in the blank, and the fault that it names is real.
- A bend is only refused if no placement meets the conditions in claims/rules.stet. Besides the rules below, those ask that the flange reaches past the die's shoulder, even with no clearance, and that each finger pulls back by its whole stroke.
- A refusal's reason is true, and so is any number in it, as claims/reasons.stet defines them. A chosen bend's refusal gives an obstacle for each finger, unless its flange is too short or the part doesn't fit the die.
- No change to another bend, or to another step's correction, changes an answer. A correction has the same outcome on a step as on its folded bend.

**The fingers are safe.**
- A gauged bend rests on two fingers, unless you chose it and two can't gauge it.
- A gauging finger stands at exactly the flange's length, or the step's depth, plus the correction. Its whole width is on the edge, and its face covers the sheet's thickness wherever the edge lies within its sag.
- No finger is ever outside its travel, or inside the die's opening plus its clearance. No part of a face is below the die's top and within the die's body plus its clearance.
- The fingers are at least `finger_gap` apart, and a parked one is at least its retract stroke behind the edge.
- Each retract starts at or after the pinch. Until it has finished, the edge stays below the top of that finger and doesn't push into it.
- The edge never swings back past a finger that's pulled back or parked. If it hangs, both fingers are behind it by at least as much as it hangs before the ram passes the pinch point.

**Of the safe placements, these rules pick just one.**
- Two fingers stand as far apart as they can.
- A single finger stands as near the middle of the edge as either finger could. A tie goes to the left finger, and to the lower Z. The other finger is parked at the back and top of its travel, at its own end of Z.
- Each gauging finger stands as high as it can, and its `start_depth` is the latest that's safe, up to half the die's opening.

**A profile's step is only gauged if the whole part fits.** Its depth, edge height and outline are those of the folded sheet, as claims/shape.stet describes it. All of the rules above apply to it, with one thickness of sheet at the edge height as its edge. So a leg that's turned up there may already stand above the finger's top. These rules hold too, going by how the sheet lies before the ram moves:

| Rule | The refusal if it's broken |
|-|-|
| On both sides, the flat length from the centre line to the next made bend, or the end, exceeds half the opening. | `:leg_too_short_to_rest` |
| That flat length plus one gain is at least 71% of the opening, so the leg is still on the shoulder when the bend is square. | `:leg_slips_into_die` |
| No sheet is within the die's body, which is at least as wide as the opening and has no bottom. It may touch, since the clearance is only for fingers. | `:part_hits_die` |
| Neither side folds back as far as the centre line above the die. | `:part_in_punch_way` |
| No point on the fingers' side can swing past a finger that's pulled back or parked. If any can swing past a gauging finger, its retract finishes at the pinch. | It's the same as for a hanging edge. |

### What the proofs assume
**It's assumed that the sheet moves as in an ideal air bend in a symmetric V-die.** Nothing has been tried on a press. In claims/tipping.stet, the sheet curves with any radius under the punch and its underside doesn't stretch. The flange starts undrooped, and stays rigid as it tips about the die's shoulder. Two limits are proved from that:
- An edge that doesn't hang rises by at most `4 × ram depth × overhang / opening`, where the overhang is the flange's length beyond the shoulder.
- An edge swings back no further than it hangs. The same is assumed of every other point of a profile.

Every answer goes by those limits, which are cautious. So a bend may be refused that a press could have gauged, and a refusal may ask for a longer or quicker retract than is really needed. The limit on the rise is about twice the rate of a sharp fold, so the machine above can't gauge a flat 268 mm flange in 2 mm sheet. A slow finger is refused even if the flange is too short ever to reach its top. A 200 mm flange that hangs 25 mm swings less than 2 mm, but needs a 25 mm stroke.

## What's only tested
- The two limits are compared with real sines and cosines, since the proofs use fractions.
- The folding is compared with a separate model of this page's words, on 1,500 random profiles, with and without corrections. That's the only check that claims/shape.stet describes the right sheet.
- The words of each refusal and failure are tested, and so are the examples here.
- Saving and loading are tested, including that a die with no width and an older folded blank don't load.
- The ban, the ban on every opt-out and the need for a grant are tried in shops' projects, including one with a web page and several programs, and one with a vendor's renamed copy.

## What isn't checked
- **A plain flange may be too short to finish its bend.** The least length in a refusal only clears the die. A square bend needs an outside length of 71% of the opening, or the leg slips into the die. On the die above, that's a flat length plus a gain of 11,360, where the refusal says 10,000.
- **`plan` doesn't see the rest of a part that you give as flanges.** Earlier bends don't change later ones, so give each flange as it is when that bend is made. Anything that sticks out behind the edge, or hangs below both the edge and the die's top, can hit the punch, the machine or a finger, as a trough may when it swings back.
- **A profile isn't followed through the stroke.** A hanging leg that starts clear of a narrow die can be drawn into it. A leg can also reach the punch as it tips up, as a 150 mm side does on a channel that's 100 mm wide. The punch's shape, and legs that hit each other or the machine's frame, aren't covered either.
- **Two fingers may not square the part.** If an edge runs past their Z travel, they may stand close together at one end of it, with no warning.
- **A drooped edge is given no room to swing or whip.** Sag only lowers the faces, and a profile is checked against the die undrooped.
- **A real sheet stretches,** which pushes even a flat edge into the finger. We estimate 0.04 mm for a 25 mm flange in 2 mm sheet, and 0.5 mm for a 60 mm flange in 10 mm plate. On thick plate, start the retract at the pinch.
- **A correction is trusted to bring the part back to its drawing.** If it doesn't, later steps are planned for a part that differs from the real one.
- **Your program has to order the moves between bends.** One finger's next position may be beyond where the other stands now, and a straight line to it may cut through the die's body.

## Reading the code
Start at backgauge.stet. The planner is the files beside it, each with its .tests file. What's proved of it is in proved.stet, claims/ and proofs/, and the scripts in test/ try it from a shop's project. NOTES.md lists the rules that must always hold, and a few finer points.
