# Reviews

## 2027-01-07, a second look, from the caller's side (c6fe66d)
**No bug found.** This looked where the review below didn't, and that one's eight gaps are still open.

### What was tried
Everything went through shops' projects, which aren't committed.
- "Today's inputs keep their answers": 150,000 random jobs with no corrections got the same answers, and the same words, as from the package before corrections (ef83ca7). Each went through `plan`, `plan_profile` and the single-finger call, with sizes from micrometres up to a kilometre.
- 5,000 jobs with corrections, half of them up to a kilometre across, got the same answers as native code, JavaScript and Wasm.
- README.md's example was released under the ban, and again with `must not panic` and `must terminate`. `stet prove deps` proved the package's claims in a shop. A shop's own tests, with generated inputs and a profile of 1,000 steps, passed.
- The ban stopped a second program, a `--dev` build, `stet run`, and libraries for Python, C and JavaScript. It stopped a vendor's package that had been granted the call, even with its own older copy of shop/backgauge. Gaps 3 and 4 are where it stops short.
- A folded blank that was saved as JSON came back equal, and its corrected step was still refused for hitting the die. A span out of order, no thickness, and a correction that was a fraction or too large each failed to load, with no panic.
- The stroke was worked through to a square bend, for the sheet that's drawn into the die. That gave gaps 1 and 2.

### Gaps for the owner to decide
None breaks a rule that the package gives, so none is counted as a bug. They're worst first. Each has README.md's machine, die, sheet, gain and edge, unless it says otherwise. Numbers are micrometres. The angles are worked out for an ideal bend with an inside radius of one thickness.

1. **A leg can be gauged that's too short to finish its bend.** It only has to reach the die's shoulder while it's flat, but a square bend draws about 0.65 of the opening into the die on each side. A 42,000 flange in 10,000 plate, on a die with an opening of 80,000 and a width of 120,000, is gauged at X 42,000. It slips off the shoulder after tipping about 19° of the 45° that it needs. On README.md's die, the 10,000 that a refusal gives as the least length slips off at about 41°, and the front leg of a profile of 50,000 and 8,001 does so at 1°. The tickets ask for those last two to be gauged. Should README.md warn that this least length isn't the shortest flange that can be bent?
2. **A hanging leg that starts clear of the die can be pulled into it.** Take legs of 18,200, 11,200 and 38,200, with lines up and down, on a die 20,000 wide. Make line 0 from A, and then line 1 from B. That step is gauged at X 38,200, with the hanging leg 1,000 clear of the die's front. By the time that the bend is square, the leg would be about 1,200 inside the die. README.md says that the stroke isn't checked, but its only example is the punch.
3. **README.md's ban doesn't build in a shop that has another `limits` block, and the offered cure narrows it.** Put the ban in a project, and add a web page with `stet new site web`. The build fails, and says to give the ban a narrower path, such as `limits src/main.stet`. With that done, a page that makes the single-finger call builds, and shows "only the left finger" for README.md's tab. Putting the `nobody` line in the page's block too stops it. Should README.md say to put that line in every block?
4. **The ban goes by the package's name.** A vendor's package that bundles this one as acme/backgauge isn't covered by README.md's line. It still needs the shop's grant, but with that, it gauged the tab on one finger under the ban. `nobody may use other opt-outs` stops it.
5. **Two fingers at one end of a long edge count as squaring it.** For a 50,000 flange with its edge from Z 1,180,000 to 3,180,000, they stand at Z 1,200,000 and 1,250,000. That's 50 mm apart at the end of a 2 m edge, with no warning. A slip in the edge's Z would give this. Should a bend be refused if its edge's middle isn't between the fingers?
6. **The fingers can be sent through each other between bends.** With 50,000 flanges on edges from Z 100,000 to 300,000 and then from 900,000 to 1,100,000, the left finger's next Z is 920,000, and the right is standing at 280,000.
7. **A drooped edge is given no room to swing.** A 100,000 flange of 800 sheet with a sag of 8,000 keeps its fingers against the edge until a ram depth of 69. The same edge, given as an `edge_height` of −8,000, is refused unless the ram waits.

A shop also can't put an `Outcome` in a JSON record as it stands, since `Refusal` has words but no way to read them back. The inputs can be saved that way.

## 2027-01-07, after the depth correction (74dd4b1)
**No bug found.**

### What was tried
Everything went through a caller in a shop's project, which isn't committed.
- 100,000 random profiles, with 199,942 steps, were compared with a separate model of the folding and the fingers. They had unequal fingers, odd sizes, negative Z, sag, waits, corrections and repeated chosen indexes. Half were a few micrometres across, so that ties and touches were common. Every depth, edge height, placement and decision to refuse agreed, through `plan_profile` and through `fold` with the single-finger call. 47,228 steps got two fingers, and 14,851 got one.
- The fingers' side of each gauged step was tipped with real sines and cosines, at twelve angles. No corner passed a finger, and no edge reached a finger's top before its retract had finished.
- Describing each profile from its other end, and upside down, changed no answer.
- A kilometre part, corrections of a kilometre each way, and no steps at all got the right answers. Legs and a line number at the ends of `Int`, too few legs, a line named twice and a chosen index out of range got the right failures.
- Under the ban, a program didn't build if it reached for one finger through a closure, a constant, a private function, a part of the module, or the wrappers in proved.stet.
- Two million chosen bends took 0.3 s. A profile of 1,000 legs and steps took 18 ms, and one of 16,000 took 4 s.

### Gaps for the owner to decide
README.md or NOTES.md names each of these, so none is counted as a bug. They're worst first. Each has README.md's machine, die, sheet, gain and edge, unless it says otherwise. Numbers are micrometres.

1. **A correction that's put on a bend after `fold` skips the part's checks, with no warning.** Take legs of 18,200, 30,200 and 38,200, with lines up and down. Make line 0 from A, and then line 1 from B. With a correction of 150 on that second step, it's refused, since the part would hit the die. Fold with none, put the same 150 on `blank.bends[1]`, and `plan` gauges it at X 38,350, with the hanging flange 150 inside the die's body. A leg that's too short to rest (50,000 and 8,001, with 150) gets through in the same way, and so does a part in the punch's way. It's an easy slip, since a program that chooses steps already holds the folded blank. Should such a bend be refused, or checked where it then lies?
2. **A die with no `width` lets fingers be sent into its body.** With legs of 18,200, 20,200 and 38,200, and lines up and down, make both from A with the ram waiting. If `width` is left out, the second step's fingers go to X 22,000, R −3,000, which is 8,000 inside a die that's really 60,000 wide. With the width, it's refused. Should the width be required, at least when anything hangs below the die's top?
3. **`plan` doesn't see the rest of the part.** Take a trough with legs of 13,200, 36,400, 36,400, 36,400, 46,400 and 50,000, and lines down, up, up, down and up, made in order from A. `plan_profile` refuses the last step, which needs a retract of 25,000. Given as a plain flange of 99,200, it's gauged, and pulls back 20,000 from a ram depth of 370.
4. **A straight move between two answers can cut through the die.** Take legs of 18,200, 57,000, 50,000 and 20,000, and lines up, down and up. Make line 0 from A, line 1 from A with the ram waiting, and line 2 from B. The fingers end the second step at X 78,800, R −3,000, and start the third at X 20,000, R 15,000. On a straight line, a face's bottom meets the die's body about 3,000 below its top.
5. **A part that passes through itself is gauged.** With legs of 60,000, 20,000, 20,000, 100,000 and 50,000, all up, and a die 30,000 wide, make the lines in order from A with the ram waiting. The last step is gauged at X 101,800, though the first leg crosses the fourth.
6. **A flange with no `sag` has no margin under it.** For 250,000 of 800 sheet, with the ram waiting, the face's bottom is level with the undrooped underside. A droop of more than the sheet's thickness slides under it.
7. **Nothing allows for stretch.** A 60,000 flange in 10,000 plate, on an opening of 80,000, keeps its fingers against the edge until a ram depth of 4,799. README.md estimates a push of 500 for that flange.
8. **A refusal can seem to contradict the drawing.** A flange of 10,050 with a correction of −100 is told that it "has to be at least 10000 µm long". The words don't mention the correction.

The owner has already decided to leave a leg that only reaches the punch during the stroke. But that leg needn't start close to the centre line, as README.md put it. A channel with legs of 148,200, 96,400 and 148,200 is gauged at both steps. In the second, its upright leg starts 96,200 from the centre line, and crosses it after tipping about 34° of the 45° that a square bend needs.
