# Reviews

## 2027-01-09, at f27e473

No wrong verdict, hint, count or move turned up. There are three bugs, of which the first is rare and the others are small.

### What was tried

All of it was on the built site, in Chromium.

- 9,600 random steps on the whole book and six other kolam, by mouse, touch and keys: moves, hints, trials, Rotate, Undo, Redo, Clear and reloads. After each, the marks, names, colors, labels, flags, complaints and finishing agreed with a model that was written for this review.
- The book, four grand kolam and four daily ones, finished by hints alone, in all four ways up. 590 fresh kolam each opened in under a second.
- Double clicks, held and capital keys, wide fingertips, odd addresses, far dates and time zones, a subfolder, high contrast, and some twenty screen sizes.
- A second tab, a frozen one, one brought back by Back, a killed browser, full storage, damaged saves, and a save of 3,000 kolam.

### Bugs

1. **After a crash, a very early tap loses recent work, in other kolam too.**
   - Input: in a new browser profile, finish Jasmine, and follow five hints in Pongal, which leaves 63 gaps open. Kill the browser a second later. Start it at `?kolam=16`, and tap an open gap the instant that the board appears.
   - Right: Jasmine is finished, and Pongal has its five marks. README.md says that marks and finished kolam outlast a browser that's killed.
   - Seen: Pongal has only the new mark, with 67 gaps open, and Jasmine is no longer finished. Nothing is said, and a reload brings nothing back.
   - The board is blank for a moment before its marks return, and the tap has to come then. That's 50 to 70 ms or so, or 250 to 550 ms with the processor slowed six times. Three taps at full speed came that early, and each lost the work. Every later tap kept it.
2. **In a second tab, a strand changes its color and its label when a move is made elsewhere.**
   - Input: open a blank Two Garlands in two tabs, with the letters on. In the first, tap A1–B1 and then B3–C3.
   - Right: the strand at the upper left of B1–C1 stays blue, and B, in both tabs. The second move doesn't touch it, and README.md says that a strand keeps its color from move to move.
   - Seen: it does in the first tab, but in the second it turns pink, and becomes C. After a tap on C2–C3, with one on B2–C2 before it, it's D there. Ends are still paired rightly.
3. **On the smallest phones, the trial's buttons don't all fit on the screen.**
   - Input: open Mango Leaves at 568 by 320 pixels, and press Pencil.
   - Right: the board and all the buttons are in view, as the tickets for trials and Rotate ask.
   - Seen: the row is cut off. "Rule out the guess" is 36 pixels wide, and reads "Rule out the" until the panel is scrolled. Rotate's word spills out of its button. At 320 by 480, the row ends 20 pixels below the screen. Everything fits at 320 by 568, 360 by 560 and 667 by 331.

### For the owner to decide

- **Should ink have a checksum, as a trial has?** README.md says that a damaged entry starts blank, but a changed letter isn't noticed. Two Garlands saved as `xq.x........` opens with two crossings, and the gap with the `q` open. An `o` in place of an `x` opens as turns. Nothing is said.
- **Should a damaged id be able to touch another kolam?** README.md names one case: if Two Garlands' id becomes 3 and comes first, Clay Lamp opens with its marks, and loses its own without a word. There's another: if a finished entry with more gaps gets the id 1, an unfinished Jasmine keeps its marks, but its tile shows it finished, with its answer.
