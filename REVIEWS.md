# Reviews

## 2027-01-09, at f27e473

No wrong verdict, hint, count or move turned up. There are three bugs, of which the first is rare and the others are small.

### What was tried

All of it was on the built site, in Chromium.

- 9,600 random steps on the whole book and six other kolam, by mouse, touch and keys: moves, hints, trials, Rotate, Undo, Redo, Clear and reloads. After each, the marks, names, colors, labels, flags, complaints and finishing agreed with a model that was written for this review.
- The book, four grand kolam and four daily ones, finished by hints alone, in all four ways up. 590 fresh kolam each opened in under a second.
- Double clicks, held and capital keys, wide fingertips, odd addresses, far dates and time zones, a subfolder, high contrast, and some twenty screen sizes.
- A second tab, a frozen one, one brought back by Back, a killed browser, full storage, damaged saves, and a save of 3,000 kolam.

### Bugs

1. **After a crash, a very early tap loses recent work, in other kolam too.**
   - Input: in a new browser profile, finish Jasmine, and follow five hints in Pongal, which leaves 63 gaps open. Kill the browser a second later. Start it at `?kolam=16`, and tap an open gap the instant that the board appears.
   - Right: Jasmine is finished, and Pongal has its five marks. README.md says that marks and finished kolam outlast a browser that's killed.
   - Seen: Pongal has only the new mark, with 67 gaps open, and Jasmine is no longer finished. Nothing is said, and a reload brings nothing back.
   - The board is blank for a moment before its marks return, and the tap has to come then. That's 50 to 70 ms or so, or 250 to 550 ms with the processor slowed six times. Three taps at full speed came that early, and each lost the work. Every later tap kept it.
2. **In a second tab, a strand changes its color and its label when a move is made elsewhere.**
   - Input: open a blank Two Garlands in two tabs, with the letters on. In the first, tap A1–B1 and then B3–C3.
   - Right: the strand at the upper left of B1–C1 stays blue, and B, in both tabs. The second move doesn't touch it, and README.md says that a strand keeps its color from move to move.
   - Seen: it does in the first tab, but in the second it turns pink, and becomes C. After a tap on C2–C3, with one on B2–C2 before it, it's D there. Ends are still paired rightly.
3. **On the smallest phones, the trial's buttons don't all fit on the screen.**
   - Input: open Mango Leaves at 568 by 320 pixels, and press Pencil.
   - Right: the board and all the buttons are in view, as the tickets for trials and Rotate ask.
   - Seen: the row is cut off. "Rule out the guess" is 36 pixels wide, and reads "Rule out the" until the panel is scrolled. Rotate's word spills out of its button. At 320 by 480, the row ends 20 pixels below the screen. Everything fits at 320 by 568, 360 by 560 and 667 by 331.

### For the owner to decide

- **Should ink have a checksum, as a trial has?** README.md says that a damaged entry starts blank, but a changed letter isn't noticed. Two Garlands saved as `xq.x........` opens with two crossings, and the gap with the `q` open. An `o` in place of an `x` opens as turns. Nothing is said.
- **Should a damaged id be able to touch another kolam?** README.md names one case: if Two Garlands' id becomes 3 and comes first, Clay Lamp opens with its marks, and loses its own without a word. There's another: if a finished entry with more gaps gets the id 1, an unfinished Jasmine keeps its marks, but its tile shows it finished, with its answer.

## 2027-01-09, a second review, at 4a25d24

This one looked where the first didn't. No wrong verdict, hint or move turned up, and no lost marks. There are two new bugs, both very small. The code hasn't changed, so the three above are still open.

### What was tried

- 16,500 fresh kolam of all four sizes, and every daily one from 2026 to 2036, by `stet eval`. Each could be made, and finished by hints alone.

The rest was on the built site, in Chromium.

- Four crashes in a row, a crash just after Clear or after the clock was put back, and four tabs opening at once after one. A tab closed straight after a move, two tabs playing different kolam in quick turns, and storage that's blocked.
- Some 1,600 visits to three kolam with as many gaps, by links, Back and Forward, with moves and trials between. None got another's marks.
- Ten pairs of language and time zone, two keyboard layouts, larger fonts, and the names in the browser's accessibility tree.
- Enter held on Hint and Rotate, keys after a button has turned itself off, a double click on a tile, a long press, a swipe, a pinch, and 1,000 presses of Rotate.
- The file that Save picture downloads, the count from each of the book's marked crossings, and a count of 149 on a wrong board.

Not tried: other browsers, a real phone or keyboard, or a real screen reader.

### Bugs

1. **The warning about an unreadable save goes before any move is made.**
   - Input: put `garbage` in localStorage under `stet-account/:unsent/kolam-progress`, and open Pinwheel. Press Hint once, or tap a marked crossing, or press K with no trial on.
   - Right: "Your saved progress couldn’t be read" stays. README.md says that it does until the next move, and none of these changes a mark. K is even off.
   - Seen: the warning goes, with Undo still disabled, and a reload doesn't bring it back. The unreadable text has been saved over. The same happens to the warning about a save that's cut short. Rotate leaves both alone.
2. **The Menu key repeats on a gap when it's held.**
   - Input: in a blank Two Garlands, put the focus on A1–B1, and hold the Menu key until it has repeated four times. Shift+F10 does the same.
   - Right: one move, to turns, as for one press. README.md says that only the arrows, Undo and Redo repeat.
   - Seen: five moves, each a step for Undo, which leave a crossing.

### For the owner to decide

- **Should a hint's reason be in view on a phone?** At 390 by 664 pixels, about what a phone's browser leaves of a screen of 390 by 844, press Hint in Jasmine. The ring appears, but the sentence starts 54 pixels below the screen, and the page doesn't scroll to it. In Pinwheel it's 78, and in Pongal its last lines are cut off. Complaints, and why ink can't be changed, are said in the same place.
- **Should the letter keys work on a keyboard that isn't Latin?** With the key events of a Tamil or a Russian layout, the keys in the places of X, O, H, P, Q and Ctrl+Z did nothing.
- **Should the buttons fit with large text?** At 390 by 844, with the browser's font at 32 pixels, their words run into each other, and "Rule out the guess" is mostly off the right of the screen. At 24, only Rotate's word is too wide.
- **Should the two switches outlast a crash?** Turn both on, make two moves, and kill the browser three seconds later. The marks come back, but both switches are off.
