# Reviews

## 2027-01-09, at ce534b4
Points are (column, row), in cells. A seed is the one given to `World`.

### What I tried
- **On the page,** in Chromium with a software GPU or in the simulated browser: three window sizes, two tabs, reloads, full storage, held keys, keys with a slider or a disabled button in focus, 150 random steps, and the 300 dots that wear the pencil out.
- **On `World`:** 6,000 random commands, checking the charge, the melted cells, two flips, and a flip and its Undo. Flips of all ten designs at six moments. Twenty drawings (dots, the paper's edges, retraced lines, rings, grids and shading) at three seeds, each run to its end, flipped and printed again. Thin necks on the trickle, and dead ends.
- Nothing panicked, no proved rule failed, and none of her sheets melted if left alone. I had no real GPU or phone.

### Bugs, worst first
1. **A change that's undone in one tab erases the work saved by another.**
   - *Input:* With nothing saved, open tabs A and B. In A, cut from (8,−1) to (8,81). In B, press F, and half a second later Ctrl+Z. Reload A, and open "New design".
   - *Right answer:* "Your cuts" has A's sheet. It's the last that was cut, README.md says that it's kept through a reload, and B has changed nothing in the end.
   - *What it did:* There's no "Your cuts". The saved cuts went from 37 KB to `{}` while A still showed its sheet, with no warning.
   - A drawing is lost the same way. Press Draw in both tabs, draw a line in A, and make a dot in B and undo it. After a reload, Draw in A has nothing for Undo to bring back.
2. **A flip can melt the foil right through while the lever is up.**
   - *Input:* Draw eight lines from x = 12 to 68, along rows 12, 19, … 61, and press "Cut it out". Press "Pop it up" 9 s into the first sheet, and Flip half a second later.
   - *Right answer:* The design turns over and nothing melts. The ticket says that Flip works with the lever up, and README.md gives the foil only a trickle then, and warns only of a flip in mid-toast.
   - *What it did:* At 3 of 20 seeds (4, 8 and 20), 18 to 43 cells melted and the circuit broke. Waiting a second still broke it at seed 4, and waiting two was safe at all 20. On the page, with 15 lines from x = 10 to 70 along rows 11, 15, … 67, one try in ten ended with "It melted right through." The eight lines didn't break there in eight tries.
3. **With Same slice off, Toast can print a drawing over the old toast.**
   - *Input:* Let the heart pop, and turn Same slice on. Draw from (20,25) to (60,25), and press "Cut it out". While she's cutting, turn Same slice off and press Toast.
   - *Right answer:* The heart is hung up, and the line gets fresh bread. README.md says that once the switch is off, "the slice is hung up at the next Toast … or before the design that she's cutting is toasted."
   - *What it did:* The string stayed empty, and the line was printed over the heart. It does the same if Toast isn't pressed, but there README.md also says that a run hangs nothing up, so the owner should say which rule wins.

### For the owner to decide
These are named gaps, or look deliberate, but could hurt a visitor.
- **A flip in mid-toast melts far more than Limits suggests** (1 trial in 130, by 2 cells). Flipping bug 2's eight lines at 5 s melted something at 8 of 20 seeds, and broke the circuit at 6. The 15 lines lost up to 141 cells. Her designs, apart from the zipper, and ANN lost none.
- **A dead end can melt its own neck,** where Limits says only that it may print. On Blank sheet, cut (0,30.5)–(5.5,30.5)–(5.5,15.5), then (7.5,15.5)–(7.5,36.5)–(74,36.5)–(74,30.5)–(80,30.5), and (7.5,80)–(7.5,42.5)–(74,42.5). Press Fresh foil, and Toast at once, at 700 W. All 15 cells of the neck in column 6 melt, and none of the live path does. With a second's wait before Toast, none melts.
- **Holding Ctrl+Z on the paper erases the saved drawing too.** Draw three lines, press Fresh foil, draw one more, and hold Ctrl+Z to clear it. Undo goes on to bring back the three lines and remove them, and there's no Redo.
- **Flip makes an unfinished print "fine".** After ANN's first sheet alone, "Only 80% printed with 1 sheet, so part is missing." becomes "A fine print.", though it's the same slice. The ticket asks for no share there.
- **Print again with Same slice on stops after one sheet** if the drawing is already on the slice, so it darkens only part of it. After ANN's three sheets and that fourth, the caption says "100% printed with 1 sheet."
- **Shading leaves stray marks,** as Limits says. Bug 2's 15 lines left 46 golden spots from 5 to 8.6 cells off the pencil at seed 2, under "A fine print. 100% printed".

## 2027-01-09, second review, at 8522c29
The code is as it was above, so those three bugs are still open. I looked elsewhere.

### What I tried
- **On `World`:** 779 drawings, each run to its end: words, faces, spirals, zigzags, mirrored lines, dots all over the paper, and scribbles that use up the pencil. For 92 of them, Print again, Toast straight after Fresh foil, hurrying her, and a 30 s timer. Two rounds of the tour at 24 seeds. Nothing panicked, nothing but the zipper melted, and Print again was always within 2 points.
- **By hand, on `World`:** 176 cuts or flips in mid-toast that were undone 1 or 25 s later, necks of five widths at many powers and times, the perforator at 80 slants, and tape on Bare board. After Undo, only one sheet melted any more, and it was already melting.
- **On the page,** in Chromium with a software GPU or none: double and stray clicks, keys while the menu is open or their button is disabled, two tabs, tablet and phone sizes, long figures on the meters, and losing the GPU, hiding the tab and resizing it during a run. I had no real GPU or phone.

### Bugs, worst first
1. **Turning the Power dial in an older tab erases the cuts that a newer one saved.**
   - *Input:* Open tabs A and B. In B, cut the heart's sheet from (30,72) to (34,72). In A, choose Blank sheet, cut from (8,−1) to (8,81), and close A. In B, set Power to 650 W. Reload, and choose "Your cuts".
   - *Right answer:* A's sheet. README.md says that "Your cuts" is the last sheet that you cut, until you change another, and nothing was cut after A's.
   - *What it did:* It gave B's heart, under "This is the last sheet that you cut". A's sheet was gone for good, with no warning. Unlike bug 1 above, this takes no stroke or Undo after A's cut.
2. **A scorched slice becomes "A fine print." when it's toasted more.**
   - *Input:* Set the timer to 30 s, draw from (20,40) to (60,40), and press "Cut it out". It pops with "Scorched. Try less power, or less time." Turn on Same slice, set the timer to 10 s, and choose Star.
   - *Right answer:* It's still scorched. It's the same slice, and README.md says that browning never fades.
   - *What it did:* The caption said "A fine print.", with the black bar across the star. The burnt spots had gone up from 125 to 130.
3. **Long captions are cut off in windows a little over 800 pixels wide,** as on a tablet, or a phone on its side.
   - *Input:* At 810 by 1100 pixels, choose Teacup, and wait until she's cutting.
   - *Right answer:* The whole caption shows. The longest one does, even at 320 pixels.
   - *What it did:* It ended at "and the wide plates between them", without "stay cool." At 820 and 844 pixels, the caption for "Your drawing" lost its end too. The exact widths will depend on the font.

### For the owner to decide
- **A click that cuts nothing ends her run, and nothing says so.** Draw ANN, press "Cut it out", and 9 s later click the wall at (91,32), where no tool is shown. It ends with "Only 58% printed with 1 sheet", where it reaches 100% if left alone. So does a click on the paper during her first plan, or T or Ctrl+Z then, though Toast and Undo are both disabled. So does starting the run with a double click on the toaster. Print again then has just that one sheet.
- **A small print can be burnt black and still be "fine".** A dot at 30 s reaches three times the browning that counts as burnt. So does the neck between (40,35) and (40,45) on Blank sheet, at 400 W for 30 s, with 92 burnt spots. Blank sheet with no cut at all is "A fine print." after 30 s.
- **She changes small shapes, and README.md doesn't say so.** A level dash from (37.2,40.5) to (42.8,40.5) prints as an upright blob. A C of radius 10, whose ends are 4.8 cells apart, prints as an O. Both get "A fine print. 100% printed".
- **The gaps that she leaves aren't only in very short lines,** as Limits suggests. The zigzag (25,21) (30,30) (35,21) … (65,21) stopped at 81% after one sheet, at seed 141. That was rare: 2 of 480 everyday drawings ended under 90%.
- **Undo goes back only 100 strokes,** and README.md gives no limit. Cut Blank sheet in two and make 100 dots, and the first cut can't be undone.
