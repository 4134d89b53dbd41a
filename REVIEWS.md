# Reviews

## 2027-01-09, at ce534b4
Points are (column, row), in cells. A seed is the one given to `World`.

### What I tried
- **On the page,** in Chromium with a software GPU or in the simulated browser: three window sizes, two tabs, reloads, full storage, held keys, keys with a slider or a disabled button in focus, 150 random steps, and the 300 dots that wear the pencil out.
- **On `World`:** 6,000 random commands, checking the charge, the melted cells, two flips, and a flip and its Undo. Flips of all ten designs at six moments. Twenty drawings (dots, the paper's edges, retraced lines, rings, grids and shading) at three seeds, each run to its end, flipped and printed again. Thin necks on the trickle, and dead ends.
- Nothing panicked, no proved rule failed, and none of her sheets melted if left alone. I had no real GPU or phone.

### Bugs, worst first
1. **A change that's undone in one tab erases the work saved by another.**
   - *Input:* With nothing saved, open tabs A and B. In A, cut from (8,−1) to (8,81). In B, press F, and half a second later Ctrl+Z. Reload A, and open "New design".
   - *Right answer:* "Your cuts" has A's sheet. It's the last that was cut, README.md says that it's kept through a reload, and B has changed nothing in the end.
   - *What it did:* There's no "Your cuts". The saved cuts went from 37 KB to `{}` while A still showed its sheet, with no warning.
   - A drawing is lost the same way. Press Draw in both tabs, draw a line in A, and make a dot in B and undo it. After a reload, Draw in A has nothing for Undo to bring back.
2. **A flip can melt the foil right through while the lever is up.**
   - *Input:* Draw eight lines from x = 12 to 68, along rows 12, 19, … 61, and press "Cut it out". Press "Pop it up" 9 s into the first sheet, and Flip half a second later.
   - *Right answer:* The design turns over and nothing melts. The ticket says that Flip works with the lever up, and README.md gives the foil only a trickle then, and warns only of a flip in mid-toast.
   - *What it did:* At 3 of 20 seeds (4, 8 and 20), 18 to 43 cells melted and the circuit broke. Waiting a second still broke it at seed 4, and waiting two was safe at all 20. On the page, with 15 lines from x = 10 to 70 along rows 11, 15, … 67, one try in ten ended with "It melted right through." The eight lines didn't break there in eight tries.
3. **With Same slice off, Toast can print a drawing over the old toast.**
   - *Input:* Let the heart pop, and turn Same slice on. Draw from (20,25) to (60,25), and press "Cut it out". While she's cutting, turn Same slice off and press Toast.
   - *Right answer:* The heart is hung up, and the line gets fresh bread. README.md says that once the switch is off, "the slice is hung up at the next Toast … or before the design that she's cutting is toasted."
   - *What it did:* The string stayed empty, and the line was printed over the heart. It does the same if Toast isn't pressed, but there README.md also says that a run hangs nothing up, so the owner should say which rule wins.

### For the owner to decide
These are named gaps, or look deliberate, but could hurt a visitor.
- **A flip in mid-toast melts far more than Limits suggests** (1 trial in 130, by 2 cells). Flipping bug 2's eight lines at 5 s melted something at 8 of 20 seeds, and broke the circuit at 6. The 15 lines lost up to 141 cells. Her designs, apart from the zipper, and ANN lost none.
- **A dead end can melt its own neck,** where Limits says only that it may print. On Blank sheet, cut (0,30.5)–(5.5,30.5)–(5.5,15.5), then (7.5,15.5)–(7.5,36.5)–(74,36.5)–(74,30.5)–(80,30.5), and (7.5,80)–(7.5,42.5)–(74,42.5). Press Fresh foil, and Toast at once, at 700 W. All 15 cells of the neck in column 6 melt, and none of the live path does. With a second's wait before Toast, none melts.
- **Holding Ctrl+Z on the paper erases the saved drawing too.** Draw three lines, press Fresh foil, draw one more, and hold Ctrl+Z to clear it. Undo goes on to bring back the three lines and remove them, and there's no Redo.
- **Flip makes an unfinished print "fine".** After ANN's first sheet alone, "Only 80% printed with 1 sheet, so part is missing." becomes "A fine print.", though it's the same slice. The ticket asks for no share there.
- **Print again with Same slice on stops after one sheet** if the drawing is already on the slice, so it darkens only part of it. After ANN's three sheets and that fourth, the caption says "100% printed with 1 sheet."
- **Shading leaves stray marks,** as Limits says. Bug 2's 15 lines left 46 golden spots from 5 to 8.6 cells off the pencil at seed 2, under "A fine print. 100% printed".
