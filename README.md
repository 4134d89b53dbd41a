# Draw Your Own Toaster

A sheet of foil is clamped between two terminals and wired to a toaster. Cut slots in it, and the current crowds through the necks and round the inside corners, which glow and print themselves on the bread. Overheated cells melt and send their current elsewhere, and sometimes the whole design unzips.

    stet run     # serves it at http://127.0.0.1:8080, for a browser that has WebGPU
    stet test    # runs the tests
    stet prove   # proves the rules

## What you can do
- **Watch** the inventor cut and toast her ten designs. Each print is pegged on the string.
- **Cut** the foil yourself, even while it's hot, with the knife, punch or perforator (keys 1 to 3). Tape (4) lays new foil, Mirror (M) doubles each stroke, and Undo takes one back. With no mouse, Tab to the foil, move the tool with the arrow keys, and hold Space to press it down. If she's still cutting, a stroke or the lever makes her finish at once.
- **Flip** (F) turns the design in the clamps upside down, as below.
- **Draw** a picture in pencil, and press "Cut it out". The inventor looks for one path that takes in all your lines, cuts the slots for it, and picks the power. One sheet can't carry lines that cross or turn sharply, so she prints in layers, as below. "Fresh foil" wipes the paper, and Undo on blank paper brings your last drawing back.
- **Toast** (T, or click the toaster), and set the power and the timer. Too much power melts the foil. "Fresh foil" gives you the same cuts on a new sheet, with the damage gone.
- **Print again** cuts and toasts all the sheets of her last run, on a new slice.
- **Same slice** keeps the slice in the toaster, so that you can layer prints by hand.
- **Come back** to the last sheet that you cut, which is "Your cuts" under "New design". Changing another sheet replaces it. The browser keeps it and your last drawing through a reload.

While the lever is up, a trickle of power shows where the current would go. The supply holds the power steady, and not the voltage, though it gives less than the dial says to a sheet of under 2 ohms, or one that would need over 600 V. It holds back if the rush to charge a long design gets too hot, and it drains the foil when the circuit is broken.

## What does nothing
These leave everything as it was, so her tour or her run goes on.
- **A key whose button is disabled,** or a click on the toaster while the lever's button is. Undo is disabled throughout a run, and the tools while you draw.
- **A stroke during her first plan,** for your drawing or for one of her own.
- **A stroke whose tool never reaches the foil.** One may start on the wall, up to 14 cells out, and counts from when it gets there. A slot or a clamp is part of the foil, so a stroke there counts even if it cuts nothing.

## Saving
- **With several tabs open,** the sheet that's saved is the one with the newest stroke that changed something and isn't undone. A flip is a stroke. The same goes for the drawing and its pencil lines. So undoing a stroke brings back the work that it replaced, even if that tab has closed.
- **The power** is saved with a tab's sheet, but turning the dial doesn't make that sheet any newer.

## Flipping
- **Every cut,** hers or the player's, goes at once from (x, y) to (x, 80 − y), whatever the tool and Mirror are set to. The lever may be up or down, and a toasting carries on. It's still the same sheet, so what has melted stays where it is.
- **The charge, the current and the heat** turn over with the cuts, and back with Undo. So a sheet that hasn't melted goes on just as it would have, and a flip doesn't melt it. One that has melted may melt more, since its slag is in the new design's way. Charge that would land on a melted cell counts as leaving. The colors that heat has left on the foil don't move.
- **It counts as one stroke.** It stops the tour, ends her run, makes her finish first if she's cutting, and is kept in "Your cuts" if it changed anything. One Undo takes it back. It lifts a tool that's pressed down, and holding F flips only once.
- **It never changes the slice, the string or the dials,** or pops the toast. So if Same slice went off while she was cutting a design, and the old toast is still in, she finishes cutting but leaves the lever up. Toast then hangs that slice up.
- **While the paper is on the foil,** the button is disabled and F does nothing: the tour or her run goes on.
- **Afterwards,** "Fresh foil" keeps the design flipped, and "Print again" prints a drawing the way up that it was drawn. While her sheet for a drawing is upside down, the caption gives no share, as for any other design. Another flip, or undoing this one, brings the share back.

## Printing in layers
- **What has printed.** A point of the pencil has printed when the spot that it's in, or one of the eight round that, is golden (0.3) or darker. The share is of the pencil's length, and is rounded down.
- **Her run** starts at "Cut it out". Each time that the timer pops a sheet, she looks for a whole line, or a stretch of 4 cells or more, that's missing. If there is one, she plans a new sheet for all that's missing, which is pink on the paper, and toasts the same slice again. She stops when there is none, after four sheets, or after a sheet that melted, left the slice scorched or printed nothing more. Her own designs get one sheet each.
- **Ending it.** A stroke, a flip, the lever, Fresh foil, Draw, a design or Watch ends the run, and then does what it always does, unless it's one of those that do nothing. The dials and Same slice don't end it. She drops the plan for a later sheet, and leaves the last one in the clamps. But she finishes her first plan, and any sheet that she has begun to cut.
- **The caption** gives the sheet's number and the share, and at the end, the share and the number of sheets. Under 90% it says that part is missing, and never "fine". The captions for raw, scorched and melted come first, and a slice with only a tinge in one place counts as raw. After Toast, the share is of the new slice.
- **A slice that has popped up scorched** counts as scorched, for the caption and for her run, until it leaves the toaster. Any other is judged by its browning as it is.
- **Print again** repeats the sheets in order, each on new foil at the power that she picked for it, and stops early as a run does. It's offered between runs, until another design or drawing is begun or the page is reloaded. If you've changed the sheet in the clamps, that becomes "Your cuts". Toast uses only the sheet in the clamps.
- **Same slice** is off at first. While it's on, nothing takes the slice out. What's on it counts as printed, so her first sheet is for the rest of a drawing, or for all of it if none is missing. Turning it on stops the tour, and Watch turns it off. Once it's off, the slice is hung up at the next Toast, Cut it out, Print again or new sheet, or before a design of her own that she's cutting is toasted. But if it goes off while she's planning or cutting your drawing, that gets the slice that she planned for, even if Toast hurries her.

## Limits
- **A dead end may print while it fills.** A thin neck that leads only to a large plate can glow at about 1,000 °C for five seconds, and print darker than the path that the current takes. It can even melt that neck, if the lever goes down on fresh foil before the trickle has filled the plate.
- **A small burnt patch may pass as fine.** A slice is only scorched if over a third of its marked spots are burnt, or over 250 of them.
- **She changes small shapes.** A line that fits in about 5 cells each way becomes a dot, which she cuts as a short upright dash. A longer one whose ends are under 5 cells apart is closed into a ring.
- **She doesn't toast a plan unseen.** Her power is an estimate, and she only learns what a sheet prints from the slice. In 300 trials of ANN at least 96% printed, always with the A's bar, but 3 left a golden spot just over 5 cells from the pencil. Dense drawings leave such marks more often.
- **She leaves gaps of under 4 cells** once nothing longer is missing, so a drawing of very short lines can end under 90%.
- **Undo goes back 100 strokes** on the foil.
- **Undoing on past a wipe erases the earlier drawing.** Undo brings it back, and then takes its lines off one by one, from the saved copy too. There's no Redo.
- **One sheet of cuts and one drawing are saved.** The prints and her runs aren't. Under each, the browser keeps the last work of three other tabs or visits, for Undo to uncover. So a tab's work can be lost if four others replace it, and then all undo theirs.

## The rules
The foil is 78 cells square, and its charges and currents are whole numbers. The rules below are **proved**, for every shape of foil and every supply. The proofs stop short of the page: that it keeps one world, that each control sends the right command, and that each figure is under its label are only tested.

- **Charge is conserved** (foil.stet). On each sheet, what has entered always equals what has left plus what's stored. In each tick, every cell but those under the clamps changes by exactly what crosses its sides, and only what a clamp adds or takes is counted as entering or leaving. A cell that's cut or melted takes its own charge with it, which counts as leaving, and no other cell's charge changes. A patch brings no charge, and moves none.
- **The meters of charge are right** (readings.stet). In, Out and Stored are each less than a tenth of a coulomb from the foil's own count, and they add up.
- **Current takes only connected metal** (foil.stet, laws.stet). It runs only between two cells of metal that share a side, and only metal holds charge. In a tick, an island with no clamp neither gains nor loses any.
- **A dead end that has settled makes no heat** (laws.stet). Here a dead end is a region of any shape, with no clamp, that's joined to the rest through one cell. It has settled if a tick leaves its charges and currents exactly as they were, and then no current runs in it. That leaves out one with a wider mouth, and one that's still filling, which can print or even melt its neck. That its heat dies away is only tested, as below.
- **A melted cell never conducts again** (foil.stet, world.stet). No tool, flip, lever, dial or Undo, and no passing of time, brings it back or lets current cross its sides. Only a new sheet starts over, and there are five ways to get one: choosing a design (Draw and "Your cuts" count), "Fresh foil", "Print again", the tour's next design, and her run's next sheet. Heat changes the foil's shape only by melting.
- **The tour moves on only while the lever is up,** and never while Same slice is on (world.stet). A stroke, a dial, the lever or any other command stops it. The exceptions are turning Watch on, and the commands in the next rule.
- **A command whose button is disabled changes nothing** (world.stet). That's Flip, Undo, the lever and Print again. Nor does a stroke during her first plan, or a press that misses the foil, except that the tool is followed along the wall. Whether a tool reaches the foil, what dragging it there does, and the tools' keys are only tested.
- **"Fresh foil" keeps the cuts** (foil.stet, world.stet), even those that were made across melted cells, and has no melted cell. Heat never changes which cells count as cut.
- **A flip turns every cut upside down, and two in a row leave each where it was** (foil.stet, world.stet), whatever has melted. If she was cutting, she finishes, but that her whole design is then upside down is only tested. While the paper is on the foil, a flip changes nothing at all.
- **A flip takes each cell's charge with it** (foil.stet), unless that would land on a melted cell. It brings in no charge, and leaves the same cells melted. That the sheet doesn't melt afterwards is only tested.
- **A flip leaves the toast alone** (world.stet). The slice's browning, the string and the dials are just as they were, the toast doesn't pop, and a toasting keeps its time. That's about the flip itself, and not what follows. If she was cutting, the lever may go down as she finishes.
- **The lever is never down while she's planning or cutting** (world.stet).
- **Her run changes sheets only while the lever is up** (world.stet). It never throws away a sheet that has melted, or that the player has changed. She cuts nothing while the lever is down. A press on the foil, a flip, the lever, Fresh foil, a design (Draw counts) or Watch ends the run, unless it's one of those that change nothing. The dials and Same slice don't, and Undo is disabled throughout.
- **Browning never fades** (bread.stet, world.stet). Nothing that's done to a slice makes a spot paler, as long as its browning is still a number. During a run, and while Same slice is on, no spot of the slice in the toaster gets paler and the string gains nothing. That Same slice stays as it was set, until the switch or Watch changes it, is only tested.
- **A slice that's hung up is the one from the toaster,** which is left with fresh bread (world.stet). That toast reaches the string at all, and just once, is only tested. An unmarked slice is thrown away, and the string holds only the last four.
- **The share is rounded down** (pencil.stet). It counts points about a cell apart along the pencil. Which of them count as printed, and that the caption gives the share of the slice in the toaster, are only tested. The caption is refreshed five times a second.
- **The work that another tab has saved since this one opened gives way to a newer stroke, and to nothing else** (pile.stet). That's about one save. Dating the strokes, and bringing work back when they're undone, are only tested. A browser has no lock on its storage, so it leaves out two tabs that save within a few milliseconds.

These are only **tested**:

- That a dead end's heat dies away, in generated rooms, in tracks and a plate that a cut or a melt breaks while the power is on, and in a track that fills the sheet. It makes heat while it fills with charge or empties, which can be enough to print (see Limits). That takes seconds for most, but the longest still makes over 1 W after 10 s at 200 W, and takes minutes to fall below 0.0001 W. Beside a live current it may never quite settle, since rounding stirs it by about a billionth of a watt. Cut loose, it stops altogether. It can also be warmed by the metal at its mouth.
- Everything in floating point: turning current into heat, its spreading, when a cell melts, the supply, and the browning of the bread.
- That her designs print, and what the caption says of the foil and the toast, such as that a scorched slice stays so.
- When she stops a run, which sheets Print again repeats, and that ANN and a star print whole, with no stray marks round ANN.
- Undo, and keeping the player's drawing and cuts. Generated deeds in three tabs are compared with a model.
- That a generated sheet with nothing melted is as hot after flips and their Undo as it would have been without them, to a tenth of a degree, and melts no sooner.
- That a flip lifts the tool, and when it takes the share out of the caption.
- For generated scribbles, that her wire runs unbroken from clamp to clamp, that the slots leave the current no way round 16 cells of a line in a row, and that the first sheet prints without melting at the power that she picks. That power is an estimate, and nothing checks it as the world runs.
- That the captions show whole, and the foil stays put under them, at about 170 widths from 320 pixels up. The heading keeps room for the designs' captions, which are the longest.
- The picture and the page. Tests open it on a software GPU, and look for the main things in their places. They don't judge textures, shadows or the halo.

No rule rests on a check at run time. The proofs say nothing of a call that panics, as a sum that overflowed would. The page hasn't been run on a real GPU or a real phone.

## The code
It's all in site/src. Start with world.stet, which steps everything, and scene.stet, which draws it. The world runs on the CPU, and each shape is cut out of a flat quad by a shader in one of the `_art` files.

| Files | Job |
|-|-|
| grid, foil, laws | The circuit, and its proofs |
| dimmer, element, bread, toaster | Power, heat, melting and toast |
| tools, approach, player, inventor, designs, doodles | Cutting the foil |
| sketch, plan, wiring, wire, routes, stencil | From a drawing to its slots |
| run, pencil, aim | Her sheets for one drawing, what has printed, and what the next is for |
| app, controls, panel, readings, meters, shelf, pile | The page, and what it saves |

The page uses Stet's look, icons, menus, tooltips, shortcuts, storage and undo. The two dials and the switch are the browser's own, and no other ready-made part has a job here.
