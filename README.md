# Draw Your Own Toaster

This is a toy that prints pictures on toast, and shows how current heats metal. A sheet of foil is clamped between two terminals and wired to a toaster. When slots are cut in it, the current crowds through the narrow parts, which glow and brown the bread. Cells that overheat melt, and send their current elsewhere.

"She" is the inventor who works the toaster. Left alone, she cuts and toasts ten designs of her own, which is her *tour*. If you draw a picture, she plans the slots that will print it, and toasts one sheet after another on the same slice, which is her *run*. You can also cut the foil yourself.

## Print a drawing
Start the page from the top of this project:

    stet run

1. Open http://127.0.0.1:8080 in a browser that has WebGPU. She is already toasting a heart.
2. Press **Draw**. Tracing paper covers a new sheet of foil.
3. Drag a straight, level line across the middle of the paper, about half as long as the foil is wide.
4. Press **Cut it out**. The caption says "She's looking for one path from clamp to clamp that takes in every line." Then she cuts the slots, picks the power and pushes the lever down.
5. After about 15 seconds the toast pops up with your line on it, under the caption "A fine print. 100% printed with 1 sheet."
6. Press **Draw** again, and your print is pegged on the string. Try your name next. One sheet can't carry lines that cross or turn sharply, so that will take her several.

## The controls
| Control | What it does |
|-|-|
| Knife, Punch, Perforator (1 to 3) | They cut the foil as you drag, even while it's hot. They're disabled while you draw, as Tape is. |
| Tape (4) | It lays new foil over a cut. |
| Mirror (M) | It repeats each stroke or pencil line on the other half. |
| Flip (F) | It turns the design upside down. |
| Undo (Ctrl+Z or ⌘Z) | It takes back a stroke, a flip or a pencil line. On blank paper, it brings back your last drawing. This is the only shortcut that repeats when it's held. |
| New design | It offers her designs, a blank sheet, a bare board to lay tape on, and "Your cuts", which is the last sheet that you changed. |
| Fresh foil | It puts the same cuts on a new sheet, or wipes the paper while you draw. |
| Watch | It starts or stops her tour. |
| Print again | It repeats her last run. |
| Same slice | It keeps the slice in the toaster, so that you can layer prints by hand. It's off at first. |
| Toast (T, or click the toaster) | It works the lever, and toasts with the sheet in the clamps, at the Power and for the Timer that you set. |

A key does nothing while its button is disabled. With no mouse, Tab to the foil, move the tool with the arrow keys, and hold Space to press it down.

## Rules that are proved
`stet prove` proves these for every shape of foil and every supply. The foil is 78 cells square, and its charges and currents are whole numbers. No rule rests on a check at run time. The proofs say nothing of a call that panics, as a sum that overflowed would, and they stop short of the page.

### The foil
- **Charge is conserved.** On each sheet, what has entered equals what has left plus what's stored. In each tick, a cell that isn't under a clamp changes by exactly what crosses its sides, and only what a clamp adds or takes is counted as entering or leaving. A cell that's cut or melted takes just its own charge with it, which counts as leaving. Tape brings no charge, and moves none.
- **The meters of charge are right.** In, Out and Stored are each less than a tenth of a coulomb from the foil's own count, and they add up.
- **Current takes only connected metal.** It runs only between two cells of metal that share a side, and only metal holds charge. In a tick, an island with no clamp neither gains nor loses any.
- **A dead end that has settled makes no heat.** Here a dead end is a region of any shape, with no clamp, that's joined to the rest through one cell. It has settled if a tick leaves its charges and currents exactly as they were.
- **A melted cell never conducts again.** Only a new sheet starts over, and that comes only from choosing a design (Draw counts), Fresh foil, Print again, her tour or her run.
- **Heat changes the foil's shape only by melting it.** Fresh foil has no melted cell, and keeps every cut, even one that was made across melted cells.
- **A flip takes every cut from (x, y) to (x, 80 − y),** so two in a row leave each where it was. What has melted stays where it is. Each cell's charge goes with it, unless it would land on a melted cell, and then it counts as leaving. If she was still cutting, that her whole design ends up upside down is only tested.

### The toast
- **Browning never fades,** as long as it's still a number. During a run, and while Same slice is on, no spot of the slice in the toaster gets paler, and the string gains nothing.
- **A slice that's hung up is the one from the toaster,** which is left with fresh bread.
- **A flip leaves the toast alone.** It doesn't change the browning, the string or the dials, or pop the toast, and a toasting keeps its time. But if she was cutting, the lever may go down as she finishes.
- **The share of a drawing that has printed is rounded down.** Which points count as printed is only tested.

### You and her
- **Some commands change nothing,** so her tour or her run goes on. They are Flip, Undo, the lever and Print again while their buttons are disabled, any stroke during her first plan, and a stroke that hasn't reached the foil. Flip is disabled while the paper is on the foil, and Undo throughout a run. Her plans for Teacup, Sailboat and Fish count as first plans. Working out whether a tool reaches the foil is only tested.
- **Any other command stops her tour,** apart from turning Watch on, which also turns Same slice off.
- **Any other command ends her run too,** apart from the dials and Same slice.
- **The lever is never down while she's planning or cutting,** and she only changes sheets while it's up. Her run never throws away a sheet that has melted, or that you've changed.
- **What another tab has saved since yours opened gives way to a newer stroke, and to nothing else.** This is proved of one save at a time.

## Rules that are only tested
`stet test` runs the tests. They also cover everything in floating point, which is the heat, the melting, the supply and the browning, and they open the page on a software GPU to check its controls, meters, captions and picture. They don't judge textures, shadows or the halo, and the page hasn't been run on a real GPU or a real phone.

### Power and heat
- **The supply holds the power steady,** and not the voltage. It gives less than the dial says to a sheet of under 2 ohms, or to one that would need over 600 V. It holds back if the rush to charge a long design gets too hot, and it drains the foil when the circuit is broken. While the lever is up, a trickle shows where the current would go.
- **A dead end's heat dies away** once it has filled with charge or emptied, though the metal at its mouth can still warm it. That takes seconds for most, and minutes for one that fills the sheet. Beside a live current, rounding may go on stirring it by about a billionth of a watt.

### Strokes and flips
- **A stroke may start on the wall,** up to 14 cells out, and a drag from farther away isn't a stroke. A slot or a clamp is part of the foil, so a click there counts even if it cuts nothing. A pencil line has to start within 4 cells of the paper.
- **If she's still cutting,** a stroke, a flip or the lever makes her finish at once.
- **A flip counts as one stroke,** and lifts a tool that's down. The current and the heat turn over with the cuts, and back with Undo, so a sheet that hasn't melted goes on just as it would have. The colors that heat has left on the foil don't move.

### Her run
- **A point of the pencil has printed** when its spot on the slice, or one of the eight round it, is golden (0.3) or darker. The share counts points about a cell apart.
- **She plans another sheet** when the timer pops one, if a whole line or a stretch of 4 cells is missing. It's for all that's missing, which is pink on the paper. She stops after four sheets, or after one that melted, left the slice scorched or printed nothing more. Her own designs get one sheet each.
- **Her wire runs unbroken from clamp to clamp,** and her slots leave the current no way round 16 cells of a line in a row. Her first sheet doesn't melt at the power that she picks. These are tested on generated scribbles.
- **If you end her run,** she drops her plan for a later sheet, and leaves the last one in the clamps. She still finishes her first plan, and any sheet that she has begun to cut.
- **Print again** repeats her sheets in order and the way up that you drew them, each on new foil at the power that she picked, and stops early as a run does. It's offered between runs, until another design or drawing is begun.

### The slice and the caption
- **With Same slice off, toast is hung up** at the next Toast, Cut it out, Print again or new sheet, or before she toasts a design of her own. If that design was finished by a flip, she leaves the toast in and the lever up. An unmarked slice is thrown away, and the string holds the last four.
- **With Same slice on, what's on the slice counts as printed.** So her first sheet is for the rest of your drawing, or for all of it if none is missing. If the switch goes off while she's planning or cutting that sheet, it still gets the slice that she planned for.
- **The caption gives the share of the slice in the toaster,** with the number of sheets, five times a second. Under 90% it says that part is missing, and never "fine". A melted sheet, or toast that pops up raw or scorched, is captioned as that instead, and there's no share while her sheet is upside down. A slice with only a tinge in one place counts as raw.
- **A slice that has popped up scorched stays scorched** until it leaves the toaster. Any other is judged by its browning as it is.
- **Every caption shows whole,** and the foil stays put under it, at any width from 320 pixels up.

### Saving
- **The browser keeps "Your cuts", with its power, and your last drawing** through a reload. It doesn't keep the prints or her runs.
- **With several tabs open,** the sheet or drawing that's kept is the one with the newest stroke that changed something and isn't undone. Turning the Power dial doesn't make a sheet newer. Undoing a stroke brings back the work that it replaced, even if that tab has closed.

## Limits
- **The pencil wears out** after about 1,500 cells of line on one drawing. A dot uses 5, and Mirror uses twice as much. Undo gives back what a line used.
- **Undo goes back 100 strokes** on the foil, and there's no Redo. On the paper it goes on past a wipe, and takes the lines off the earlier drawing and its saved copy.
- **Only the work of four tabs or visits is kept.** So a tab's work is lost if four others replace it, and then all undo theirs. Two tabs that save within a few milliseconds may also clash.
- **A dead end may print while it fills.** A thin neck that leads only to a large plate can glow at about 1,000 °C for five seconds. It can even melt, if the lever goes down on fresh foil before the trickle has filled the plate.
- **A flip may melt more of a sheet that has melted,** since its slag is in the new design's way.
- **A small burnt patch may pass as fine.** A slice is only scorched if over a third of its marked spots are burnt, or over 250 of them.
- **She changes small shapes.** A line that fits in about 5 cells each way becomes a dot, which she cuts as a short upright dash. A longer one whose ends are under 5 cells apart is closed into a ring.
- **She doesn't try a plan before she toasts it.** Her power is an estimate, and a sheet can leave a mark away from the pencil. That's rare for a word, and commoner for a dense drawing.
- **She leaves gaps that are too short for another sheet,** so a drawing of very short lines can end under 90%.

## The code
It's all in site/src. Start with world.stet, which steps everything, and scene.stet, which draws it. The world runs on the CPU, and each shape is cut out of a flat quad by a shader in one of the `_art` files.

| Files | Job |
|-|-|
| world, commands, routine, world_specs | These hold the world, what you can do to it, what she does, and the terms of its claims. |
| grid, foil, laws | These are the circuit and its proofs. |
| dimmer, element, bread, toaster, gallery | These turn power into heat, melting and toast. |
| tools, grip, player, inventor, designs, doodles | These cut the foil. |
| sketch, plan, wiring, wire, routes, stencil | These turn a drawing into slots. |
| run, pencil, aim | These work out what has printed, and what her next sheet is for. |
| app, controls, panel, readings, meters, shelf, pile | These are the page, and what it saves. |

A module's tests are beside it, and the page's are in app, picture, keys, widths and shelf.tests. Shared helpers are in playing.tests for a world, viewing.tests for the page and drawings.tests for sample drawings. models.tests has the slow, plain versions that the code is compared with. The whole suite takes a long time, so while you work, name a file, as in `stet test site/src/run.tests`.

The page uses Stet's look, icons, menus, tooltips, shortcuts, storage and undo. The two dials and the switch are the browser's own, and no other ready-made part has a job here.
