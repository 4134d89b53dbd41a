# Draw Your Own Toaster

A sheet of foil is clamped between two terminals and wired to a toaster. Cut slots in it, and the current crowds through the necks and round the inside corners, which glow and print themselves on the bread. Overheated cells melt and send their current elsewhere, and sometimes the whole design unzips.

    stet run     # serves it at http://127.0.0.1:8080, for a browser that has WebGPU
    stet test    # runs the tests
    stet prove   # proves the rules

## Open questions
1. **May a dead end print while it fills?** Its heat doesn't last, but it can last long enough to mark the toast. A thin neck that leads only to a large plate can glow at about 1,000 °C for five seconds, and print darker than the path that the current takes. The other choice is foil that stores far less charge, which takes more work in each frame or a current that settles more slowly, and new powers for every design.
2. **Should she check a drawing before she toasts it?** Her power is an estimate, and she accepts gaps and pale hairpins. On average, 70 to 98% of a trial drawing printed, depending on its kind, but only 25% of one row of tight loops. The other choice is to toast each plan unseen first, which would keep the player waiting for seconds more.
3. **Is it enough to keep the last of the player's work?** One sheet of cuts and one drawing are saved, and the prints aren't. The other choice is a list of saved designs.

## What you can do
- **Watch** the inventor cut and toast her ten designs. Each print is pegged on the string.
- **Cut** the foil yourself, even while it's hot, with the knife, punch or perforator (keys 1 to 3). Tape (4) lays new foil, Mirror (M) doubles each stroke, and Undo takes one back. With no mouse, Tab to the foil, move the tool with the arrow keys, and hold Space to press it down. If she's still cutting, a stroke or the lever makes her finish at once.
- **Draw** a picture in pencil, and press "Cut it out". The inventor looks for one path that takes in all your lines, cuts the slots for it, and picks the power. She leaves gaps where lines meet, and drops any that she can't reach. The current cuts across a hairpin bend, which then prints pale. So a few bold lines work best. "Fresh foil" wipes the paper, and Undo on blank paper brings your last drawing back.
- **Toast** (T, or click the toaster), and set the power and the timer. Too much power melts the foil. "Fresh foil" gives you the same cuts on a new sheet, with the damage gone.
- **Come back** to the last sheet that you cut, which is "Your cuts" under "New design". Changing another sheet replaces it. The browser keeps it and your last drawing through a reload.

While the lever is up, a trickle of power shows where the current would go. The supply holds the power steady, and not the voltage, though it gives less than the dial says to a sheet of under 2 ohms, or one that would need over 600 V. It holds back if the rush to charge a long design gets too hot, and it drains the foil when the circuit is broken.

## The rules
The foil is 78 cells square, and its charges and currents are whole numbers. These are **proved**, for every shape of foil and every supply:

- **Charge is conserved** (foil.stet). What has entered always equals what has left plus what's stored. In each tick, every cell but those under the clamps changes by exactly what crosses its sides, and only what a clamp adds or takes is counted as entering or leaving. A cell that's cut or melted takes its own charge with it, which counts as leaving, and no other cell's charge changes. A patch brings no charge, and moves none.
- **The meters of charge are right** (readings.stet). In, Out and Stored are each less than a tenth of a coulomb from the foil's own count, and they add up. Writing each figure under its label is only tested.
- **Current takes only connected metal** (foil.stet, laws.stet). It runs only between two cells of metal that share a side, and only metal holds charge. In a tick, an island with no clamp neither gains nor loses any.
- **A dead end that has settled makes no heat** (laws.stet). Here a dead end is a region of any shape, with no clamp, that's joined to the rest through one cell. If a tick leaves its charges and currents unchanged, then no current runs in it. That it does settle is only tested, as below.
- **A melted cell never conducts again** (foil.stet, world.stet). No tool, lever, dial or Undo, and no passing of time, brings it back or lets current cross its sides. Only a new sheet starts over, and a world has three ways to get one: choosing a design (Draw and "Your cuts" count), "Fresh foil", and the tour's next design. The tour moves on only while the lever is up, and any stroke, dial, lever or other command to the world but Watch stops it. Heat changes the foil's shape only by melting. The proof stops at `World`: that the page keeps one world, and that each control sends the right command, is only tested.
- **"Fresh foil" keeps the cuts** (foil.stet, world.stet), even those that were made across melted cells, and has no melted cell. Heat never changes which cells count as cut.
- **The lever is never down while she's planning or cutting** (world.stet).

These are only **tested**:

- That a dead end's heat dies away, in generated rooms, in tracks and a plate that a cut or a melt breaks while the power is on, and in a track that fills the sheet. It makes heat while it fills with charge or empties, which can be enough to print (question 1). That takes seconds for most, but the longest still makes over 1 W after 10 s at 200 W, and takes minutes to fall below 0.0001 W. Beside a live current it may never quite settle, since rounding stirs it by about a billionth of a watt. Cut loose, it stops altogether. It can also be warmed by the metal at its mouth.
- Everything in floating point: turning current into heat, its spreading, when a cell melts, the supply, and the browning of the bread.
- That her designs print, and what the caption says of the foil and the toast.
- Undo, and keeping the player's drawing and cuts.
- For generated scribbles, that her wire runs unbroken from clamp to clamp, that the slots leave the current no way round 16 cells of a line in a row, and that it prints without melting at the power that she picks. That power is an estimate, and nothing checks it as the world runs.
- The picture and the page. Tests open it on a software GPU, and look for the main things in their places. They don't judge textures, shadows or the halo.

No rule rests on a check at run time. The proofs say nothing of a call that panics, as a sum that overflowed would. The page hasn't been run on a real GPU or a real phone.

## The code
It's all in site/src. Start with world.stet, which steps everything, and scene.stet, which draws it. The world runs on the CPU, and each shape is cut out of a flat quad by a shader in one of the `_art` files.

| Files | Job |
|-|-|
| grid, foil, laws | The circuit, and its proofs |
| dimmer, element, bread, toaster | Power, heat, melting and toast |
| tools, player, inventor, designs, doodles | Cutting the foil |
| sketch, plan, wiring, wire, routes, stencil | From a drawing to its slots |
| app, controls, panel, readings, meters, shelf | The page, and what it saves |

The page uses Stet's look, icons, menus, tooltips, shortcuts, storage and undo. The two dials are the browser's own sliders, and no other ready-made part has a job here.
