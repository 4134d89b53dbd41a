# Draw Your Own Toaster

A sheet of foil is clamped between two terminals and wired to a toaster. Cut slots in it, and the current crowds through the necks and round the inside corners, which glow and print themselves on the bread. Overheated cells melt and send their current elsewhere, and sometimes the whole design unzips.

    stet run     # serves it at http://127.0.0.1:8080, for a browser that has WebGPU
    stet test    # runs the tests
    stet prove   # proves the rules

## What you can do
- **Watch** the inventor cut and toast her ten designs. Each print is pegged on the string.
- **Cut** the foil yourself, even while it's hot, with the knife, punch or perforator (keys 1 to 3). Tape (4) lays new foil, Mirror (M) doubles each stroke, and Undo takes one back.
- **Draw** a picture in pencil, and press "Cut it out". The inventor looks for one path that takes in all your lines, cuts the slots for it, and picks the power. She leaves gaps where lines meet, and drops any that she can't reach, so a few bold lines work best. "Fresh foil" wipes the paper.
- **Toast** (T, or click the toaster), and set the power and the timer. Too much power melts the foil. "Fresh foil" gives you the same cuts on a new sheet, with the damage gone.

While the lever is up, a trickle of power shows where the current would go. The supply holds the power steady, and not the voltage. It holds back if the rush to charge a long design gets too hot, and it drains the foil when the circuit is broken.

## The rules
The foil is 78 cells square, and its charges and currents are whole numbers. These are **proved**, for every shape of foil and every supply, in foil.stet and laws.stet:

- **Charge is conserved.** What has entered always equals what has left plus what's stored. A cell that's cut or melted takes its charge with it, which counts as leaving. In each tick, every cell but those under the clamps changes by exactly what crosses its sides.
- **Current takes only connected metal.** It runs only between two cells of metal that share a side, and only metal holds charge. In a tick, an island with no clamp neither gains nor loses any.
- **A dead end that has settled makes no heat.** Here a dead end is a region of any shape, with no clamp, that's joined to the rest through one cell. If a tick leaves its charges and currents unchanged, then no current runs in it. That it does settle is only tested.
- **A melted cell never conducts again.** No tick, cut or patch brings it back or lets current cross its sides. Tape and Undo can only cut and patch. A new sheet starts over.

These are only **tested**:

- Everything in floating point: turning current into heat, its spreading, when a cell melts, the supply, and the browning of the bread. A dead end can still be warmed by the metal at its mouth.
- That the inventor's wire runs unbroken from clamp to clamp, for generated scribbles, and that her designs print.
- The picture and the page. Tests open it on a software GPU, and look for each thing in its place. The meters round what's in and what's stored, and show the difference as what's out.

The proofs say nothing of a sum that overflows, which would be a panic. The page hasn't been run on a real GPU or a real phone.

## The code
It's all in site/src. Start with world.stet, which steps everything, and scene.stet, which draws it. The world runs on the CPU, and each shape is cut out of a flat quad by a shader in one of the `_art` files.

| Files | Job |
|-|-|
| grid, foil, laws | The circuit, and its proofs |
| dimmer, element, bread, toaster | Power, heat, melting and toast |
| tools, player, inventor, designs, doodles | Cutting the foil |
| sketch, plan, wiring, wire, routes, stencil | From a drawing to its slots |
| app, controls, panel, meters | The page |

The page uses Stet's look, icons, menus, tooltips, shortcuts and undo. The two dials are the browser's own sliders, and no other ready-made part has a job here.
