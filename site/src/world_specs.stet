// The terms that the world's claims are written in. None of this runs.
part of world

spec fn is_mid_run(run: Run?) -> Bool { run is some(hers) and hers.is_going() }

spec fn is_hands_off(player: Player, grip: Grip) -> Bool {
  has_no_strokes(player) and grip is not :on_foil(_)
}

// The slice is still in the toaster, no paler than it was, and the string has gained nothing.
spec fn keeps_slice(before: World, after: World) -> Bool {
  only_darkens(before.toaster.slice, after.toaster.slice)
    and has_same_prints(before.gallery, after.gallery)
}

// The design is upside down, and ready for another flip. If she was cutting it, she has finished.
spec fn turns_over(before: World, after: World) -> Bool {
  (was, now) = (before.element.foil.pattern, after.element.foil.pattern)
  after.can_flip()
    and not after.inventor.is_busy()
    and (before.inventor.is_busy() or is_upside_down(was, now))
}

pub proof fn two_flips_move_no_cut(before: World, between: World, after: World) {
  require turns_over(before, between) and turns_over(between, after)
  require not before.inventor.is_busy()
  claim after.element.foil.pattern == before.element.foil.pattern
}

// The slice, the string and the dials are just as they were, and the toast hasn't popped.
spec fn leaves_toast_alone(before: World, after: World) -> Bool {
  (was, now) = (before.toaster, after.toaster)
  identical(now.slice.browning, was.slice.browning)
    and identical(after.gallery, before.gallery)
    and (now.watts, now.timer) == (was.watts, was.timer)
    and (was.stage != :toasting or identical(now, was))
    and (now.stage != :popped or was.stage == :popped)
}

spec fn keeps_sheet(before: World, after: World) -> Bool {
  is_same_sheet(before.element.foil, after.element.foil)
}

spec fn is_renewed(before: World, after: World) -> Bool {
  after.element.foil.pattern == before.element.foil.pattern
    and every cell in 0..grid.cell_count { after.element.foil.materials[cell] != :melted }
}

// On her tour, she takes a new sheet for the next design, but never while the lever is down.
spec fn tour_moves_on(before: World, after: World) -> Bool {
  before.is_touring and before.toaster.stage != :toasting and after.design != before.design
}

// Her run takes a new sheet only while the lever is up, and never one that has melted or that the
// player has changed.
spec fn run_may_move_on(world: World) -> Bool {
  is_mid_run(world.run)
    and world.toaster.stage != :toasting
    and not world.player.has_changed(world.element.foil)
    and every cell in 0..grid.cell_count { world.element.foil.materials[cell] != :melted }
}

// Whether the page disables the button for a command.
spec fn is_disabled(world: World, command: Command) -> Bool {
  match command {
    :flip => world.paper is not :absent
    :undo => not world.can_undo()
    :pull_lever => not world.can_pull_lever()
    :print_again => not world.can_print_again()
    else => false
  }
}

// Whether a command counts. One that doesn't leaves her tour or her run going.
spec fn heeds(world: World, command: Command) -> Bool {
  match command {
    :press(tool, at, _) => tool.reaches_foil(at, at) and not world.is_planning_first_sheet()
    :drag(to) if world.grip is :on_wall(approach) => {
      from = approach.path[approach.path.size - 1]
      approach.tool.reaches_foil(from, to) and not world.is_planning_first_sheet()
    }
    :drag(_) | :release => world.grip.is_on_sheet()
    else => not is_disabled(world, command)
  }
}

// Nothing has changed but where the tool is, and that's on neither the foil nor the paper.
spec fn only_follows_tool(before: World, after: World) -> Bool {
  identical(after, World { ..before, grip: after.grip }) and not after.grip.is_on_sheet()
}
