// What the player can do. Each command has a method, which says when it's ignored, whether she
// stands back for it, and whether it lifts the tool.
part of world

// Points are in cells, from the foil's top left corner.
pub type Command =
  | press(tool: Tool, at: Vec2, is_mirrored: Bool)
  | drag(Vec2)
  | release
  | flip
  | undo
  | pull_lever
  | set_watts(Watts)
  | set_timer(Seconds)
  | begin(Design)
  | renew_foil
  | set_touring(Bool)
  | set_same_slice(Bool)
  | print_again

pub fn World.obey(edit self, command: Command) {
  spec is_heeded = heeds(old self, command)
  spec is_stroke = command is :press(_, _, _) | :drag(_) | :release
  spec is_reprint = command is :print_again and old @can_print_again()
  claim command is :begin(_) | :renew_foil or is_reprint or keeps_sheet(old self, self)
  claim if command is :renew_foil { is_renewed(old self, self) }
  claim if is_disabled(old self, command) { identical(self, old self) }
  claim if is_stroke and old @is_planning_first_sheet() { only_follows_tool(old self, self) }
  claim is_heeded
    or is_disabled(old self, command)
    or (is_stroke and only_follows_tool(old self, self))
  claim if command is :press(tool, at, _) and not old @is_planning_first_sheet() {
    if tool.reaches_foil(at, at) {
      not @is_touring and not is_mid_run(@run)
    } else {
      only_follows_tool(old self, self)
    }
  }

  claim if is_heeded { @is_touring == (command is :set_touring(true)) }
  claim if command is :flip { leaves_toast_alone(old self, self) }
  claim if command is :flip and old @paper is :absent { turns_over(old self, self) }
  claim if @is_same_slice or (is_mid_run(old @run) and is_mid_run(@run)) {
    keeps_slice(old self, self)
  }

  // Of the commands that she heeds, only these leave her run going.
  claim if is_mid_run(old @run) and is_heeded {
    is_mid_run(@run) == (command is :set_watts(_) | :set_timer(_) | :set_same_slice(_))
  }

  match command {
    :press(tool, at, is_mirrored) => @bring_tool(Approach { tool, is_mirrored, path: [at] })
    :drag(to) => @drag(to)
    :release => @release()
    :flip => @flip()
    :undo => @undo()
    :pull_lever => @pull_lever()
    :set_watts(watts) => @set_watts(watts)
    :set_timer(seconds) => @set_timer(seconds)
    :begin(design) => @choose(design)
    :renew_foil => @renew_foil()
    :set_touring(is_on) => @set_touring(is_on)
    :set_same_slice(is_on) => @set_same_slice(is_on)
    :print_again => @print_again()
  }
}

// She stands back: her tour stops, and her run ends.
fn World.take_over(edit self) {
  claim not @is_touring and not is_mid_run(@run)

  @is_touring = false
  @end_run()
}

// ## Strokes

// A stroke begins when its tool gets to the foil, unless she's making her first plan.
fn World.bring_tool(edit self, take approach: Approach) {
  if not approach.has_arrived() {
    @grip = :on_wall(approach)
  } else if @is_planning_first_sheet() {
    @grip = :lifted
  } else {
    @begin_stroke(approach)
  }
}

fn World.begin_stroke(edit self, approach: Approach) {
  proved require not @is_planning_first_sheet()
  claim not @is_touring and not is_mid_run(@run)
  claim if @is_same_slice { keeps_slice(old self, self) }

  @take_over()
  if @paper is :sketch {
    // The rest of the path doesn't matter, since the wall is too far from the paper to draw from.
    is_drawing = @sketch.press(approach.path[0], approach.is_mirrored, @now)
    @grip = if is_drawing { :on_paper } else { :lifted }
  } else {
    @hurry_inventor()
    @grip = :on_foil(@player.press(edit @element, approach, @now))
  }
}

fn World.drag(edit self, to: Vec2) {
  if @grip.is_on_sheet() { @take_over() }
  match edit @grip {
    :lifted => {}
    :on_wall(approach) => @bring_tool(approach.moved(to))
    :on_paper => @sketch.drag(to)
    :on_foil(hands) => @player.drag(edit @element, edit hands, to, @now)
  }
}

fn World.release(edit self) {
  if @grip.is_on_sheet() { @take_over() }
  @grip = :lifted
}

pub fn World.can_flip(self) -> Bool { @paper is :absent }

pub fn World.is_flipped(self) -> Bool { @player.is_flipped }

fn World.flip(edit self) {
  claim if old @can_flip() {
    turns_over(old self, self) and not @is_touring and not is_mid_run(@run)
  } else {
    identical(self, old self)
  }

  claim leaves_toast_alone(old self, self)

  if not @can_flip() { return }
  @take_over()
  @grip = :lifted
  @hurry_inventor(may_hang_up_toast: false)
  prove not is_mid_run(@run)
  @player.flip(edit @element, @now)
}

pub fn World.can_undo(self) -> Bool {
  if @paper is :sketch { @sketch.can_undo() } else { @player.can_undo() }
}

fn World.undo(edit self) {
  if not @can_undo() { return }
  @take_over()
  @grip = :lifted
  if @paper is :sketch { @sketch.undo() } else { @player.undo(edit @element) }
}

// ## The lever, the dials and the switches

pub fn World.can_pull_lever(self) -> Bool {
  @paper is :absent or @is_planning_later_sheet() or (@paper is :sketch and not @sketch.is_empty())
}

// A drawing has to be cut out before it can be toasted.
fn World.pull_lever(edit self) {
  if not @can_pull_lever() { return }
  @take_over()
  if @paper is :sketch {
    @start_run()
  } else if @toaster.stage == :toasting {
    @toaster.pop()
  } else {
    @hurry_inventor()
    @hang_up_toast()
    @toaster.push_down()
  }
}

// The dials and Same slice stop her tour, but not her run.
fn World.set_watts(edit self, watts: Watts) { (@is_touring, @toaster.watts) = (false, watts) }

fn World.set_timer(edit self, timer: Seconds) { (@is_touring, @toaster.timer) = (false, timer) }

fn World.set_same_slice(edit self, is_on: Bool) { (@is_touring, @is_same_slice) = (false, is_on) }

fn World.set_touring(edit self, is_on: Bool) {
  @take_over()
  if is_on { (@is_touring, @is_same_slice) = (true, false) }
}

// ## New sheets

fn World.choose(edit self, design: Design) {
  @take_over()
  @grip = :lifted
  @begin(design)
}

// Melted cells can't be mended, so this copies the cuts onto a new sheet.
fn World.renew_foil(edit self) {
  claim is_renewed(old self, self)

  @take_over()
  @grip = :lifted
  @sketch.wipe()
  var fresh = Element()
  fresh.foil.cut_to(@element.foil.pattern)
  @change_sheet(fresh)
}

pub fn World.can_print_again(self) -> Bool {
  @run is some(run) and not run.is_going() and not run.wires.is_empty()
}

fn World.print_again(edit self) {
  if not @can_print_again() { return }
  @take_over()
  @grip = :lifted
  @start_new_sheet()
  if edit @run is some(run) { run.repeat() }
  if @run?.next_wire() is some(wire) { @cut_out(wire) }
}
