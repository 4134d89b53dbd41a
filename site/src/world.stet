// Everything that's in the kitchen, and how its parts act on each other. None of it is on the GPU.
import json { Json }
import shading { Vec2 }
import ./aim { Aim }
import ./bread { only_darkens }
import ./designs { Design }
import ./dice { Dice }
import ./element { Element }
import ./foil { Pattern, is_same_sheet, is_upside_down }
import ./gallery { Gallery, has_same_prints }
import ./grid
import ./grip { Approach, Grip }
import ./inventor { Inventor }
import ./motes { Air }
import ./pencil { Pencil }
import ./pile { Work }
import ./plan { Plan }
import ./player { Player, has_no_strokes }
import ./run { Run }
import ./sketch { Sketch }
import ./stencil
import ./toaster { Seconds, Toaster, Watts }
import ./tools { Tool }
import ./tracers { Tracer }
import ./wire { Link }

// What the player can do. Points are in cells, from the foil's top left corner.
pub type Command =
  | press(tool: Tool, at: Vec2, is_mirrored: Bool)
  | drag(Vec2)
  | release
  | flip
  | undo
  | pull_lever
  | set_watts(Watts)
  | set_timer(Seconds)
  | begin(Design)
  | renew_foil
  | set_touring(Bool)
  | set_same_slice(Bool)
  | print_again

// What's lying on top of the foil.
pub type Paper = absent | sketch | plan(Plan)

// A sheet that the player has cut, and the power that went with it.
pub data Cuts { pattern: Pattern, watts: Watts }
pub Cuts is Json

const seconds_to_admire: F32 = 3.5

// While `is_touring`, the inventor goes through her designs by herself. `kept` is the last of the
// earlier sheets that the player cut. While `is_same_slice`, the toast stays in the toaster. `run`
// is for the drawing that was last cut out, until another design or drawing is begun. `now` is the
// time of day, which only serves to date the player's strokes.
pub type World {
  pub readonly element: Element,
  pub readonly toaster: Toaster,
  pub readonly design: Design,
  pub readonly tracers: List<Tracer> = [],
  pub readonly air: Air = Air(),
  pub readonly gallery: Gallery = Gallery(),
  pub readonly inventor: Inventor = Inventor([]),
  pub readonly paper: Paper = :absent,
  pub readonly sketch: Sketch,
  pub readonly is_touring: Bool = true,
  pub readonly is_same_slice: Bool = false,
  pub readonly run: Run?,
  player: Player = Player(),
  grip: Grip = :lifted,
  kept: Work<Cuts?>,
  now: Moment = Moment.epoch(),
  dice: Dice,
}
  // The lever is never down on half a design.
  claim if @inventor.is_busy() or @paper is not :absent { @toaster.stage != :toasting }
  // She only cuts once the paper is out of the way.
  claim @paper is :absent or not @inventor.is_busy()
  // Her run only goes on while the player has left its sheet alone.
  claim if is_mid_run(@run) { is_hands_off(@player, @grip) }
  claim if @run is not none { @design == :drawing and @paper is not :sketch }
  claim if @paper is :sketch { @design == :drawing }
  claim @paper is :absent or is_hands_off(@player, @grip)
  claim if @grip is :on_paper { @paper is :sketch and not @sketch.is_empty() }
  claim not (@is_touring and @is_same_slice)
  // The foil stays in its clamps, and so what has melted stays dead.
  claim every method except [
    // These have claims of their own about when they call for a new sheet.
    obey,
    step,
    let_inventor_work,

    // These bring one, and are only reached through those above.
    choose,
    renew_foil,
    print_again,
    begin,
    review_slice,
    cut_out,
    start_new_sheet,
    change_sheet,
  ] { keeps_sheet(old self, self) }

spec fn is_mid_run(run: Run?) -> Bool { run is some(hers) and hers.is_going() }

spec fn is_hands_off(player: Player, grip: Grip) -> Bool {
  has_no_strokes(player) and grip is not :on_foil(_)
}

// The slice is still in the toaster, no paler than it was, and the string has gained nothing.
spec fn keeps_slice(before: World, after: World) -> Bool {
  only_darkens(before.toaster.slice, after.toaster.slice)
    and has_same_prints(before.gallery, after.gallery)
}

// The design is upside down, and ready for another flip. If she was cutting it, she has finished.
spec fn turns_over(before: World, after: World) -> Bool {
  (was, now) = (before.element.foil.pattern, after.element.foil.pattern)
  after.can_flip()
    and not after.inventor.is_busy()
    and (before.inventor.is_busy() or is_upside_down(was, now))
}

pub proof fn two_flips_move_no_cut(before: World, between: World, after: World) {
  require turns_over(before, between) and turns_over(between, after)
  require not before.inventor.is_busy()
  claim after.element.foil.pattern == before.element.foil.pattern
}

// The slice, the string and the dials are just as they were, and the toast hasn't popped.
spec fn leaves_toast_alone(before: World, after: World) -> Bool {
  (was, now) = (before.toaster, after.toaster)
  identical(now.slice.browning, was.slice.browning)
    and identical(after.gallery, before.gallery)
    and (now.watts, now.timer) == (was.watts, was.timer)
    and (was.stage != :toasting or identical(now, was))
    and (now.stage != :popped or was.stage == :popped)
}

spec fn keeps_sheet(before: World, after: World) -> Bool {
  is_same_sheet(before.element.foil, after.element.foil)
}

spec fn is_renewed(before: World, after: World) -> Bool {
  after.element.foil.pattern == before.element.foil.pattern
    and every cell in 0..grid.cell_count { after.element.foil.materials[cell] != :melted }
}

// On her tour, she takes a new sheet for the next design, but never while the lever is down.
spec fn tour_moves_on(before: World, after: World) -> Bool {
  before.is_touring and before.toaster.stage != :toasting and after.design != before.design
}

// Her run takes a new sheet only while the lever is up, and never one that has melted or that the
// player has changed.
spec fn run_may_move_on(world: World) -> Bool {
  is_mid_run(world.run)
    and world.toaster.stage != :toasting
    and not world.player.has_changed(world.element.foil)
    and every cell in 0..grid.cell_count { world.element.foil.materials[cell] != :melted }
}

// Whether the page disables the button for a command.
spec fn is_disabled(world: World, command: Command) -> Bool {
  match command {
    :flip => world.paper is not :absent
    :undo => not world.can_undo()
    :pull_lever => not world.can_pull_lever()
    :print_again => not world.can_print_again()
    else => false
  }
}

// Whether a command counts. One that doesn't leaves her tour or her run going.
spec fn heeds(world: World, command: Command) -> Bool {
  match command {
    :press(tool, at, _) => tool.reaches_foil(at, at) and not world.is_planning_first_sheet()
    :drag(to) if world.grip is :on_wall(approach) => approach.tool.reaches_foil(
      approach.path[approach.path.size - 1],
      to,
    ) and not world.is_planning_first_sheet()
    :drag(_) | :release => world.grip.is_on_sheet()
    else => not is_disabled(world, command)
  }
}

// Nothing has changed but where the tool is, and that's on neither the foil nor the paper.
spec fn only_follows_tool(before: World, after: World) -> Bool {
  identical(after, World { ..before, grip: after.grip }) and not after.grip.is_on_sheet()
}

// It opens with a heart already cut, and the lever on its way down.
pub fn World.new(seed: u32, take sketch: Sketch = Sketch(), take kept: Cuts? = none) -> World {
  var element = Element(), toaster = Toaster()
  for stroke in Design.heart.strokes() { stroke.apply(edit element.foil) }
  toaster.push_down()
  World {
    element,
    toaster,
    design: :heart,
    sketch,
    run: none,
    kept: Work { value: kept },
    dice: Dice(seed),
  }
}

pub fn World.set_time(edit self, now: Moment) { @now = now }

pub fn World.obey(edit self, command: Command) {
  spec is_heeded = heeds(old self, command)
  spec is_stroke = command is :press(_, _, _) | :drag(_) | :release
  spec is_reprint = command is :print_again and old @can_print_again()
  claim command is :begin(_) | :renew_foil or is_reprint or keeps_sheet(old self, self)
  claim if command is :renew_foil { is_renewed(old self, self) }
  claim if is_disabled(old self, command) { identical(self, old self) }
  claim if is_stroke and old @is_planning_first_sheet() { only_follows_tool(old self, self) }
  claim is_heeded
    or is_disabled(old self, command)
    or (is_stroke and only_follows_tool(old self, self))
  claim if command is :press(tool, at, _) and not old @is_planning_first_sheet() {
    if tool.reaches_foil(at, at) {
      not @is_touring and not is_mid_run(@run)
    } else {
      only_follows_tool(old self, self)
    }
  }

  claim if is_heeded { @is_touring == (command is :set_touring(true)) }
  claim if command is :flip { leaves_toast_alone(old self, self) }
  claim if command is :flip and old @paper is :absent { turns_over(old self, self) }
  claim if @is_same_slice or (is_mid_run(old @run) and is_mid_run(@run)) {
    keeps_slice(old self, self)
  }

  // Of the commands that she heeds, only these leave her run going.
  claim if is_mid_run(old @run) and is_heeded {
    is_mid_run(@run) == (command is :set_watts(_) | :set_timer(_) | :set_same_slice(_))
  }

  match command {
    :press(tool, at, is_mirrored) => @bring_tool(Approach { tool, is_mirrored, path: [at] })
    :drag(to) => @drag(to)
    :release => @release()
    :flip => @flip()
    :undo => @undo()
    :pull_lever => @pull_lever()
    :set_watts(watts) => @set_watts(watts)
    :set_timer(seconds) => @set_timer(seconds)
    :begin(design) => @choose(design)
    :renew_foil => @renew_foil()
    :set_touring(is_on) => @set_touring(is_on)
    :set_same_slice(is_on) => @set_same_slice(is_on)
    :print_again => @print_again()
  }
}

// She stands back, and the player has the kitchen.
fn World.take_over(edit self) {
  @is_touring = false
  @end_run()
}

// ## Strokes

// A stroke begins when its tool gets to the foil, unless she's making her first plan.
fn World.bring_tool(edit self, take approach: Approach) {
  if not approach.has_arrived() {
    @grip = :on_wall(approach)
  } else if @is_planning_first_sheet() {
    @grip = :lifted
  } else {
    @begin_stroke(approach)
  }
}

fn World.begin_stroke(edit self, approach: Approach) {
  proved require not @is_planning_first_sheet()
  claim not @is_touring and not is_mid_run(@run)
  claim if @is_same_slice { keeps_slice(old self, self) }

  @take_over()
  if @paper is :sketch {
    // The rest of the path doesn't matter, since the wall is too far from the paper to draw from.
    is_drawing = @sketch.press(approach.path[0], approach.is_mirrored, @now)
    @grip = if is_drawing { :on_paper } else { :lifted }
  } else {
    @hurry_inventor()
    @grip = :on_foil(@player.press(edit @element, approach, @now))
  }
}

fn World.drag(edit self, to: Vec2) {
  if @grip.is_on_sheet() { @take_over() }
  match edit @grip {
    :lifted => {}
    :on_wall(approach) => @bring_tool(approach.moved(to))
    :on_paper => @sketch.drag(to)
    :on_foil(hands) => @player.drag(edit @element, edit hands, to, @now)
  }
}

fn World.release(edit self) {
  if @grip.is_on_sheet() { @take_over() }
  @grip = :lifted
}

pub fn World.can_flip(self) -> Bool { @paper is :absent }

pub fn World.is_flipped(self) -> Bool { @player.is_flipped }

fn World.flip(edit self) {
  claim if old @can_flip() {
    turns_over(old self, self) and not @is_touring and not is_mid_run(@run)
  } else {
    identical(self, old self)
  }

  claim leaves_toast_alone(old self, self)

  if not @can_flip() { return }
  @take_over()
  @grip = :lifted
  @hurry_inventor(may_hang_up_toast: false)
  @player.flip(edit @element, @now)
}

pub fn World.can_undo(self) -> Bool {
  if @paper is :sketch { @sketch.can_undo() } else { @player.can_undo() }
}

fn World.undo(edit self) {
  if not @can_undo() { return }
  @take_over()
  @grip = :lifted
  if @paper is :sketch { @sketch.undo() } else { @player.undo(edit @element) }
}

// ## The lever, the dials and the switches

pub fn World.can_pull_lever(self) -> Bool {
  @paper is :absent or @is_planning_later_sheet() or (@paper is :sketch and not @sketch.is_empty())
}

// A drawing has to be cut out before it can be toasted.
fn World.pull_lever(edit self) {
  if not @can_pull_lever() { return }
  @take_over()
  if @paper is :sketch {
    @start_run()
  } else if @toaster.stage == :toasting {
    @toaster.pop()
  } else {
    @hurry_inventor()
    @hang_up_toast()
    @toaster.push_down()
  }
}

// The dials and Same slice stop her tour, but not her run.
fn World.set_watts(edit self, watts: Watts) { (@is_touring, @toaster.watts) = (false, watts) }

fn World.set_timer(edit self, timer: Seconds) { (@is_touring, @toaster.timer) = (false, timer) }

fn World.set_same_slice(edit self, is_on: Bool) { (@is_touring, @is_same_slice) = (false, is_on) }

fn World.set_touring(edit self, is_on: Bool) {
  @take_over()
  if is_on { (@is_touring, @is_same_slice) = (true, false) }
}

// ## New sheets

fn World.choose(edit self, design: Design) {
  @take_over()
  @grip = :lifted
  @begin(design)
}

// Melted cells can't be mended, so this copies the cuts onto a new sheet.
fn World.renew_foil(edit self) {
  claim is_renewed(old self, self)

  @take_over()
  @grip = :lifted
  @sketch.wipe()
  var fresh = Element()
  fresh.foil.cut_to(@element.foil.pattern)
  @change_sheet(fresh)
}

pub fn World.can_print_again(self) -> Bool {
  @run is some(run) and not run.is_going() and not run.wires.is_empty()
}

fn World.print_again(edit self) {
  if not @can_print_again() { return }
  @take_over()
  @grip = :lifted
  @start_new_sheet()
  if edit @run is some(run) { run.repeat() }
  if @run?.next_wire() is some(wire) { @cut_out(wire) }
}

fn World.hang_up_toast(edit self) {
  // What goes on the string is the slice from the toaster, which is left with fresh bread.
  claim keeps_slice(old self, self) or @toaster.slice.browning.all(spot => spot == 0)
  claim has_same_prints(old @gallery, @gallery)
    or (not @toaster.has_toast()
      and identical(@gallery.hanging.last()?.slice, some(old @toaster.slice)))

  if @is_same_slice { return @toaster.leave_in() }
  toast = @toaster.reload() else return
  if toast.verdict() != :raw { @gallery.hang(toast) }
  if edit @run is some(run) { run.forget_slice() }
}

fn World.change_sheet(edit self, take element: Element) {
  @toaster.pop()
  @hang_up_toast()
  @element = element

  // A tool that's still on the wall can go on to the new sheet.
  if @grip.is_on_sheet() { @grip = :lifted }
}

// The last sheet that the player cut, which may be this one.
pub fn World.players_sheet(self) -> Work<Cuts?> {
  if not @player.has_changed(@element.foil) { return @kept }
  cuts = Cuts { pattern: @element.foil.pattern, watts: @toaster.watts }
  Work { value: cuts, stroked_at: @player.stroked_at }
}

pub fn World.players_cuts(self) -> Cuts? { @players_sheet().value }

// Puts the sheet away, as "Your cuts" if the player has changed it, and clamps in a whole one.
fn World.start_new_sheet(edit self) {
  @kept = @players_sheet()
  @change_sheet(Element())
  @player = Player()
}

fn World.begin(edit self, design: Design) {
  @start_new_sheet()
  @design = design
  @run = none
  @toaster.watts = design.watts
  if design == :kept and @kept.value is some(cuts) {
    @element.foil.cut_to(cuts.pattern)
    @toaster.watts = cuts.watts
  }

  @inventor = Inventor(design.strokes())
  @paper = paper_for(design)
  @sketch.wipe()
}

fn paper_for(design: Design) -> Paper {
  if design.doodle() is some(drawing) { return :plan(Plan(drawing)) }
  if design == :drawing { :sketch } else { :absent }
}

fn World.let_inventor_work(edit self) {
  claim keeps_sheet(old self, self) or tour_moves_on(old self, self) or run_may_move_on(old self)
  claim if old @is_same_slice or is_mid_run(old @run) { keeps_slice(old self, self) }
  claim if old @toaster.stage == :toasting { identical(@element, old @element) }

  // A sheet that has melted stays in the clamps, even if it gave way after the toast had popped.
  is_between_toastings = @is_running() and @toaster.stage != :toasting
  if is_between_toastings and @element.melted_count() > 0 { @end_run() }
  if edit @paper is :plan(plan) {
    if plan.step(edit @dice) is some(wire) { @cut_out(wire) }
  } else if @inventor.is_busy() {
    @inventor.step(edit @element.foil)
    if not @inventor.is_busy() { @toast_her_design() }
  } else if is_between_toastings {
    @review_slice()
  } else if @is_touring and @toaster.stage != :toasting {
    if @toaster.seconds_in_stage > seconds_to_admire { @begin(@design.next()) }
  }
}

// Half a design can melt at the whole one's power, and her later cuts would spoil the player's
// strokes. So she finishes at once if the player takes a tool or the lever, or flips the design.
fn World.hurry_inventor(edit self, may_hang_up_toast: Bool = true) {
  claim not @inventor.is_busy() and is_mid_run(@run) == is_mid_run(old @run)
  claim if @is_same_slice { keeps_slice(old self, self) }
  claim (may_hang_up_toast and old @needs_fresh_slice()) or leaves_toast_alone(old self, self)
  claim old @inventor.is_busy() or identical(self, old self)

  if not @inventor.is_busy() { return }
  @inventor.finish(edit @element.foil)
  @toast_her_design(may_hang_up_toast: may_hang_up_toast)
}

// If there's old toast in the way that she may not hang up, she leaves the lever to the player.
fn World.toast_her_design(edit self, may_hang_up_toast: Bool = true) {
  proved require @paper is :absent and not @inventor.is_busy()
  claim is_mid_run(@run) == is_mid_run(old @run)
  claim if @is_same_slice or @run is not none { keeps_slice(old self, self) }
  claim (may_hang_up_toast and old @needs_fresh_slice()) or leaves_toast_alone(old self, self)

  // A bare board has nothing to toast with, until the player lays some tape.
  if @design == :bare_board { return }
  if @needs_fresh_slice() {
    if not may_hang_up_toast { return }
    @hang_up_toast()
  } else {
    @toaster.leave_in()
  }

  @toaster.push_down()
}

// Same slice may have gone off while she cut. But a drawing gets the slice that she planned for.
fn World.needs_fresh_slice(self) -> Bool {
  @toaster.has_toast() and not @is_same_slice and @design != :drawing
}

fn World.start_run(edit self) {
  proved require @paper is :sketch

  if @grip is :on_paper { @grip = :lifted }
  @hang_up_toast()
  drawing = Pencil(@sketch.lines())
  @paper = :plan(Plan(@sketch.lines(), aim: Aim(drawing, @toaster.slice)))
  @run = Run(drawing)
}

fn World.cut_out(edit self, wire: [Link]) {
  proved require @toaster.stage != :toasting and @paper is not :sketch

  if edit @run is some(run) {
    if run.is_going() and run.sheets > 0 { @element = Element() }
    run.add(wire, @toaster.slice)
  }

  @paper = :absent
  @inventor = Inventor(stencil.strokes_for(stencil.slots_for(wire)))
  @toaster.watts = stencil.watts_for(wire)
}

pub fn World.is_running(self) -> Bool { @run is some(run) and run.is_going() }

// The last sheet stays under the paper until she has planned the next, in case she's interrupted.
pub fn World.is_planning_later_sheet(self) -> Bool {
  @paper is :plan(_) and @run is some(run) and run.is_going() and run.sheets > 0
}

// That may be for one of her own doodles, which only get one sheet.
fn World.is_planning_first_sheet(self) -> Bool {
  @paper is :plan(_) and not @is_planning_later_sheet()
}

fn World.review_slice(edit self) {
  proved require @toaster.stage != :toasting and not @inventor.is_busy()

  run = @run else return
  if not run.is_going() or not run.wants_another_sheet(@toaster.slice) { return @end_run() }
  if run.next_wire() is some(wire) { return @cut_out(wire) }
  @paper = :plan(Plan(run.drawing.lines, aim: Aim(run.drawing, @toaster.slice)))
}

// She still finishes her first plan, and any sheet that she has begun to cut.
fn World.end_run(edit self) {
  if @is_planning_later_sheet() { @paper = :absent }
  if edit @run is some(run) { run.end() }
}

pub fn World.step(edit self) {
  claim keeps_sheet(old self, self) or tour_moves_on(old self, self) or run_may_move_on(old self)
  claim if old @is_same_slice or is_mid_run(old @run) { keeps_slice(old self, self) }
  claim if old @toaster.stage == :toasting { @element.foil.pattern == old @element.foil.pattern }
  claim @is_touring == old @is_touring

  @let_inventor_work()
  @element.step(@toaster.power())
  @toaster.step(@element)
  @gallery.step()
  @air.step(@element, @toaster, edit @dice)
  tracers.step(edit @tracers, @element, edit @dice)
}
