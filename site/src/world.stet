// Everything that's in the kitchen, and how its parts act on each other. None of it is on the GPU.
import json { Json }
import shading { Vec2 }
import ./aim { Aim }
import ./approach { Approach }
import ./bread { only_darkens }
import ./designs { Design }
import ./dice { Dice }
import ./element { Element }
import ./foil { Pattern, is_same_sheet, is_upside_down }
import ./gallery { Gallery, has_same_prints }
import ./grid
import ./inventor { Inventor }
import ./motes { Air }
import ./pencil { Pencil }
import ./pile { Work }
import ./plan { Plan }
import ./player { Player, is_hands_off }
import ./run { Run }
import ./sketch { Sketch }
import ./stencil
import ./toaster { Seconds, Toaster, Watts }
import ./tools { Tool }
import ./tracers { Tracer }
import ./wire { Link }

// What the player can do. Points are in cells, from the foil's top left corner.
pub type Command =
  | press(tool: Tool, at: Vec2, is_mirrored: Bool)
  | drag(Vec2)
  | release
  | flip
  | undo
  | pull_lever
  | set_watts(Watts)
  | set_timer(Seconds)
  | begin(Design)
  | renew_foil
  | set_touring(Bool)
  | set_same_slice(Bool)
  | print_again

// What's lying on top of the foil.
pub type Paper = absent | sketch | plan(Plan)

// A sheet that the player has cut, and the power that went with it.
pub data Cuts { pattern: Pattern, watts: Watts }
pub Cuts is Json

const seconds_to_admire: F32 = 3.5

// While `is_touring`, the inventor goes through her designs by herself. `kept` is the last of the
// earlier sheets that the player cut. While `is_same_slice`, the toast stays in the toaster. `run`
// is for the drawing that was last cut out, until another design or drawing is begun. `now` is the
// time of day, which only serves to date the player's strokes.
pub type World {
  pub readonly element: Element,
  pub readonly toaster: Toaster,
  pub readonly design: Design,
  pub readonly tracers: List<Tracer> = [],
  pub readonly air: Air = Air(),
  pub readonly gallery: Gallery = Gallery(),
  pub readonly inventor: Inventor = Inventor([]),
  pub readonly paper: Paper = :absent,
  pub readonly sketch: Sketch,
  pub readonly is_touring: Bool = true,
  pub readonly is_same_slice: Bool = false,
  pub readonly run: Run?,
  player: Player = Player(),
  approach: Approach? = none,
  kept: Work<Cuts?>,
  now: Moment = Moment.epoch(),
  dice: Dice,
}
  // The lever is never down on half a design.
  claim if @inventor.is_busy() or @paper is not :absent { @toaster.stage != :toasting }
  // She only cuts once the paper is out of the way.
  claim @paper is :absent or not @inventor.is_busy()
  // Her run only goes on while the player has left its sheet alone.
  claim if is_mid_run(@run) { is_hands_off(@player) }
  claim if @run is not none { @design == :drawing and @paper is not :sketch }
  claim if @paper is :sketch { @design == :drawing }
  claim @paper is :absent or is_hands_off(@player)
  claim not (@is_touring and @is_same_slice)
  // The foil stays in its clamps, and so what has melted stays dead.
  claim every method except [
    // These have claims of their own about when they call for a new sheet.
    obey,
    step,
    let_inventor_work,

    // These bring one, and are only reached through those above.
    begin,
    renew_foil,
    print_again,
    review_slice,
    cut_out,
    start_new_sheet,
    change_sheet,
  ] { keeps_sheet(old self, self) }

spec fn is_mid_run(run: Run?) -> Bool { run is some(hers) and hers.is_going() }

// The slice is still in the toaster, no paler than it was, and the string has gained nothing.
spec fn keeps_slice(before: World, after: World) -> Bool {
  only_darkens(before.toaster.slice, after.toaster.slice)
    and has_same_prints(before.gallery, after.gallery)
}

// The design is upside down, and ready for another flip. If she was cutting it, she has finished.
spec fn turns_over(before: World, after: World) -> Bool {
  (was, now) = (before.element.foil.pattern, after.element.foil.pattern)
  after.can_flip()
    and not after.inventor.is_busy()
    and (before.inventor.is_busy() or is_upside_down(was, now))
}

pub proof fn two_flips_move_no_cut(before: World, between: World, after: World) {
  require turns_over(before, between) and turns_over(between, after)
  require not before.inventor.is_busy()
  claim after.element.foil.pattern == before.element.foil.pattern
}

// The slice, the string and the dials are just as they were, and the toast hasn't popped.
spec fn leaves_toast_alone(before: World, after: World) -> Bool {
  (was, now) = (before.toaster, after.toaster)
  identical(now.slice.browning, was.slice.browning)
    and identical(after.gallery, before.gallery)
    and (now.watts, now.timer) == (was.watts, was.timer)
    and (was.stage != :toasting or identical(now, was))
    and (now.stage != :popped or was.stage == :popped)
}

spec fn keeps_sheet(before: World, after: World) -> Bool {
  is_same_sheet(before.element.foil, after.element.foil)
}

spec fn is_renewed(before: World, after: World) -> Bool {
  after.element.foil.pattern == before.element.foil.pattern
    and every cell in 0..grid.cell_count { after.element.foil.materials[cell] != :melted }
}

// On her tour, she takes a new sheet for the next design, but never while the lever is down.
spec fn tour_moves_on(before: World, after: World) -> Bool {
  before.is_touring and before.toaster.stage != :toasting and after.design != before.design
}

// Her run takes a new sheet only while the lever is up, and never one that has melted or that the
// player has changed.
spec fn run_may_move_on(world: World) -> Bool {
  is_mid_run(world.run)
    and world.toaster.stage != :toasting
    and not world.player.has_changed(world.element.foil)
    and every cell in 0..grid.cell_count { world.element.foil.materials[cell] != :melted }
}

// Whether the page disables the button for a command.
spec fn is_disabled(world: World, command: Command) -> Bool {
  match command {
    :flip => world.paper is not :absent
    :undo => not world.can_undo()
    :pull_lever => not world.can_pull_lever()
    :print_again => not world.can_print_again()
    else => false
  }
}

// Nothing has changed, but for where a tool is on the wall.
spec fn only_follows_tool(before: World, after: World) -> Bool {
  identical(after, World { ..before, approach: after.approach })
}

// It opens with a heart already cut, and the lever on its way down.
pub fn World.new(seed: u32, take sketch: Sketch = Sketch(), take kept: Cuts? = none) -> World {
  var element = Element(), toaster = Toaster()
  for stroke in Design.heart.strokes() { stroke.apply(edit element.foil) }
  toaster.push_down()
  World {
    element,
    toaster,
    design: :heart,
    sketch,
    run: none,
    kept: Work { value: kept },
    dice: Dice(seed),
  }
}

pub fn World.set_time(edit self, now: Moment) { @now = now }

pub fn World.obey(edit self, command: Command) {
  spec is_heeded = old @heeds(command)
  spec is_stroke = command is :press(_, _, _) | :drag(_) | :release
  spec is_reprint = command is :print_again and old @can_print_again()
  claim command is :begin(_) | :renew_foil or is_reprint or keeps_sheet(old self, self)
  claim if command is :renew_foil { is_renewed(old self, self) }
  claim if is_disabled(old self, command) { identical(self, old self) }
  claim if is_stroke and old @is_planning_first_sheet() { only_follows_tool(old self, self) }
  claim is_heeded
    or is_disabled(old self, command)
    or (is_stroke and only_follows_tool(old self, self))
  claim if command is :press(tool, at, _) and not old @is_planning_first_sheet() {
    if tool.reaches_foil(at, at) {
      not @is_touring and not is_mid_run(@run)
    } else {
      only_follows_tool(old self, self)
    }
  }

  claim if is_heeded { @is_touring == (command is :set_touring(true)) }
  claim if command is :flip { leaves_toast_alone(old self, self) }
  claim if command is :flip and old @paper is :absent { turns_over(old self, self) }
  claim if @is_same_slice or (is_mid_run(old @run) and is_mid_run(@run)) {
    keeps_slice(old self, self)
  }

  // Of the commands that she heeds, only these leave her run going.
  claim if is_mid_run(old @run) and is_heeded {
    is_mid_run(@run) == (command is :set_watts(_) | :set_timer(_) | :set_same_slice(_))
  }

  if not @heeds(command) { return @follow_along_wall(command) }

  // Whatever else the player does, she stands back.
  @is_touring = false
  if ends_run(command) { @end_run() }
  approach = if keeps_tool_down(command) { none } else { @approach.take() }
  match command {
    :press(tool, at, is_mirrored) => @press(tool, at, is_mirrored)
    :drag(to) => {
      if approach is some(stroke) { @catch_up(stroke) }
      @drag(to)
    }
    :release => @release()
    :flip => @flip()
    :undo => @undo()
    :pull_lever => @pull_lever()
    :set_watts(watts) => @toaster.watts = watts
    :set_timer(seconds) => @toaster.timer = seconds
    :begin(design) => @begin(design)
    :renew_foil => @renew_foil()
    :set_touring(is_on) => (@is_touring, @is_same_slice) = (is_on, @is_same_slice and not is_on)
    :set_same_slice(is_on) => @is_same_slice = is_on
    :print_again => @print_again()
  }
}

// Whether a command counts. One that doesn't leaves her tour or her run going.
fn World.heeds(self, command: Command) -> Bool {
  match command {
    :press(tool, at, _) => tool.reaches_foil(at, at) and not @is_planning_first_sheet()
    :drag(to) if @approach is some(approach) =>
      approach.arrives(to) and not @is_planning_first_sheet()
    :drag(_) | :release => @player.is_pressing() or (@paper is :sketch and @sketch.is_pressed)
    :flip => @can_flip()
    :undo => @can_undo()
    :pull_lever => @can_pull_lever()
    :print_again => @can_print_again()
    else => true
  }
}

fn ends_run(command: Command) -> Bool {
  command is not :set_watts(_) | :set_timer(_) | :set_same_slice(_)
}

fn keeps_tool_down(command: Command) -> Bool {
  command is :pull_lever | :set_watts(_) | :set_timer(_) | :set_touring(_) | :set_same_slice(_)
}

// A stroke that gets to the foil during her first plan is dropped.
fn World.follow_along_wall(edit self, command: Command) {
  match command {
    :press(tool, at, is_mirrored) => @approach = Approach.start(tool, at, is_mirrored)
    :drag(to) => if @approach is some(approach) { @approach = approach.moved(to) }
    :release => @approach = none
    else => {}
  }
}

// Makes the part of a stroke that was on the wall, so that the perforator's dashes start from
// there.
fn World.catch_up(edit self, approach: Approach) {
  proved require not is_mid_run(@run)
  claim not is_mid_run(@run) and (if @is_same_slice { keeps_slice(old self, self) })

  @press(approach.tool, approach.from, approach.is_mirrored)
  for point in approach.path { @drag(point) }
}

fn World.press(edit self, tool: Tool, at: Vec2, is_mirrored: Bool) {
  proved require not is_mid_run(@run)

  if @paper is :sketch { @sketch.press(at, is_mirrored, @now) }
  if @paper is not :absent { return }
  @hurry_inventor()
  @player.press(edit @element, tool, at, is_mirrored, @now)
}

fn World.drag(edit self, to: Vec2) {
  if @paper is :sketch { @sketch.drag(to) }
  @player.drag(edit @element, to, @now)
}

fn World.release(edit self) {
  @sketch.release()
  @player.release()
}

pub fn World.can_flip(self) -> Bool { @paper is :absent }

pub fn World.is_flipped(self) -> Bool { @player.is_flipped }

fn World.flip(edit self) {
  proved require @can_flip() and not is_mid_run(@run)
  claim turns_over(old self, self) and leaves_toast_alone(old self, self)
  claim not is_mid_run(@run)

  @hurry_inventor(may_hang_up_toast: false)
  @player.flip(edit @element, @now)
}

pub fn World.can_undo(self) -> Bool {
  if @paper is :sketch { @sketch.can_undo() } else { @player.can_undo() }
}

fn World.undo(edit self) {
  if @paper is :sketch { @sketch.undo() } else { @player.undo(edit @element) }
}

pub fn World.can_pull_lever(self) -> Bool {
  @paper is :absent or @is_planning_later_sheet() or (@paper is :sketch and not @sketch.is_empty())
}

// A drawing has to be cut out before it can be toasted.
fn World.pull_lever(edit self) {
  proved require not is_mid_run(@run) and @paper is not :plan(_)

  if @paper is :sketch {
    @hang_up_toast()
    drawing = Pencil(@sketch.lines())
    @paper = :plan(Plan(@sketch.lines(), aim: Aim(drawing, @toaster.slice)))
    @run = Run(drawing)
    return
  }

  if @toaster.stage == :toasting { return @toaster.pop() }
  @hurry_inventor()
  @hang_up_toast()
  @toaster.push_down()
}

fn World.hang_up_toast(edit self) {
  // What goes on the string is the slice from the toaster, which is left with fresh bread.
  claim keeps_slice(old self, self) or @toaster.slice.browning.all(spot => spot == 0)
  claim has_same_prints(old @gallery, @gallery)
    or (not @toaster.has_toast()
      and identical(@gallery.hanging.last()?.slice, some(old @toaster.slice)))

  if @is_same_slice { return @toaster.leave_in() }
  toast = @toaster.reload() else return
  if toast.verdict() != :raw { @gallery.hang(toast) }
  if edit @run is some(run) { run.forget_slice() }
}

fn World.change_sheet(edit self, take element: Element) {
  @toaster.pop()
  @hang_up_toast()
  @element = element
  @player.release()
}

// The last sheet that the player cut, which may be this one.
pub fn World.players_sheet(self) -> Work<Cuts?> {
  if not @player.has_changed(@element.foil) { return @kept }
  cuts = Cuts { pattern: @element.foil.pattern, watts: @toaster.watts }
  Work { value: cuts, stroked_at: @player.stroked_at }
}

pub fn World.players_cuts(self) -> Cuts? { @players_sheet().value }

// Puts the sheet away, as "Your cuts" if the player has changed it, and clamps in a whole one.
fn World.start_new_sheet(edit self) {
  @kept = @players_sheet()
  @change_sheet(Element())
  @player = Player()
}

fn World.begin(edit self, design: Design) {
  @start_new_sheet()
  @design = design
  @run = none
  @toaster.watts = design.watts
  if design == :kept and @kept.value is some(cuts) {
    @element.foil.cut_to(cuts.pattern)
    @toaster.watts = cuts.watts
  }

  @inventor = Inventor(design.strokes())
  @paper = paper_for(design)
  @sketch.wipe()
}

fn paper_for(design: Design) -> Paper {
  if design.doodle() is some(drawing) { return :plan(Plan(drawing)) }
  if design == :drawing { :sketch } else { :absent }
}

// Melted cells can't be mended, so this copies the cuts onto a new sheet.
fn World.renew_foil(edit self) {
  claim is_renewed(old self, self)

  @sketch.wipe()
  var fresh = Element()
  fresh.foil.cut_to(@element.foil.pattern)
  @change_sheet(fresh)
}

fn World.let_inventor_work(edit self) {
  claim keeps_sheet(old self, self) or tour_moves_on(old self, self) or run_may_move_on(old self)
  claim if old @is_same_slice or is_mid_run(old @run) { keeps_slice(old self, self) }
  claim if old @toaster.stage == :toasting { identical(@element, old @element) }

  // A sheet that has melted stays in the clamps, even if it gave way after the toast had popped.
  is_between_toastings = @is_running() and @toaster.stage != :toasting
  if is_between_toastings and @element.melted_count() > 0 { @end_run() }
  if edit @paper is :plan(plan) {
    if plan.step(edit @dice) is some(wire) { @cut_out(wire) }
  } else if @inventor.is_busy() {
    @inventor.step(edit @element.foil)
    if not @inventor.is_busy() { @toast_her_design() }
  } else if is_between_toastings {
    @review_slice()
  } else if @is_touring and @toaster.stage != :toasting {
    if @toaster.seconds_in_stage > seconds_to_admire { @begin(@design.next()) }
  }
}

// Half a design can melt at the whole one's power, and her later cuts would spoil the player's
// strokes. So she finishes at once if the player takes a tool or the lever, or flips the design.
fn World.hurry_inventor(edit self, may_hang_up_toast: Bool = true) {
  claim not @inventor.is_busy() and is_mid_run(@run) == is_mid_run(old @run)
  claim if @is_same_slice { keeps_slice(old self, self) }
  claim (may_hang_up_toast and old @needs_fresh_slice()) or leaves_toast_alone(old self, self)
  claim old @inventor.is_busy() or identical(self, old self)

  if not @inventor.is_busy() { return }
  @inventor.finish(edit @element.foil)
  @toast_her_design(may_hang_up_toast: may_hang_up_toast)
}

// If there's old toast in the way that she may not hang up, she leaves the lever to the player.
fn World.toast_her_design(edit self, may_hang_up_toast: Bool = true) {
  proved require @paper is :absent and not @inventor.is_busy()
  claim is_mid_run(@run) == is_mid_run(old @run)
  claim if @is_same_slice or @run is not none { keeps_slice(old self, self) }
  claim (may_hang_up_toast and old @needs_fresh_slice()) or leaves_toast_alone(old self, self)

  // A bare board has nothing to toast with, until the player lays some tape.
  if @design == :bare_board { return }
  if @needs_fresh_slice() {
    if not may_hang_up_toast { return }
    @hang_up_toast()
  } else {
    @toaster.leave_in()
  }

  @toaster.push_down()
}

// Same slice may have gone off while she cut. But a drawing gets the slice that she planned for.
fn World.needs_fresh_slice(self) -> Bool {
  @toaster.has_toast() and not @is_same_slice and @design != :drawing
}

fn World.cut_out(edit self, wire: [Link]) {
  proved require @toaster.stage != :toasting

  if edit @run is some(run) {
    if run.is_going() and run.sheets > 0 { @element = Element() }
    run.add(wire, @toaster.slice)
  }

  @paper = :absent
  @inventor = Inventor(stencil.strokes_for(stencil.slots_for(wire)))
  @toaster.watts = stencil.watts_for(wire)
}

pub fn World.is_running(self) -> Bool { @run is some(run) and run.is_going() }

// The last sheet stays under the paper until she has planned the next, in case she's interrupted.
pub fn World.is_planning_later_sheet(self) -> Bool {
  @paper is :plan(_) and @run is some(run) and run.is_going() and run.sheets > 0
}

// That may be for one of her own doodles, which only get one sheet.
fn World.is_planning_first_sheet(self) -> Bool {
  @paper is :plan(_) and not @is_planning_later_sheet()
}

fn World.review_slice(edit self) {
  proved require @toaster.stage != :toasting and not @inventor.is_busy()

  run = @run else return
  if not run.is_going() or not run.wants_another_sheet(@toaster.slice) { return @end_run() }
  if run.next_wire() is some(wire) { return @cut_out(wire) }
  @paper = :plan(Plan(run.drawing.lines, aim: Aim(run.drawing, @toaster.slice)))
}

pub fn World.can_print_again(self) -> Bool {
  @run is some(run) and not run.is_going() and not run.wires.is_empty()
}

fn World.print_again(edit self) {
  proved require @can_print_again()

  @start_new_sheet()
  if edit @run is some(run) { run.repeat() }
  if @run?.next_wire() is some(wire) { @cut_out(wire) }
}

// She still finishes her first plan, and any sheet that she has begun to cut.
fn World.end_run(edit self) {
  if @is_planning_later_sheet() { @paper = :absent }
  if edit @run is some(run) { run.end() }
}

pub fn World.step(edit self) {
  claim keeps_sheet(old self, self) or tour_moves_on(old self, self) or run_may_move_on(old self)
  claim if old @is_same_slice or is_mid_run(old @run) { keeps_slice(old self, self) }
  claim if old @toaster.stage == :toasting { @element.foil.pattern == old @element.foil.pattern }
  claim @is_touring == old @is_touring

  @let_inventor_work()
  @element.step(@toaster.power())
  @toaster.step(@element)
  @gallery.step()
  @air.step(@element, @toaster, edit @dice)
  tracers.step(edit @tracers, @element, edit @dice)
}
