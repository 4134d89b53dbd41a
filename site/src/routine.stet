// What the inventor does by herself: her tour of her own designs, and her run of sheets for the
// player's drawing.
part of world

const seconds_to_admire: F32 = 3.5

fn World.let_inventor_work(edit self) {
  claim keeps_sheet(old self, self) or tour_moves_on(old self, self) or run_may_move_on(old self)
  claim if old @is_same_slice or is_mid_run(old @run) { keeps_slice(old self, self) }
  claim if old @toaster.stage == :toasting { identical(@element, old @element) }

  // A sheet that has melted stays in the clamps, even if it gave way after the toast had popped.
  is_between_toastings = @is_running() and @toaster.stage != :toasting
  if is_between_toastings and @element.melted_count() > 0 { @end_run() }
  if edit @paper is :plan(plan) {
    if plan.step(edit @dice) is some(wire) { @cut_out(wire) }
  } else if @inventor.is_busy() {
    @inventor.step(edit @element.foil)
    if not @inventor.is_busy() { @toast_her_design() }
  } else if is_between_toastings {
    @review_slice()
  } else if @is_touring and @toaster.stage != :toasting {
    if @toaster.seconds_in_stage > seconds_to_admire { @begin(@design.next()) }
  }
}

// ## Finishing a design

// Half a design can melt at the whole one's power, and her later cuts would spoil the player's
// strokes. So she finishes at once if the player takes a tool or the lever, or flips the design.
fn World.hurry_inventor(edit self, may_hang_up_toast: Bool = true) {
  claim not @inventor.is_busy() and is_mid_run(@run) == is_mid_run(old @run)
  claim if @is_same_slice { keeps_slice(old self, self) }
  claim (may_hang_up_toast and old @needs_fresh_slice()) or leaves_toast_alone(old self, self)
  claim old @inventor.is_busy() or identical(self, old self)

  if not @inventor.is_busy() { return }
  @inventor.finish(edit @element.foil)
  @toast_her_design(may_hang_up_toast: may_hang_up_toast)
}

// If there's old toast in the way that she may not hang up, she leaves the lever to the player.
fn World.toast_her_design(edit self, may_hang_up_toast: Bool = true) {
  proved require @paper is :absent and not @inventor.is_busy()
  claim is_mid_run(@run) == is_mid_run(old @run)
  claim if @is_same_slice or @run is not none { keeps_slice(old self, self) }
  claim (may_hang_up_toast and old @needs_fresh_slice()) or leaves_toast_alone(old self, self)

  // A bare board has nothing to toast with, until the player lays some tape.
  if @design == :bare_board { return }
  if @needs_fresh_slice() {
    if not may_hang_up_toast { return }
    @hang_up_toast()
  } else {
    @toaster.leave_in()
  }

  @toaster.push_down()
}

// Same slice may have gone off while she cut. But a drawing gets the slice that she planned for.
fn World.needs_fresh_slice(self) -> Bool {
  @toaster.has_toast() and not @is_same_slice and @design != :drawing
}

// ## Her plans, and her run

fn World.start_run(edit self) {
  proved require @paper is :sketch

  if @grip is :on_paper { @grip = :lifted }
  @hang_up_toast()
  drawing = Pencil(@sketch.lines())
  @paper = :plan(Plan(@sketch.lines(), aim: Aim(drawing, @toaster.slice)))
  @run = Run(drawing)
}

fn World.cut_out(edit self, wire: [Link]) {
  proved require @toaster.stage != :toasting and @paper is not :sketch

  if edit @run is some(run) {
    if run.is_going() and run.sheets > 0 { @element = Element() }
    run.add(wire, @toaster.slice)
  }

  @paper = :absent
  @inventor = Inventor(stencil.strokes_for(stencil.slots_for(wire)))
  @toaster.watts = stencil.watts_for(wire)
}

pub fn World.is_running(self) -> Bool { @run is some(run) and run.is_going() }

// The last sheet stays under the paper until she has planned the next, in case she's interrupted.
pub fn World.is_planning_later_sheet(self) -> Bool {
  @paper is :plan(_) and @run is some(run) and run.is_going() and run.sheets > 0
}

// That may be for one of her own doodles, which only get one sheet.
fn World.is_planning_first_sheet(self) -> Bool {
  @paper is :plan(_) and not @is_planning_later_sheet()
}

fn World.review_slice(edit self) {
  proved require @toaster.stage != :toasting and not @inventor.is_busy()

  run = @run else return
  if not run.is_going() or not run.wants_another_sheet(@toaster.slice) { return @end_run() }
  if run.next_wire() is some(wire) { return @cut_out(wire) }
  @paper = :plan(Plan(run.drawing.lines, aim: Aim(run.drawing, @toaster.slice)))
}

// She still finishes her first plan, and any sheet that she has begun to cut.
fn World.end_run(edit self) {
  if @is_planning_later_sheet() { @paper = :absent }
  if edit @run is some(run) { run.end() }
}
