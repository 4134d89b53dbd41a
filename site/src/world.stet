// Everything that's in the kitchen, and how its parts act on each other. None of it is on the GPU.
// The player acts on it in commands.stet, and the inventor in routine.stet.
import json { Json }
import shading { Vec2 }
import ./aim { Aim }
import ./bread { only_darkens }
import ./designs { Design }
import ./dice { Dice }
import ./element { Element }
import ./foil { Pattern, is_same_sheet, is_upside_down }
import ./gallery { Gallery, has_same_prints }
import ./grid
import ./grip { Approach, Grip }
import ./inventor { Inventor }
import ./motes { Air }
import ./pencil { Pencil }
import ./pile { Work }
import ./plan { Plan }
import ./player { Player, has_no_strokes }
import ./run { Run }
import ./sketch { Sketch }
import ./stencil
import ./toaster { Seconds, Toaster, Watts }
import ./tools { Tool }
import ./tracers { Tracer }
import ./wire { Link }

part commands, routine, world_specs

// What's lying on top of the foil.
pub type Paper = absent | sketch | plan(Plan)

// A sheet that the player has cut, and the power that went with it.
pub data Cuts { pattern: Pattern, watts: Watts }
pub Cuts is Json

// While `is_touring`, the inventor goes through her designs by herself. `kept` is the last of the
// earlier sheets that the player cut. While `is_same_slice`, the toast stays in the toaster. `run`
// is for the drawing that was last cut out, until another design or drawing is begun. `now` is the
// time of day, which only serves to date the player's strokes.
pub type World {
  pub readonly element: Element,
  pub readonly toaster: Toaster,
  pub readonly design: Design,
  pub readonly tracers: List<Tracer> = [],
  pub readonly air: Air = Air(),
  pub readonly gallery: Gallery = Gallery(),
  pub readonly inventor: Inventor = Inventor([]),
  pub readonly paper: Paper = :absent,
  pub readonly sketch: Sketch,
  pub readonly is_touring: Bool = true,
  pub readonly is_same_slice: Bool = false,
  pub readonly run: Run?,
  player: Player = Player(),
  grip: Grip = :lifted,
  kept: Work<Cuts?>,
  now: Moment = Moment.epoch(),
  dice: Dice,
}
  // The lever is never down on half a design.
  claim if @inventor.is_busy() or @paper is not :absent { @toaster.stage != :toasting }
  // She only cuts once the paper is out of the way.
  claim @paper is :absent or not @inventor.is_busy()
  // Her run only goes on while the player has left its sheet alone.
  claim if is_mid_run(@run) { is_hands_off(@player, @grip) }
  claim if @run is not none { @design == :drawing and @paper is not :sketch }
  claim if @paper is :sketch { @design == :drawing }
  claim @paper is :absent or is_hands_off(@player, @grip)
  claim if @grip is :on_paper { @paper is :sketch and not @sketch.is_empty() }
  claim not (@is_touring and @is_same_slice)
  // The foil stays in its clamps, and so what has melted stays dead.
  claim every method except [
    // These have claims of their own about when they call for a new sheet.
    obey,
    step,
    let_inventor_work,

    // These bring one, and are only reached through those above.
    choose,
    renew_foil,
    print_again,
    begin,
    review_slice,
    cut_out,
    start_new_sheet,
    change_sheet,
  ] { keeps_sheet(old self, self) }

// It opens with a heart already cut, and the lever on its way down.
pub fn World.new(seed: u32, take sketch: Sketch = Sketch(), take kept: Cuts? = none) -> World {
  var element = Element(), toaster = Toaster()
  for stroke in Design.heart.strokes() { stroke.apply(edit element.foil) }
  toaster.push_down()
  World {
    element,
    toaster,
    design: :heart,
    sketch,
    run: none,
    kept: Work { value: kept },
    dice: Dice(seed),
  }
}

pub fn World.set_time(edit self, now: Moment) { @now = now }

pub fn World.step(edit self) {
  claim keeps_sheet(old self, self) or tour_moves_on(old self, self) or run_may_move_on(old self)
  claim if old @is_same_slice or is_mid_run(old @run) { keeps_slice(old self, self) }
  claim if old @toaster.stage == :toasting { @element.foil.pattern == old @element.foil.pattern }
  claim @is_touring == old @is_touring

  @let_inventor_work()
  @element.step(@toaster.power())
  @toaster.step(@element)
  @gallery.step()
  @air.step(@element, @toaster, edit @dice)
  tracers.step(edit @tracers, @element, edit @dice)
}

// ## Changing the slice and the sheet, for the player and for her

fn World.hang_up_toast(edit self) {
  // What goes on the string is the slice from the toaster, which is left with fresh bread.
  claim keeps_slice(old self, self) or @toaster.slice.browning.all(spot => spot == 0)
  claim has_same_prints(old @gallery, @gallery)
    or (not @toaster.has_toast()
      and identical(@gallery.hanging.last()?.slice, some(old @toaster.slice)))

  if @is_same_slice { return @toaster.leave_in() }
  toast = @toaster.reload() else return
  if toast.verdict() != :raw { @gallery.hang(toast) }
  if edit @run is some(run) { run.forget_slice() }
}

fn World.change_sheet(edit self, take element: Element) {
  @toaster.pop()
  @hang_up_toast()
  @element = element

  // A tool that's still on the wall can go on to the new sheet.
  if @grip.is_on_sheet() { @grip = :lifted }
}

// The last sheet that the player cut, which may be this one.
pub fn World.players_sheet(self) -> Work<Cuts?> {
  if not @player.has_changed(@element.foil) { return @kept }
  cuts = Cuts { pattern: @element.foil.pattern, watts: @toaster.watts }
  Work { value: cuts, stroked_at: @player.stroked_at }
}

pub fn World.players_cuts(self) -> Cuts? { @players_sheet().value }

// Puts the sheet away, as "Your cuts" if the player has changed it, and clamps in a whole one.
fn World.start_new_sheet(edit self) {
  @kept = @players_sheet()
  @change_sheet(Element())
  @player = Player()
}

fn World.begin(edit self, design: Design) {
  @start_new_sheet()
  @design = design
  @run = none
  @toaster.watts = design.watts
  if design == :kept and @kept.value is some(cuts) {
    @element.foil.cut_to(cuts.pattern)
    @toaster.watts = cuts.watts
  }

  @inventor = Inventor(design.strokes())
  @paper = paper_for(design)
  @sketch.wipe()
}

fn paper_for(design: Design) -> Paper {
  if design.doodle() is some(drawing) { return :plan(Plan(drawing)) }
  if design == :drawing { :sketch } else { :absent }
}
