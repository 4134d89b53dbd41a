// Helpers for tests that play with a World, or with just its element.
import shading { Vec2 }
import ./bread { Slice }
import ./designs { Design }
import ./drawings { ann }
import ./element { Element }
import ./foil { Pattern }
import ./models { is_no_paler }
import ./strokes { Line }
import ./toaster { Seconds }
import ./tools { Tool }
import ./world { World }

// ## An element by itself

pub fn element_for(design: Design) -> Element {
  var element = Element()
  for stroke in design.strokes() { stroke.apply(edit element.foil) }
  element
}

pub fn heat_for(edit element: Element, seconds: Int, watts: F32) {
  for _ in 0..seconds * 60 { element.step(watts) }
}

// ## Letting time pass

pub fn step_times(edit world: World, steps: Int) {
  for _ in 0..steps { world.step() }
}

pub fn step_for(edit world: World, seconds: Int) { step_times(edit world, seconds * 60) }

pub fn step_until_popped(edit world: World) {
  while world.toaster.stage != :toasting { world.step() }
  while world.toaster.stage == :toasting { world.step() }
}

pub fn toasts_within(edit world: World, seconds: Int) -> Bool {
  for _ in 0..seconds * 60 {
    world.step()
    if world.toaster.stage == :toasting { return true }
  }

  false
}

// ## Cutting and drawing

pub fn make_stroke(
  edit world: World,
  path: [Vec2],
  tool: Tool = :knife,
  is_mirrored: Bool = false,
) {
  world.obey(:press(tool, path[0], is_mirrored))
  for point in path[1..] { world.obey(:drag(point)) }
  world.obey(:release)
}

pub fn draw_and_cut_out(edit world: World, drawing: [Line]) {
  world.obey(:begin(:drawing))
  for line in drawing { make_stroke(edit world, line) }
  world.obey(:pull_lever)
}

// ## Her runs

pub fn cutting_out(drawing: [Line], timer: Seconds = 10, seed: u32 = 1) -> World {
  var world = World(seed)
  world.obey(:set_timer(timer))
  draw_and_cut_out(edit world, drawing)
  world
}

pub fn planning_second_sheet() -> World {
  var world = cutting_out(ann())
  step_until_popped(edit world)
  step_times(edit world, 10)
  expect world.is_planning_later_sheet()
  world
}

// Returns each sheet that she toasts, with its power. None is changed while the lever is down, and
// the slice only darkens, and stays off the string.
pub fn finish_run(edit world: World) -> List<(Pattern, Int)> {
  var sheets = List<(Pattern, Int)>()
  hung = prints(world)
  while world.is_running() {
    before = copy world.toaster.slice
    if world.toaster.stage == :toasting {
      sheets.push((world.element.foil.pattern, world.toaster.watts))
      step_until_popped(edit world)
      expect world.element.foil.pattern == sheets[sheets.size - 1].0
    } else {
      world.step()
    }

    expect is_no_paler(before, world.toaster.slice) and prints(world) == hung
  }

  sheets
}

// ## Reading the results

pub fn prints(world: World) -> List<Slice> { world.gallery.hanging.map(print => print.slice) }

pub fn percent_in(caption: Str) -> Int {
  figure = caption.words().list().first_where(word => word.ends_with("%")) else panic("no share")
  figure.replace("%", "").to_int() else panic("the share isn't whole")
}
