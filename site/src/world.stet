// Everything that's in the kitchen, and how its parts act on each other. None of it is on the GPU.
import shading { Vec2 }
import ./designs { Design }
import ./dice { Dice }
import ./element { Element }
import ./gallery { Gallery }
import ./player { Player }
import ./toaster { Seconds, Toaster, Watts }
import ./tools { Tool }
import ./tracers { Tracer }

// What the player can do. Points are in cells, from the foil's top left corner.
pub type Command =
  | press(tool: Tool, at: Vec2, is_mirrored: Bool)
  | drag(Vec2)
  | release
  | pull_lever
  | set_watts(Watts)
  | set_timer(Seconds)

pub type World {
  pub readonly element: Element,
  pub readonly toaster: Toaster,
  pub readonly design: Design,
  pub readonly specks: List<Tracer> = [],
  pub readonly gallery: Gallery = Gallery(),
  player: Player = Player(),
  dice: Dice,
}

// It opens with a heart already cut, and the lever on its way down.
pub fn World.new(seed: u32) -> World {
  var element = Element(), toaster = Toaster()
  for stroke in Design.heart.strokes() { stroke.apply(edit element.foil) }
  toaster.push_down()
  World { element, toaster, design: :heart, dice: Dice(seed) }
}

pub fn World.obey(edit self, command: Command) {
  match command {
    :press(tool, at, is_mirrored) => @player.press(edit @element.foil, tool, at, is_mirrored)
    :drag(to) => @player.drag(edit @element.foil, to)
    :release => @player.release()
    :pull_lever => @pull_lever()
    :set_watts(watts) => @toaster.watts = watts
    :set_timer(seconds) => @toaster.timer = seconds
  }
}

fn World.pull_lever(edit self) {
  if @toaster.stage == :toasting { return @toaster.pop() }
  @hang_up_toast()
  @toaster.push_down()
}

fn World.hang_up_toast(edit self) {
  if @toaster.reload() is some(toast) { @gallery.hang(toast) }
}

pub fn World.step(edit self) {
  @element.step(@toaster.power())
  @toaster.step(@element)
  @gallery.step()
  tracers.step(edit @specks, @element, edit @dice)
}
