// Everything that's in the kitchen, and how its parts act on each other. None of it is on the GPU.
import ./designs { Design }
import ./dice { Dice }
import ./element { Element }
import ./toaster { Toaster }
import ./tracers { Tracer }

pub type World {
  pub readonly element: Element,
  pub readonly toaster: Toaster,
  pub readonly design: Design,
  pub readonly specks: List<Tracer> = [],
  dice: Dice,
}

// It opens with a heart already cut, and the lever on its way down.
pub fn World.new(seed: u32) -> World {
  var element = Element(), toaster = Toaster()
  for stroke in Design.heart.strokes() { stroke.apply(edit element.foil) }
  toaster.push_down()
  World { element, toaster, design: :heart, dice: Dice(seed) }
}

pub fn World.step(edit self) {
  @element.step(@toaster.power())
  @toaster.step(@element)
  tracers.step(edit @specks, @element, edit @dice)
}
