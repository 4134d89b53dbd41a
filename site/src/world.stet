// Everything that's in the kitchen, and how its parts act on each other. None of it is on the GPU.
import ./designs { Design }
import ./element { Element }
import ./toaster { Toaster }

pub type World {
  pub readonly element: Element,
  pub readonly toaster: Toaster,
  pub readonly design: Design,
}

// It opens with a heart already cut, and the lever on its way down.
pub fn World.new() -> World {
  var element = Element(), toaster = Toaster()
  for stroke in Design.heart.strokes() { stroke.apply(edit element.foil) }
  toaster.push_down()
  World { element, toaster, design: :heart }
}

pub fn World.step(edit self) {
  @element.step(@toaster.power())
  @toaster.step(@element)
}
