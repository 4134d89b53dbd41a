// Everything that's in the kitchen, and how its parts act on each other. None of it is on the GPU.
import ./designs { Design }
import ./element { Element }

pub type World { pub readonly element: Element, pub readonly design: Design }

pub fn World.new() -> World {
  var element = Element()
  for stroke in Design.heart.strokes() { stroke.apply(edit element.foil) }
  World { element, design: :heart }
}

pub fn World.step(edit self) { @element.step(F32(@design.watts)) }
