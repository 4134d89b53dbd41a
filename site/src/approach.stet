// A stroke that began on the wall, and hasn't yet got to the foil. Until then it doesn't count.
import shading { Vec2 }
import ./tools { Tool }

// `path` has the points that it has been dragged to.
pub data Approach { tool: Tool, is_mirrored: Bool, from: Vec2, path: List<Vec2> = [] }

// This and `moved` give none for a tool that gets to the foil.
pub fn Approach.start(tool: Tool, at: Vec2, is_mirrored: Bool) -> Approach? {
  if tool.reaches_foil(at, at) { none } else { Approach { tool, is_mirrored, from: at } }
}

pub fn Approach.moved(self, to: Vec2) -> Approach? {
  if @arrives(to) { none } else { Approach { ..self, path: @path + [to] } }
}

pub fn Approach.arrives(self, to: Vec2) -> Bool { @tool.reaches_foil(@path.last() else @from, to) }
