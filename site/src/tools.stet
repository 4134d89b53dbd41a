// The tools that shape the foil. The inventor and the player use the same ones.
import shading { Vec2, modulo, vec2 }
import ./foil { Foil, is_same_sheet }
import ./grid { Cell, side }

// Each radius is over half a cell's diagonal, so a tool never misses a cell that it passes through.
// None is a whole number of cells, or rounding would decide the edge of a stroke by the arrow keys.
pub table Tool | label: Str   | radius: F32 {
  knife        | "Knife"      | 0.75
  punch        | "Punch"      | 2.6
  perforator   | "Perforator" | 0.75
  tape         | "Tape"       | 2.05
}

// The perforator cuts a dash once in this many cells.
const perforation_pitch: F32 = 6

fn Tool.covers(self, at: Vec2, cell: Cell) -> Bool {
  (grid.center_of(cell) - at).length() <= @radius
}

// Whether it comes over any cell of the sheet on its way, whether or not that has been cut.
pub fn Tool.reaches_foil(self, from: Vec2, to: Vec2) -> Bool {
  hops = max(hops_between(from, to), 1)
  for hop in 0..=hops {
    at = from.mix(to, F32(hop) / F32(hops))
    if @covers(at, grid.cell_near(at.max(vec2(1, 1)).min(vec2(side - 2, side - 2)))) { return true }
  }

  false
}

// A tool goes in short hops, so that even a quick slash leaves no metal in its slot.
fn hops_between(from: Vec2, to: Vec2) -> Int {
  ((to - from).length() * 4).ceil().to_int_clamped(0, 100_000)
}

// A tool that's pressed to the foil, and how far it has come since then.
pub type Hand { pub readonly tool: Tool, pub readonly at: Vec2, traveled: F32 = 0 }

pub fn Hand.press(edit foil: Foil, tool: Tool, at: Vec2) -> Hand {
  hand = Hand { tool, at }
  hand.mark(edit foil)
  hand
}

pub fn Hand.drag(edit self, edit foil: Foil, to: Vec2) {
  claim is_same_sheet(old foil, foil)

  (from, distance) = (@at, (to - @at).length())
  hops = hops_between(from, to)
  for hop in 1..=hops {
    @at = from.mix(to, F32(hop) / F32(hops))
    @traveled += distance / F32(hops)
    @mark(edit foil)
  }
}

fn Hand.mark(self, edit foil: Foil) {
  claim is_same_sheet(old foil, foil)

  if @tool == :perforator and modulo(@traveled, perforation_pitch) > 3.1 { return }
  reach = @tool.radius
  (first, last) = (grid.cell_near(@at - reach), grid.cell_near(@at + reach))
  for row in first / side..=last / side {
    for column in first % side..=last % side {
      cell = grid.cell_at(column, row)
      if not @tool.covers(@at, cell) { continue }
      if @tool == :tape { foil.patch(cell) } else { foil.cut(cell) }
    }
  }
}

// The matching point on the other half of the sheet.
pub fn mirrored(point: Vec2) -> Vec2 { vec2(F32(side) - point.x, point.y) }
