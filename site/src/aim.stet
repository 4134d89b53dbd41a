// What one sheet of the player's drawing is meant to print, and how well a wire would do it.
import shading { Vec2, vec2 }
import ./bread { Slice }
import ./chains { Chain }
import ./dice { Dice }
import ./grid { Cell, cell_count }
import ./pencil { Pencil }
import ./stencil
import ./strokes { Line }
import ./wire { Link }

// These widths are in cells. Metal as narrow as a ribbon prints, and it can leave a mark at the tip
// of a slot until it's as wide as a plate.
const ribbon_width: F32 = 4
const plate_width: F32 = 7.5

// A mark is part of a line if it's this near the pencil, and is a stray if it's this far away.
const near: F32 = 2.5
const far: F32 = 5

// What a point is worth to her. A later sheet takes short lines first, such as the bar of an A.
// Once its neighbors have printed, too little of it may be missing to call for another sheet.
table worth_of(is_whole: Bool, line_size: Int) -> Int {
  true  | _      => 40
  false | 0..=15 => 1500
  false | _      => 80
}

data Want { cell: Cell, worth: Int }

// `missing` is empty if the sheet is for the whole drawing. `distances` says how far each cell is
// from the pencil, up to `far`.
pub type Aim { pub readonly missing: List<Line>, wants: List<Want>, distances: List<F32> }

// Only a first sheet can find that nothing is missing, and then she prints it all again.
pub fn Aim.new(drawing: Pencil, slice: Slice) -> Aim {
  is_whole = drawing.printed_on(slice) == 0 or not drawing.needs_a_sheet(slice)
  var wants = List<Want>(), distances = List.filled(cell_count, far)
  for line in drawing.lines {
    for point in line {
      cell = grid.cell_near(point)
      if is_whole or not pencil.has_printed(point, slice) {
        wants.push(Want { cell, worth: worth_of(is_whole, line.size) })
      }

      for other in grid.around(cell, 5) {
        distances[other] = min(distances[other], (grid.center_of(other) - point).length())
      }
    }
  }

  Aim { missing: if is_whole { [] } else { drawing.missing_from(slice) }, wants, distances }
}

// The lines to wire up in one try. A ribbon's ends print pale, so each line runs on a little. How
// far varies, for the sake of different tries, and so does which long ones wait for another sheet.
pub fn Aim.lines_to_try(self, edit dice: Dice) -> List<Chain> {
  gaps = @missing.filter(gap => gap.size < pencil.least_stretch or dice.chance(0.85))
  parts = gaps.flat_map(parted_at_corners)
  parts.map(part => chains.of(run_on(part, dice.between(0.5, 3))))
}

// The current would cut across a sharp corner again, so each of its sides is a line of its own.
fn parted_at_corners(line: Line) -> List<Line> {
  var parts = List<Line>(), start = 0
  for k in 2..line.size - 2 {
    is_sharpest = k + 3 == line.size or straightness(line, k) <= straightness(line, k + 1)
    if k >= start + 2 and straightness(line, k) < -0.1 and is_sharpest {
      parts.push(line[start..=k].list())
      start = k
    }
  }

  parts + [line[start..].list()]
}

// It's 1 where a line runs straight, 0 at a right angle, and -1 where it doubles back.
fn straightness(line: Line, k: Int) -> F32 {
  heading(line[k - 2], line[k]).dot(heading(line[k], line[k + 2]))
}

// A dot runs down the sheet, as the dash that she cuts for one does.
fn heading(from: Vec2, to: Vec2) -> Vec2 {
  if from == to { vec2(0, 1) } else { (to - from).normalize_or_zero() }
}

// Adds this many cells to each end of a line, or more if it would still be too short to cut.
fn run_on(line: Line, cells: F32) -> Line {
  reach = max(cells, (F32(chains.shortest) - strokes.length_of(line)) / 2)
  (first, last) = (line[0], line[line.size - 1])
  before = first - heading(first, line[min(3, line.size - 1)]) * reach
  after = last + heading(line[max(line.size - 4, 0)], last) * reach
  [before].list() + line + [after]
}

// A good wire for the player's drawing prints most of what's wanted, and has short leads. Narrow
// metal that's away from the pencil counts heavily against it, since no later sheet can take a
// stray mark back. Her own doodles go by `stencil.doodle_merit`, and `Plan.merit_of` says why.
pub fn Aim.merit(self, links: [Link]) -> Int {
  slots = stencil.slots_for(links)
  var is_printed = List.filled(cell_count, false), cost: F32 = 0
  for link in wire.without_hairpins(links) {
    width = width_at(link.cell, slots)
    if width <= ribbon_width {
      for cell in grid.around(link.cell, 1) { is_printed[cell] = true }
    }

    squeeze = max(plate_width - width, 0)
    straying = max(@distances[link.cell] - near, 0) / (far - near)
    cost += 60 * squeeze * squeeze * straying + (if link.is_drawn() { 0 } else { 1 })
  }

  // A wire that prints nothing would end her run, so any other is better.
  gain = @wants.sum(want => if is_printed[want.cell] { want.worth } else { 0 })
  if gain == 0 { Int.min_value() + 1 } else { gain - cost.to_int_clamped() }
}

// The metal between the nearest edge and the nearest one on the cell's other side.
fn width_at(cell: Cell, slots: [Bool]) -> F32 {
  edges = grid.around(cell, 7)
    .filter(other => slots[other] or not grid.is_on_sheet(other))
    .map(other => grid.center_of(other) - grid.center_of(cell))
  one = nearest(edges) else return plate_width
  across = edges.filter(edge => edge.dot(one) < -0.5 * edge.length() * one.length())
  other = nearest(across) else return plate_width
  (other - one).length() - 1
}

fn nearest(offsets: [Vec2]) -> Vec2? {
  offsets.min_by(offset => offset.length_squared().to_int_clamped())
}
