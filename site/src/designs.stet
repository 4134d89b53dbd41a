// The inventor's notebook. Narrow metal runs hot and wide metal stays cool, so a picture is a
// ribbon between two slots, with the rest of the sheet for its leads.
import math { tau }
import shading { Vec2, direction, vec2 }
import ./doodles
import ./strokes {
  Line, Stroke, arc, beside, curve, length_of, part_of, slot, through, with_mirror_image,
}
import ./tools

// `watts` is the power that suits the design.
pub table Design | title: Str     | watts: Int | note: Str {
  heart          | "Heart"        | 700        | "Two ribbons share the current. The island between them gets none."
  smile          | "Smile"        | 600        | "One current runs through it all, but only the narrow parts glow."
  zipper         | "Zipper"       | 450        | "When one bridge melts, the rest have to carry its current."
  teacup         | "Teacup"       | 700        | "Each line is a narrow ribbon, and the wide plates between them stay cool."
  cat            | "Cat"          | 750        | "Current hugs the inside of each corner, and skips the tips of the ears."
  spiral         | "Spiral"       | 1500       | "It winds in to the middle, turns round, and winds out again."
  sailboat       | "Sailboat"     | 700        | "Lines that touch are parted, or the current would take a short cut."
  switchback     | "Switchback"   | 1400       | "Wide lanes stay cool, but current crowds round the end of each slot."
  star           | "Star"         | 750        | "Ten corners, and a hot spot inside each of them."
  fish           | "Fish"         | 700        | "Current has to get in to the eye, and then find another way out."
  kept           | "Your cuts"    | 700        | "This is the last sheet that you cut, on fresh foil."
  drawing        | "Your drawing" | 700        | "Its lines are narrow ribbons, and the leads between them are too wide to glow."
  blank          | "Blank sheet"  | 700        | "Cut slots to squeeze the current on its way from left to right."
  bare_board     | "Bare board"   | 400        | "Draw a line of tape from one clamp to the other."
}

pub fn Design.caption(self) -> Text { "{@title}. {@note}" }

// The other designs are only something for the player to start from.
pub fn Design.is_picture(self) -> Bool { self is not :kept | :drawing | :blank | :bare_board }

pub fn Design.next(self) -> Design {
  Design.all.first_where(other => Int(other) > Int(self) and other.is_picture()) else :heart
}

pub fn Design.strokes(self) -> List<Stroke> {
  match self {
    :heart => outline(heart())
    :smile => smile()
    :zipper => zipper()
    :cat => outline(cat())
    :spiral => spiral()
    :switchback => switchback()
    :star => outline(star())
    :teacup | :sailboat | :fish | :kept | :drawing | :blank => []
    :bare_board => bare_board()
  }
}

// Some designs are only a drawing, whose slots and power she works out afresh.
pub fn Design.doodle(self) -> List<Line>? {
  match self {
    :teacup => doodles.teacup()
    :sailboat => doodles.sailboat()
    :fish => doodles.fish()
    else => none
  }
}

// A ribbon's slots are this far from its middle, which leaves about four cells of metal.
const ribbon_reach: F32 = 2.7

fn ribbon(line: Line) -> List<Stroke> {
  [Stroke { points: beside(line, ribbon_reach) }, Stroke { points: beside(line, -ribbon_reach) }]
}

// Rings a symmetric shape, given its right half from top to bottom. Current comes in by a gate
// halfway down one side, so the ways over and under are the same length, and equally hot.
fn outline(half: Line) -> List<Stroke> {
  (inner, outer) = (edge_of(half, ribbon_reach), edge_of(half, -ribbon_reach))
  (top, bottom, length) = (outer[0], outer[outer.size - 1], length_of(outer))
  with_mirror_image([
    Stroke { points: inner },
    Stroke { points: part_of(outer, 0, length / 2 - 3.8) },
    Stroke { points: part_of(outer, length / 2 + 3.8, length) },
  ]) + [slot(top.x, top.y, 40, 0), slot(bottom.x, bottom.y, 40, 80)]
}

// Each end borrows a point from the other half, so that the two halves' edges meet in the middle.
fn edge_of(half: Line, distance: F32) -> Line {
  var longer = copy half
  longer.insert(0, tools.mirrored(half[1]))
  longer.push(tools.mirrored(half[half.size - 2]))
  beside(longer, distance)[1..half.size + 1]
}

fn heart() -> Line {
  through([(40, 28)]) + arc(vec2(53.5, 30), 12.5, -135, 45) + through([(40, 65)])
}

fn cat() -> Line {
  through([(40, 25), (48, 25), (62, 13), (64, 34)])
    + arc(vec2(47, 47), 19, -10, 90)
    + through([(40, 66)])
}

fn star() -> Line {
  List.filled_by(6, corner => {
    radius: F32 = if corner % 2 == 0 { 30 } else { 15.5 }
    vec2(40, 43) + direction(tau * (F32(corner) / 10 - 0.25)) * radius
  })
}

// The current goes over one eye, down a cheek, along the mouth, and back up over the other eye.
fn smile() -> List<Stroke> {
  eye = arc(vec2(26, 30), 7, 180, 360)
  mouth = arc(vec2(40, 42), 21, 160, 90)
  lip_end = beside(mouth, ribbon_reach)[0]
  fences = [
    slot(26, 20.3, 26, 0),
    Stroke { points: through([(26, 25.7), (26, 36), (10, 42), (10, 50)]) + [lip_end] },
  ]
  with_mirror_image(ribbon(eye) + ribbon(mouth) + fences)
    + [slot(40, 0, 40, 60.3), slot(40, 65.7, 40, 80)]
}

// Two fences lead the current to the top of a seam, so the highest bridge always takes the most.
fn zipper() -> List<Stroke> {
  dashes = List.filled_by(14, k => slot(40, F32(k) * 6 - 0.6, 40, F32(k) * 6 + 3.6))
  with_mirror_image([slot(27, 80, 24, 18)]) + dashes
}

// Two slots wind out from the middle, one to the top edge and one to the bottom.
fn spiral() -> List<Stroke> {
  center = vec2(40, 40)
  arm = curve(120, t => direction(tau * (2.5 * t + 0.25)) * (3.2 + 27.5 * t)) + [vec2(0, -40)]
  [
    Stroke { points: arm.map(point => center + point) },
    Stroke { points: arm.map(point => center - point) },
  ]
}

fn switchback() -> List<Stroke> {
  List.filled_by(7, k => {
    x = 13.5 + 9 * F32(k)
    if k % 2 == 0 { slot(x, 0, x, 60) } else { slot(x, 80, x, 20) }
  })
}

fn bare_board() -> List<Stroke> {
  List.filled_by(20, k => Stroke { ..slot(0, F32(k) * 4 + 2, 80, F32(k) * 4 + 2), tool: :punch })
}
