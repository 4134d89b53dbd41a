// Where the player's tool is, from when it's pressed down until it's lifted.
import shading { Vec2 }
import ./foil { Foil, is_same_sheet }
import ./tools { Hand, Tool, mirrored }

// On the paper it's a pencil, whose line so far is the sketch's last.
pub type Grip = lifted | on_wall(Approach) | on_paper | on_foil(Hands)

pub fn Grip.is_on_sheet(self) -> Bool { self is :on_paper | :on_foil(_) }

// A stroke may begin on the wall, but doesn't count until it gets to the foil. `path` has the point
// where it was pressed, and each that it has been dragged to.
pub data Approach { tool: Tool, is_mirrored: Bool, path: List<Vec2> } where path.size > 0

pub fn Approach.moved(self, to: Vec2) -> Approach { Approach { ..self, path: @path + [to] } }

pub fn Approach.has_arrived(self) -> Bool {
  @tool.reaches_foil(@path[max(@path.size - 2, 0)], @path[@path.size - 1])
}

// With the mirror on, `twin` makes the same stroke on the other half of the sheet.
pub type Hands { hand: Hand, twin: Hand? }

// It makes the part of the stroke that was on the wall too, so that the perforator's dashes start
// from there.
pub fn Hands.press(edit foil: Foil, approach: Approach) -> Hands {
  claim is_same_sheet(old foil, foil)

  (tool, start) = (approach.tool, approach.path[0])
  var hands = Hands {
    hand: Hand.press(edit foil, tool, start),
    twin: if approach.is_mirrored { Hand.press(edit foil, tool, mirrored(start)) } else { none },
  }

  for point in approach.path[1..] { hands.drag(edit foil, point) }
  hands
}

pub fn Hands.drag(edit self, edit foil: Foil, to: Vec2) {
  @hand.drag(edit foil, to)
  if edit @twin is some(twin) { twin.drag(edit foil, mirrored(to)) }
}
