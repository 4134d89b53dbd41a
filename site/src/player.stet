// The player's hold on the foil.
import shading { Vec2 }
import ./foil { Foil }
import ./tools { Hand, Tool, mirrored }

// With the mirror on, `twin` makes the same stroke on the other half of the sheet.
pub type Player { hand: Hand? = none, twin: Hand? = none }

pub fn Player.new() -> Player { Player {} }

pub fn Player.press(edit self, edit foil: Foil, tool: Tool, at: Vec2, is_mirrored: Bool) {
  @hand = Hand.press(edit foil, tool, at)
  @twin = if is_mirrored { Hand.press(edit foil, tool, mirrored(at)) } else { none }
}

pub fn Player.drag(edit self, edit foil: Foil, to: Vec2) {
  if edit @hand is some(hand) { hand.drag(edit foil, to) }
  if edit @twin is some(twin) { twin.drag(edit foil, mirrored(to)) }
}

pub fn Player.release(edit self) { self = Player() }
