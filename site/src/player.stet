// The player's hold on the foil.
import shading { Vec2 }
import extra/undo { History }
import ./element { Element }
import ./foil { Foil, Pattern, is_same_sheet, is_upside_down }
import ./tools { Hand, Tool, mirrored }

data Shape { pattern: Pattern, is_flipped: Bool, stroked_at: Moment? }

// With the mirror on, `twin` makes the same stroke on the other half of the sheet. `shapes` has the
// sheet as it was before each stroke, and `original` its pattern before the first. `stroked_at` is
// when a stroke last changed it, of those that haven't been undone.
pub type Player {
  hand: Hand? = none,
  twin: Hand? = none,
  pub readonly is_flipped: Bool = false,
  pub readonly stroked_at: Moment? = none,
  shapes: History<Shape>,
  original: Pattern? = none,
}

pub fn Player.new() -> Player { Player { shapes: History<Shape>.new(max_steps: 100) } }

pub fn Player.press(
  edit self,
  edit element: Element,
  tool: Tool,
  at: Vec2,
  is_mirrored: Bool,
  now: Moment,
) {
  @begin_stroke(element.foil)
  date_change(edit @stroked_at, edit element, now, (edit sheet) => {
    @hand = Hand.press(edit sheet.foil, tool, at)
    @twin = if is_mirrored { Hand.press(edit sheet.foil, tool, mirrored(at)) } else { none }
  })
}

pub fn Player.drag(edit self, edit element: Element, to: Vec2, now: Moment) {
  date_change(edit @stroked_at, edit element, now, (edit sheet) => {
    if edit @hand is some(hand) { hand.drag(edit sheet.foil, to) }
    if edit @twin is some(twin) { twin.drag(edit sheet.foil, mirrored(to)) }
  })
}

pub fn Player.flip(edit self, edit element: Element, now: Moment) {
  claim is_upside_down(old element.foil.pattern, element.foil.pattern)
  claim is_same_sheet(old element.foil, element.foil)

  @release()
  @begin_stroke(element.foil)
  date_change(edit @stroked_at, edit element, now, (edit sheet) => sheet.flip())
  @is_flipped = not @is_flipped
}

// A stroke that leaves the pattern as it was doesn't make the sheet any newer.
fn date_change(edit date: Moment?, edit element: Element, now: Moment, change: fn(edit Element)) {
  before = copy element.foil.pattern
  change(edit element)
  if element.foil.pattern != before { date = now }
}

fn Player.begin_stroke(edit self, foil: Foil) {
  if @original is none { @original = foil.pattern }
  @shapes.record(@shape_of(foil))
}

fn Player.shape_of(self, foil: Foil) -> Shape {
  Shape { pattern: foil.pattern, is_flipped: @is_flipped, stroked_at: @stroked_at }
}

pub fn Player.release(edit self) { (@hand, @twin) = (none, none) }

pub fn Player.is_pressing(self) -> Bool { @hand is not none }

pub fn Player.can_undo(self) -> Bool { @shapes.can_undo() }

pub spec fn is_hands_off(player: Player) -> Bool {
  player.original is none and player.hand is none and player.twin is none and not player.can_undo()
}

pub fn Player.has_changed(self, foil: Foil) -> Bool {
  @original is some(original) and original != foil.pattern
}

pub fn Player.undo(edit self, edit element: Element) {
  @release()
  var shape = @shape_of(element.foil)
  @shapes.undo(edit shape)
  if shape.is_flipped != @is_flipped { element.flip() }
  element.foil.cut_to(shape.pattern)
  (@is_flipped, @stroked_at) = (shape.is_flipped, shape.stroked_at)
}
