// The player's strokes on the sheet that's in the clamps, and how to take them back.
import shading { Vec2 }
import extra/undo { History }
import ./element { Element }
import ./foil { Foil, Pattern, is_same_sheet, is_upside_down }
import ./grip { Approach, Hands }

data Shape { pattern: Pattern, is_flipped: Bool, stroked_at: Moment? }

// `shapes` has the sheet as it was before each stroke, and `original` its pattern before the first.
// `stroked_at` is when a stroke last changed it, of those that haven't been undone.
pub type Player {
  pub readonly is_flipped: Bool = false,
  pub readonly stroked_at: Moment? = none,
  shapes: History<Shape>,
  original: Pattern? = none,
}

pub fn Player.new() -> Player { Player { shapes: History<Shape>.new(max_steps: 100) } }

pub fn Player.press(edit self, edit element: Element, approach: Approach, now: Moment) -> Hands {
  @begin_stroke(element.foil)
  @change(edit element, now, (edit sheet) => Hands.press(edit sheet.foil, approach))
}

pub fn Player.drag(edit self, edit element: Element, edit hands: Hands, to: Vec2, now: Moment) {
  @change(edit element, now, (edit sheet) => hands.drag(edit sheet.foil, to))
}

pub fn Player.flip(edit self, edit element: Element, now: Moment) {
  claim is_upside_down(old element.foil.pattern, element.foil.pattern)
  claim is_same_sheet(old element.foil, element.foil)

  @begin_stroke(element.foil)
  @change(edit element, now, (edit sheet) => sheet.flip())
  @is_flipped = not @is_flipped
}

// Makes a change, and dates it. One that leaves the pattern as it was doesn't make the sheet newer.
fn Player.change<R: Owned>(
  edit self,
  edit element: Element,
  now: Moment,
  make_change: fn(edit Element) -> R,
) -> R {
  before = copy element.foil.pattern
  made = make_change(edit element)
  if element.foil.pattern != before { @stroked_at = now }
  made
}

fn Player.begin_stroke(edit self, foil: Foil) {
  if @original is none { @original = foil.pattern }
  @shapes.record(@shape_of(foil))
}

fn Player.shape_of(self, foil: Foil) -> Shape {
  Shape { pattern: foil.pattern, is_flipped: @is_flipped, stroked_at: @stroked_at }
}

pub fn Player.can_undo(self) -> Bool { @shapes.can_undo() }

pub spec fn has_no_strokes(player: Player) -> Bool {
  player.original is none and not player.can_undo()
}

pub fn Player.has_changed(self, foil: Foil) -> Bool {
  @original is some(original) and original != foil.pattern
}

pub fn Player.undo(edit self, edit element: Element) {
  var shape = @shape_of(element.foil)
  @shapes.undo(edit shape)
  if shape.is_flipped != @is_flipped { element.flip() }
  element.foil.cut_to(shape.pattern)
  (@is_flipped, @stroked_at) = (shape.is_flipped, shape.stroked_at)
}
