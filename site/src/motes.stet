// What flies about: sparks and smoke from melting foil, and steam or smoke from the toast.
import shading { Vec2, vec2 }
import ./bread
import ./dice { Dice }
import ./element { Element, step_seconds }
import ./grid
import ./toaster { Toaster }

// `gravity` is negative for what rises, and `drag` is the share of its speed that a mote loses in a
// second.
pub table Kind | seconds: F32 | gravity: F32 | drag: F32 {
  spark        | 1.1          | 70           | 1.2
  smoke        | 3.2          | -19          | 0.9
  steam        | 2.2          | -15          | 1.0
}

// `age` goes from 0 to 1 over the mote's life. `look` is a random number that varies its shape.
pub data Mote { kind: Kind, at: Vec2, velocity: Vec2, look: F32, age: F32 = 0 }

// Each list is in the units of the thing that it came from.
pub type Air { pub readonly over_foil: List<Mote> = [], pub readonly over_toaster: List<Mote> = [] }

pub fn Air.new() -> Air { Air {} }

pub fn Air.step(edit self, element: Element, toaster: Toaster, edit dice: Dice) {
  for cell in element.just_melted {
    at = grid.center_of(cell)
    for _ in 0..14 { @over_foil.push(throw(:spark, at, 50, edit dice)) }
    @over_foil.push(throw(:smoke, at, 4, edit dice))
  }

  if fumes_from(toaster, edit dice) is some(kind) {
    slot = vec2(dice.between(-13, 13), -41 - 24 * min(toaster.lift, 1))
    @over_toaster.push(throw(kind, slot, 3, edit dice))
  }

  drift(edit @over_foil)
  drift(edit @over_toaster)
}

// Spots of the slice are picked at random, so the more of it is burnt, the more it smokes.
fn fumes_from(toaster: Toaster, edit dice: Dice) -> Kind? {
  if toaster.has_toast() and not dice.chance(1 - toaster.seconds_in_stage / 5) { return none }
  var darkest: F32 = 0
  for _ in 0..12 {
    darkest = max(darkest, toaster.slice.browning[dice.below(grid.cell_count)])
  }

  if darkest > bread.burnt { return :smoke }
  if darkest > 0.2 and dice.chance(0.25) { :steam } else { none }
}

fn throw(kind: Kind, at: Vec2, top_speed: F32, edit dice: Dice) -> Mote {
  velocity = dice.direction() * dice.between(0, top_speed)
  Mote { kind, at, velocity, look: dice.between(0, 1) }
}

fn drift(edit motes: List<Mote>) {
  for edit mote in motes {
    draft = shading.sin(mote.at.y * 0.2 + mote.look * 2) * 5
    mote.velocity += (vec2(draft, mote.kind.gravity) - mote.velocity * mote.kind.drag)
      * step_seconds
    mote.at += mote.velocity * step_seconds
    mote.age += step_seconds / mote.kind.seconds * (0.8 + mote.look * 0.6)
  }

  motes.retain(mote => mote.age < 1)
}
