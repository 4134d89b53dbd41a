// Tracers ride the current, to show which way it runs and how fast. They don't affect it.
import shading { Vec2, fract, mix, vec2 }
import ./dice { Dice }
import ./element { Element, step_seconds }
import ./foil { Foil }
import ./grid { cell_count, side }

pub const lifetime: F32 = 1.6
const tries_per_step = 9

// In cells a second, where the current is typical.
const typical_speed: F32 = 26

pub data Tracer { at: Vec2, velocity: Vec2 = Vec2.zero(), age: F32 = 0 }

pub fn step(edit tracers: List<Tracer>, element: Element, edit dice: Dice) {
  scale = typical_speed / element.typical_flow()
  add_some(edit tracers, element.foil, scale, edit dice)
  for edit tracer in tracers {
    tracer.velocity = flow_at(element.foil, tracer.at) * scale
    hop = tracer.velocity * step_seconds

    // A tracer that moved more than half a cell at once could jump a slot.
    tracer.at += hop / max(hop.length() * 2, 1)
    tracer.age += step_seconds
  }

  tracers.retain(
    tracer => tracer.age < lifetime and element.foil.is_metal(grid.cell_near(tracer.at))
  )
}

// Tracers appear wherever current runs, and a few extra beside the left clamp.
fn add_some(edit tracers: List<Tracer>, foil: Foil, scale: F32, edit dice: Dice) {
  for _ in 0..tries_per_step {
    at = if dice.chance(0.03) {
      vec2(2, F32(grid.clamp_top) + dice.between(0, F32(grid.clamp_rows)))
    } else {
      vec2(dice.between(0, F32(side)), dice.between(0, F32(side)))
    }

    if dice.chance(flow_at(foil, at).length() * scale / 4) { tracers.push(Tracer { at }) }
  }
}

// Blends the currents at a cell's sides, so that none runs into the edge of a slot.
fn flow_at(foil: Foil, at: Vec2) -> Vec2 {
  cell = grid.cell_near(at)
  if not foil.is_metal(cell) { return Vec2.zero() }
  vec2(
    mix(F32(foil.east[cell - 1]), F32(foil.east[cell]), fract(at.x)),
    mix(F32(foil.south[cell - side]), F32(foil.south[cell]), fract(at.y)),
  )
}
