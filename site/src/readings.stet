// What the page says about the world, in numbers and in words.
import ./dimmer
import ./element { Element }
import ./world { World }

const room_degrees: F32 = 20

// Charge is in tenths of a coulomb.
pub data Readings {
  volts: F32 = 0,
  amps: F32 = 0,
  degrees: F32 = room_degrees,
  charge_in: Int = 0,
  charge_out: Int = 0,
  charge_stored: Int = 0,
}

pub fn of(sheet: Element) -> Readings {
  (charge_in, charge_stored) = (tenths(sheet.foil.entered), tenths(sheet.foil.stored()))
  Readings {
    volts: max(dimmer.volts_across(sheet.foil), 0),
    amps: max(sheet.amps, 0),
    degrees: room_degrees + sheet.hottest(),
    charge_in,
    // The foil is proved to balance, but three figures that were each rounded might not add up.
    charge_out: charge_in - charge_stored,
    charge_stored,
  }
}

fn tenths(charge: Int) -> Int { charge * 10 / element.charge_per_coulomb }

pub fn caption(world: World) -> Text {
  match world.paper {
    :sketch(sketch) if sketch.is_full() => return "The pencil is worn out. That's plenty to cut."
    :sketch(_) => return "Draw a few bold lines, and the inventor will work out the slots."
    :plan(_) => return "She's looking for one path from clamp to clamp that takes in every line."
    :bare => {}
  }

  if world.inventor.is_busy() { return "{world.design.title}. {world.design.note}" }
  melted = world.element.melted_count()
  if not dimmer.joins_clamps(world.element.foil) {
    if melted > 0 {
      return "It melted right through. Tape round the break, or take fresh foil."
    }

    return "No metal joins the clamps. Lay tape from one to the other."
  }

  if world.toaster.stage == :popped { return world.toaster.slice.verdict().words }
  if melted > 0 {
    return "{melted.with_noun("cell has", "cells have")} melted."
  }

  "{world.design.title}. {world.design.note}"
}
