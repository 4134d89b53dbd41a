// What the page says about the world, in numbers and in words.
import ./bread { Verdict }
import ./dimmer
import ./element { Element }
import ./foil { Foil }
import ./world { World }

const room_degrees: F32 = 20

// The three meters of charge, in tenths of a coulomb.
pub data Ledger { entered: Int = 0, left: Int = 0, stored: Int = 0 }

pub data Readings {
  volts: F32 = 0,
  amps: F32 = 0,
  degrees: F32 = room_degrees,
  ledger: Ledger = Ledger {},
}

pub fn of(sheet: Element) -> Readings {
  claim is_honest(result.ledger, sheet.foil)

  Readings {
    volts: max(dimmer.volts_across(sheet.foil), 0),
    amps: max(sheet.amps, 0),
    degrees: room_degrees + sheet.hottest(),
    ledger: ledger_of(sheet.foil.entered, sheet.foil.left, sheet.foil.stored()),
  }
}

const tenth = element.charge_per_coulomb / 10

// Each meter is less than a tenth from the foil's own count, and the three add up.
spec fn is_honest(ledger: Ledger, foil: Foil) -> Bool {
  (ledger.entered * tenth - foil.entered).abs() < tenth
    and (ledger.left * tenth - foil.left).abs() < tenth
    and (ledger.stored * tenth - foil.charges.sum()).abs() < tenth
    and ledger.entered == ledger.left + ledger.stored
}

// Each meter reads its own count, so charge that went missing would show. Three figures that were
// each rounded might not add up, so what's rounded off the stored charge is carried to what left.
fn ledger_of(entered: Int, left: Int, stored: Int) -> Ledger {
  rounded_off = stored - tenths(stored) * tenth
  Ledger { entered: tenths(entered), left: tenths(left + rounded_off), stored: tenths(stored) }
}

fn tenths(charge: Int) -> Int { (charge + tenth / 2).floor_div(tenth) }

pub fn caption(world: World) -> Text {
  match world.paper {
    :sketch if world.sketch.is_full() => return "The pencil is worn out. That's plenty to cut."
    :sketch if world.sketch.is_empty() and world.sketch.can_undo() =>
      return "Draw a few bold lines, or press Undo to get your last drawing back."
    :sketch => return "Draw a few bold lines, and the inventor will work out the slots."
    :plan(_) if world.is_planning_later_sheet() => return work_in_hand(world)
    :plan(_) => return "She's looking for one path from clamp to clamp that takes in every line."
    :absent => {}
  }

  if world.inventor.is_busy() { return work_in_hand(world) }
  if not dimmer.joins_clamps(world.element.foil) {
    var unmelted = Foil()
    unmelted.cut_to(world.element.foil.pattern)
    if dimmer.joins_clamps(unmelted) {
      return "It melted right through. Tape round the break, or take fresh foil."
    }

    return "No metal joins the clamps. Lay tape from one to the other."
  }

  (slice, has_popped) = (world.toaster.slice, world.toaster.stage == :popped)

  // A sheet that's upside down doesn't print the drawing, so it's judged as any other design is.
  upright_run = if world.is_flipped() { none } else { world.run }
  verdict = if upright_run is some(run) { run.drawing.verdict_on(slice) } else { slice.verdict() }
  if has_popped and (upright_run is none or verdict is :raw | :scorched) { return verdict.words }

  melted = world.element.melted_count()
  if melted > 0 {
    return "{melted.with_noun("cell has", "cells have")} melted."
  }

  if has_popped and upright_run is some(run) and not run.is_going() {
    return outcome(verdict, run.drawing.percent_on(slice), run.sheets)
  }

  work_in_hand(world)
}

fn work_in_hand(world: World) -> Text {
  if world.run is some(run) and run.is_going() {
    share = "{run.drawing.percent_on(world.toaster.slice)}% has printed"
    if world.is_planning_later_sheet() {
      return "Sheet {run.sheets + 1}. {share}, and she's planning the pink parts."
    }

    return "{world.design.title}. Sheet {run.sheets}. {share} so far."
  }

  world.design.caption()
}

const least_fine_percent = 90

fn outcome(verdict: Verdict, percent: Int, sheets: Int) -> Text {
  share = "{percent}% printed with {sheets.with_noun("sheet", "sheets")}"
  if percent >= least_fine_percent { return "{verdict.words} {share}." }
  "{if verdict == :faint { "A faint print. " } else { "" }}Only {share}, so part is missing."
}
