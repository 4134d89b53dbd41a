// What the page says about the world, in numbers and in words.
import ./bread { Verdict }
import ./dimmer
import ./element { Element }
import ./foil { Foil }
import ./run { Run }
import ./world { World }

const room_degrees: F32 = 20

// The three meters of charge, in tenths of a coulomb.
pub data Ledger { entered: Int = 0, left: Int = 0, stored: Int = 0 }

pub data Readings {
  volts: F32 = 0,
  amps: F32 = 0,
  degrees: F32 = room_degrees,
  ledger: Ledger = Ledger {},
}

pub fn of(sheet: Element) -> Readings {
  claim is_honest(result.ledger, sheet.foil)

  Readings {
    volts: max(dimmer.volts_across(sheet.foil), 0),
    amps: max(sheet.amps, 0),
    degrees: room_degrees + sheet.hottest(),
    ledger: ledger_of(sheet.foil.entered, sheet.foil.left, sheet.foil.stored()),
  }
}

const tenth = element.charge_per_coulomb / 10

// Each meter is less than a tenth from the foil's own count, and the three add up.
spec fn is_honest(ledger: Ledger, foil: Foil) -> Bool {
  (ledger.entered * tenth - foil.entered).abs() < tenth
    and (ledger.left * tenth - foil.left).abs() < tenth
    and (ledger.stored * tenth - foil.charges.sum()).abs() < tenth
    and ledger.entered == ledger.left + ledger.stored
}

// Each meter reads its own count, so charge that went missing would show. Three figures that were
// each rounded might not add up, so what's rounded off the stored charge is carried to what left.
fn ledger_of(entered: Int, left: Int, stored: Int) -> Ledger {
  rounded_off = stored - tenths(stored) * tenth
  Ledger { entered: tenths(entered), left: tenths(left + rounded_off), stored: tenths(stored) }
}

fn tenths(charge: Int) -> Int { (charge + tenth / 2).floor_div(tenth) }

// The first of these that has something to say wins.
pub fn caption(world: World) -> Text {
  about_paper(world)
    else about_cutting(world)
    else about_break(world.element.foil)
    else about_verdict(world)
    else about_melting(world.element)
    else about_share(world)
    else about_design(world)
}

fn about_paper(world: World) -> Text? {
  match world.paper {
    :absent => none
    :sketch if world.sketch.is_full() => "The pencil is worn out. That's plenty to cut."
    :sketch if world.sketch.is_empty() and world.sketch.can_undo() =>
      "Draw a few bold lines, or press Undo to get your last drawing back."
    :sketch => "Draw a few bold lines, and the inventor will work out the slots."
    :plan(_) if world.is_planning_later_sheet() and world.run is some(run) =>
      "Sheet {run.sheets + 1}. {progress(run, world)}, and she's planning the pink parts."
    :plan(_) => "She's looking for one path from clamp to clamp that takes in every line."
  }
}

// Until she has finished, a break in the foil or old toast in the toaster is beside the point.
fn about_cutting(world: World) -> Text? {
  if world.inventor.is_busy() { about_design(world) } else { none }
}

fn about_break(sheet: Foil) -> Text? {
  if dimmer.joins_clamps(sheet) { return none }
  var unmelted = Foil()
  unmelted.cut_to(sheet.pattern)
  if dimmer.joins_clamps(unmelted) {
    "It melted right through. Tape round the break, or take fresh foil."
  } else {
    "No metal joins the clamps. Lay tape from one to the other."
  }
}

// A drawing that's faint or fine has its verdict given with its share, further down.
fn about_verdict(world: World) -> Text? {
  if world.toaster.stage != :popped { return none }
  run = upright_run(world) else return world.toaster.slice.verdict().words
  verdict = run.drawing.verdict_on(world.toaster.slice)
  if verdict is :raw | :scorched { verdict.words } else { none }
}

fn about_melting(sheet: Element) -> Text? {
  melted = sheet.melted_count()
  if melted > 0 { "{melted.with_noun("cell has", "cells have")} melted." } else { none }
}

fn about_share(world: World) -> Text? {
  if world.toaster.stage != :popped or world.is_running() { return none }
  (run, slice) = (try upright_run(world), world.toaster.slice)
  outcome(run.drawing.verdict_on(slice), run.drawing.percent_on(slice), run.sheets)
}

fn about_design(world: World) -> Text {
  if world.run is some(run) and run.is_going() {
    "{world.design.title}. Sheet {run.sheets}. {progress(run, world)} so far."
  } else {
    world.design.caption()
  }
}

// A sheet that's upside down doesn't print the drawing, so it's judged as any other design is.
fn upright_run(world: World) -> read Run? {
  if world.is_flipped() { none } else { world.run }
}

fn progress(run: Run, world: World) -> Text {
  "{run.drawing.percent_on(world.toaster.slice)}% has printed"
}

const least_fine_percent = 90

fn outcome(verdict: Verdict, percent: Int, sheets: Int) -> Text {
  share = "{percent}% printed with {sheets.with_noun("sheet", "sheets")}"
  if percent >= least_fine_percent { return "{verdict.words} {share}." }
  "{if verdict == :faint { "A faint print. " } else { "" }}Only {share}, so part is missing."
}
