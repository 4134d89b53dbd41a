// The toaster's power supply, and what the foil's whole numbers mean in volts, amps and watts.
import ./foil { Foil, Supply }
import ./grid { Cell, cell_count, clamp_rows, side }

// These scales give a square of foil a resistance of one ohm.
pub const flow_per_amp: F32 = 100_000
pub const charge_per_volt: F32 = flow_per_amp / F32(foil.conductance)

const most_volts: F32 = 600

// The rush to charge a long design could melt its first neck. So while much more current is going
// in than coming out, the dimmer holds back whenever the foil is hotter than this.
const wary_degrees: F32 = 1150

// In each step, the current goes this share of the way to what's wanted. It has to hold back in
// haste, or a rush of 20 amps would last for longer than a cell takes to melt.
const easy_pace: F32 = 0.08
const hasty_pace: F32 = 0.25

// When the circuit is broken it drains the foil, or the stored charge would blow any tape that
// mended it.
const idle_volts: F32 = 6
const draining_amps: F32 = 2

// Any foil with less resistance than this gets the same current, so a short circuit is harmless.
const least_ohms: F32 = 2

pub fn volts_across(sheet: Foil) -> F32 { F32(sheet.voltage()) / charge_per_volt }

// The current that gets through to the right clamp.
pub fn amps_through(sheet: Foil) -> F32 {
  var flow = 0
  for row in grid.clamp_top..grid.clamp_top + clamp_rows {
    flow -= sheet.outflow(grid.cell_at(grid.earth_column, row))
  }

  F32(flow) / flow_per_amp
}

// Each current's heat is shared by the two cells that it joins.
pub fn watts_in(sheet: Foil, cell: Cell) -> F32 {
  F32(sheet.heating(cell)) / (2 * flow_per_amp * flow_per_amp)
}

// It holds the power steady and not the voltage, since one design can have a hundred times the
// resistance of another. So when a neck melts, the others get its share.
pub type Dimmer { amps: F32 = 0 }

pub fn Dimmer.new() -> Dimmer { Dimmer {} }

// Eases the current toward what gives these watts.
pub fn Dimmer.regulate(edit self, sheet: Foil, watts: F32, hottest: F32) -> Supply {
  amps_out = amps_through(sheet)
  (volts, amps, pace) = if not joins_clamps(sheet) {
    (idle_volts, draining_amps, easy_pace)
  } else if hottest > wary_degrees and @amps > amps_out * 1.4 {
    (most_volts, amps_out, hasty_pace)
  } else {
    (most_volts, amps_for(sheet, watts), easy_pace)
  }

  @amps += (amps - @amps) * pace
  Supply {
    voltage: (volts * charge_per_volt).to_int_clamped(0, 1_000_000_000),
    limit: (@amps * flow_per_amp / F32(clamp_rows)).to_int_clamped(0, 1_000_000_000),
  }
}

fn amps_for(sheet: Foil, watts: F32) -> F32 {
  min(watts / max(volts_across(sheet), 1), (watts / least_ohms).sqrt())
}

// Whether there's a way through the metal from the left clamp to the right.
pub fn joins_clamps(sheet: Foil) -> Bool {
  var is_seen = List.filled(cell_count, false)
  var frontier: List<Cell> = [grid.cell_at(grid.live_column, grid.clamp_top)]
  while frontier.pop() is some(cell) {
    if is_seen[cell] or not sheet.is_metal(cell) { continue }
    is_seen[cell] = true
    frontier.extend([cell - 1, cell + 1, cell - side, cell + side])
  }

  is_seen[grid.cell_at(grid.earth_column, grid.clamp_top)]
}

test "cells that only meet at a corner aren't joined" {
  var sheet = Foil()
  for row in 0..side {
    sheet.cut(grid.cell_at(if row < 30 { 40 } else { 41 }, row))
  }

  expect not joins_clamps(sheet)
}
