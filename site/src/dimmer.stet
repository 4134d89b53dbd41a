// The toaster's power supply, and what the foil's whole numbers mean in volts, amps and watts.
import ./foil { Foil, Supply }
import ./grid { Cell, clamp_rows }

// These scales give a square of foil a resistance of one ohm.
pub const flow_per_amp: F32 = 100_000
pub const charge_per_volt: F32 = flow_per_amp / F32(foil.conductance)

const most_volts: F32 = 400

// Any foil with less resistance than this gets the same current, so a short circuit is harmless.
const least_ohms: F32 = 2

pub fn volts_across(sheet: Foil) -> F32 { F32(sheet.voltage()) / charge_per_volt }

// Each current's heat is shared by the two cells that it joins.
pub fn watts_in(sheet: Foil, cell: Cell) -> F32 {
  F32(sheet.heating(cell)) / (2 * flow_per_amp * flow_per_amp)
}

// It holds the power steady and not the voltage, since one design can have a hundred times the
// resistance of another. So when a neck melts, the others get its share.
pub type Dimmer { amps: F32 = 0 }

pub fn Dimmer.new() -> Dimmer { Dimmer {} }

// Eases the current toward what gives these watts.
pub fn Dimmer.regulate(edit self, sheet: Foil, watts: F32) -> Supply {
  most_amps = (watts / least_ohms).sqrt()
  wanted = min(watts / max(volts_across(sheet), 1), most_amps)
  @amps += (wanted - @amps) * 0.08
  Supply {
    voltage: (most_volts * charge_per_volt).to_int_clamped(0, 1_000_000_000),
    limit: (@amps * flow_per_amp / F32(clamp_rows)).to_int_clamped(0, 1_000_000_000),
  }
}
