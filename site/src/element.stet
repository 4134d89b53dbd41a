// The heating element: a foil, the heat that its current makes, and the melting that follows.
import ./dimmer { Dimmer }
import ./foil { Foil, is_same_sheet, is_upside_down }
import ./grid { Cell, cell_count, side }

// Everything in the world moves in steps of this length.
pub const step_seconds: F32 = 1.0 / 60.0
const ticks_per_step = 20
pub const charge_per_coulomb = dimmer.flow_per_amp.to_int_clamped() * ticks_per_step * 60

// Temperatures are in degrees above the room's.
pub const melting_point: F32 = 1400

// Melting takes heat of its own, so a cell stays white hot for a moment before it gives way.
const steps_to_melt = 18

const degrees_per_joule: F32 = 1450
const spreading: F32 = 2.4

// `peaks` has the hottest that each cell has been. `amps` is the current that reaches the right
// clamp, and `just_melted` has the cells that melted in the last step.
pub type Element {
  pub foil: Foil,
  pub readonly temperatures: List<F32>,
  pub readonly peaks: List<F32>,
  pub readonly amps: F32 = 0,
  pub readonly just_melted: List<Cell> = [],
  soft_steps: List<Int> = List.filled(cell_count, 0),
  recent_watts: F32 = 0,
  dimmer: Dimmer,
}

pub fn Element.new() -> Element {
  cold = List.filled(cell_count, F32(0))
  Element { foil: Foil(), temperatures: cold, peaks: cold, dimmer: Dimmer() }
}

pub fn Element.step(edit self, watts: F32) {
  claim is_same_sheet(old @foil, @foil) and @foil.pattern == old @foil.pattern

  // Heat only ever melts metal. It can't open a gap that tape would mend, or close one.
  claim every cell, was in old @foil.materials {
    @foil.materials[cell] == was or (was == :metal and @foil.materials[cell] == :melted)
  }

  @conduct(watts)
  @heat()
  @melt()
}

fn Element.conduct(edit self, watts: F32) {
  supply = @dimmer.regulate(@foil, watts, @hottest())
  @recent_watts += (watts - @recent_watts) * 0.07
  for _ in 0..ticks_per_step { @foil.tick(supply) }
  @amps = dimmer.amps_through(@foil)
}

fn Element.heat(edit self) {
  @temperatures = List.filled_by(cell_count, cell => @next_temperature(cell))
  for cell in 0..cell_count {
    @peaks[cell] = if @foil.is_metal(cell) { max(@peaks[cell], @temperatures[cell]) } else { 0 }
  }
}

fn Element.next_temperature(self, cell: Cell) -> F32 {
  // The clamps are heavy enough to stay cold.
  if @foil.materials[cell] == :gap or grid.is_clamped(cell) { return 0 }
  now = @temperatures[cell]
  made = dimmer.watts_in(@foil, cell) * degrees_per_joule
  min(now + (made + @heat_from_neighbors(cell) - cooling(now)) * step_seconds, melting_point)
}

// Heat only spreads through metal, as charge does.
fn Element.heat_from_neighbors(self, cell: Cell) -> F32 {
  if not @foil.is_metal(cell) { return 0 }
  var total: F32 = 0
  for neighbor in [cell - 1, cell + 1, cell - side, cell + side] {
    if @foil.is_metal(neighbor) { total += @temperatures[neighbor] - @temperatures[cell] }
  }

  total * spreading
}

// The degrees that a cell loses in a second, to the air and by its glow.
fn cooling(temperature: F32) -> F32 {
  heat = temperature / 1000
  temperature * (1.25 + 0.75 * heat * heat * heat)
}

fn Element.melt(edit self) {
  @just_melted.clear()
  for cell in 0..cell_count {
    is_soft = @temperatures[cell] >= melting_point and @foil.is_metal(cell)
    @soft_steps[cell] = if is_soft { @soft_steps[cell] + 1 } else { 0 }
    if @soft_steps[cell] == steps_to_melt {
      @foil.melt(cell)
      @just_melted.push(cell)
    }
  }
}

// The heat turns over with the design, so that it goes on just as it would have. Slag cools where
// it is, and the metal that comes to face it starts cold.
pub fn Element.flip(edit self) {
  claim is_upside_down(old @foil.pattern, @foil.pattern) and is_same_sheet(old @foil, @foil)

  @foil.flip()
  grid.flip(edit @soft_steps)
  @temperatures = List.filled_by(cell_count, cell => {
    if @foil.materials[cell] == :melted {
      @temperatures[cell]
    } else if @foil.materials[grid.flipped(cell)] == :melted {
      0
    } else {
      @temperatures[grid.flipped(cell)]
    }
  })
}

// How strongly a cell shines on the bread. It's 1 at a good heat for toast.
pub fn Element.shine(self, cell: Cell) -> F32 {
  heat = @temperatures[cell] / 850
  heat * heat
}

// How strongly the whole element shines, on the same scale.
pub fn Element.radiance(self) -> F32 {
  var total: F32 = 0
  for cell in 0..cell_count { total += @shine(cell) }
  total / F32(cell_count)
}

// The current between two cells of a ribbon, at the power that the element has had lately. The
// current is drawn to this scale, so that its pattern looks the same at any power.
pub fn Element.typical_flow(self) -> F32 {
  (max(@recent_watts, 1) / 700).sqrt() * dimmer.flow_per_amp
}

pub fn Element.hottest(self) -> F32 {
  var most: F32 = 0
  for temperature in @temperatures { most = max(most, temperature) }
  most
}

pub fn Element.melted_count(self) -> Int { @foil.materials.count(material => material == :melted) }
