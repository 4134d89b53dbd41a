// The heating element: a foil, the heat that its current makes, and the melting that follows.
import ./dimmer { Dimmer }
import ./foil { Foil }
import ./grid { Cell, cell_count, side }

// Everything in the world moves in steps of this length.
pub const step_seconds: F32 = 1.0 / 60.0
const ticks_per_step = 20

// Temperatures are in degrees above the room's.
pub const melting_point: F32 = 1400

const degrees_per_joule: F32 = 1450
const spreading: F32 = 2.4

// `amps` is the current that left the foil during the last step, and `just_melted` has the cells
// that melted then.
pub type Element {
  pub foil: Foil,
  pub readonly temperatures: List<F32>,
  pub readonly amps: F32 = 0,
  pub readonly just_melted: List<Cell> = [],
  dimmer: Dimmer,
}

pub fn Element.new() -> Element {
  Element { foil: Foil(), temperatures: List.filled(cell_count, F32(0)), dimmer: Dimmer() }
}

pub fn Element.step(edit self, watts: F32) {
  @conduct(watts)
  @heat()
  @melt()
}

fn Element.conduct(edit self, watts: F32) {
  supply = @dimmer.regulate(@foil, watts)
  left_before = @foil.left
  for _ in 0..ticks_per_step { @foil.tick(supply) }
  @amps = F32(@foil.left - left_before) / F32(ticks_per_step) / dimmer.flow_per_amp
}

fn Element.heat(edit self) {
  @temperatures = List.filled_by(cell_count, cell => @next_temperature(cell))
}

fn Element.next_temperature(self, cell: Cell) -> F32 {
  // The clamps are heavy enough to stay cold.
  if @foil.materials[cell] == :gap or grid.is_clamped(cell) { return 0 }
  now = @temperatures[cell]
  made = dimmer.watts_in(@foil, cell) * degrees_per_joule
  min(now + (made + @heat_from_neighbors(cell) - cooling(now)) * step_seconds, melting_point)
}

// Heat only spreads through metal, as charge does.
fn Element.heat_from_neighbors(self, cell: Cell) -> F32 {
  if not @foil.is_metal(cell) { return 0 }
  var total: F32 = 0
  for neighbor in [cell - 1, cell + 1, cell - side, cell + side] {
    if @foil.is_metal(neighbor) { total += @temperatures[neighbor] - @temperatures[cell] }
  }

  total * spreading
}

// The degrees that a cell loses in a second, to the air and by its glow.
fn cooling(temperature: F32) -> F32 {
  heat = temperature / 1000
  temperature * (1.25 + 0.75 * heat * heat * heat)
}

fn Element.melt(edit self) {
  @just_melted.clear()
  for cell in 0..cell_count {
    if @temperatures[cell] >= melting_point and @foil.is_metal(cell) {
      @foil.melt(cell)
      @just_melted.push(cell)
    }
  }
}

pub fn Element.hottest(self) -> F32 {
  var most: F32 = 0
  for temperature in @temperatures { most = max(most, temperature) }
  most
}

pub fn Element.melted_count(self) -> Int { @foil.materials.count(material => material == :melted) }
