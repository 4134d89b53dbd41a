// The foil as a circuit, in whole numbers. Each cell stores charge, which is also its voltage. A
// difference between two neighbors speeds up the current between them, and resistance slows it.
//
// Once it settles, that's Ohm's law. The current's momentum is what lets it settle in a moment,
// where charge that only diffused would take minutes to find its way through a maze.
import ./grid {
  Cell, cell_at, cell_count, clamp_rows, clamp_top, earth_column, is_clamped, is_on_sheet,
  live_column, side,
}

pub type Material = metal | gap | melted

// A number for each cell.
pub type Amounts = List<Int> where it.size == cell_count
pub type Materials = List<Material> where it.size == cell_count

// Which cells the tools have cut away. It's the shape that a sheet would have if nothing melted.
pub type Pattern = List<Bool> where it.size == cell_count

// The supply brings the left clamp toward `voltage`, but by no more than `limit` in a tick.
pub data Supply { voltage: Size, limit: Size }

// `east` and `south` are the charge that each cell passed to that neighbor in the last tick.
pub type Foil {
  pub readonly materials: Materials,
  pub readonly pattern: Pattern,
  pub readonly charges: Amounts,
  pub readonly east: Amounts,
  pub readonly south: Amounts,
  pub readonly entered: Int = 0,
  pub readonly left: Int = 0,
}
  // The charge that has entered is the charge that has left, plus the charge that's stored.
  claim @entered == @left + @charges.sum()
  // Current only runs from metal to the metal beside it, and only metal holds charge.
  claim stays_in_metal(@east, 1, @materials) and stays_in_metal(@south, side, @materials)
  claim every cell in 0..cell_count { @materials[cell] == :metal or @charges[cell] == 0 }
  // There's never metal in the margin, and there's always metal under the clamps.
  claim every cell in 0..cell_count { is_on_sheet(cell) or @materials[cell] == :gap }
  claim every cell in 0..cell_count {
    if is_clamped(cell) { @materials[cell] == :metal }
  }
  // Wherever it hasn't melted, it's cut to its pattern.
  claim every cell in 0..cell_count {
    @materials[cell] == :melted or @pattern[cell] == (@materials[cell] == :gap)
  }
  claim every method { is_same_sheet(old self, self) }

// Here and below, `stride` is how far each cell is from the neighbor that its flow goes to.
pub spec fn stays_in_metal(flows: [Int], stride: Int, materials: [Material]) -> Bool {
  every cell in 0..flows.size {
    flows[cell] == 0 or (materials.get(cell) == :metal and materials.get(cell + stride) == :metal)
  }
}

// What a cell gains from the neighbor behind it, less what it passes to the one ahead.
pub spec fn gain(flows: [Int], stride: Int, cell: Int) -> Int {
  (flows.get(cell - stride) else 0) - (flows.get(cell) else 0)
}

// A sheet never forgets what has melted, or the charge that has entered. So code that swaps it for
// a fresh one, or for an earlier copy, can't claim this.
pub spec fn is_same_sheet(before: Foil, after: Foil) -> Bool {
  melted_stays_dead(before, after) and after.entered >= before.entered
}

// A cell that had melted is still melted, and no current crosses any of its sides.
spec fn melted_stays_dead(before: Foil, after: Foil) -> Bool {
  every cell in 0..cell_count {
    if before.materials[cell] == :melted {
      after.materials[cell] == :melted
        and after.east[cell] == 0
        and after.south[cell] == 0
        and (after.east.get(cell - 1) else 0) == 0
        and (after.south.get(cell - side) else 0) == 0
    }
  }
}

// A whole sheet, with no charge.
pub fn Foil.new() -> Foil {
  zeros = List.filled(cell_count, 0)
  materials =
    List.filled_by(cell_count, cell => if is_on_sheet(cell) { Material.metal } else { :gap })
  pattern = List.filled_by(cell_count, cell => not is_on_sheet(cell))
  Foil { materials, pattern, charges: zeros, east: zeros, south: zeros }
}

pub fn Foil.is_metal(self, cell: Cell) -> Bool { @materials[cell] == :metal }

pub fn Foil.stored(self) -> Int { @charges.sum() }

// A cell makes heat in proportion to this, the sum of the squares of the currents at its sides.
pub fn Foil.heating(self, cell: Cell) -> Int {
  claim result >= 0
  claim @is_metal(cell) or result == 0

  if not is_on_sheet(cell) { return 0 }
  (west, east) = (@east[cell - 1], @east[cell])
  (north, south) = (@south[cell - side], @south[cell])
  west * west + east * east + north * north + south * south
}

// What a cell passed to its neighbors in the last tick, less what it got from them.
pub fn Foil.outflow(self, cell: Cell) -> Int {
  if not is_on_sheet(cell) { return 0 }
  @east[cell] - @east[cell - 1] + @south[cell] - @south[cell - side]
}

// ## Changing its shape

// A cell that gives way takes its own charge with it, which counts as leaving, and the currents at
// its four sides stop. The rest of the circuit is as it was. The clamps protect the metal under
// them.
spec fn is_removal(before: Foil, after: Foil, cell: Cell, remains: Material) -> Bool {
  if before.materials[cell] != :metal or is_clamped(cell) {
    return after.materials == before.materials and moves_no_charge(before, after)
  }

  after.materials == before.materials.with_item_at(cell, remains)
    and after.charges == before.charges.with_item_at(cell, 0)
    and after.entered == before.entered
    and after.left == before.left + before.charges[cell]
    and every other in 0..cell_count {
      after.east[other] == (if other == cell or other + 1 == cell { 0 } else { before.east[other] })
        and after.south[other]
          == (if other == cell or other + side == cell { 0 } else { before.south[other] })
    }
}

spec fn moves_no_charge(before: Foil, after: Foil) -> Bool {
  after.charges == before.charges
    and after.east == before.east
    and after.south == before.south
    and after.entered == before.entered
    and after.left == before.left
}

// A cut through a melted cell leaves it melted, but is part of the pattern.
pub fn Foil.cut(edit self, cell: Cell) {
  claim is_removal(old self, self, cell, :gap)
  claim @pattern == (old @pattern).with_item_at(cell, not is_clamped(cell))

  @remove(cell, :gap)
  @pattern[cell] = not is_clamped(cell)
}

pub fn Foil.melt(edit self, cell: Cell) {
  claim is_removal(old self, self, cell, :melted) and @pattern == old @pattern

  @remove(cell, :melted)
}

fn Foil.remove(edit self, cell: Cell, remains: Material) {
  if not @is_metal(cell) or is_clamped(cell) { return }
  @materials[cell] = remains
  @pattern[cell] = remains == :gap
  @left += @charges[cell]
  @charges[cell] = 0
  (@east[cell - 1], @east[cell]) = (0, 0)
  (@south[cell - side], @south[cell]) = (0, 0)
}

// Lays new metal in a gap. Nothing sticks where the foil has melted.
pub fn Foil.patch(edit self, cell: Cell) {
  spec sticks = old @materials[cell] == :gap and is_on_sheet(cell)
  claim @materials
    == if sticks { (old @materials).with_item_at(cell, :metal) } else { old @materials }

  claim @pattern == (old @pattern).with_item_at(cell, not is_on_sheet(cell))

  // The new metal is empty, and no charge or current is disturbed.
  claim moves_no_charge(old self, self)

  if @materials[cell] == :gap and is_on_sheet(cell) { @materials[cell] = :metal }
  @pattern[cell] = not is_on_sheet(cell)
}

// It only cuts and patches, as a tool would, so whatever has melted stays melted.
pub fn Foil.cut_to(edit self, pattern: Pattern) {
  claim every cell in 0..cell_count {
    if is_on_sheet(cell) and not is_clamped(cell) { @pattern[cell] == pattern[cell] }
  }

  for cell, is_cut in pattern {
    if is_cut { @cut(cell) } else { @patch(cell) }
  }
}

// Each row of the one is the row of the other that's as far from the opposite edge.
pub spec fn is_upside_down(before: Pattern, after: Pattern) -> Bool {
  every cell in 0..cell_count { after[cell] == before[(79 - cell / 80) * 80 + cell % 80] }
}

// Turns the pattern upside down, with its charges and currents, which would otherwise rush to suit
// the new shape. What has melted stays where it is, and the charge that would land on it leaves.
pub fn Foil.flip(edit self) {
  claim is_upside_down(old @pattern, @pattern) and @entered == old @entered
  claim every cell in 0..cell_count {
    (@materials[cell] == :melted) == ((old @materials)[cell] == :melted)
  }

  claim every cell in 0..cell_count {
    @materials[cell] == :melted or @charges[cell] == (old @charges)[grid.flipped(cell)]
  }

  var pattern = copy @pattern
  grid.flip(edit pattern)
  @drain_opposite_slag()
  @pattern = pattern
  @materials = List.filled_by(cell_count, cell => {
    if @materials[cell] == :melted {
      Material.melted
    } else if pattern[cell] {
      :gap
    } else {
      :metal
    }
  })

  grid.flip(edit @charges)
  grid.flip(edit @east)

  // A current that ran south now runs north, and is counted at its other end.
  @south = List.filled_by(cell_count, cell => {
    if cell + side < cell_count { -@south[grid.flipped(cell + side)] } else { 0 }
  })
}

// Empties the cells that a flip would take onto slag, since only metal may hold charge or carry
// current. Cutting one does just that, and counts its charge as leaving. The cuts themselves don't
// last, because `flip` has already copied the pattern, and goes on to lay out every cell from it.
fn Foil.drain_opposite_slag(edit self) {
  for cell in 0..cell_count {
    invariant every other in 0..cell_count {
      is_cut = other < cell
        and (old @materials)[other] == :metal
        and (old @materials)[grid.flipped(other)] == :melted
      @materials[other] == (if is_cut { :gap } else { (old @materials)[other] })
        and @charges[other] == (if is_cut { 0 } else { (old @charges)[other] })
    }

    if @materials[grid.flipped(cell)] == :melted { @cut(cell) }
  }
}

// ## Moving its charge

// What a tick does. Away from the clamps, a cell's charge changes by just what crosses its sides.
pub spec fn is_tick(before: Foil, after: Foil) -> Bool {
  after.materials == before.materials
    and is_driven(after.east, before.east, 1, before.charges, before.materials)
    and is_driven(after.south, before.south, side, before.charges, before.materials)
    and every cell in 0..cell_count {
      gained = gain(after.east, 1, cell) + gain(after.south, side, cell)
      is_clamped(cell) or after.charges[cell] == before.charges[cell] + gained
    }
}

// The charges that the currents alone would have left, before the clamps had their say.
spec fn carried(before: Foil, after: Foil) -> [Int] {
  range_list(0, cell_count).map(
    cell => (before.charges.get(cell) else 0)
      + gain(after.east, 1, cell)
      + gain(after.south, side, cell)
  )
}

// The charge under a clamp, in those of its rows that come before `end`.
spec fn in_rows(charges: [Int], column: Int, end: Int) -> Int {
  range_list(clamp_top, end).sum(row => charges.get(row * side + column) else 0)
}

spec fn under_clamp(charges: [Int], column: Int) -> Int {
  in_rows(charges, column, clamp_top + clamp_rows)
}

// What each clamp adds to these charges is counted as entering, and what it takes as leaving.
// Nothing else is counted.
spec fn counts_the_clamps(before: Foil, after: Foil, charges: [Int]) -> Bool {
  live = under_clamp(after.charges, live_column) - under_clamp(charges, live_column)
  earth = under_clamp(after.charges, earth_column) - under_clamp(charges, earth_column)
  after.entered == before.entered + max(live, 0) + max(earth, 0)
    and after.left == before.left + max(-live, 0) + max(-earth, 0)
}

pub fn Foil.tick(edit self, supply: Supply) {
  claim is_tick(old self, self)
  claim counts_the_clamps(old self, self, carried(old self, self))
  claim @pattern == old @pattern

  drive(edit @east, 1, @charges, @materials)
  drive(edit @south, side, @charges, @materials)
  carry(edit @charges, @east, 1)
  carry(edit @charges, @south, side)

  // So whatever differs from `carried` after this is the clamps' doing.
  prove @charges == carried(old self, self)
  @exchange(supply)
}

// In each tick a current loses one part in `inertia` to resistance, and gains `conductance` parts
// of the drop in voltage. The sheet would ring out of control if that were over half of `inertia`.
const inertia = 128
pub const conductance = 60

// A current also loses this much outright. Otherwise rounding would keep a dead end trembling.
const friction = 4

pub spec fn flow_after(flow: Int, drop: Int) -> Int {
  // No current keeps itself going. One that holds steady is running downhill.
  claim if result == flow and flow > 0 { drop > 0 }
  claim if result == flow and flow < 0 { drop < 0 }

  pushed = (flow * inertia - flow + drop * conductance) / inertia
  if pushed > friction {
    pushed - friction
  } else if pushed < -friction {
    pushed + friction
  } else {
    0
  }
}

fn next_flow(flow: Int, drop: Int) -> Int {
  claim result == flow_after(flow, drop)

  pushed = (flow * (inertia - 1) + drop * conductance) / inertia
  pushed - pushed.clamp(-friction, friction)
}

// Whether the current between each two cells of metal has followed the drop between them.
pub spec fn is_driven(
  flows: Amounts,
  before: Amounts,
  stride: Cell,
  charges: Amounts,
  materials: Materials,
) -> Bool {
  every cell in 0..cell_count - stride {
    if materials[cell] == :metal and materials[cell + stride] == :metal {
      flows[cell] == flow_after(before[cell], charges[cell] - charges[cell + stride])
    }
  }
}

fn drive(edit flows: Amounts, stride: Cell, charges: Amounts, materials: Materials) {
  proved require stays_in_metal(flows, stride, materials)
  claim stays_in_metal(flows, stride, materials)
  claim is_driven(flows, old flows, stride, charges, materials)

  for cell in 0..cell_count - stride {
    if materials[cell] == :metal and materials[cell + stride] == :metal {
      flows[cell] = next_flow(flows[cell], charges[cell] - charges[cell + stride])
    }
  }
}

fn carry(edit charges: Amounts, flows: Amounts, stride: Cell) {
  proved require every cell in cell_count - stride..cell_count { flows[cell] == 0 }
  claim charges.sum() == old charges.sum()
  claim every cell in 0..cell_count {
    charges[cell] == (old charges)[cell] + gain(flows, stride, cell)
  }

  for cell in 0..cell_count - stride {
    invariant every other in 0..cell_count {
      received = if 0 <= other - stride < cell { flows[other - stride] } else { 0 }
      sent = if other < cell { flows[other] } else { 0 }
      charges[other] == (old charges)[other] + received - sent
    }

    charges[cell] -= flows[cell]
    charges[cell + stride] += flows[cell]
  }
}

// The supply feeds the left clamp, or drains it if it's too high. The right clamp is earthed.
fn Foil.exchange(edit self, supply: Supply) {
  claim counts_the_clamps(old self, self, old @charges)
  claim @materials == old @materials and @pattern == old @pattern
  claim @east == old @east and @south == old @south
  claim every cell in 0..cell_count { is_clamped(cell) or @charges[cell] == (old @charges)[cell] }

  voltage = @voltage()
  @hold(live_column, supply.voltage.clamp(voltage - supply.limit, voltage + supply.limit))
  @hold(earth_column, 0)
}

// The mean charge of the cells under the left clamp.
pub fn Foil.voltage(self) -> Int {
  var total = 0
  for row in clamp_top..clamp_top + clamp_rows { total += @charges[cell_at(live_column, row)] }
  total / clamp_rows
}

// Brings all the cells under a clamp to one voltage, and counts the charge that it took.
fn Foil.hold(edit self, column: Int, voltage: Int) {
  proved require column == live_column or column == earth_column
  spec other = live_column + earth_column - column
  spec needed = clamp_rows * voltage - under_clamp(old @charges, column)
  claim every cell in 0..cell_count {
    is_held = is_clamped(cell) and cell % side == column
    @charges[cell] == if is_held { voltage } else { (old @charges)[cell] }
  }

  claim under_clamp(@charges, column) == clamp_rows * voltage
  claim under_clamp(@charges, other) == under_clamp(old @charges, other)
  claim @entered == old @entered + max(needed, 0) and @left == old @left + max(-needed, 0)

  var added = 0
  for row in clamp_top..clamp_top + clamp_rows {
    invariant added == (row - clamp_top) * voltage - in_rows(old @charges, column, row)

    added += voltage - @charges[cell_at(column, row)]
    @charges[cell_at(column, row)] = voltage
  }

  proof adds_up_evenly(@charges, column, voltage, clamp_top + clamp_rows)
  if added > 0 { @entered += added } else { @left -= added }
}

proof fn adds_up_evenly(charges: Amounts, column: Int, voltage: Int, end: Int) {
  require clamp_top <= end <= clamp_top + clamp_rows
  require every row in clamp_top..end { charges.get(row * side + column) == voltage }
  claim in_rows(charges, column, end) == (end - clamp_top) * voltage

  if end > clamp_top { adds_up_evenly(charges, column, voltage, end - 1) }
}
