// What a tick's rules for single cells mean for whole regions of any shape. It's all proof, and
// none of it runs. A region is a Bool for each cell.
import ./foil { Amounts, Foil, gain, is_tick }
import ./grid { Cell, cell_count, is_clamped, side }

spec fn has(region: [Bool], cell: Int) -> Bool { 0 <= cell < region.size and region[cell] }

// Whether metal joins this cell to the one ahead of it, across the region's edge.
spec fn is_bridge(foil: Foil, region: [Bool], cell: Int, stride: Int) -> Bool {
  has(region, cell) != has(region, cell + stride)
    and foil.materials.get(cell) == :metal
    and foil.materials.get(cell + stride) == :metal
}

spec fn has_no_clamp(region: [Bool]) -> Bool {
  region.size == cell_count
    and every cell in 0..cell_count { not (region[cell] and is_clamped(cell)) }
}

// The charge in those of the region's cells that come before `end`.
spec fn charge_in(charges: Amounts, region: [Bool], end: Int) -> Int {
  if end <= 0 or end > cell_count { return 0 }
  charge_in(charges, region, end - 1) + (if has(region, end - 1) { charges[end - 1] } else { 0 })
}

// ## Islands

// Current takes only connected metal: a region that no metal leads into neither gains nor loses
// charge.
pub proof fn an_island_keeps_its_charge(before: Foil, after: Foil, region: [Bool]) {
  require is_tick(before, after) and has_no_clamp(region)
  require every cell in 0..cell_count {
    not is_bridge(after, region, cell, 1) and not is_bridge(after, region, cell, side)
  }

  claim charge_in(after.charges, region, cell_count)
    == charge_in(before.charges, region, cell_count)

  loses_what_flows_out(before, after, region)
  nothing_adds_up(after.east, 1, region, cell_count)
  nothing_adds_up(after.south, side, region, cell_count)
}

// ## Dead ends

// A dead end has no clamp, and the only metal that leads into it is one cell outside, its mouth.
// Inside, it can have any shape, with wide rooms and loops.
spec fn is_dead_end(foil: Foil, region: [Bool], mouth: Cell) -> Bool {
  has_no_clamp(region) and not has(region, mouth) and every cell in 0..cell_count {
    (not is_bridge(foil, region, cell, 1) or mouth == cell or mouth == cell + 1)
      and (not is_bridge(foil, region, cell, side) or mouth == cell or mouth == cell + side)
  }
}

spec fn touches(region: [Bool], cell: Int, stride: Int) -> Bool {
  has(region, cell) or has(region, cell + stride)
}

// Whether a tick left the region's charges and currents as they were, whatever it did elsewhere.
spec fn has_settled(before: Foil, after: Foil, region: [Bool]) -> Bool {
  every cell in 0..cell_count {
    (not has(region, cell) or after.charges[cell] == before.charges[cell])
      and (not touches(region, cell, 1) or after.east[cell] == before.east[cell])
      and (not touches(region, cell, side) or after.south[cell] == before.south[cell])
  }
}

pub proof fn a_settled_dead_end_makes_no_heat(
  before: Foil,
  after: Foil,
  region: [Bool],
  mouth: Cell,
  cell: Cell,
) {
  require is_tick(before, after) and is_dead_end(after, region, mouth)
  require has_settled(before, after, region) and has(region, cell)
  claim after.heating(cell) == 0

  // No current crosses the cell's east side.
  is_still(before, after, region, mouth, cell, 1)

  // The south side follows from the other three, but the argument is the same for each.
  is_still(before, after, region, mouth, cell, side)
  if cell >= side {
    // The west side is the east side of the cell before.
    is_still(before, after, region, mouth, cell - 1, 1)

    // The north side is the last of the four.
    is_still(before, after, region, mouth, cell - side, side)
  }
}

// A steady current runs downhill. So take the voltage at this one's upper end as a level, and look
// at the part of the dead end that's on the other side of that level from the mouth. Current
// crosses that part's edge in one direction only, and yet its charge stays the same. So none
// crosses.
proof fn is_still(before: Foil, after: Foil, region: [Bool], mouth: Cell, cell: Cell, stride: Int) {
  require is_tick(before, after) and is_dead_end(after, region, mouth)
  require has_settled(before, after, region) and touches(region, cell, stride)
  require stride == 1 or stride == side
  claim (if stride == 1 { after.east[cell] } else { after.south[cell] }) == 0

  if cell + stride >= cell_count { return }
  level = max(before.charges[cell], before.charges[cell + stride])
  is_mouth_high = before.charges[mouth] >= level
  way = if is_mouth_high { -1 } else { 1 }
  part = range_list(0, cell_count).map(
    other => has(region, other) and ((before.charges.get(other) else 0) >= level) != is_mouth_high
  )

  loses_what_flows_out(before, after, part)
  holds_the_same(before.charges, after.charges, part, cell_count)
  one_way_adds_up(after.east, 1, part, way, cell, cell_count)
  one_way_adds_up(after.south, side, part, way, cell, cell_count)
}

// ## Sums over a region's edge

// What one current takes out of the region. It's negative if it brings charge in.
spec fn outflow(flows: [Int], stride: Int, region: [Bool], cell: Int) -> Int {
  flow = flows.get(cell) else 0
  (if has(region, cell) { flow } else { 0 }) - (if has(region, cell + stride) { flow } else { 0 })
}

spec fn total_outflow(flows: [Int], stride: Int, region: [Bool], end: Int) -> Int {
  if end <= 0 { return 0 }
  total_outflow(flows, stride, region, end - 1) + outflow(flows, stride, region, end - 1)
}

// The sum of the currents before `end` whose cell, moved on by `shift`, is in the region.
spec fn total_flow(flows: [Int], shift: Int, region: [Bool], end: Int) -> Int {
  if end <= 0 { return 0 }
  flow = if has(region, end - 1 + shift) { flows.get(end - 1) else 0 } else { 0 }
  total_flow(flows, shift, region, end - 1) + flow
}

proof fn loses_what_flows_out(before: Foil, after: Foil, region: [Bool]) {
  require is_tick(before, after) and has_no_clamp(region)
  claim charge_in(before.charges, region, cell_count) - charge_in(after.charges, region, cell_count)
    == total_outflow(after.east, 1, region, cell_count)
      + total_outflow(after.south, side, region, cell_count)

  gains_add_up(before, after, region, cell_count)
  sent_less_received(after.east, 1, region, cell_count)

  // The same goes for the currents that run south.
  sent_less_received(after.south, side, region, cell_count)
}

proof fn gains_add_up(before: Foil, after: Foil, region: [Bool], end: Int) {
  require is_tick(before, after) and has_no_clamp(region) and 0 <= end <= cell_count
  claim charge_in(after.charges, region, end) - charge_in(before.charges, region, end)
    == total_flow(after.east, 1, region, end - 1)
      - total_flow(after.east, 0, region, end)
      + total_flow(after.south, side, region, end - side)
      - total_flow(after.south, 0, region, end)

  if end > 0 { gains_add_up(before, after, region, end - 1) }
}

proof fn sent_less_received(flows: [Int], stride: Cell, region: [Bool], end: Int) {
  require region.size == cell_count
  claim total_outflow(flows, stride, region, end)
    == total_flow(flows, 0, region, end)
      - total_flow(flows, stride, region, min(end, cell_count - stride))

  if end > 0 { sent_less_received(flows, stride, region, end - 1) }
}

proof fn holds_the_same(before: Amounts, after: Amounts, region: [Bool], end: Int) {
  require every cell in 0..cell_count { not has(region, cell) or before[cell] == after[cell] }
  claim charge_in(before, region, end) == charge_in(after, region, end)

  if end > 0 { holds_the_same(before, after, region, end - 1) }
}

proof fn nothing_adds_up(flows: [Int], stride: Int, region: [Bool], end: Int) {
  require every cell in 0..end { outflow(flows, stride, region, cell) == 0 }
  claim total_outflow(flows, stride, region, end) == 0

  if end > 0 { nothing_adds_up(flows, stride, region, end - 1) }
}

// If every current crosses the edge the same way, their total is at least as large as any one.
proof fn one_way_adds_up(flows: [Int], stride: Int, region: [Bool], way: Int, one: Int, end: Int) {
  require way == 1 or way == -1
  require every cell in 0..end { way * outflow(flows, stride, region, cell) >= 0 }
  claim way * total_outflow(flows, stride, region, end)
    >= if 0 <= one < end { way * outflow(flows, stride, region, one) } else { 0 }

  if end > 0 { one_way_adds_up(flows, stride, region, way, one, end - 1) }
}
