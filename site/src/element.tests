import ./grid { cell_at }
import ./playing { heat_for }

// A sheet that's slit down column 40, but for a bridge in each of these rows.
fn bridged(rows: [Int]) -> Element {
  var element = Element()
  for row in 0..side {
    if not rows.has(row) { element.foil.cut(cell_at(40, row)) }
  }

  element
}

fn Element.at(self, column: Int, row: Int) -> F32 { @temperatures[cell_at(column, row)] }

test "a neck is hotter than open foil, and its corners are hottest" {
  var element = bridged([36, 37, 38, 39, 40, 41, 42, 43])
  heat_for(edit element, 3, 300)
  expect element.at(40, 40) > 10 * element.at(20, 40)
  expect element.at(40, 36) > 1.2 * element.at(40, 40)
  expect element.melted_count() == 0
}

test "the heat that's made is the power on the dial, and fades when that's off" {
  var element = bridged([36, 37, 38, 39, 40, 41, 42, 43])
  heat_for(edit element, 3, 300)
  var watts: F32 = 0
  for cell in 0..cell_count { watts += dimmer.watts_in(element.foil, cell) }

  // The foil's friction takes a few percent, and makes no heat.
  expect 285 < watts <= 300
  expect (element.amps * dimmer.volts_across(element.foil)).is_near(300, 1)
  heat_for(edit element, 5, 0)
  expect element.hottest() < 5
}

test "heat spreads into a dead end from its mouth, but not across a slot" {
  // A stub rises from the neck, with a gap on each side. Above it is a cell that's cut off.
  var element = Element()
  for row in 0..side {
    for column in 39..=41 {
      is_kept = 38 <= row < 42 or (column == 40 and (row == 37 or row == 35))
      if not is_kept { element.foil.cut(cell_at(column, row)) }
    }
  }

  heat_for(edit element, 4, 80)
  expect element.foil.heating(cell_at(40, 37)) == 0
  expect 100 < element.at(40, 37) < element.at(40, 38)
  expect element.at(40, 35) == 0
}

test "a bridge that melts sends its current to the next, until the sheet has unzipped" {
  var element = bridged([2, 3, 4, 5, 40]), order = List<Int>()
  for _ in 0..360 {
    element.step(500)
    for cell in element.just_melted { order.push(cell / side) }
  }

  expect order.first() == 40
  expect order.any(row => row <= 5)
  expect element.amps < 0.01
}

test "tape across a break that has had the power on doesn't blow at once" {
  var element = bridged([])
  heat_for(edit element, 8, 700)
  heat_for(edit element, 2, 12)
  for row in 38..42 {
    element.foil.patch(cell_at(40, row))
    for _ in 0..6 { element.step(12) }
  }

  heat_for(edit element, 2, 12)
  expect element.melted_count() == 0 and element.amps > 1
}

test "a long ribbon's first stretch isn't melted by the rush to charge the rest" {
  set_time_limit(120s)

  // A short ribbon leads to a wide plate, which drains through five lanes on the right.
  var element = Element()
  for column in 6..20 {
    for row in 0..side {
      if row < 39 or row > 41 { element.foil.cut(cell_at(column, row)) }
    }
  }

  for lane in 0..=5 {
    for row in 0..side {
      is_turn = if lane % 2 == 0 { row >= 74 } else { row <= 5 }
      if not is_turn { element.foil.cut(cell_at(54 + 4 * lane, row)) }
    }
  }

  heat_for(edit element, 10, 1250)
  expect element.melted_count() == 0 and element.at(64, 40) > 700
}

test "charge that drains back out of a broken foil isn't counted as current through it" {
  var element = bridged([36, 37, 38, 39, 40, 41, 42, 43])
  heat_for(edit element, 2, 300)
  for row in 0..side { element.foil.cut(cell_at(77, row)) }
  for _ in 0..20 { element.step(300) }
  left_before = element.foil.left
  element.step(300)
  expect element.foil.left - left_before > 1_000_000 and element.amps.abs() < 0.05
}

type Offset = Int where 0 <= it < 14
type Door = Int where 1 <= it < 15

test "a dead end of any shape soon makes no heat, while the rest of the sheet carries on" (
  door: Door,
  holes: List<(Offset, Offset)>,
) {
  set_time_limit(240s)

  // The room in the top left corner has one door, and holes that give it loops and passages.
  var element = Element()
  for along in 0..=15 {
    element.foil.cut(cell_at(15, along))
    if along != door { element.foil.cut(cell_at(along, 15)) }
  }

  for (column, row) in holes { element.foil.cut(cell_at(column + 1, row + 1)) }
  heat_for(edit element, 4, 500)
  expect element.amps > 10
  for cell in grid.around(cell_at(7, 7), 7) { expect dimmer.watts_in(element.foil, cell) < 0.00001 }
}

test "draining a broken foil doesn't melt a thin wire that the charge goes back through" {
  set_time_limit(120s)

  // Two wires, each one cell wide, have a plate between them that holds the charge.
  var element = Element()
  for row in 0..side {
    for column in 4..24 {
      if row != 40 { element.foil.cut(cell_at(column, row)) }
    }

    for column in 55..76 {
      if row != 40 { element.foil.cut(cell_at(column, row)) }
    }
  }

  heat_for(edit element, 6, 110)
  expect element.melted_count() == 0
  element.foil.cut(cell_at(60, 40))
  heat_for(edit element, 3, 12)
  expect element.melted_count() == 0
}

test "slag keeps its place and its heat through a flip, and the charge that would land on it leaves" {
  var element = bridged([10, 11, 12, 13, 14, 15, 69])
  heat_for(edit element, 1, 100)
  (slag, facing) = (cell_at(40, 10), cell_at(40, 69))
  element.foil.melt(slag)
  before = copy element
  expect before.at(40, 10) > 100 and before.foil.charges[facing] > 0
  element.flip()
  expect element.foil.materials[slag] == :melted and element.foil.is_metal(facing)
  expect [10, 69, 68].map(row => element.at(40, row)) == [before.at(40, 10), 0, before.at(40, 11)]
  expect element.foil.left == before.foil.left + before.foil.charges[facing]
  expect element.foil.stored() == before.foil.stored() - before.foil.charges[facing]
}
