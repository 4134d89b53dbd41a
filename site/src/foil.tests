const mains = Supply { voltage: 2_000_000, limit: 100_000 }

fn tick_times(edit foil: Foil, ticks: Int, supply: Supply = mains) {
  for _ in 0..ticks { foil.tick(supply) }
}

// A sheet with a slot down column 40, from the top edge to just above this row.
fn slotted(end: Int) -> Foil {
  var foil = Foil()
  for row in 0..end { foil.cut(cell_at(40, row)) }
  foil
}

fn flow_across(foil: Foil, column: Int) -> Int {
  List.filled_by(side, row => foil.east[cell_at(column, row)]).sum()
}

test "all the current gets round a slot, and crowds at its tip" {
  var foil = slotted(50)
  tick_times(edit foil, 3000)
  for column in [10, 40, 70] { expect (flow_across(foil, column) - 1_600_000).abs() < 1000 }
  expect foil.east[cell_at(40, 49)] == 0
  expect foil.east[cell_at(40, 50)] > 3 * foil.east[cell_at(40, 75)]
}

test "no charge crosses a slot that parts the sheet, and it drains when the supply is off" {
  var foil = slotted(side)
  tick_times(edit foil, 300)

  // The clamp's voltage is rounded down, which costs less than one unit for each of its cells.
  expect 300 * (1_600_000 - 16) < foil.entered <= 300 * 1_600_000
  expect foil.stored() == foil.entered
  for cell in 0..cell_count { expect cell % side < 40 or foil.charges[cell] == 0 }
  tick_times(edit foil, 2500, supply: Supply { ..mains, voltage: 0 })
  expect foil.stored().abs() < foil.entered / 500
}

test "a dead end takes current while it fills, and then none at all" {
  // The room in the top left corner has one door, at column 10.
  var foil = Foil()
  for along in 0..=20 {
    foil.cut(cell_at(20, along))
    if along != 10 { foil.cut(cell_at(along, 20)) }
  }

  tick_times(edit foil, 100)
  expect foil.south[cell_at(10, 19)] < -10_000
  expect foil.heating(cell_at(10, 19)) > 0
  tick_times(edit foil, 4000)
  before = copy foil
  tick_times(edit foil, 1)
  for cell in 0..cell_at(0, 20) {
    if cell % side >= 20 { continue }
    expect before.heating(cell) == 0 and foil.heating(cell) == 0
    expect foil.charges[cell] == before.charges[cell]
  }
}

test "a clamp is one conductor, so a pocket beside it takes none of the current" {
  var foil = Foil()
  for column in 0..=10 { foil.cut(cell_at(column, 36)) }
  for row in 0..36 { foil.cut(cell_at(10, row)) }
  tick_times(edit foil, 3000)
  expect (flow_across(foil, 40) - 1_600_000).abs() < 1000
  expect foil.heating(cell_at(2, 34)) == 0
}

test "a cell that's cut out takes just its own charge, and the patch that replaces it is empty" {
  var foil = Foil()
  tick_times(edit foil, 100)
  (before, cell) = (copy foil, cell_at(10, 40))
  expect before.charges[cell] > 0 and before.charges[cell + 1] > 0
  foil.cut(cell)
  foil.patch(cell)
  expect (foil.entered, foil.left) == (before.entered, before.left + before.charges[cell])
  for other in 0..cell_count {
    expect foil.charges[other] == if other == cell { 0 } else { before.charges[other] }
  }
}

type Near = Int where 0 <= it < 4
type Deed = cut | melt | patch | tick(voltage: u32, limit: u16)

test "the books balance and melted cells stay dead, whatever is done beside a clamp" (
  deeds: List<(Deed, Near, Near)>,
) {
  var foil = Foil(), melted = List<Cell>()
  for (deed, column, row) in deeds {
    cell = cell_at(column, 30 + row)
    match deed {
      :cut => foil.cut(cell)
      :melt => foil.melt(cell)
      :patch => foil.patch(cell)
      :tick(voltage, limit) => foil.tick(Supply { voltage, limit })
    }

    if foil.materials[cell] == :melted { melted.push(cell) }
    expect foil.entered == foil.left + foil.stored()
    expect melted.all(dead => foil.materials[dead] == :melted and foil.east[dead] == 0)
  }
}
