// laws.stet proves that a dead end makes no heat once it has settled. These test that it settles.
import ./dimmer
import ./element { Element }
import ./foil { Foil, Supply }
import ./grid { Cell, cell_at, cell_count, side }
import ./playing { element_for, heat_for, make_stroke, step_for, step_times }
import ./readings
import ./strokes
import ./world { World }

fn watts_made(element: Element, cells: [Cell]) -> F32 {
  var total: F32 = 0
  for cell in cells { total += dimmer.watts_in(element.foil, cell) }
  total
}

// Rounding keeps a live current trembling, and that can stir a dead end beside it for ever, by
// about a billionth of a watt. To show that none of that is its own, this takes the rest of the
// metal away, and looks for a tick that changes nothing.
fn settles_alone(take foil: Foil, cells: [Cell], seconds: Int) -> Bool {
  is_kept = Set.of(cells)
  for cell in 0..cell_count {
    if not is_kept.has(cell) { foil.cut(cell) }
  }

  off = Supply { voltage: 0, limit: 0 }
  for _ in 0..seconds {
    for _ in 0..1200 { foil.tick(off) }
    before = copy foil
    foil.tick(off)
    if foil == before { return cells.all(cell => foil.heating(cell) == 0) }
  }

  false
}

const microwatt: F32 = 0.000001

// A track that's one cell wide. It leaves the bottom of the sheet at column 4, and winds upward.
fn winding(lanes: Int) -> List<Cell> {
  var track = List<Cell>()
  for lane in 0..lanes {
    row = 74 - 2 * lane
    columns = List.filled_by(70, k => if lane % 2 == 0 { 4 + k } else { 73 - k })
    track.push(cell_at(columns[0], row + 1))
    track.extend(columns.map(column => cell_at(column, row)))
  }

  track
}

// The current goes down the left edge, along the bottom and up the right. Only the track is left
// of the rest.
fn sheet_with(track: [Cell]) -> Element {
  var element = Element()
  is_kept = Set.of(track)
  for row in 0..76 {
    for column in 3..77 {
      if not is_kept.has(cell_at(column, row)) { element.foil.cut(cell_at(column, row)) }
    }
  }

  element
}

test "the longest dead end fills for minutes, but never warms, and its heat dies away" {
  set_time_limit(600s)
  track = winding(37)
  var element = sheet_with(track)
  heat_for(edit element, 10, 200)
  var watts = watts_made(element, track)
  expect 1 < watts < 3
  while watts > 100 * microwatt {
    heat_for(edit element, 20, 200)
    expect watts_made(element, track) < watts / 2
    watts = watts_made(element, track)
  }

  expect element.amps > 1 and settles_alone(element.foil, track, 300)

  // The first few cells are warmed by the metal at the mouth.
  expect track[10..].all(cell => element.peaks[cell] < 100)
}

type Pairs = Int where 0 <= it <= 3
type Power = Int where 12 <= it <= 250
type Break = cut | melt

test "a live track that's broken anywhere is two dead ends, which soon make no heat" (
  pairs: Pairs,
  place: u16,
  how: Break,
  power: Power,
) {
  set_time_limit(240s)

  // An odd number of lanes ends on the right, where the track rejoins the main current.
  lanes = 2 * pairs + 1
  track = winding(lanes) + List.filled_by(3, k => cell_at(74 + k, 76 - 2 * lanes))
  var element = sheet_with(track)
  heat_for(edit element, 2, F32(power))
  expect track.all(cell => element.foil.heating(cell) > 0)

  cell = track[Int(place) % track.size]
  if how == :cut { element.foil.cut(cell) } else { element.foil.melt(cell) }
  heat_for(edit element, 3 + 4 * pairs, F32(power))
  expect watts_made(element, track) < microwatt and element.amps > 0.3
  expect settles_alone(element.foil, track, 20)
}

test "a plate whose way out melts soon makes no heat, while the current goes round" {
  set_time_limit(120s)

  // The wire on the plate's right is longer than the one on its left, and so runs hotter. The
  // trickle charges the plate first, or the rush would melt the left one.
  plate = grid.around(cell_at(36, 40), 32)
  wires = [3, 69, 70, 71, 72, 73, 74, 75, 76].map(column => cell_at(column, 40))
  var element = sheet_with(plate + wires)
  heat_for(edit element, 4, 12)
  expect element.melted_count() == 0 and watts_made(element, plate) > 0.5
  heat_for(edit element, 2, 80)
  expect element.melted_count() > 0 and element.foil.is_metal(cell_at(3, 40))
  heat_for(edit element, 18, 80)
  expect watts_made(element, plate + wires) < microwatt and element.amps > 1
  expect settles_alone(element.foil, plate + wires, 10)
}

test "a plate's thin neck glows while the plate fills, and then goes cold with the power still on" {
  set_time_limit(180s)

  // The plate is the top of the sheet. The current goes under it, through a row of lanes.
  fences = [
    strokes.through([(4.5, 0), (4.5, 39.5), (20.5, 39.5)]),
    strokes.through([(20.5, 41.5), (4.5, 41.5), (4.5, 50.5), (75.5, 50.5), (75.5, 0)]),
  ]
  lanes = List.filled_by(12, k => {
    x = 9.5 + F32(k) * 5
    if k % 2 == 0 { strokes.slot(x, 50.5, x, 73) } else { strokes.slot(x, 80, x, 57) }
  })

  var element = Element()
  for points in fences { (strokes.Stroke { points }).apply(edit element.foil) }
  for lane in lanes { lane.apply(edit element.foil) }
  neck = cell_at(12, 40)
  heat_for(edit element, 2, 700)
  expect element.temperatures[neck] > 850
  heat_for(edit element, 13, 700)
  expect element.temperatures[neck] < 5 and element.amps > 1 and element.melted_count() == 0
}

test "a plate melts its own neck if the lever goes down before the trickle has filled it" {
  set_time_limit(120s)
  var world = World(1)
  world.obey(:begin(:blank))
  for cut in [
    strokes.through([(0, 30.5), (5.5, 30.5), (5.5, 15.5)]),
    strokes.through([(7.5, 15.5), (7.5, 36.5), (74, 36.5), (74, 30.5), (80, 30.5)]),
    strokes.through([(7.5, 80), (7.5, 42.5), (74, 42.5)]),
  ] {
    make_stroke(edit world, cut)
  }

  world.obey(:renew_foil)
  is_hasty = each(true, false)
  if not is_hasty { step_for(edit world, 2) }
  world.obey(:pull_lever)
  step_times(edit world, 595)
  expect world.element.melted_count() == if is_hasty { 15 } else { 0 }
  if not is_hasty { return }
  expect readings.caption(world) == "15 cells have melted."
  expect every row in 16..=30 { world.element.foil.materials[cell_at(6, row)] == :melted }
  expect world.element.amps.to_fixed(1) == "6.9"
}

test "a heart that has melted right through goes cold, though the power is still on" {
  set_time_limit(120s)
  var element = element_for(:heart)
  heat_for(edit element, 10, 2500)
  expect element.melted_count() > 0 and element.hottest() < 1
  for cell in 0..cell_count { expect element.foil.heating(cell) == 0 }
}
