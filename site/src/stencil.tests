import shading { vec2 }
import ./aim { Aim }
import ./bread { Slice }
import ./chains
import ./dice { Dice }
import ./dimmer
import ./element { Element }
import ./foil { Foil }
import ./grid { cell_at }
import ./pencil { Pencil }
import ./plan { Plan }
import ./sketch { Sketch }
import ./strokes { Line, arc, through }
import ./wiring

fn best_wire(drawing: [Line], tries: Size) -> List<Link> {
  var dice = Dice(1)
  wires = List.filled_by(tries, _ => wiring.attempt(drawing.map(chains.of), edit dice))
  wires.max_by(wire => doodle_merit(wire)) else panic("there was a try")
}

fn cut(edit foil: Foil, wire: [Link]) {
  for stroke in strokes_for(slots_for(wire)) { stroke.apply(edit foil) }
}

// The wire that the inventor settles on, for the first sheet of the player's drawing.
fn chosen_wire(drawing: [Line]) -> List<Link> {
  var plan = Plan(drawing.list(), aim: Aim(Pencil(drawing), Slice())), dice = Dice(1)
  loop {
    if plan.step(edit dice) is some(wire) { return wire }
  }
}

// Cuts a wire from fresh foil, and toasts a slice for ten seconds at the power that she picks.
fn print_with(wire: [Link]) -> (Element, Slice) {
  var element = Element(), slice = Slice()
  cut(edit element.foil, wire)
  watts = F32(watts_for(wire))
  for _ in 0..600 {
    element.step(watts)
    slice.toast(element)
  }

  (element, slice)
}

test "a face is printed where it was drawn, and the leads that join its parts don't show" {
  set_time_limit(120s)
  eyes = [through([(30, 26), (30, 35)]), through([(50, 26), (50, 35)])].list()
  wire = best_wire(eyes + [arc(vec2(40, 40), 29, -90, 270), arc(vec2(40, 41), 15, 20, 160)], 6)
  (element, slice) = print_with(wire)
  expect element.melted_count() == 0
  for (column, row) in [(30, 30), (50, 30), (40, 56), (40, 11), (60, 60), (19, 19)] {
    expect slice.browning[cell_at(column, row)] > 0.4
  }

  for (column, row) in [(40, 20), (36, 30), (60, 40), (32, 44), (70, 70), (8, 8)] {
    expect slice.browning[cell_at(column, row)] < 0.1
  }
}

test "lines that cross are both followed, but for a gap where they meet" {
  wire = best_wire([through([(15, 25), (65, 55)]), through([(15, 55), (65, 25)])], 6)
  for (column, row) in [(25, 31), (55, 49), (25, 49), (55, 31)] {
    expect wire.any(
      link => link.is_drawn() and grid.moves_between(link.cell, cell_at(column, row)) <= 1
    )
  }
}

test "an empty drawing needs no slots" {
  expect strokes_for(slots_for(best_wire([], 1))).is_empty()
}

test "a small V doesn't melt, though the current cuts across it" {
  set_time_limit(120s)
  corners =
    each([(20.0, 40.0), (21.5, 46.0), (23.0, 40.0)], [(64.0, 40.0), (66.0, 47.0), (68.0, 40.0)])
  (element, _) = print_with(chosen_wire([corners.map(((x, y)) => vec2(F32(x), F32(y)))]))
  expect element.melted_count() == 0 and element.hottest() > 800
}

test "a short line that prints dark isn't called faint" {
  set_time_limit(120s)
  (_, slice) = print_with(chosen_wire([through([(30, 20), (30, 40)])]))
  expect slice.browning[cell_at(30, 30)] > 0.8
  expect slice.verdict() == :good
}

fn field_of_dots(across: Size, pitch: F32) -> List<Line> {
  List.filled_by(across * across, k => through([
    (12 + F32(k % across) * pitch, 12 + F32(k / across) * pitch),
  ]))
}

test "a field of dots doesn't melt, though its wire is all hairpins" {
  set_time_limit(180s)
  (element, slice) = print_with(chosen_wire(field_of_dots(14, 4.1)))
  expect element.melted_count() == 0 and slice.verdict() == :good
}

test "a page of ruled lines isn't melted by the rush to charge it" {
  set_time_limit(180s)
  lines = List.filled_by(13, k => through([(18, 10.5 + F32(k) * 4.3), (66, 10.5 + F32(k) * 4.3)]))
  (element, slice) = print_with(chosen_wire(lines))
  expect element.melted_count() == 0 and slice.verdict() == :good
}

type Coordinate = Int where 0 <= it < side
type Scribble = List<(Coordinate, Coordinate)> where it.size <= 6

test "any scribble gives an unbroken wire from clamp to clamp, which the knife leaves whole" (
  first: Scribble,
  second: Scribble,
) {
  set_time_limit(180s)
  drawing = [first, second].map(corners => corners.map(((x, y)) => vec2(F32(x), F32(y))))
  wire = best_wire(drawing, 1)
  expect wire[0].cell == cell_at(2, 40) and wire[wire.size - 1].cell == cell_at(77, 40)
  for k in 1..wire.size {
    expect grid.moves_between(wire[k - 1].cell, wire[k].cell) <= 1
  }

  var foil = Foil()
  cut(edit foil, wire)
  expect wire.all(link => grid.around(link.cell, 1).all(cell => foil.is_metal(cell)))
}

// The scribbles as the player's pencil would leave them on the paper.
fn penciled(scribbles: [Scribble], is_mirrored: Bool) -> List<Line> {
  var paper = Sketch()
  for scribble in scribbles {
    for k, (x, y) in scribble {
      at = vec2(10, 10) + vec2(F32(x), F32(y)) * 0.75
      if k == 0 { paper.press(at, is_mirrored, Moment.epoch()) } else { paper.drag(at) }
    }
  }

  paper.lines()
}

// At a hairpin the current can skip the wire's last 12 links, and a hop of 4 to the next line.
const most_skipped = 16

test "the slots leave the current no way round any stretch of a scribble's wire" (
  first: Scribble,
  second: Scribble,
  is_mirrored: Bool,
) {
  set_time_limit(180s)
  wire = best_wire(penciled([first, second], is_mirrored), 1)
  var whole = Foil()
  cut(edit whole, wire)
  expect dimmer.joins_clamps(whole)
  for start, link in wire {
    if not link.is_drawn() { continue }
    var broken = copy whole, drawn = 0
    for other in wire[start..] {
      if drawn == most_skipped { break }
      for cell in grid.around(other.cell, 1) { broken.cut(cell) }
      if other.is_drawn() { drawn += 1 }
    }

    expect (start, dimmer.joins_clamps(broken)) == (start, false)
  }
}

// The drawn links that all the current should pass through. That leaves out a line's tips, where it
// fans out into a lead, and what lies between two parts of the wire that have come round to touch.
fn clear_links(wire: [Link]) -> List<Link> {
  var is_clear = List.filled_by(
    wire.size,
    k => wire[max(k - 2, 0)..min(k + 3, wire.size)].all(link => link.is_drawn()),
  )
  for from in 0..wire.size {
    for to in from + 6..wire.size {
      if grid.moves_between(wire[from].cell, wire[to].cell) <= 3 { is_clear[from..=to].fill(false) }
    }
  }

  List.filled_by(wire.size, k => k).filter(k => is_clear[k]).map(k => wire[k])
}

test "any scribble prints along her wire, and doesn't melt at the power that she picks" (
  first: Scribble,
  second: Scribble,
  is_mirrored: Bool,
) {
  set_time_limit(300s)
  wire = chosen_wire(penciled([first, second], is_mirrored))
  (element, slice) = print_with(wire)
  expect element.melted_count() == 0

  // Current hugs the inside of a corner, so the print may be a cell to one side.
  for link in clear_links(wire) {
    expect grid.around(link.cell, 1).any(cell => slice.browning[cell] > 0.2)
  }
}
