import ./bread { marked }
import ./grid { cell_at }
import ./strokes { through }
import ./wiring

fn in_column(column: Int, from: Int, to: Int) -> List<Cell> {
  List.filled_by(to + 1 - from, k => cell_at(column, from + k))
}

test "a sheet is for what's missing, unless that's all of the drawing or none of it" {
  drawing = Pencil([through([(30.5, 20.5), (30.5, 59.5)])])
  (printed_to, cells) = each((10, 0), (39, 19), (59, 0))
  aim = Aim(drawing, marked(in_column(30, 10, printed_to), 1))
  expect aim.missing.sum(gap => gap.size) == cells
  expect aim.wants.size == if cells == 0 { 40 } else { cells }
}

test "a line is parted at a sharp corner, but not at a right angle" {
  (end, sizes): ((F32, F32), List<Int>) = each(((24, 34), [11, 11]), ((40, 26), [21]))
  line = strokes.evened(through([(26, 28), (34, 34), end]))
  expect parted_at_corners(line).map(part => part.size) == sizes
}

test "a gap is cut the way that it was drawn, and is long enough to print" {
  (gap, is_across) =
    each((through([(30.5, 30.5), (31.5, 30.5)]), true), (through([(30.5, 30.5)]), false))
  chain = chains.of(run_on(gap, 0.5))
  box = chains.bounds_of(chain)
  expect chain.size > chains.shortest and chain.has(cell_at(30, 30))
  expect if is_across { box.top == box.bottom } else { box.left == box.right }
}

test "a ribbon is three cells wide, and so is a neck at the tip of a slot" {
  var slots = List.filled(cell_count, false)
  for cell in in_column(28, 10, 50) + in_column(32, 10, 50) { slots[cell] = true }
  for column in 10..=24 { slots[cell_at(column, 30)] = true }
  expect [30, 26].map(column => width_at(cell_at(column, 30), slots)) == [3, 3]
  expect width_at(cell_at(50, 30), slots) == plate_width
}

fn wire_along(lines: [Line]) -> List<Link> {
  var dice = Dice(1)
  wiring.attempt(lines.map(chains.of), edit dice)
}

test "a wire is better for printing what's missing, and worse for printing off the pencil" {
  (left, right) = (through([(30, 20), (30, 60)]), through([(50, 20), (50, 60)]))
  stray = through([(65, 20), (65, 60)])
  aim = Aim(Pencil([left, right]), marked(in_column(30, 10, 70), 1))
  expect aim.merit(wire_along([right])) > aim.merit(wire_along([right, stray]))
  expect aim.merit(wire_along([right, stray])) > aim.merit(wire_along([left]))
}
