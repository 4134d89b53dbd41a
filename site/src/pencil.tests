import ./bread { marked }
import ./grid { Cell, cell_at }
import ./strokes { through }

fn in_row(row: Int, from: Int, to: Int) -> List<Cell> {
  List.filled_by(to + 1 - from, k => cell_at(from + k, row))
}

test "a point has printed when a spot within one cell of it is golden" {
  (column, row, darkness, percent): (Int, Int, F32, Int) = each(
    (20, 30, 0.3, 100),
    (21, 29, 2.0, 100),
    (20, 30, 0.29, 0),
    (22, 30, 1.0, 0),
    (20, 28, 1.0, 0),
  )
  dot = Pencil([through([(20.5, 30.5)])])
  expect dot.percent_on(marked([cell_at(column, row)], darkness)) == percent
}

test "the share is rounded down, and a slow stroke counts for no more than a quick one" {
  quick = through([(10.5, 20.5), (49.5, 20.5)])
  slow = strokes.curve(38, t => shading.vec2(10.5 + 19 * t, 40.5))
  expect Pencil([quick, slow]).percent_on(marked(in_row(20, 10, 49), 1)) == 66
}

test "a stretch of 4 cells is missing, but one of 3 isn't" {
  line = Pencil([through([(10.5, 20.5), (49.5, 20.5)])])
  slice = marked(in_row(20, 10, 19) + in_row(20, 25, 29) + in_row(20, 36, 49), 1)
  expect line.missing_from(slice)
    == [through([(31.5, 20.5), (32.5, 20.5), (33.5, 20.5), (34.5, 20.5)])]
  expect line.percent_on(slice) == 82
}

test "a whole line is missing, however short it is" {
  drawing = Pencil([through([(20, 20)]), through([(40, 20), (42, 20)])])
  expect drawing.missing_from(Slice()) == drawing.lines
  expect drawing.missing_from(marked([cell_at(39, 20)], 1)) == [through([(20, 20)])]
}

test "a stretch runs on through the point where a line closes" {
  square = Pencil([
    through([(30.5, 20.5), (50.5, 20.5), (50.5, 30.5), (10.5, 30.5), (10.5, 20.5), (30.5, 20.5)]),
  ])
  spots = square.lines[0].map(grid.cell_near)
  (first, last, stretches) = each((28, 33, 1), (28, 32, 0))
  slice = marked(spots.filter(spot => not in_row(20, first, last).has(spot)), 1)
  expect square.missing_from(slice).size == stretches
}
