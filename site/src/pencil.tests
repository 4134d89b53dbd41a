import ./bread { marked }
import ./grid { Cell, cell_at }
import ./strokes { through }

fn in_row(row: Int, from: Int, to: Int) -> List<Cell> {
  List.filled_by(to + 1 - from, k => cell_at(from + k, row))
}

test "a point has printed when a spot within one cell of it is golden" {
  (column, row, darkness, percent): (Int, Int, F32, Int) = each(
    (20, 30, 0.3, 100),
    (21, 29, 2.0, 100),
    (20, 30, 0.29, 0),
    (22, 30, 1.0, 0),
    (20, 28, 1.0, 0),
  )
  dot = Pencil([through([(20.5, 30.5)])])
  expect dot.percent_on(marked([cell_at(column, row)], darkness)) == percent
}

test "the share is rounded down, and a slow stroke counts for no more than a quick one" {
  quick = through([(10.5, 20.5), (49.5, 20.5)])
  slow = strokes.curve(38, t => shading.vec2(10.5 + 19 * t, 40.5))
  expect Pencil([quick, slow]).percent_on(marked(in_row(20, 10, 49), 1)) == 66
}

test "a stretch of 4 cells needs another sheet, but one of 3 doesn't" {
  line = Pencil([through([(10.5, 20.5), (49.5, 20.5)])])
  (resumes, cells, percent) = each((25, 3, 92), (26, 4, 90))
  slice = marked(in_row(20, 10, 19) + in_row(20, resumes, 49), 1)
  expect line.missing_from(slice) == [line.lines[0][11..11 + cells].list()]
  expect line.percent_on(slice) == percent and line.needs_a_sheet(slice) == (cells == 4)
}

test "a whole line needs another sheet, however short it is" {
  line = Pencil([each(through([(40, 20)]), through([(40, 20), (42, 20)]))])
  expect line.missing_from(Slice()) == line.lines and line.needs_a_sheet(Slice())
  expect not line.needs_a_sheet(marked([cell_at(39, 20)], 1))
}

test "a stretch runs on through the point where a line closes" {
  square = Pencil([
    through([(30.5, 20.5), (50.5, 20.5), (50.5, 30.5), (10.5, 30.5), (10.5, 20.5), (30.5, 20.5)]),
  ])
  spots = square.lines[0].map(grid.cell_near)
  (last, cells) = each((33, 4), (32, 3))
  slice = marked(spots.filter(spot => not in_row(20, 28, last).has(spot)), 1)
  expect square.missing_from(slice).map(gap => gap.size) == [cells]
  expect square.needs_a_sheet(slice) == (cells == 4)
}

test "a tinge in one place is still bread, but a pale line or a golden spot is a faint print" {
  line = Pencil([through([(10.5, 20.5), (49.5, 20.5)])])
  (to, darkness, verdict): (Int, F32, Verdict) =
    each((15, 0.2, Verdict.raw), (49, 0.2, Verdict.faint), (15, 0.3, Verdict.faint))
  expect line.verdict_on(marked(in_row(20, 10, to), darkness)) == verdict
}
