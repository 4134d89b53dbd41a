// Slow, plain ways to work out what the program should give. They share no code with what they
// check, and should stay that way.
import ./bread { Slice }
import ./foil { Pattern }
import ./grid { cell_count }
import ./strokes { Line }

// This takes the rows from the bottom up.
pub fn upside_down(pattern: Pattern) -> List<Bool> {
  var cells = List<Bool>()
  for row in reverse 0..80 { cells.extend(pattern[row * 80..row * 80 + 80]) }
  cells
}

pub fn is_no_paler(before: Slice, after: Slice) -> Bool {
  List.filled_by(cell_count, spot => after.browning[spot] >= before.browning[spot]).all(ok => ok)
}

// This is worked out from the corners, at every tenth of a cell.
pub fn percent_printed(drawing: [Line], slice: Slice) -> F32 {
  var printed = 0, all = 0
  for point in drawing.flat_map(closely_traced) {
    (column, row) = (point.x.to_int_clamped(), point.y.to_int_clamped())
    all += 1
    if [-81, -80, -79, -1, 0, 1, 79, 80, 81].any(
      k => slice.browning[row * 80 + column + k] >= 0.3
    ) {
      printed += 1
    }
  }

  100 * F32(printed) / F32(all)
}

pub fn closely_traced(line: Line) -> Line {
  var points = Line()
  for k in 1..line.size {
    tenths = ((line[k] - line[k - 1]).length() * 10).to_int_clamped(1, 1000)
    points.extend(strokes.curve(tenths, t => line[k - 1].mix(line[k], t)))
  }

  points
}
