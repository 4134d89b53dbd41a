// Drawings for tests to give the inventor.
import ./strokes { Line, through }

// It takes her more than one sheet. The second line is the A's bar.
pub fn ann() -> List<Line> {
  [
    through([(12, 55), (19, 25), (26, 55)]),
    through([(15, 44), (23, 44)]),
    through([(32, 55), (32, 25), (46, 55), (46, 25)]),
    through([(53, 55), (53, 25), (67, 55), (67, 25)]),
  ]
}

pub fn star() -> List<Line> {
  [through([(40, 12), (57, 66), (12, 32), (68, 32), (23, 66), (40, 12)])]
}

pub fn line_along(row: F32) -> List<Line> { [through([(20, row), (60, row)])] }
