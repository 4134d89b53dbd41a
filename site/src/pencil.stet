// Compares a pencil drawing with a slice, to see how much of it has printed.
import shading { Vec2 }
import ./bread { Slice }
import ./grid
import ./strokes { Line }

// A stretch that's missing isn't worth a sheet unless it's this many cells long, or a whole line.
const least_stretch = 4

// Each line has a point for every cell of its length, however quickly it was drawn.
pub type Pencil { pub readonly lines: List<Line> }

pub fn Pencil.new(drawing: [Line]) -> Pencil { Pencil { lines: drawing.map(strokes.evened) } }

pub fn has_printed(point: Vec2, slice: Slice) -> Bool {
  grid.around(grid.cell_near(point), 1).any(spot => slice.browning[spot] >= bread.golden)
}

pub fn Pencil.printed_on(self, slice: Slice) -> Int {
  @lines.sum(line => line.count(point => has_printed(point, slice)))
}

// It's rounded down, so only a whole drawing gets 100.
pub fn Pencil.percent_on(self, slice: Slice) -> Int {
  points = @lines.sum(line => line.size)
  if points == 0 { 100 } else { @printed_on(slice) * 100 / points }
}

// The whole lines and the long stretches that haven't printed.
pub fn Pencil.missing_from(self, slice: Slice) -> List<Line> {
  @lines.flat_map(line => missing_stretches(line, slice))
}

fn missing_stretches(line: Line, slice: Slice) -> List<Line> {
  var stretches: List<Line> = [[]]
  for point in line {
    if has_printed(point, slice) {
      stretches.push([])
    } else {
      stretches[stretches.size - 1].push(point)
    }
  }

  if stretches.size == 1 { return stretches }

  // On a line that closes, a stretch runs on from its end to its start, which may be one point.
  gap = (line[0] - line[line.size - 1]).length()
  if gap < 1.5 and not stretches[0].is_empty() {
    first = stretches.remove(0)
    stretches[stretches.size - 1].extend(first[if gap < 0.5 { 1 } else { 0 }..])
  }

  stretches.filter(stretch => stretch.size >= least_stretch)
}
