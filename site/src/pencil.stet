// Compares a pencil drawing with a slice, to see how much of it has printed.
import shading { Vec2 }
import ./bread { Slice, Verdict }
import ./grid
import ./strokes { Line }

// A stretch that's missing isn't worth a sheet unless it's this many cells long, or a whole line.
pub const least_stretch = 4

// Each line has a point for every cell of its length, however quickly it was drawn.
pub type Pencil { pub readonly lines: List<Line> }

pub fn Pencil.new(drawing: [Line]) -> Pencil { Pencil { lines: drawing.map(strokes.evened) } }

fn Pencil.size(self) -> Int { @lines.sum(line => line.size) }

pub fn has_printed(point: Vec2, slice: Slice) -> Bool {
  grid.around(grid.cell_near(point), 1).any(spot => slice.browning[spot] >= bread.golden)
}

pub fn Pencil.printed_on(self, slice: Slice) -> Int {
  @lines.sum(line => line.count(point => has_printed(point, slice)))
}

// It's rounded down, so only a whole drawing gets 100.
pub fn Pencil.percent_on(self, slice: Slice) -> Int {
  claim if @size() > 0 {
    result * @size() <= 100 * @printed_on(slice) < (result + 1) * @size()
  }

  if @size() == 0 { 100 } else { @printed_on(slice) * 100 / @size() }
}

// The rush to charge a long wire can tinge the bread at its first neck, before the rest is warm.
// That isn't a faint print of the drawing, which would mark several spots for each point.
pub fn Pencil.verdict_on(self, slice: Slice) -> Verdict {
  is_tinge = @printed_on(slice) == 0 and slice.marked_spots() < @size() / 2
  if slice.verdict() == :faint and is_tinge { :raw } else { slice.verdict() }
}

// Whether a whole line is missing, or a long stretch of one.
pub fn Pencil.needs_a_sheet(self, slice: Slice) -> Bool {
  @lines.any(line => gaps_in(line, slice).any(gap => gap.size >= min(line.size, least_stretch)))
}

// Every stretch that hasn't printed, however short.
pub fn Pencil.missing_from(self, slice: Slice) -> List<Line> {
  @lines.flat_map(line => gaps_in(line, slice))
}

fn gaps_in(line: Line, slice: Slice) -> List<Line> {
  var gaps: List<Line> = [[]]
  for point in line {
    if has_printed(point, slice) { gaps.push([]) } else { gaps[gaps.size - 1].push(point) }
  }

  // On a line that closes, a gap runs on from its end to its start, which may be the same point.
  if gaps.size > 1 and not gaps[0].is_empty() {
    opening = (line[0] - line[line.size - 1]).length()
    if opening < 1.5 and not gaps[gaps.size - 1].is_empty() {
      first = gaps.remove(0)
      gaps[gaps.size - 1].extend(first[if opening < 0.5 { 1 } else { 0 }..])
    }
  }

  gaps.filter(gap => not gap.is_empty())
}
