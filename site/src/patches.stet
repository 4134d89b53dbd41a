// What the foil's shader is told about each cell, and how it reads between cells.
import shading { Vec2, floor, vec2 }
import ./element { Element }
import ./foil { Foil }
import ./grid { Cell, cell_count, side }

// `metal` and `slag` are 1 or 0, until cells are blended. `stream` is all the current that passes
// above the cell, so its contours are the lines that the current follows.
pub data Patch {
  metal: F32 = 0,
  slag: F32 = 0,
  degrees: F32 = 0,
  peak: F32 = 0,
  current: F32 = 0,
  stream: F32 = 0,
}

pub Patch is vector

pub fn of(element: Element) -> List<Patch> {
  foil = element.foil
  flow_per_line = element.typical_flow() * 0.6
  var patches = List<Patch>(), streams = List.filled(side, F32(0))
  for cell in 0..cell_count {
    flow = flow_through(foil, cell) / flow_per_line
    streams[cell % side] += flow.x
    patches.push(Patch {
      metal: if foil.is_metal(cell) { 1 } else { 0 },
      slag: if foil.materials[cell] == :melted { 1 } else { 0 },
      degrees: element.temperatures[cell],
      peak: element.peaks[cell],
      current: flow.length(),
      stream: streams[cell % side] - flow.x / 2,
    })
  }

  patches
}

fn flow_through(foil: Foil, cell: Cell) -> Vec2 {
  if cell < side or cell >= cell_count - side { return Vec2.zero() }
  (row, column) = (cell / side, cell % side)
  across = eastward(foil, max(column - 1, 0), row) + eastward(foil, min(column, side - 2), row)
  vec2(F32(across), F32(foil.south[cell - side] + foil.south[cell])) / 2
}

// The current at a cell's east side. The supply's counts too, as if it came through the margin.
// Otherwise the lines near a clamp would run off the edge of the sheet.
fn eastward(foil: Foil, column: Int, row: Int) -> Int {
  cell = grid.cell_at(column, row)
  if column == 0 and grid.is_clamped(cell + 1) { return foil.outflow(cell + 1) }
  if column == grid.earth_column and grid.is_clamped(cell) { return -foil.outflow(cell) }
  foil.east[cell]
}

// Blends the nine nearest cells along a spline, which rounds off their corners. It also gives the
// slope of `metal`, which points in from the nearest edge.
pub fn blend(patches: [Patch], at: Vec2) -> (Patch, Vec2) {
  var sum = Patch {}, slope = Vec2.zero()
  for row in 0..3 {
    for column in 0..3 {
      center = at.map(floor) + vec2(F32(column) - 0.5, F32(row) - 0.5)
      patch = patches[grid.cell_near(center)]
      (across, down) = (spline(at.x - center.x), spline(at.y - center.y))
      sum += patch * (across.x * down.x)
      slope += vec2(across.y * down.x, across.x * down.y) * patch.metal
    }
  }

  (sum, slope)
}

// A quadratic B-spline's height and slope.
fn spline(offset: F32) -> Vec2 {
  if offset.abs() < 0.5 { return vec2(0.75 - offset * offset, -2 * offset) }
  rest = 1.5 - offset.abs()
  vec2(rest * rest / 2, -rest * shading.sign(offset))
}

test "below the clamps, the lines have counted the same current in every column" {
  var element = Element()
  for _ in 0..120 { element.step(300) }
  bottom = of(element)[cell_count - side..]
  for column in [0, 1, 2, 40, 78, 79] {
    expect bottom[column].stream.is_near(bottom[20].stream, 0.2)
  }
}
