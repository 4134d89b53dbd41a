// The lines that a design is cut along, and some geometry for drawing them.
import shading { Vec2, direction, vec2 }
import ./foil { Foil }
import ./tools { Hand, Tool }

pub type Line = List<Vec2>

pub data Stroke { points: Line, tool: Tool = :knife }

pub fn slot(from_x: F32, from_y: F32, to_x: F32, to_y: F32) -> Stroke {
  Stroke { points: [vec2(from_x, from_y), vec2(to_x, to_y)] }
}

pub fn through(corners: [(F32, F32)]) -> Line { corners.map(((x, y)) => vec2(x, y)) }

// Traces `point` as its argument goes from 0 to 1.
pub fn curve(pieces: Size, point: fn(F32) -> Vec2) -> Line {
  List.filled_by(pieces + 1, k => point(F32(k) / F32(pieces)))
}

// The angles are in degrees, clockwise from three o'clock.
pub fn arc(center: Vec2, radius: F32, from: F32, to: F32) -> Line {
  curve(16, t => center + direction(shading.mix(from, to, t).to_radians()) * radius)
}

// The line that runs at this distance to the right of another, as seen by someone walking along it.
pub fn beside(line: [Vec2], distance: F32) -> Line {
  List.filled_by(line.size, k => {
    arriving = right_of(line, max(k - 1, 0))
    leaving = right_of(line, min(k, line.size - 2))
    line[k] + (arriving + leaving) * (distance / (1 + arriving.dot(leaving)))
  })
}

fn right_of(line: [Vec2], piece: Int) -> Vec2 {
  (line[piece + 1] - line[piece]).normalize_or_zero().perpendicular()
}

pub fn length_of(line: [Vec2]) -> F32 {
  var length: F32 = 0
  for k in 1..line.size { length += (line[k] - line[k - 1]).length() }
  length
}

// The part of a line that's between two distances from its start.
pub fn part_of(line: [Vec2], from: F32, to: F32) -> Line {
  var part = Line(), start: F32 = 0
  for k in 1..line.size {
    span = line[k] - line[k - 1]
    (heading, end) = (span.normalize_or_zero(), start + span.length())
    if start <= from < end { part.push(line[k - 1] + heading * (from - start)) }
    if from < end and start < to { part.push(line[k - 1] + heading * (min(to, end) - start)) }
    start = end
  }

  part
}

// The same line, by points that are evenly spaced along it, about a cell apart.
pub fn evened(line: Line) -> Line {
  length = length_of(line)
  hops = length.round().to_int_clamped(1, Int.max_value())
  var points = Line(), start: F32 = 0
  for k in 1..line.size {
    span = line[k] - line[k - 1]
    (heading, end) = (span.normalize_or_zero(), start + span.length())
    while points.size < hops {
      along = length / F32(hops) * F32(points.size)
      if along >= end { break }
      points.push(line[k - 1] + heading * (along - start))
    }

    start = end
  }

  if line.last() is some(last) { points.push(last) }
  points
}

// These strokes, and then the same on the other half of the sheet.
pub fn with_mirror_image(half: List<Stroke>) -> List<Stroke> {
  half + half.map(stroke => Stroke { ..stroke, points: stroke.points.map(tools.mirrored) })
}

// The stroke's points, with more between them so that they're at most a cell apart.
pub fn Stroke.waypoints(self) -> Line {
  var waypoints = Line()
  for point in @points {
    from = waypoints.last() else point
    hops = (point - from).length().ceil().to_int_clamped(1, 1000)
    for hop in 1..=hops { waypoints.push(from.mix(point, F32(hop) / F32(hops))) }
  }

  waypoints
}

pub fn Stroke.apply(self, edit foil: Foil) {
  start = @points.first() else return
  var hand = Hand.press(edit foil, @tool, start)
  for point in @waypoints() { hand.drag(edit foil, point) }
}

test "a corner is measured, trimmed and followed" {
  corner = through([(0, 0), (10, 0), (10, 10)])
  expect length_of(corner) == 20
  expect part_of(corner, 4, 13) == through([(4, 0), (10, 0), (10, 3)])
  expect beside(corner, 2) == through([(0, 2), (8, 2), (8, 10)])
}

test "a line is evened out, however its points were spaced" {
  even = through([(0, 0), (1, 0), (2, 0), (2, 1), (2, 2)])
  expect evened(through([(0, 0), (2, 0), (2, 2)])) == even
  expect evened(through([(0, 0), (0.25, 0), (0.25, 0), (0.5, 0), (2, 0), (2, 2)])) == even
  expect evened(through([(3, 4)])) == through([(3, 4)])
}
