// Drawings that the inventor wires up just as she does the player's, so they come out a little
// differently each time.
import shading { sin, vec2 }
import ./strokes { Line, arc, curve, through }

pub fn teacup() -> List<Line> {
  bowl = through([(14, 38)]) + arc(vec2(34, 42), 20, 180, 0) + through([(54, 38), (20, 38)])
  steam =
    List.filled_by(3, k => curve(16, t => vec2(22 + F32(k) * 12 + sin(t * 7) * 2, 28 - t * 17)))
  steam + [bowl, arc(vec2(59, 47), 7, -110, 120), through([(16, 69), (54, 69)])]
}

pub fn sailboat() -> List<Line> {
  [
    through([(36, 54), (36, 11), (62, 43), (43, 43)]),
    through([(27, 20), (13, 43), (28, 43)]),
    through([(12, 56), (22, 68), (57, 68), (67, 56), (12, 56)]),
  ]
}

pub fn fish() -> List<Line> {
  (back, belly) = (arc(vec2(34, 44), 22, 200, 335), arc(vec2(34, 36), 22, 25, 160))
  [back + through([(67, 24), (67, 56)]) + belly, through([(28, 34)])]
}
