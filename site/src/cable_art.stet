// Draws the two cables that run from the clamps to the toaster.
import gpu
import graphics { RenderPass }
import shading { Quad, Rgb, Vec2, vec2 }
import ./layout { Layout }
import ./paint
import ./room_art { earth_color, live_color, post }
import ./strokes { Line }
import ./tools

pub fn draw(edit pass: RenderPass, layout: Layout, pixel_size: F32) {
  (left, right) = (layout.bench.to_room(post), layout.bench.to_room(tools.mirrored(post)))
  (socket, floor) = (layout.toaster.to_room(vec2(-28, -6)), layout.toaster.origin.y)
  landing = vec2(left.x + 16, floor)
  down = bend(left, left + vec2(-14, 8), vec2(left.x - 12, floor), landing)
  along = bend(landing, landing + vec2(20, 0), socket + vec2(-14, 12), socket)
  draw_cord(edit pass, down + along, live_color, 0.75, pixel_size)
  short = bend(right, right + vec2(16, 6), socket + vec2(-22, -2), socket - vec2(0, 3))
  draw_cord(edit pass, short, earth_color, 0.75, pixel_size)
}

// A cubic Bézier curve.
fn bend(a: Vec2, b: Vec2, c: Vec2, d: Vec2) -> Line {
  strokes.curve(28, t => {
    between = b.mix(c, t)
    a.mix(b, t).mix(between, t).mix(between.mix(c.mix(d, t), t), t)
  })
}

data Piece { from: Vec2, to: Vec2 }

pub fn draw_cord(edit pass: RenderPass, line: Line, color: Rgb, radius: F32, pixel_size: F32) {
  pieces = List.filled_by(line.size - 1, k => Piece { from: line[k], to: line[k + 1] })
  pass.draw_quads(
    gpu.Buffer.of(pieces),
    :alpha,
    piece => Quad.stroke(piece.from, piece.to, radius + pixel_size),
    (pixel, piece) => {
      edge = paint.line(pixel.position_2d(), piece.from, piece.to) - radius
      across = pixel.uv.y * 2 - 1
      (color * (0.85 - 0.75 * across.abs())).with_alpha(paint.cover(edge, pixel_size))
    },
  )
}
