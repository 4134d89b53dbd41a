// Draws a craft knife or a pencil where someone is working, with a ring that shows the tool's
// reach.
import gpu
import graphics { RenderPass }
import shading { Quad, Rgb, Rgba, Vec2, rgb, sin, vec2 }
import ./paint { cover, over, rounded_box }
import ./tools { Tool }

pub type Shape = ring | knife | pencil

pub data Cursor { tip: Vec2, radius: F32, color: Rgb, shape: Shape }

pub const player_color = rgb(0.9, 0.5, 0.03)
pub const inventor_color = rgb(0.08, 0.3, 0.9)

pub fn Cursor.new(tool: Tool, tip: Vec2, color: Rgb) -> Cursor {
  Cursor {
    tip,
    radius: tool.radius,
    color,
    shape: if tool is :knife | :perforator { :knife } else { :ring },
  }
}

pub fn Cursor.pencil(tip: Vec2) -> Cursor {
  Cursor { tip, radius: 0.3, color: player_color, shape: :pencil }
}

// A tool leans up and to the right from its tip.
const lean = vec2(0.6, -0.8)

pub fn draw(edit pass: RenderPass, cursors: [Cursor], pixel_size: F32) {
  pass.draw_quads(
    gpu.Buffer.of(cursors),
    :premultiplied,
    cursor => Quad.square(cursor.tip + lean * 10, 13),
    (pixel, cursor) => {
      at = pixel.position_2d() - cursor.tip
      ring = (at.length() - cursor.radius).abs() - 0.14
      below = over(shading.transparent, cursor.color, cover(ring, pixel_size))
      match cursor.shape {
        :ring => below
        :knife => knife(with_shadow(below, at), at, cursor.color, pixel_size)
        :pencil => pencil(with_shadow(below, at), at, cursor.color, pixel_size)
      }
    },
  )
}

fn knife(below: Rgba, from_tip: Vec2, color: Rgb, pixel_size: F32) -> Rgba {
  at = vec2(from_tip.dot(lean), from_tip.cross(lean) - 0.8)
  blade = max(rounded_box(at - vec2(3, 0), vec2(3, 0.8), 0), at.y + 0.8 - at.x * 0.4)
  handle = rounded_box(at - vec2(12.5, 0), vec2(7, 1), 0.8)
  grip = if at.x < 9 { shading.gray(0.4 + 0.2 * sin(at.x * 9)) } else { color }
  steel = over(below, shading.gray(1.1 + at.y), cover(blade, pixel_size))
  over(steel, grip * (0.75 + at.y * 0.45), cover(handle, pixel_size))
}

fn pencil(below: Rgba, from_tip: Vec2, color: Rgb, pixel_size: F32) -> Rgba {
  at = vec2(from_tip.dot(lean), from_tip.cross(lean))
  edge = max(rounded_box(at - vec2(9.5, 0), vec2(9.5, 1.1), 0.5), at.y.abs() - at.x * 0.27)
  coat = shading.gray(0.03)
    .mix(rgb(0.9, 0.65, 0.4), cover(1.4 - at.x, pixel_size))
    .mix(color, cover(4.2 - at.x, pixel_size))
    .mix(rgb(0.85, 0.25, 0.25), cover(17 - at.x, pixel_size))
  over(below, coat * (0.8 + (at.y * 1.3).round() * 0.25), cover(edge, pixel_size))
}

fn with_shadow(below: Rgba, from_tip: Vec2) -> Rgba {
  below + paint.shadow(paint.line(from_tip, vec2(1.5, -1), vec2(15, -9)) - 0.3, 1.2) * (1 - below.a)
}
