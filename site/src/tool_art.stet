// Draws a craft knife where someone is cutting, with a ring that shows the tool's reach.
import gpu
import graphics { RenderPass }
import shading { Quad, Rgb, Rgba, Vec2, rgb, sin, vec2 }
import ./paint { cover, over, rounded_box }
import ./tools { Tool }

pub data Cursor { tip: Vec2, radius: F32, color: Rgb, has_blade: Bool }

pub const player_color = rgb(0.9, 0.5, 0.03)
pub const inventor_color = rgb(0.08, 0.3, 0.9)

pub fn Cursor.new(tool: Tool, tip: Vec2, color: Rgb) -> Cursor {
  Cursor { tip, radius: tool.radius, color, has_blade: tool is :knife | :perforator }
}

// The knife leans up and to the right from its tip.
const lean = vec2(0.6, -0.8)

pub fn draw(edit pass: RenderPass, cursors: [Cursor], pixel_size: F32) {
  pass.draw_quads(
    gpu.Buffer.of(cursors),
    :premultiplied,
    cursor => Quad.square(cursor.tip + lean * 10, 13),
    (pixel, cursor) => {
      at = pixel.position_2d() - cursor.tip
      ring = (at.length() - cursor.radius).abs() - 0.14
      below = over(shading.transparent, cursor.color, cover(ring, pixel_size))
      if cursor.has_blade { knife(below, at, cursor.color, pixel_size) } else { below }
    },
  )
}

fn knife(below: Rgba, from_tip: Vec2, color: Rgb, pixel_size: F32) -> Rgba {
  at = vec2(from_tip.dot(lean), from_tip.cross(lean) - 0.8)
  blade = max(rounded_box(at - vec2(3, 0), vec2(3, 0.8), 0), at.y + 0.8 - at.x * 0.4)
  handle = rounded_box(at - vec2(12.5, 0), vec2(7, 1), 0.8)
  grip = if at.x < 9 { shading.gray(0.4 + 0.2 * sin(at.x * 9)) } else { color }
  shade = paint.shadow(paint.line(from_tip, vec2(1.5, -1), vec2(15, -9)) - 0.3, 1.2)
  steel = over(below + shade * (1 - below.a), shading.gray(1.1 + at.y), cover(blade, pixel_size))
  over(steel, grip * (0.75 + at.y * 0.45), cover(handle, pixel_size))
}
