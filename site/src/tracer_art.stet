// Draws the specks of current, each as a streak that's longer the faster it goes.
import gpu
import graphics { RenderPass }
import shading { Quad, Vec2, rgb, smoothstep, vec2 }
import ./paint
import ./tracers { Tracer, lifetime }

const radius: F32 = 0.26

pub fn draw(edit pass: RenderPass, specks: [Tracer]) {
  pass.draw_quads(
    gpu.Buffer.of(specks),
    :alpha,
    speck => Quad.square(speck.at, 1.4),
    (pixel, speck) => {
      distance = paint.line(pixel.position_2d(), tail_of(speck), speck.at)
      rgb(0.9, 2.2, 3).with_alpha(smoothstep(radius, 0.04, distance) * strength_of(speck))
    },
  )
}

fn tail_of(speck: Tracer) -> Vec2 { speck.at - speck.velocity / max(speck.velocity.length(), 24) }

fn strength_of(speck: Tracer) -> F32 {
  fade = smoothstep(0, 0.25, min(speck.age, lifetime - speck.age))
  fade * smoothstep(0.2, 3, speck.velocity.length()) * 0.6
}
