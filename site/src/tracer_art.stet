// Draws the tracers of current, each as a streak that's longer the faster it goes.
import gpu
import graphics { RenderPass }
import shading { Quad, Vec2, rgb, smoothstep, vec2 }
import ./paint
import ./tracers { Tracer, lifetime }

const radius: F32 = 0.26

pub fn draw(edit pass: RenderPass, tracers: [Tracer]) {
  pass.draw_quads(
    gpu.Buffer.of(tracers),
    :alpha,
    tracer => Quad.square(tracer.at, 1.4),
    (pixel, tracer) => {
      distance = paint.line(pixel.position_2d(), tail_of(tracer), tracer.at)
      rgb(0.9, 2.2, 3).with_alpha(smoothstep(radius, 0.04, distance) * strength_of(tracer))
    },
  )
}

fn tail_of(tracer: Tracer) -> Vec2 {
  tracer.at - tracer.velocity / max(tracer.velocity.length(), 24)
}

fn strength_of(tracer: Tracer) -> F32 {
  fade = smoothstep(0, 0.25, min(tracer.age, lifetime - tracer.age))
  fade * smoothstep(0.2, 3, tracer.velocity.length()) * 0.6
}
