// Draws sparks as streaks that cool as they fall, and fumes as ragged puffs that swell.
import gpu
import graphics { RenderPass }
import shading { Quad, Rgba, Vec2, mix, rgb, smoothstep }
import ./motes { Mote }
import ./paint

pub fn draw(edit pass: RenderPass, motes: [Mote]) {
  pass.draw_quads(
    gpu.Buffer.of(motes.filter(mote => mote.kind != :spark)),
    :alpha,
    puff => Quad.square(puff.at, radius_of(puff)),
    (pixel, puff) => puff_color(puff, pixel.position_2d() - puff.at),
  )
  pass.draw_quads(
    gpu.Buffer.of(motes.filter(mote => mote.kind == :spark)),
    :alpha,
    spark => Quad.stroke(tail_of(spark), spark.at, 0.4),
    (pixel, spark) => {
      distance = paint.line(pixel.position_2d(), tail_of(spark), spark.at)
      light = paint.glow(mix(1700, 600, spark.age))
      light.with_alpha(smoothstep(0.3, 0.05, distance) * smoothstep(1, 0.7, spark.age))
    },
  )
}

fn tail_of(spark: Mote) -> Vec2 { spark.at - spark.velocity * 0.045 - 0.01 }

fn radius_of(puff: Mote) -> F32 { 3 + puff.age * (6 + puff.look * 7) }

fn puff_color(puff: Mote, offset: Vec2) -> Rgba {
  at = offset / radius_of(puff)
  wisps = paint.mottle(at * 1.5 + puff.look * 40 + puff.age)
  thickness = smoothstep(1, 0.1, at.length()) * smoothstep(0.2, 0.8, wisps)
  fade = smoothstep(0, 0.12, puff.age) * (1 - puff.age)
  if puff.kind == :steam {
    return rgb(0.9, 0.9, 0.85).with_alpha(thickness * fade * 0.2)
  }

  shading.gray(0.02 + wisps * puff.look * 0.16).with_alpha(thickness * fade)
}
