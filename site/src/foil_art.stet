// Draws the foil: its cut edges, its glow, the colors that heat leaves on it, and its melted slag.
import gpu
import graphics { RenderPass }
import shading { Quad, Rgb, Rgba, Vec2, floor, fract, noise, rgb, sin, smoothstep, vec2 }
import ./element { Element }
import ./paint { glow, over }
import ./patches { Patch }

pub fn draw(edit pass: RenderPass, element: Element, pixel_size: F32) {
  cells = gpu.Buffer.of(patches.of(element))
  pass.draw_quads(
    gpu.Buffer.of([Quad.square(vec2(40, 40), 40)]),
    :premultiplied,
    quad => quad,
    (pixel, _) => {
      (patch, slope) = patches.blend(cells.items(), pixel.position_2d())
      color_of(patch, slope, pixel.position_2d(), pixel_size)
    },
  )
}

fn color_of(patch: Patch, slope: Vec2, at: Vec2, pixel_size: F32) -> Rgba {
  // The edge is a little over a half, so cells that only meet at a corner don't look joined.
  inside = (patch.metal - 0.52) / max(slope.length(), 0.05)
  degrees = patch.degrees / max(patch.metal + patch.slag, 0.01)
  bevel = 1 + smoothstep(0.45, 0.1, inside) * slope.dot(vec2(0.6, 0.9))
  tint = temper(patch.peak / max(patch.metal, 0.01))
  lines = flow_lines(patch, pixel_size)
  metal = (sheen(at) * tint * bevel + glow(degrees)).mix(
    rgb(0.01, 0.07, 0.17) + glow(degrees * 1.15),
    lines,
  )

  lumps = noise(at * 1.9)
  slag = rgb(0.1, 0.04, 0.025) * (0.3 + lumps * 1.6) + glow(degrees * (0.8 + lumps * 0.4))
  shade = shading.black.with_alpha(smoothstep(0, 0.6, patch.metal) * 0.75)
  below = over(shade, slag, smoothstep(0.3, 0.4, patch.slag * (0.25 + lumps)))
  over(below, metal, paint.cover(-inside, pixel_size))
}

// Equal currents run between each two of these lines, so they crowd where the current does.
fn flow_lines(patch: Patch, pixel_size: F32) -> F32 {
  density = max(patch.current / max(patch.metal, 0.01), 0.001)
  distance = (fract(patch.stream) - 0.5).abs() / density
  is_legible = smoothstep(0.005, 0.05, density) * smoothstep(0.6, 0.25, density * pixel_size)
  paint.cover(distance - 0.08, pixel_size) * is_legible * 0.8
}

// The room's light on brushed, slightly crumpled metal.
fn sheen(at: Vec2) -> Rgb {
  crumple = paint.mottle(at * 0.07)
  band = sin((at.x + at.y * 0.8) * 0.06 + crumple * 2.2 - 1)
  brushing = noise(vec2(at.x * 0.12, at.y * 5))
  rgb(0.165, 0.185, 0.215) * (0.95 + band * 0.4 + brushing * 0.16)
}

// Metal that has been hot keeps a tint: straw, then plum, then dark blue.
fn temper(peak: F32) -> Rgb {
  shading.white
    .mix(rgb(1.05, 0.72, 0.32), smoothstep(30, 170, peak))
    .mix(rgb(0.55, 0.2, 0.36), smoothstep(150, 380, peak))
    .mix(rgb(0.13, 0.2, 0.42), smoothstep(350, 700, peak))
}
