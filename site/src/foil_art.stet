// Draws the foil: its cut edges, its glow, the colors that heat leaves on it, and its melted slag.
import gpu
import graphics { RenderPass }
import shading { Quad, Rgb, Rgba, Vec2, floor, fract, noise, rgb, sin, smoothstep, vec2 }
import ./element { Element }
import ./grid { cell_count, side }
import ./paint { glow, over }

// What the shader knows of a cell. `metal` and `slag` are 1 or 0, until cells are blended.
data Patch { metal: F32 = 0, slag: F32 = 0, degrees: F32 = 0, peak: F32 = 0 }
Patch is vector

fn patches_of(element: Element) -> List<Patch> {
  List.filled_by(cell_count, cell => {
    degrees = element.temperatures[cell]
    match element.foil.materials[cell] {
      :metal => Patch { metal: 1, degrees, peak: element.peaks[cell] }
      :melted => Patch { slag: 1, degrees }
      :gap => Patch {}
    }
  })
}

pub fn draw(edit pass: RenderPass, element: Element, pixel_size: F32) {
  patches = gpu.Buffer.of(patches_of(element))
  pass.draw_quads(
    gpu.Buffer.of([Quad.square(vec2(40, 40), 40)]),
    :premultiplied,
    quad => quad,
    (pixel, _) => {
      (patch, slope) = blend(patches.items(), pixel.position_2d())
      color_of(patch, slope, pixel.position_2d(), pixel_size)
    },
  )
}

// Blends the nine nearest cells along a spline, which rounds off their corners. It also gives the
// slope of `metal`, which points in from the nearest edge.
fn blend(patches: [Patch], at: Vec2) -> (Patch, Vec2) {
  var sum = Patch {}, slope = Vec2.zero()
  for row in 0..3 {
    for column in 0..3 {
      center = at.map(floor) + vec2(F32(column) - 0.5, F32(row) - 0.5)
      patch = patches[grid.cell_near(center)]
      (across, down) = (spline(at.x - center.x), spline(at.y - center.y))
      sum += patch * (across.x * down.x)
      slope += vec2(across.y * down.x, across.x * down.y) * patch.metal
    }
  }

  (sum, slope)
}

// A quadratic B-spline's height and slope.
fn spline(offset: F32) -> Vec2 {
  if offset.abs() < 0.5 { return vec2(0.75 - offset * offset, -2 * offset) }
  rest = 1.5 - offset.abs()
  vec2(rest * rest / 2, -rest * shading.sign(offset))
}

fn color_of(patch: Patch, slope: Vec2, at: Vec2, pixel_size: F32) -> Rgba {
  // The edge is a little over a half, so cells that only meet at a corner don't look joined.
  inside = (patch.metal - 0.52) / max(slope.length(), 0.05)
  degrees = patch.degrees / max(patch.metal + patch.slag, 0.01)
  bevel = 1 + smoothstep(0.45, 0.1, inside) * slope.dot(vec2(0.6, 0.9))
  tint = temper(patch.peak / max(patch.metal, 0.01))
  metal = sheen(at) * tint * bevel + glow(degrees)

  lumps = noise(at * 1.9)
  slag = rgb(0.1, 0.04, 0.025) * (0.3 + lumps * 1.6) + glow(degrees * (0.8 + lumps * 0.4))
  shade = shading.black.with_alpha(smoothstep(0, 0.6, patch.metal) * 0.75)
  below = over(shade, slag, smoothstep(0.3, 0.4, patch.slag * (0.25 + lumps)))
  over(below, metal, paint.cover(-inside, pixel_size))
}

// The room's light on brushed, slightly crumpled metal.
fn sheen(at: Vec2) -> Rgb {
  crumple = paint.mottle(at * 0.07)
  band = sin((at.x + at.y * 0.8) * 0.06 + crumple * 2.2 - 1)
  brushing = noise(vec2(at.x * 0.12, at.y * 5))
  rgb(0.2, 0.225, 0.26) * (0.95 + band * 0.4 + brushing * 0.16)
}

// Metal that has been hot keeps a tint: straw, then plum, then dark blue.
fn temper(peak: F32) -> Rgb {
  shading.white
    .mix(rgb(1.05, 0.72, 0.32), smoothstep(30, 170, peak))
    .mix(rgb(0.55, 0.2, 0.36), smoothstep(150, 380, peak))
    .mix(rgb(0.13, 0.2, 0.42), smoothstep(350, 700, peak))
}
