// Draws the kitchen at night, and the board that the foil is clamped to.
import gpu
import graphics { RenderPass }
import shading { Quad, Rgb, Rgba, Vec2, floor, fract, modulo, noise, rgb, sin, smoothstep, vec2 }
import ./layout { Layout }
import ./paint { cover, mottle, over, rounded_box, shadow }

const foil_middle = vec2(40, 40)

// `warmth` is how brightly the foil lights the room.
pub fn draw_room(edit pass: RenderPass, layout: Layout, warmth: F32, pixel_size: F32) {
  (counter_y, lamp) = (layout.toaster.origin.y - 1.5, layout.toaster.to_room(vec2(-5, -62)))
  hearth = layout.bench.to_room(foil_middle)
  pass.fill(pixel => {
    at = pixel.position_2d()
    light = rgb(0.3, 0.36, 0.42)
      + rgb(1.5, 1.2, 0.8) * falloff(at - lamp, 52)
      + rgb(5, 0.9, 0.1) * (warmth * falloff(at - hearth, 55))
    from_counter = vec2(at.x, at.y - counter_y)
    tiles(from_counter, pixel_size).mix(wood(from_counter), cover(-from_counter.y, pixel_size))
      * light
  })
}

fn falloff(offset: Vec2, reach: F32) -> F32 { (-offset.length_squared() / (reach * reach)).exp() }

fn tiles(at: Vec2, pixel_size: F32) -> Rgb {
  size = vec2(18, 9)
  place = at / size + vec2(modulo(floor(at.y / size.y), 2) / 2, 0)
  within = (place.map(fract) - 0.5) * size
  edge = rounded_box(within, size / 2 - 0.22, 0.7)
  bevel = smoothstep(-0.8, 0, edge) * -within.y / 9
  glaze = rgb(0.016, 0.062, 0.066)
    * (0.7 + noise(place.map(floor) * 3.3) * 0.4 + noise(at * 0.2) * 0.2 + bevel)
  rgb(0.008, 0.018, 0.02).mix(glaze, cover(edge, pixel_size))
    * (0.5 + 0.5 * smoothstep(0, -5, at.y))
}

fn wood(at: Vec2) -> Rgb {
  grain = mottle(vec2(at.x * 0.03, at.y * 1.1))
  front = 1 - 0.6 * smoothstep(4.2, 4.8, at.y) - 0.3 * smoothstep(8.5, 9, at.y)
  rgb(0.36, 0.15, 0.05) * ((0.55 + grain * 0.9) * front)
}

pub fn draw_board(edit pass: RenderPass, pixel_size: F32) {
  pass.draw_quads(
    gpu.Buffer.of([Quad.square(foil_middle, 50)]),
    :premultiplied,
    quad => quad,
    (pixel, _) => board(pixel.position_2d() - foil_middle, pixel_size),
  )
}

// A slab of mica, with a screw in each corner.
fn board(at: Vec2, pixel_size: F32) -> Rgba {
  half_size = vec2(43.5, 43.5)
  edge = rounded_box(at, half_size, 3)
  rim = smoothstep(-0.7, -0.2, edge) * (0.8 - at.y / 50)
  mica = rgb(0.024, 0.019, 0.017) * (0.6 + mottle(at * 0.6) * 0.8 + rim)
  to_screw = at.abs() - 41.1
  screw =
    brass(to_screw.x * 0.4) * (0.5 * smoothstep(0.1, 0.25, (to_screw.x + to_screw.y * 0.6).abs()))
  face = mica.mix(screw, cover(to_screw.length() - 0.95, pixel_size))
  over(shadow(rounded_box(at - vec2(0, 1.5), half_size, 3), 3), face, cover(edge, pixel_size))
}

fn brass(tilt: F32) -> Rgb { rgb(0.62, 0.38, 0.1) * (0.8 + sin(tilt * 3 + 2) * 0.45) }

// Where a cable joins the left clamp, in the bench's units. The right clamp is its mirror image.
pub const post = vec2(-1.6, 40)
pub const live_color = rgb(0.5, 0.03, 0.02)
pub const earth_color = rgb(0.03, 0.13, 0.45)

pub fn draw_clamps(edit pass: RenderPass, pixel_size: F32) {
  pass.draw_quads(
    gpu.Buffer.of([post, vec2(80 - post.x, post.y)]),
    :premultiplied,
    center => Quad.square(center, 11),
    (pixel, center) => clamp(pixel.position_2d() - center, center.x < 0, pixel_size),
  )
}

// A brass jaw, with a knob that's marked plus or minus.
fn clamp(at: Vec2, is_live: Bool, pixel_size: F32) -> Rgba {
  edge = rounded_box(at, vec2(3.7, 8.2), 1.2)
  bar = rounded_box(at, vec2(1.4, 0.28), 0.2)
  sign = if is_live { min(bar, rounded_box(at, vec2(0.28, 1.4), 0.2)) } else { bar }
  knob = ((if is_live { live_color } else { earth_color }) * (1 - at.y * 0.22)).mix(
    shading.gray(0.9),
    cover(sign, pixel_size),
  )
  jaw = brass(at.y * 0.1 + at.x * 0.06) * (1 - smoothstep(-0.7, 0, edge) * 0.5)
    * (0.4 + 0.6 * smoothstep(2.3, 3.4, (at - vec2(0, 0.5)).length()))
  face = jaw.mix(knob, cover(at.length() - 2.6, pixel_size))
  over(shadow(edge - 0.2, 1.2), face, cover(edge, pixel_size))
}
