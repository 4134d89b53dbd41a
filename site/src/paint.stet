// Shapes and colors that the shaders share. A shape is its distance from a point, which is negative
// inside it.
import shading { Rgb, Rgba, Vec2, noise, rgb, saturate, smoothstep, vec2 }

pub fn rounded_box(at: Vec2, half_size: Vec2, radius: F32) -> F32 {
  beyond = at.abs() - half_size + radius
  beyond.max(Vec2.zero()).length() + min(max(beyond.x, beyond.y), 0) - radius
}

pub fn line(at: Vec2, from: Vec2, to: Vec2) -> F32 {
  span = to - from
  along = saturate((at - from).dot(span) / max(span.length_squared(), 0.0001))
  (at - from - span * along).length()
}

// How much of a pixel of this size is covered by a shape at this distance.
pub fn cover(distance: F32, pixel_size: F32) -> F32 { saturate(0.5 - distance / pixel_size) }

// Lays a color over a premultiplied one.
pub fn over(below: Rgba, color: Rgb, amount: F32) -> Rgba { below.mix(color.opaque(), amount) }

// The soft shadow of a shape, as a premultiplied color.
pub fn shadow(distance: F32, softness: F32) -> Rgba {
  shading.black.with_alpha(0.7 * smoothstep(softness, -softness, distance))
}

// Noise from 0 to 1, with both large and small bumps.
pub fn mottle(at: Vec2) -> F32 {
  turned = at.rotate(vec2(0.8, 0.6))
  noise(at) * 0.5 + noise(turned * 2.1 + 7) * 0.3 + noise(turned.perpendicular() * 4.7) * 0.2
}

// The light from metal at this temperature: dull red, then orange, then nearly white.
pub fn glow(degrees: F32) -> Rgb {
  heat = max(degrees - 180, 0) / 700
  square = heat * heat
  rgb(2.1 * square, 0.3 * square * square + 0.02 * square, 0.03 * square * square * square)
}
