// Draws the toaster, which has a window to watch the slice through.
import gpu
import graphics { RenderPass }
import shading { Quad, Rgb, Rgba, Vec2, direction, exp, mix, rgb, saturate, sin, smoothstep, vec2 }
import ./paint { cover, line, over, rounded_box, shadow }
import ./toast_art { Pose }
import ./toaster { Toaster }

const middle = vec2(0, -22)
const half_size = vec2(32, 20.5)
const slice_size: F32 = 32

// Where the slice is, for a `lift` from 0 up.
pub fn pose_at(lift: F32) -> Pose {
  light = rgb(1.05, 0.74, 0.5).mix(shading.white, saturate(lift))
  tilt = sin(max(lift - 1, 0) * 2) * 0.16
  Pose { center: middle - vec2(0, 34.5 * lift), size: slice_size, tilt, light }
}

// Whether a point is on the toaster, its lever or its slice.
pub fn is_touched(at: Vec2) -> Bool {
  rounded_box(at - middle, half_size + vec2(6, 0), 4) < 0
    or rounded_box(at - pose_at(1).center, vec2(16, 16), 4) < 0
}

// Each of these goes from 0 to 1.
data Controls { lever: F32, power: F32, timer: F32, lamp: F32 }

fn controls_of(toaster: Toaster) -> Controls {
  is_on = toaster.stage == :toasting
  Controls {
    lever: saturate(toaster.lift),
    power: F32(toaster.watts) / 2500,
    timer: (if is_on { toaster.seconds_left() } else { F32(toaster.timer) }) / 30,
    lamp: if is_on { 1 } else { 0 },
  }
}

pub fn draw(edit pass: RenderPass, toaster: Toaster, radiance: F32, pixel_size: F32) {
  (bounds, controls) =
    (gpu.Buffer.of([Quad.rectangle(middle, vec2(84, 52), 0)]), controls_of(toaster))
  pass.draw_quads(
    bounds,
    :premultiplied,
    quad => quad,
    (pixel, _) => back(pixel.position_2d() - middle, radiance, pixel_size),
  )
  toast_art.draw(edit pass, toaster.slice, pose_at(toaster.lift), pixel_size)
  pass.draw_quads(
    bounds,
    :premultiplied,
    quad => quad,
    (pixel, _) => front(pixel.position_2d() - middle, controls, pixel_size),
  )
}

// The shell has round shoulders, and is squarer at its foot.
fn shell(at: Vec2) -> F32 {
  rounded_box(at, half_size, if at.y < 0 { 11 } else { 2.5 })
}

// The toaster's shadow, and its ribbed lining.
fn back(at: Vec2, radiance: F32, pixel_size: F32) -> Rgba {
  lining = (rgb(0.02, 0.018, 0.018) + rgb(4, 0.55, 0.04) * radiance) * (0.7 + 0.3 * sin(at.y * 2.6))
  over(shadow(shell(at - vec2(1, 1)), 2.5), lining, cover(shell(at) + 1, pixel_size))
}

fn front(at: Vec2, controls: Controls, pixel_size: F32) -> Rgba {
  (edge, window) = (shell(at), rounded_box(at, vec2(18.5, 17.3), 3.5))
  lamp = rgb(0.1, 0.02, 0.01).mix(rgb(6, 1, 0.1), controls.lamp)
  var face = enamel(at, edge)
    .mix(chrome(at.x * 0.1 + at.y * 0.9), cover(18 - at.y, pixel_size))
    .mix(chrome(window * 2 + at.y * 0.12 + at.x * 0.1), cover(window - 1.1, pixel_size))
    .mix(shading.gray(0.012), cover(vents(at), pixel_size))
    .mix(chrome(at.y), cover((at - vec2(-25.5, -7)).length() - 1.9, pixel_size))
    .mix(lamp, cover((at - vec2(-25.5, -7)).length() - 1.3, pixel_size))
  face = dial(face, at - vec2(25.6, -2), controls.power, pixel_size)
  face = dial(face, at - vec2(25.6, 9.5), controls.timer, pixel_size)

  body = over(fittings(at, controls.lever, pixel_size), face, cover(edge, pixel_size))
  body.mix(glass(at, window), cover(window, pixel_size))
}

fn enamel(at: Vec2, edge: F32) -> Rgb {
  roundness = 1 - 0.65 * smoothstep(-5, 0.5, edge)
  gleam = exp(-(edge + 2.4) * (edge + 2.4) * 1.6) * smoothstep(-4, -17, at.y) * (0.3 - at.x * 0.005)
  rgb(0.5, 0.028, 0.018) * (roundness * (0.95 - at.y * 0.016)) + rgb(1, 0.8, 0.7) * gleam
}

fn chrome(tilt: F32) -> Rgb { rgb(0.5, 0.52, 0.54) * (0.85 + 0.6 * sin(tilt)) }

fn vents(at: Vec2) -> F32 {
  nearest_y = (at.y / 2.6).round().clamp(0, 5) * 2.6
  line(at, vec2(-28, nearest_y), vec2(-23, nearest_y)) - 0.45
}

fn dial(below: Rgb, at: Vec2, setting: F32, pixel_size: F32) -> Rgb {
  pointer = direction(mix(135, 405, setting).to_radians())
  (below * (0.4 + 0.6 * smoothstep(3.2, 4.6, (at - vec2(0, 0.5)).length())))
    .mix(chrome(1 - at.y * 0.5), cover(at.length() - 3.6, pixel_size))
    .mix(rgb(0.95, 0.85, 0.65) * (1 - at.y * 0.1), cover(at.length() - 2.9, pixel_size))
    .mix(shading.gray(0.02), cover(line(at, pointer * 0.6, pointer * 2.4) - 0.3, pixel_size))
}

// The feet, the lip of the slot and the lever, which all stick out from behind the shell.
fn fittings(at: Vec2, lever: F32, pixel_size: F32) -> Rgba {
  from_knob = at - vec2(35.8, mix(12, -7, lever))
  stem = rounded_box(from_knob + vec2(3, 0), vec2(3, 0.5), 0.2)
  steel = min(stem, rounded_box(at + vec2(0, 20.5), vec2(19, 0.9), 0.8))
  feet = rounded_box(vec2(at.x.abs() - 24, at.y - 21), vec2(3.5, 1.6), 0.9)
  knob = shading.gray(0.015 + 0.2 * smoothstep(-0.3, -1.6, from_knob.y))
  bare = over(shading.transparent, chrome(at.x * 0.2), cover(steel, pixel_size))
  over(bare, knob, cover(min(feet, rounded_box(from_knob, vec2(2.8, 1.6), 1.4)), pixel_size))
}

fn glass(at: Vec2, window: F32) -> Rgba {
  slant = at.x + at.y * 0.6
  glint = smoothstep(3.2, 2.8, (slant + 12).abs()) + smoothstep(1, 0.6, (slant + 6.5).abs())
  shading.gray(0.014 * glint).with_alpha(0.7 * smoothstep(-2, 0.4, window))
}
