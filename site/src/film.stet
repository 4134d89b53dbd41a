// Turns the scene's light into a picture, with a halo round whatever is bright.
import graphics { Extent, Frame, Texture }
import shading { Rgb, Vec2, black, exp, transparent, vec2 }

// The halo is this many pixels high whatever the window's size, so it always spreads as far.
const halo_height = 180

pub fn develop(take frame: Frame, scene: Texture) {
  width: Extent = (halo_height * frame.width / frame.height).clamp(1, 2000)
  highlights = frame.render_to_texture(width, halo_height, transparent, (edit pass) => {
    pass.fill(pixel => {
      light = pixel.sample(scene, pixel.uv).rgb()
      light * shading.smoothstep(0.5, 2, light.r - light.b)
    })
  })

  streaks = blur(edit frame, highlights, vec2(1 / F32(width), 0))
  halo = blur(edit frame, streaks, vec2(0, 1 / F32(halo_height)))
  frame.render_to_screen(black, (edit pass) => {
    pass.fill(
      pixel => (pixel.sample(scene, pixel.uv) + pixel.sample(halo, pixel.uv) * 0.45).rgb()
        .map(expose)
    )
  })
}

fn blur(edit frame: Frame, source: Texture, pixel_step: Vec2) -> Texture {
  frame.render_to_texture(source.width, source.height, transparent, (edit pass) => {
    pass.fill(pixel => {
      var sum = black, weights: F32 = 0
      for k in 0..17 {
        offset = (F32(k) - 8) * 1.5
        weight = exp(-offset.abs() * 0.25) - 0.04
        sum += pixel.sample(source, pixel.uv + pixel_step * offset).rgb() * weight
        weights += weight
      }

      sum / weights
    })
  })
}

// Leaves dim light as it is, and eases bright light toward 1.
fn expose(light: F32) -> F32 { min(light, 8).tanh() }
