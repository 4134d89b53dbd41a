// Draws a slice of bread, as brown as it has become.
import gpu
import graphics { RenderPass }
import shading { Quad, Rgb, Rgba, Vec2, floor, fract, mix, noise, rgb, smoothstep, vec2 }
import ./bread { Slice }
import ./grid
import ./paint { cover, mottle, over, rounded_box, shadow }

// `size` is the width of the foil that the slice covers, and `tilt` is in radians.
pub data Pose { center: Vec2, size: F32, tilt: F32 = 0, light: Rgb = shading.white }

// The quad is this many cells wide, which leaves room for a shadow.
const quad_cells: F32 = 100

pub fn draw(edit pass: RenderPass, slice: Slice, pose: Pose, pixel_size: F32) {
  (browning, cell_size) = (gpu.Buffer.of(slice.browning), pose.size / F32(grid.side))
  pass.draw_quads(
    gpu.Buffer.of([Quad.rectangle(pose.center, vec2(1, 1) * quad_cells * cell_size, pose.tilt)]),
    :premultiplied,
    quad => quad,
    (pixel, _) => {
      at = (pixel.uv - 0.5) * quad_cells
      color_of(at, browning_at(browning.items(), at + 40), pose.light, pixel_size / cell_size)
    },
  )
}

fn browning_at(spots: [F32], point: Vec2) -> F32 {
  (corner, share) = ((point - 0.5).map(floor), (point - 0.5).map(fract))
  mix(along_row(spots, corner, share.x), along_row(spots, corner + vec2(0, 1), share.x), share.y)
}

fn along_row(spots: [F32], left: Vec2, share: F32) -> F32 {
  mix(spots[grid.cell_near(left)], spots[grid.cell_near(left + vec2(1, 0))], share)
}

// A loaf that has risen over the sides of its tin.
fn outline(at: Vec2) -> F32 {
  tin = rounded_box(at - vec2(0, 6), vec2(36.5, 34), 7)
  dome = rounded_box(at + vec2(0, 25.5 - at.x * at.x * 0.003), vec2(41, 16), 15)
  min(tin, dome) + (noise(at * 0.17) - 0.5) * 1.1
}

fn color_of(at: Vec2, browning: F32, light: Rgb, pixel_size: F32) -> Rgba {
  edge = outline(at)

  // The crumb's holes lie farther from the heat, so they stay paler.
  holes = smoothstep(0.55, 0.8, mottle(at * vec2(0.55, 0.4)))
  crumb = toast_color(browning * (0.82 + mottle(at * 0.9) * 0.45 - holes * 0.4))
    * shading.white.mix(rgb(0.78, 0.68, 0.52), holes)
  crust = rgb(0.5, 0.19, 0.04).mix(rgb(0.2, 0.055, 0.012), smoothstep(-2, 0, edge))
  face = crumb.mix(crust, smoothstep(-3.4, -1.6, edge + noise(at * 0.8) * 0.6))
  over(shadow(outline(at - vec2(1, 2.5)), 4), face * light, cover(edge, pixel_size))
}

fn toast_color(browning: F32) -> Rgb {
  rgb(1.25, 0.98, 0.6)
    .mix(rgb(0.85, 0.4, 0.085), smoothstep(-0.05, 0.35, browning))
    .mix(rgb(0.3, 0.085, 0.016), smoothstep(0.25, 0.75, browning))
    .mix(rgb(0.085, 0.022, 0.007), smoothstep(0.65, 1.25, browning))
    .mix(rgb(0.008, 0.006, 0.005), smoothstep(1.2, bread.burnt + 0.3, browning))
}
