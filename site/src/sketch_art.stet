// Draws the tracing paper, the pencil lines on it, and the wire that the inventor has in mind.
import gpu
import graphics { RenderPass }
import shading { Quad, Rgb, Rgba, Vec2, fract, noise, rgb, smoothstep, vec2 }
import ./grid
import ./paint { cover, rounded_box }
import ./sketch { paper_middle, paper_reach }
import ./strokes { Line }
import ./wire { Link }

data Dash { from: Vec2, to: Vec2, radius: F32, color: Rgb }

const graphite = rgb(0.035, 0.035, 0.045)
const faded_graphite = rgb(0.22, 0.22, 0.24)
const missing_color = rgb(0.9, 0.01, 0.45)
const lead_color = rgb(0.05, 0.25, 0.9)
const ribbon_color = rgb(1, 0.25, 0.02)

// If parts are `missing`, they're picked out in pink, and the rest of the drawing is faded.
pub fn draw(
  edit pass: RenderPass,
  drawing: [Line],
  missing: [Line],
  wire: [Link],
  pixel_size: F32,
) {
  pencil = if missing.is_empty() { graphite } else { faded_graphite }
  dashes = wire_dashes(wire)
    + drawing.flat_map(line => dashes_of(line, 0.42, pencil))
    + missing.flat_map(line => dashes_of(line, 1.05, shading.white))
    + missing.flat_map(line => dashes_of(line, 0.8, missing_color))
  pass.draw_quads(
    gpu.Buffer.of([Quad.square(paper_middle, paper_reach + 6)]),
    :premultiplied,
    quad => quad,
    (pixel, _) => paper(pixel.position_2d() - paper_middle, pixel_size),
  )
  pass.draw_quads(
    gpu.Buffer.of(dashes),
    :alpha,
    dash => Quad.stroke(dash.from, dash.to + 0.001, dash.radius + pixel_size),
    (pixel, dash) => {
      edge = paint.line(pixel.position_2d(), dash.from, dash.to) - dash.radius
      dash.color.with_alpha(cover(edge, pixel_size))
    },
  )
}

// It's ruled in faint squares.
fn paper(at: Vec2, pixel_size: F32) -> Rgba {
  edge = rounded_box(at, vec2(1, 1) * (paper_reach + 1.5), 0.4)
  to_rule = ((at / 5 + 0.5).map(fract) - 0.5).abs() * 5
  rule = cover(min(to_rule.x, to_rule.y) - 0.04, pixel_size)
  color = (rgb(1.1, 1, 0.8) * (0.94 + noise(at * 2) * 0.08)).mix(rgb(0.3, 0.5, 0.7), rule * 0.5)
  shade = shading.black.with_alpha(0.4 * smoothstep(1.2, -0.5, edge))
  paint.over(shade, color, cover(edge, pixel_size) * 0.85)
}

fn dashes_of(line: Line, radius: F32, color: Rgb) -> List<Dash> {
  List.filled_by(line.size, k => Dash { from: line[max(k - 1, 0)], to: line[k], radius, color })
}

fn wire_dashes(wire: [Link]) -> List<Dash> {
  List.filled_by(wire.size, k => {
    (from, to) = (grid.center_of(wire[max(k - 1, 0)].cell), grid.center_of(wire[k].cell))
    if wire[k].is_drawn() { return Dash { from, to, radius: 1.2, color: ribbon_color } }
    Dash { from, to, radius: 0.3, color: lead_color }
  })
}
