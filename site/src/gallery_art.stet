// Draws the string of prints. It works in the room's units, since a print flies in from the
// toaster.
import gpu
import graphics { RenderPass }
import shading { Quad, Vec2, exp, mix, rgb, sin, smoothstep, vec2 }
import ./cable_art
import ./gallery { Gallery, Print, peg_count }
import ./layout { Layout, Place }
import ./paint { cover, rounded_box }
import ./strokes
import ./toast_art { Pose }
import ./toaster_art

const print_size: F32 = 17
const half_span: F32 = 40

fn on_string(x: F32) -> Vec2 { vec2(x, 2.5 * (1 - x * x / (half_span * half_span))) }

fn peg_at(peg: Int) -> Vec2 { on_string((F32(peg) - 1.5) * 19.2) }

pub fn draw(edit pass: RenderPass, gallery: Gallery, layout: Layout, pixel_size: F32) {
  place = layout.gallery
  string = strokes.curve(16, t => place.to_room(on_string(mix(-half_span, half_span, t))))
  cable_art.draw_cord(edit pass, string, rgb(0.9, 0.8, 0.6), 0.15, pixel_size)
  if gallery.falling is some(print) {
    toast_art.draw(edit pass, print.slice, falling_pose(print, place), pixel_size)
  }

  for print in gallery.hanging {
    toast_art.draw(edit pass, print.slice, hanging_pose(print, layout), pixel_size)
  }

  draw_pegs(edit pass, place, pixel_size / place.scale)
}

fn resting_pose(peg: Int, place: Place) -> Pose {
  Pose { center: place.to_room(peg_at(peg) + vec2(0, 9)), size: print_size * place.scale }
}

// A print flies up to its peg, and swings there for a while.
fn hanging_pose(print: Print, layout: Layout) -> Pose {
  (start, end) = (toaster_art.pose_at(1), resting_pose(print.peg, layout.gallery))
  progress = smoothstep(0, 0.6, print.age)
  tilt = sin(print.age * 5) * exp(-print.age * 0.9) * 0.3 + sin(F32(print.peg) * 2.4 + 1) * 0.04
  Pose {
    center: layout.toaster.to_room(start.center)
      .mix(end.center - vec2(tilt * end.size / 2, 0), progress),
    size: mix(start.size * layout.toaster.scale, end.size, progress),
    tilt,
  }
}

fn falling_pose(print: Print, place: Place) -> Pose {
  start = resting_pose(print.peg, place)
  Pose { ..start, center: start.center + vec2(0, 130 * print.age * print.age), tilt: print.age * 2 }
}

fn draw_pegs(edit pass: RenderPass, place: Place, pixel_size: F32) {
  pass.draw_quads(
    gpu.Buffer.of(List.filled_by(peg_count, peg => place.to_room(peg_at(peg)))),
    :alpha,
    center => Quad.square(center, 3 * place.scale),
    (pixel, _) => {
      at = (pixel.uv - 0.5) * 6
      wood = rgb(0.7, 0.42, 0.18) * (0.45 + 0.55 * smoothstep(0, 0.2, at.x.abs()))
      wood.mix(shading.gray(0.3), cover((at.y + 0.2).abs() - 0.25, pixel_size))
        .with_alpha(cover(rounded_box(at, vec2(0.7, 2.3), 0.3), pixel_size))
    },
  )
}
