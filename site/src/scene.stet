// Draws the world, from the wall forward.
import browser
import graphics { Frame, RenderPass }
import shading
import ./cable_art
import ./film
import ./foil_art
import ./gallery_art
import ./layout { Layout }
import ./mote_art
import ./room_art
import ./sketch_art
import ./toaster_art
import ./tool_art { Cursor }
import ./tracer_art
import ./world { World }

pub fn draw(world: World, cursors: [Cursor], canvas: HTMLCanvasElement) {
  var frame = Frame.new(canvas)
  layout = Layout(F32(frame.width) / F32(frame.height))
  pixel_size = layout.view.size.y / F32(frame.height)
  radiance = world.element.radiance()
  scene = frame.render_to_texture(frame.width, frame.height, shading.transparent, (edit pass) => {
    pass.camera = layout.view
    room_art.draw_room(edit pass, layout, radiance, pixel_size)
    cable_art.draw(edit pass, layout, pixel_size)
    gallery_art.draw(edit pass, world.gallery, layout, pixel_size)
    draw_bench(edit pass, world, layout, pixel_size)
    pass.camera = layout.camera_for(layout.toaster)
    mote_art.draw(edit pass, world.air.over_toaster)
    toaster_art.draw(edit pass, world.toaster, radiance, pixel_size / layout.toaster.scale)
    pass.camera = layout.camera_for(layout.bench)
    mote_art.draw(edit pass, world.air.over_foil)
    tool_art.draw(edit pass, inventors_knife(world) + cursors, pixel_size)
  })

  film.develop(frame, scene)
}

fn draw_bench(edit pass: RenderPass, world: World, layout: Layout, pixel_size: F32) {
  pass.camera = layout.camera_for(layout.bench)
  room_art.draw_board(edit pass, pixel_size)
  foil_art.draw(edit pass, world.element, pixel_size)
  tracer_art.draw(edit pass, world.tracers)
  match world.paper {
    :sketch => sketch_art.draw(edit pass, world.sketch.lines(), [], [], pixel_size)
    :plan(plan) => sketch_art.draw(edit pass, plan.drawing, plan.missing(), plan.shown, pixel_size)
    :absent => {}
  }

  room_art.draw_clamps(edit pass, pixel_size)
}

fn inventors_knife(world: World) -> List<Cursor> {
  hand = world.inventor.hand else return []
  [Cursor(hand.tool, hand.at, tool_art.inventor_color)]
}
