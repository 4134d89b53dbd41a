// The page: it steps the world 60 times a second, and draws it on each frame.
import browser
import gpu
import graphics
import widgets/tooltips
import ./controls
import ./element { step_seconds }
import ./meters
import ./panel { Panel }
import ./scene
import ./shelf
import ./tool_art { Cursor }
import ./tools

var screen: HTMLCanvasElement? = none
var has_gpu: Bool? = none

// A browser may take its GPU away, as after a long sleep, and then have none for a while.
task find_gpu {
  loop {
    @has_gpu = await gpu.start()
    if @has_gpu == true {
      await gpu.lost()
      @has_gpu = none
    }

    await sleep(2s)
  }
}

task play {
  var world = shelf.open_world(u32(Random.below(1_000_000)))
  var last_frame = await Window.next_frame(), unspent = step_seconds / 4, next_reading = 0.0
  loop {
    now = await Window.next_frame()

    // Steps are all the same length. A hidden tab gets no frames, so the gap is limited.
    unspent = min(unspent + F32(now - last_frame) / 1000, 3.25 * step_seconds)
    last_frame = now
    world.set_time(shelf.time_for_strokes())
    controls.pass_commands(edit world)
    while unspent >= step_seconds {
      world.step()
      unspent -= step_seconds
    }

    controls.read_dials(world)

    // Figures that changed on every frame would be a blur, and saving that often would be slow.
    if now >= next_reading {
      meters.read(world)
      shelf.save(world)
      next_reading = now + 200
    }

    if @has_gpu == true and @screen is some(canvas) {
      graphics.resize_to_display(canvas)
      scene.draw(world, cursors(), canvas)
    }
  }
}

fn cursors() -> List<Cursor> {
  tip = controls.cursor else return []
  cursor = if controls.dials.is_sketching {
    Cursor.pencil(tip)
  } else {
    Cursor(controls.tool, tip, tool_art.player_color)
  }

  if not controls.is_mirrored { return [cursor] }
  [cursor, Cursor { ..cursor, tip: tools.mirrored(tip), shape: :ring }]
}

view Page() {
  <main class="kitchen dark" on.keydown={panel.hear_key(event)}>
    <meters.Heading/>
    <div class="stage">
      <canvas
        role="application"
        tabindex="0"
        aria-label="A sheet of foil, wired to a toaster. Hold Space and press the arrow keys to cut it."
        class.cutting={controls.cursor is not none}
        class.pushing={controls.is_over_toaster}
        on.mount={@screen = element}
        on.pointerdown={controls.press(event)}
        on.pointermove={controls.move(event)}
        on.pointerup={controls.release(event)}
        on.pointercancel={controls.release(event)}
        on.pointerleave={controls.leave()}
        on.keydown={controls.steer(event)}
        on.keyup={if event.key == " " { controls.release_space() }}
        on.blur={controls.release_space()}
      ></canvas>
      <p class="keys">
        "Arrow keys move the tool, faster with Shift. Hold Space to press it down."
      </p>
      if @has_gpu == false {
        <p class="apology">"This page needs a browser with WebGPU."</p>
      } else if controls.dials.is_touring {
        <p class="hint">"Drag across the foil to cut it, or press Draw."</p>
      }
    </div>
    <Panel/>
    <tooltips.Tooltips/>
  </main>
}
