// The page: it steps the world 60 times a second, and draws it on each frame.
import browser
import gpu
import graphics
import ./element { step_seconds }
import ./scene
import ./world { World }

var screen: HTMLCanvasElement? = none
var has_gpu: Bool? = none

// A browser may take its GPU away, as after a long sleep, and then have none for a while.
task find_gpu {
  loop {
    @has_gpu = await gpu.start()
    if @has_gpu == true {
      await gpu.lost()
      @has_gpu = none
    }

    await sleep(2s)
  }
}

task play {
  var world = World(u32(Random.below(1_000_000)))
  var last_frame = await Window.next_frame(), unspent = step_seconds / 4
  loop {
    now = await Window.next_frame()

    // Steps are all the same length. A hidden tab gets no frames, so the gap is limited.
    unspent = min(unspent + F32(now - last_frame) / 1000, 3.25 * step_seconds)
    last_frame = now
    while unspent >= step_seconds {
      world.step()
      unspent -= step_seconds
    }

    if @has_gpu == true and @screen is some(canvas) {
      graphics.resize_to_display(canvas)
      scene.draw(world, canvas)
    }
  }
}

view Page() {
  <main>
    <canvas
      role="img"
      aria-label="A sheet of foil between two clamps."
      on.mount={@screen = element}
    ></canvas>
    if @has_gpu == false { <p>"This page needs WebGPU."</p> }
  </main>
}
