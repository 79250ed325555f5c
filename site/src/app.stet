// The page: it passes input to the world, steps it 60 times a second, and draws it on each frame.
import browser
import gpu
import graphics
import ./art/scene
import ./camera
import ./sim/dials { Dials }
import ./sim/land
import ./sim/world { World }

const seed = 1
const tick_seconds = 1.0 / F64(land.ticks_per_second)

var screen: HTMLCanvasElement? = none
var has_gpu: Bool? = none

// A browser may take its GPU away, as after a long sleep, and then have none for a while.
task find_gpu {
  loop {
    @has_gpu = await gpu.start()
    if @has_gpu == true {
      await gpu.lost()
      @has_gpu = none
    }

    await sleep(2s)
  }
}

// The world keeps nothing on the GPU, so it just waits for a lost one to come back.
task play {
  run while @screen is some(canvas)

  var world = World(seed)
  var last_frame = await Window.next_frame(), unspent = tick_seconds / 4.0
  loop {
    now = await Window.next_frame()
    elapsed = (now - replace(edit last_frame, now)) / 1000.0
    if @has_gpu != true { continue }

    // Ticks are all the same length. A hidden tab gets no frames, so the gap is limited.
    unspent = min(unspent + elapsed, 6.5 * tick_seconds)
    while unspent >= tick_seconds {
      world.step(Dials {})
      unspent -= tick_seconds
    }

    graphics.resize_to_display(canvas)
    aspect = F32(max(canvas.width, 1)) / F32(max(canvas.height, 1))
    scene.draw(world, camera.framing(aspect, land.width / 2), canvas)
  }
}

view Page() {
  <main>
    <canvas
      role="img"
      aria-label="Baba Yaga's hut rakes the forest floor for worms, and spills her belongings as it pecks. The worms furnish their burrow with them."
      on.mount={@screen = element}
    ></canvas>
    if @has_gpu == false { <p>"This page needs WebGPU."</p> }
  </main>
}
