// The page: it passes input to the world, steps it 60 times a second, and draws it on each frame.
import browser
import gpu
import graphics
import shading { Camera2d, Vec2, vec2 }
import widgets/shortcuts { Command, Listener }
import ./art/scene
import ./camera { Viewpoint }
import ./input { Input, Offer }
import ./panel { Panel }
import ./rules/belongings { Tally, thing_count }
import ./sim/dials { Dials }
import ./sim/land
import ./sim/world { World }

const seed = 1
const tick_seconds = 1.0 / F64(land.ticks_per_second)

const commands: List<Command<Offer>> = [
  Command { id: :beside_hut(-90), label: "Offer a spot to the left", keys: "left" },
  Command { id: :beside_hut(90), label: "Offer a spot to the right", keys: "right" },
  Command { id: :same_spot, label: "Offer the same spot again", keys: "down" },
]

// `at` runs from (0, 0) to (1, 1) across the canvas.
data Bubble { words: Text, at: Vec2 }

var screen: HTMLCanvasElement? = none
var has_gpu: Bool? = none
var dials = Dials {}
var input = Input()
var is_witch_sent = false
var is_witch_out = false
var is_celebrating = false
var tally = Tally { indoors: thing_count }
var bubble: Bubble? = none

// A browser may take its GPU away, as after a long sleep, and then have none for a while.
task find_gpu {
  loop {
    @has_gpu = await gpu.start()
    if @has_gpu == true {
      await gpu.lost()
      @has_gpu = none
    }

    await sleep(2s)
  }
}

// The world keeps nothing on the GPU, so it just waits for a lost one to come back.
task play {
  run while @screen is some(canvas)

  var world = World(seed)
  var viewpoint = Viewpoint(world)
  var last_frame = await Window.next_frame(), unspent = tick_seconds / 4.0
  loop {
    now = await Window.next_frame()
    elapsed = (now - replace(edit last_frame, now)) / 1000.0
    if @has_gpu != true { continue }

    // Ticks are all the same length. A hidden tab gets no frames, so the gap is limited.
    unspent = min(unspent + elapsed, 6.5 * tick_seconds)
    while unspent >= tick_seconds {
      world.step(@dials)
      viewpoint.follow(world)
      unspent -= tick_seconds
    }

    graphics.resize_to_display(canvas)
    viewpoint.aspect = F32(max(canvas.width, 1)) / F32(max(canvas.height, 1))
    if replace(edit @is_witch_sent, false) { world.send_witch() }
    @input.pass_on(edit world, edit viewpoint)
    report(world, viewpoint.camera())
    scene.draw(world, viewpoint.camera(), canvas)
  }
}

fn report(world: World, camera: Camera2d) {
  @tally = world.belongings.tally()
  @is_witch_out = world.outings.trip is not none
  @is_celebrating = world.witch.celebration() is not none
  @bubble = next_bubble(@bubble, world, camera)
}

// The bubble clears the chimney's lid, and trails the hut so that it can be read while the hut is
// jabbing. It keeps closer to the mortar, and leaves the picture with it.
fn next_bubble(last: Bubble?, world: World, camera: Camera2d) -> Bubble? {
  words = try world.witch.remark()
  (overhead, pace): (Vec2, F32) = match world.outings.trip {
    some(trip) => (trip.mortar.at - vec2(0, 24), 0.3)
    none => (world.hut.at - vec2(0, 77), 0.05)
  }

  goal = (overhead - camera.top_left) / camera.size
  if world.outings.trip is not none and not (-0.05 < goal.x < 1.05) { return none }
  Bubble { words, at: (last?.at else goal).mix(goal, pace) }
}

view Page() {
  var listener = Listener()

  // A click or a touch can give the picture the focus too, but then the hint is about tapping.
  var has_keyboard_focus = false

  <main class="dark" on.pointerdown={@has_keyboard_focus = false}>
    <div class="stage">
      <div class="frame">
        <canvas
          role="img"
          aria-label="Baba Yaga's hut rakes the forest floor for worms, and spills her belongings as it pecks. The worms furnish their burrow with them. Tap the soil, or press the left or right arrow, to offer the hut a spot. The down arrow offers the same spot again."
          tabindex="0"
          on.mount={@screen = element}
          on.pointerdown={@input.press(event)}
          on.pointermove={@input.move(event)}
          on.pointerup={@input.lift(event)}
          on.pointercancel={@input.cancel(event)}
          on.focus={@has_keyboard_focus = @screen?.matches(":focus-visible") == true}
          on.blur={@has_keyboard_focus = false}
          on.keydown={
            if @listener.press(event, commands) is some(chosen) {
              @input.add(chosen)
              @has_keyboard_focus = true
            }
          }
        ></canvas>
        if @bubble is some(bubble) {
          <p class="bubble" style.--x="{bubble.at.x * 100}cqw" style.--y="{bubble.at.y * 100}cqh">
            {bubble.words}
          </p>
        }
        <div role="status">
          if @is_celebrating { <p class="banner">"Hurrah! All {thing_count} came home!"</p> }
        </div>
        if @has_gpu == false { <p class="apology">"This page needs WebGPU."</p> }
      </div>
    </div>
    <Panel
      dials={edit @dials}
      tally={@tally}
      names_arrows={@has_keyboard_focus}
      is_out={@is_witch_out}
      on.send={@is_witch_sent = true}
    />
  </main>
}
