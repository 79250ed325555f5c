// The spots that taps and keys offer the hut, which wait here for the next frame.
import ./camera { Viewpoint }
import ./sim/world { World }

const main_button = 0

// A finger or a pen that moves more pixels than this isn't tapping.
const longest_slip = 15.0

// A spot to offer the hut: a share of the way across the canvas, a distance from the hut, or the
// one that was offered last. Before any has been, that's the hut's own.
pub type Offer = across(F32) | beside_hut(Int) | same_spot

// `landings` has where in the window each finger or pen came down, for as long as it may still turn
// out to be a tap.
pub type Input { waiting: List<Offer> = [], landings: Map<Int, (F64, F64)> = Map() }

pub fn Input.new() -> Input { Input {} }

pub fn Input.add(edit self, offer: Offer) { @waiting.push(offer) }

// A mouse counts at once, but a finger or a pen may be starting a pinch or a drag.
pub fn Input.press(edit self, event: PointerEvent) {
  if event.button != main_button { return }
  if event.touch or event.pen {
    @landings[event.id] = (event.client_x, event.client_y)
  } else {
    @tap(event)
  }
}

pub fn Input.move(edit self, event: PointerEvent) {
  (x, y) = @landings.get(event.id) else return
  if (event.client_x - x).hypot(event.client_y - y) > longest_slip { @cancel(event) }
}

pub fn Input.lift(edit self, event: PointerEvent) {
  @move(event)
  if @landings.swap_remove(event.id) is not none { @tap(event) }
}

pub fn Input.cancel(edit self, event: PointerEvent) { _ = @landings.swap_remove(event.id) }

// A finger that has slipped off a side of the picture offers the soil at that side.
fn Input.tap(edit self, event: PointerEvent) {
  @add(:across(F32((event.x / max(event.width, 1.0)).clamp(0.0, 1.0))))
}

pub fn Input.pass_on(edit self, edit world: World, edit viewpoint: Viewpoint) {
  for offer in replace(edit @waiting, []) {
    match offer {
      :across(share) => viewpoint.tap(share, edit world)
      :beside_hut(distance) => viewpoint.offer(world.hut.at.x + F32(distance), edit world)
      :same_spot => viewpoint.offer(world.manners.last_tap else world.hut.spot, edit world)
    }
  }
}
