// The spots that taps and keys offer the hut, which wait here for the next frame.
import ./camera { Viewpoint }
import ./sim/world { World }

// A spot to offer the hut: a share of the way across the canvas, a distance from the hut, or the
// one that it was last given.
pub type Offer = across(F32) | beside_hut(Int) | same_spot

pub type Input { waiting: List<Offer> = [] }

pub fn Input.new() -> Input { Input {} }

pub fn Input.add(edit self, offer: Offer) { @waiting = [offer] }

pub fn Input.press(edit self, event: PointerEvent) {
  @add(:across(F32(event.x / max(event.width, 1.0))))
}

pub fn Input.move(edit self, _event: PointerEvent) {}

pub fn Input.lift(edit self, _event: PointerEvent) {}

pub fn Input.cancel(edit self, _event: PointerEvent) {}

pub fn Input.pass_on(edit self, edit world: World, edit viewpoint: Viewpoint) {
  for offer in replace(edit @waiting, []) {
    match offer {
      :across(share) => viewpoint.tap(share, edit world)
      :beside_hut(distance) => viewpoint.offer(world.hut.at.x + F32(distance), edit world)
      :same_spot =>
        viewpoint.offer(world.manners.offering(world.hut) else world.hut.spot, edit world)
    }
  }
}
