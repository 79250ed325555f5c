// Which part of the world a window shows.
import shading { Camera2d, clamp, mix, vec2 }
import ./sim/land
import ./sim/world { World }

const narrowest_view: F32 = 190

// `aspect` is the picture's width over its height, and `focus` is what a narrow one is centered on.
// It follows Baba Yaga while she's out, unless it `stays_with_hut` for the rest of that trip.
pub type Viewpoint {
  pub readonly focus: F32,
  pub aspect: F32 = 2,
  is_held: Bool = false,
  stays_with_hut: Bool = false,
}

pub fn Viewpoint.new(world: World) -> Viewpoint { Viewpoint { focus: world.hut.beak().x } }

pub fn Viewpoint.camera(self) -> Camera2d { framing(@aspect, @focus) }

// Offers the soil that's `share` of the way across the picture, and holds the picture still.
// Otherwise the soil would slide under a drumming finger, and each tap would call the hut away.
pub fn Viewpoint.tap(edit self, share: F32, edit world: World) {
  camera = @camera()
  @offer(camera.top_left.x + share * camera.size.x, edit world)
  @is_held = true
}

// Whoever offers the hut a spot wants to see what it does.
pub fn Viewpoint.offer(edit self, x: F32, edit world: World) {
  world.offer(x)
  @stays_with_hut = world.outings.trip is not none
}

// Each tick, the focus eases toward the mortar, or the ground just in front of the hut.
pub fn Viewpoint.follow(edit self, world: World) {
  if not @is_worth_holding(world) { @is_held = false }
  if world.outings.trip is none { @stays_with_hut = false }
  if @is_held { return }

  @focus = if world.outings.trip is some(trip) and not @stays_with_hut {
    mix(@focus, trip.mortar.at.x, 0.07)
  } else {
    mix(@focus, world.hut.at.x + world.hut.facing * 14, 0.04)
  }
}

// Once the hut tips for the last peck that it's been offered, no tap can stop it, and the spill
// should be in view. An arrow key or a change of window can also put the spot out of sight, or the
// one at which the hut has to finish its round first.
fn Viewpoint.is_worth_holding(self, world: World) -> Bool {
  spot = world.manners.star(world.hut) else return false
  if world.hut.act == :tip and world.manners.waiting is none { return false }
  @shows(spot) and (not world.manners.was_called_off or @shows(world.hut.spot))
}

fn Viewpoint.shows(self, x: F32) -> Bool {
  camera = @camera()
  camera.top_left.x <= x <= camera.top_left.x + camera.size.x
}

// A wide window shows the whole clearing. A narrower one follows `focus`, and a tall one has more
// sky.
fn framing(aspect: F32, focus: F32) -> Camera2d {
  width = clamp(land.height * aspect, narrowest_view, land.width)
  size = vec2(width, width / aspect)
  left = clamp(focus - width / 2, 0, land.width - width)
  Camera2d { top_left: vec2(left, land.height - size.y), size }
}

expect framing(2, 30) == Camera2d { top_left: vec2(0, 0), size: vec2(480, 240) }
expect framing(1, 200) == Camera2d { top_left: vec2(80, 0), size: vec2(240, 240) }
expect framing(0.5, 470) == Camera2d { top_left: vec2(290, -140), size: vec2(190, 380) }
