// Fails a long run as soon as the lid jumps, rises for nobody, or has anything go through it. This
// goes by where things are, and not by the countdowns that tell the lid to open.
import shading { Vec2, direction, vec2 }
import ../rules/lid { angle_at, propped_lift }
import ./trip { is_using_chimney }
import ./world { World }

// In the hut's coordinates. The lid reaches from the hinge to as far on the other side of the
// mouth.
const mouth = vec2(-20, -65.5)
const hinge = vec2(-25.6, -65.5)

// A worm is `leaving` from when it's swallowed until the last of it is clear of the chimney's
// mouth. It's `lingering` until it's well clear. The chimney `was_in_use` as this tick began.
pub type LidWatch {
  angle: F32,
  leaving: List<Bool> = List.filled(14, false),
  lingering: List<Bool> = List.filled(14, true),
  was_in_use: Bool = true,
}

pub fn LidWatch.new(world: World) -> LidWatch {
  LidWatch { angle: angle_at(world.chimney.lid.lift) }
}

// Call this after every tick.
pub fn LidWatch.look_at(edit self, world: World) {
  angle = angle_at(world.chimney.lid.lift)
  expect (angle - @angle).abs() < 0.17
  if not @was_in_use {
    rest = if world.chimney.lid.is_downpour { 0 } else { angle_at(propped_lift) }
    expect angle < @angle or angle <= rest
  }

  @angle = angle
  @was_in_use = @is_chimney_in_use(world)
  if world.chimney.lid.is_shut() { expect world.chimney.puffs.all(puff => puff.age > 0) }

  outlet = world.hut.to_world(mouth)
  for id, worm in world.colony.worms {
    if worm.errand == :swallowed {
      @leaving[id] = true
      expect worm.joints.all(joint => distance_from_lid(joint, angle) > 1.8)
      expect distance_from_lid(worm.head(), angle) > 2.5
    } else if @leaving[id] {
      @leaving[id] = worm.joints.any(joint => (joint - outlet).length() < 5.6)
      expect not (@leaving[id] and world.chimney.lid.is_shut())
    }
  }

  // At other times, she may fly in front of the chimney, as she does the rest of the hut.
  if world.outings.trip is some(trip) and is_using_chimney(trip) {
    distance = (trip.mortar.at - outlet).length()
    if distance < 11 * trip.mortar.size { expect angle > 1.4 }
  }
}

fn LidWatch.is_chimney_in_use(edit self, world: World) -> Bool {
  outlet = world.hut.to_world(mouth)
  for id, worm in world.colony.worms {
    @lingering[id] = if worm.errand == :swallowed {
      worm.head().y < -50
    } else {
      @lingering[id] and worm.joints.any(joint => (joint - outlet).length() < 7.1)
    }
  }

  @lingering.has(true)
    or (world.outings.trip is some(trip)
      and trip.stage is :launch | :homeward | :landing
      and (trip.mortar.at - outlet).length() < 70)
}

fn distance_from_lid(at: Vec2, angle: F32) -> F32 {
  along = direction(-angle)
  (at - hinge - along * (at - hinge).dot(along).clamp(0, 11.2)).length()
}
