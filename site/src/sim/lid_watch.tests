// Fails a long run as soon as the lid jumps, or anything goes through it. This goes by where things
// are, and not by the countdowns that tell the lid to open.
import shading { Vec2, direction, vec2 }
import ../rules/lid { angle_at }
import ./trip { is_using_chimney }
import ./world { World }

// In the hut's coordinates. The lid reaches from the hinge to as far on the other side of the
// mouth.
const mouth = vec2(-20, -65.5)
const hinge = vec2(-25.6, -65.5)

// A worm is `leaving` from when it's swallowed until the last of it is clear of the chimney's
// mouth.
pub type LidWatch { angle: F32, leaving: List<Bool> = List.filled(14, false) }

pub fn LidWatch.new(world: World) -> LidWatch { LidWatch { angle: angle_at(world.lid.lift) } }

// Call this after every tick.
pub fn LidWatch.look_at(edit self, world: World) {
  angle = angle_at(world.lid.lift)
  expect (angle - @angle).abs() < 0.17
  @angle = angle
  if world.lid.is_shut() { expect world.puffs.all(puff => puff.age > 0) }

  outlet = world.hut.to_world(mouth)
  for id, worm in world.colony.worms {
    if worm.errand == :swallowed {
      @leaving[id] = true
      expect worm.joints.all(joint => distance_from_lid(joint, angle) > 1.8)
      expect distance_from_lid(worm.head(), angle) > 2.5
    } else if @leaving[id] {
      @leaving[id] = worm.joints.any(joint => (joint - outlet).length() < 5.6)
      expect not (@leaving[id] and world.lid.is_shut())
    }
  }

  // At other times, she may fly in front of the chimney, as she does the rest of the hut.
  if world.trip is some(trip) and is_using_chimney(trip) {
    distance = (trip.mortar.at - outlet).length()
    if distance < 11 * trip.mortar.size { expect angle > 1.4 }
  }
}

fn distance_from_lid(at: Vec2, angle: F32) -> F32 {
  along = direction(-angle)
  (at - hinge - along * (at - hinge).dot(along).clamp(0, 11.2)).length()
}
