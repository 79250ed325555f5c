// Belongings that have been spilled, and that no worm has claimed.
import shading { vec2 }
import ../rules/belongings { Belongings, gives_worms_nothing, leaves_mortar_alone }
import ../rules/body { Body }
import ./ground { Ground }
import ./land { tick }

// Nothing rolls nearer than this to a side of the world, where the hut couldn't get it back.
const margin: F32 = 10
const slowest_bounce: F32 = 35

pub fn step(edit belongings: Belongings, ground: Ground) {
  claim gives_worms_nothing(old belongings, belongings)
  claim leaves_mortar_alone(old belongings, belongings)

  for id in 0..belongings.things.size {
    thing = belongings.things[id]
    if thing.place == :airborne {
      fall(edit belongings, id, ground)
    } else if thing.place == :buried and not is_resting(thing.body, ground) {
      _ = belongings.send(id, :airborne, thing.body)
    }
  }
}

fn is_resting(body: Body, ground: Ground) -> Bool { ground.is_solid_at(body.at + vec2(0, 1.5)) }

fn fall(edit belongings: Belongings, id: Int, ground: Ground) {
  var body = copy belongings.things[id].body
  body.velocity.y += land.gravity * tick
  body.at += body.velocity * tick
  body.angle += body.spin * tick
  if not (margin <= body.at.x <= land.width - margin) {
    body.at.x = body.at.x.clamp(margin, land.width - margin)
    body.velocity.x *= -0.6
  }

  if body.velocity.y > 0 and is_resting(body, ground) {
    if body.velocity.y < slowest_bounce {
      _ = belongings.send(id, :buried, Body { at: body.at, angle: body.angle })
      return
    }

    body.at -= body.velocity * tick
    body.velocity *= vec2(0.6, -0.4)
  }

  belongings.move(id, body)
}
