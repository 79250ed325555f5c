// Loose things in the hut's one room. Their bodies are in the hut's own coordinates.
import shading { Vec2, clamp, direction, vec2 }
import ../rules/belongings { Belongings, gives_worms_nothing, leaves_mortar_alone, thing_count }
import ../rules/body { Body }
import ./dice { Dice }
import ./ground { Ground }
import ./hut { Hut }
import ./land { tick }
import ./mortar { hearth }

const back_wall: F32 = -29
const front_wall: F32 = 33
const ceiling: F32 = -35
const floor: F32 = -1.4
const doorway = vec2(30, -9)

// Things push each other apart when they're nearer than this.
const elbow_room: F32 = 2.6

pub fn furnish(edit dice: Dice) -> Belongings {
  Belongings(List.filled_by(thing_count, _ => {
    x = dice.between(back_wall, front_wall)
    Body { at: vec2(x, dice.between(-10, floor)), angle: x }
  }))
}

pub fn step(hut: Hut, edit belongings: Belongings, edit ground: Ground, edit dice: Dice) {
  claim gives_worms_nothing(old belongings, belongings)
  claim leaves_mortar_alone(old belongings, belongings)

  pull = pull_in(hut)
  tumble_things(edit belongings, pull)
  for mote in 0..ground.earth.indoors.size {
    // Grains don't jostle, so they're shaken a little to keep them from merging.
    shaken = pull + dice.jitter(250)
    ground.move_indoors(mote, tumbled(ground.earth.indoors[mote].body, shaken))
  }

  if hut.act is :tip | :peck and hut.gape > 0.5 {
    spill_thing(hut, edit belongings, edit dice)
    if hut.act == :tip { spill_earth(hut, edit ground, edit dice) }
  }
}

// The mortar's load tumbles out across the room.
pub fn unload_mortar(edit belongings: Belongings, edit dice: Dice) {
  for id in belongings.ids_where(thing => thing.place == :in_mortar) {
    velocity = direction(dice.between(-2.4, -0.5)) * dice.between(40, 95)
    belongings.move(id, Body { at: hearth + belongings.things[id].body.at, velocity, spin: 9 })
  }

  belongings.unload_mortar()
}

// Gravity as it's felt indoors, with the hut's lurches added and its tilt exaggerated.
fn pull_in(hut: Hut) -> Vec2 {
  hut.to_inside_direction(vec2(0, land.gravity) - hut.acceleration * vec2(0.2, 0.45)) * vec2(2.6, 1)
}

type Loose { id: Int, body: Body }

fn tumble_things(edit belongings: Belongings, pull: Vec2) {
  var loose = List<Loose>()
  for id, thing in belongings.things {
    if thing.place == :indoors { loose.push(Loose { id, body: tumbled(thing.body, pull) }) }
  }

  // Once they're in order from the back wall, each can only be touching the next few.
  loose.sort_with((a, b) => a.body.at.x < b.body.at.x)
  for first in 0..loose.size {
    for second in first + 1..loose.size {
      gap = loose[second].body.at - loose[first].body.at
      if gap.x > elbow_room { break }
      if gap.length_squared() >= elbow_room * elbow_room { continue }
      (loose[first].body, loose[second].body) = jostled(loose[first].body, loose[second].body)
    }
  }

  for thing in loose { belongings.move(thing.id, thing.body) }
}

fn tumbled(take body: Body, pull: Vec2) -> Body {
  body.angle += body.spin * tick

  // Something that has just been scooped up is still outside, and is drawn in through the door.
  if body.at.x > front_wall + elbow_room * 2 {
    body.velocity = (doorway - body.at).normalize_or_zero() * 85
    body.at += body.velocity * tick
    return body
  }

  body.velocity = (body.velocity + pull * tick) * 0.99
  free = body.at + body.velocity * tick
  body.at = vec2(clamp(free.x, back_wall, front_wall), clamp(free.y, ceiling, floor))
  if body.at.x != free.x and body.at.x * body.velocity.x > 0 { body.velocity.x *= -0.3 }
  if body.at.y != free.y { body.velocity *= vec2(0.98, -0.3) }
  body.spin = body.velocity.x * 0.2
  body
}

fn jostled(take a: Body, take b: Body) -> (Body, Body) {
  overlap = elbow_room - (b.at - a.at).length()
  apart = (b.at - a.at).normalize() else vec2(0.6, -0.8)
  closing = max((a.velocity - b.velocity).dot(apart), 0)
  a.at -= apart * (overlap * 0.25)
  b.at += apart * (overlap * 0.25)
  a.velocity -= apart * (closing * 0.55)
  b.velocity += apart * (closing * 0.55)
  (a, b)
}

// The doorway is narrow, so things go out one at a time, and faster from a full room.
fn spill_thing(hut: Hut, edit belongings: Belongings, edit dice: Dice) {
  interval = min(1 + 500 / (belongings.tally().indoors + 1), 25)
  if hut.ticks % interval != 0 { return }

  at_door = belongings.ids_where(thing => thing.place == :indoors and is_at_door(thing.body))
  if dice.pick(at_door) is some(id) { _ = belongings.send(id, :airborne, leaving(hut, edit dice)) }
}

fn spill_earth(hut: Hut, edit ground: Ground, edit dice: Dice) {
  for mote in reverse 0..ground.earth.indoors.size {
    if is_at_door(ground.earth.indoors[mote].body) { ground.spill(mote, leaving(hut, edit dice)) }
  }
}

fn is_at_door(body: Body) -> Bool { body.at.x > doorway.x - 4 }

// A body that's shooting off the end of the open door, in the world's coordinates.
fn leaving(hut: Hut, edit dice: Dice) -> Body {
  at = hut.to_world(vec2(47, -3) + dice.jitter(2))
  heading = direction(dice.between(-0.9, 0.5)) * vec2(hut.facing, 1)
  speed = dice.between(8, 62)
  Body { at, velocity: heading * speed, spin: dice.between(-9, 9) }
}
