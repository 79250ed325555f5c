// What the front door takes in when it hits the ground.
import shading { Vec2 }
import ../rules/belongings { Belongings, gives_worms_nothing, leaves_mortar_alone }
import ../rules/body { Body }
import ./ground { Ground }
import ./hut { Hut }
import ./land
import ./raking { deepest_bite }

const mouthful_radius: F32 = 3
const scoop_radius: F32 = 44
const scoop_depth: F32 = 28

// Every strike gets a mouthful of earth, which pours out again before the next peck.
pub fn bite_earth(hut: Hut, edit ground: Ground) {
  for cell in land.cells_within(hut.beak(), mouthful_radius) {
    at = land.center_of(cell)
    if at.y < deepest_bite { ground.swallow(cell, Body { at: hut.to_inside(at) }) }
  }
}

// Takes back the belongings near the beak, and returns how many there were. The worms' furniture
// has to be knocked down first.
pub fn scoop(hut: Hut, edit belongings: Belongings) -> Int {
  claim gives_worms_nothing(old belongings, belongings)
  claim leaves_mortar_alone(old belongings, belongings)

  beak = hut.beak()
  found = belongings.ids_where(
    thing => thing.place is :airborne | :buried | :towed(_) and is_in_reach(thing.body.at - beak)
  )
  for id in found { take_in(hut, id, edit belongings) }
  found.size
}

fn is_in_reach(offset: Vec2) -> Bool { offset.length() < scoop_radius and offset.y < scoop_depth }

// Takes in whatever a worm is towing.
pub fn take_load(hut: Hut, worm: Int, edit belongings: Belongings) {
  claim gives_worms_nothing(old belongings, belongings) and not belongings.is_taken(:towed(worm))
  claim leaves_mortar_alone(old belongings, belongings)

  load = belongings.things.find_where(thing => thing.place == :towed(worm)) else return
  take_in(hut, load, edit belongings)
}

fn take_in(hut: Hut, id: Int, edit belongings: Belongings) {
  body = belongings.things[id].body
  _ = belongings.send(id, :indoors, Body { at: hut.to_inside(body.at), angle: body.angle, spin: 8 })
}
