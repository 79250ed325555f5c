// What the front door takes in when it hits the ground.
import shading { Vec2 }
import ../rules/belongings { Belongings }
import ../rules/body { Body }
import ./ground { Ground }
import ./hut { Hut }
import ./land
import ./raking { deepest_bite }

const mouthful_radius: F32 = 3
const scoop_radius: F32 = 44
const scoop_depth: F32 = 28

// Every strike gets a mouthful of earth, which pours out again before the next peck.
pub fn bite_earth(hut: Hut, edit ground: Ground) {
  for cell in land.cells_within(hut.beak(), mouthful_radius) {
    at = land.center_of(cell)
    if at.y < deepest_bite { ground.swallow(cell, Body { at: hut.to_inside(at) }) }
  }
}

// Takes back the belongings near the beak, and returns how many there were. The worms' furniture
// has to be knocked down first.
pub fn scoop(hut: Hut, edit belongings: Belongings) -> Int {
  beak = hut.beak()
  found = belongings.ids_where(
    thing => thing.place is not :indoors | :displayed(_) and is_in_reach(thing.body.at - beak)
  )
  for id in found { take_in(hut, id, edit belongings) }
  found.size
}

fn is_in_reach(offset: Vec2) -> Bool { offset.length() < scoop_radius and offset.y < scoop_depth }

pub fn take_in(hut: Hut, id: Int, edit belongings: Belongings) {
  body = belongings.things[id].body
  _ = belongings.send(id, :indoors, Body { at: hut.to_inside(body.at), angle: body.angle, spin: 8 })
}
