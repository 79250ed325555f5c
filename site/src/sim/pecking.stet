// What the front door takes in when it hits the ground.
import ../rules/belongings { Belongings }
import ../rules/body { Body }
import ./ground { Ground }
import ./hut { Hut }
import ./land
import ./raking { deepest_bite }

const mouthful_radius: F32 = 3
const scoop_radius: F32 = 38

// Every strike gets a mouthful of earth, which pours out again before the next peck.
pub fn bite_earth(hut: Hut, edit ground: Ground) {
  for cell in land.cells_within(hut.beak(), mouthful_radius) {
    at = land.center_of(cell)
    if at.y < deepest_bite { ground.swallow(cell, Body { at: hut.to_inside(at) }) }
  }
}

// Takes back every belonging that's near the beak, whoever has it, and returns how many there were.
pub fn scoop(hut: Hut, edit belongings: Belongings) -> Int {
  beak = hut.beak()
  found = belongings.ids_where(
    thing => thing.place != :indoors and (thing.body.at - beak).length() < scoop_radius
  )
  for id in found {
    body = belongings.things[id].body
    _ = belongings.send(id, :indoors, Body {
      at: hut.to_inside(body.at),
      angle: body.angle,
      spin: 8,
    })
  }

  found.size
}
