import ../rules/belongings { Tally }
import ./dials { Dials }
import ./world { World }

const sated = Dials { hunger: 0 }

test "with everything indoors, she stays by the stove and says why" {
  var world = World(1)
  world.send_witch()
  expect world.trip is none
  expect world.witch.remark() == "There's nothing to fetch. I've counted twice."
  expect world.belongings.tally() == Tally { indoors: 180 }
}

fn after_one_spill() -> World {
  var world = World(1)
  world.offer(200)
  while world.hut.act != :gulp { world.step(sated) }
  while world.belongings.tally().airborne > 0 { world.step(sated) }
  world
}

test "she fetches a spill, however often she's sent, and it all arrives indoors" {
  var world = after_one_spill(), load = 0, ticks = 0
  indoors = world.belongings.tally().indoors
  world.send_witch()
  while world.trip is some(trip) {
    expect trip.ticks == ticks and ticks < 60 * 60
    if ticks == 3 * 60 { expect trip.stage != :launch }
    load = world.belongings.tally().in_mortar
    if ticks % 20 == 0 { world.send_witch() }
    world.step(sated)
    ticks += 1
  }

  tally = world.belongings.tally()
  expect load >= 1 and tally.in_mortar == 0 and tally.indoors == indoors + load
}
