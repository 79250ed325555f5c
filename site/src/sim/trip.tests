import shading { vec2 }
import ../rules/belongings { Tally }
import ../rules/floor_plan { Room }
import ./dice { Dice }
import ./household { things_in }
import ./plots { block, dig_out }
import ./props { bury }
import ./runs { run_until, sated }
import ./trip_watch { TripWatch }
import ./world {
  World, edit_ground, edit_things, step_witch_alone, move_worms_into, step_witch_and_earth,
}

// She's in the flue, or on the last swoop down to it.
pub fn is_using_chimney(trip: Trip) -> Bool {
  trip.is_in_hut() or (trip.stage == :homeward and trip.ends - trip.ticks < 25)
}

test "with everything indoors, she stays by the stove and says why" {
  var world = World(1)
  world.send_witch()
  expect world.outings.trip is none
  expect world.witch.remark() == "There's nothing to fetch. I've counted twice."
  expect world.belongings.tally() == Tally { indoors: 180 }
}

fn after_one_spill() -> World {
  var world = World(1)
  world.offer(200)
  run_until(edit world, sated, now => now.hut.act == :gulp)
  run_until(edit world, sated, now => now.belongings.tally().airborne == 0)
  world
}

test "she fetches a spill, however often she's sent, and it all arrives indoors" {
  var world = after_one_spill(), load = 0, ticks = 0
  indoors = world.belongings.tally().indoors
  world.send_witch()
  while world.outings.trip is some(trip) {
    expect trip.ticks == ticks and ticks < 60 * 60
    if ticks == 3 * 60 { expect trip.stage != :launch }
    load = world.belongings.tally().in_mortar
    if ticks % 20 == 0 { world.send_witch() }
    world.step(sated)
    ticks += 1
  }

  tally = world.belongings.tally()
  expect load >= 1 and tally.in_mortar == 0 and tally.indoors == indoors + load
}

// Plays a trip through, and returns the things that she took, in order.
fn haul_of_trip(edit world: World, has_company: Bool = true) -> List<Int> {
  var haul = List<Int>()
  world.send_witch()
  while world.outings.trip is not none {
    if has_company { world.step(sated) } else { step_witch_and_earth(edit world) }
    haul += world.belongings
      .ids_where(thing => thing.place == :in_mortar)
      .filter(id => not haul.has(id))
  }

  haul
}

type Column = Int where 5 <= it <= 475
type Row = Int where 150 <= it <= 239

test "she digs for a stray at any depth, and leaves no hole" (column: Column, row: Row) {
  set_time_limit(5m)
  var world = World(1)
  edit_things(edit world, (edit all) => bury(edit all, 3, vec2(F32(column), F32(row))))
  _ = haul_of_trip(edit world, has_company: false)
  expect world.belongings.things[3].place == :indoors
  expect world.ground.surface_at(F32(column)).y < 170
}

fn set_scene(edit world: World) {
  for (room, count) in [(Room.parlor, 9), (:bedroom, 16), (:ballroom, 21), (:bathroom, 16)] {
    move_worms_into(edit world, room, count)
    expect things_in(room, world.belongings) == count
  }
}

test "she takes the clock and 19 more from the fullest room, and goes next to the bathroom" {
  set_time_limit(2m)
  var world = World(each(1, 2, 3))
  set_scene(edit world)
  before = copy world.belongings
  haul = haul_of_trip(edit world)
  expect haul.size == 20 and before.things[haul[0]].kind == :clock
  expect haul.all(id => (before.things[id].body.at - Room.ballroom.floor()).length() < 31)
  expect world.belongings.tally().indoors == before.tally().indoors + 20

  set_scene(edit world)
  expect before.things[haul_of_trip(edit world)[0]].kind == :teacup
}

test "she takes a room's heirloom, then its furniture, then strays, and nothing from another room" {
  set_time_limit(2m)
  (room, heirloom) = each((Room.parlor, 0), (:bathroom, 1), (:bedroom, 2), (:ballroom, 3))
  var world = World(1)
  move_worms_into(edit world, room, 12)
  move_worms_into(edit world, if room == :ballroom { :bedroom } else { :ballroom }, 5)
  furniture = world.belongings.ids_where(
    thing => thing.place is :displayed(_) and (thing.body.at - room.floor()).length() < 31
  )

  // She has to pass right by the first.
  for (id, x) in [(178, room.x), (179, F32(20))] {
    at = world.ground.surface_at(x)
    edit_things(edit world, (edit all) => bury(edit all, id, at))
  }

  haul = haul_of_trip(edit world, has_company: false)
  expect haul[0] == heirloom and haul[..12].sorted() == furniture and haul[12..] == [178, 179]
}

// Far apart and deep down, there are more of these than she has time to dig for.
test "when it's time to go home she leaves the rest, wherever she has got to" (seed: u32) {
  set_time_limit(10m)
  var world = World(seed), dice = Dice(seed), ticks = 0
  for id in 0..12 {
    edit_things(
      edit world,
      (edit all) => bury(edit all, id, vec2(F32(20 + id * 40), dice.between(190, 239))),
    )
  }

  var watch = TripWatch(world)
  world.send_witch()
  while world.outings.trip is not none {
    step_witch_and_earth(edit world)
    watch.look_at(world)
    ticks += 1
  }

  expect 44 * 60 < ticks < 60 * 60 and 3 <= watch.delivered < 12
}

test "she gets the furniture from the sides of a room whose middle is a deep pit" {
  var world = World(1)
  move_worms_into(edit world, :parlor, 5)
  edit_ground(edit world, (edit ground) => dig_out(edit ground, block(290 - 16, 0, 290 + 17, 225)))
  world.send_witch()
  for _ in 0..5 * 60 { step_witch_alone(edit world) }
  expect world.belongings.tally().in_mortar == 5
}
