// What a step of the world has to do about Baba Yaga's trips.
import ../rules/floor_plan { Room }
import ./household { things_in }
import ./outings { Outings }
import ./shaft { is_cleared }
import ./trip { Trip }
import ./world { World }

pub spec fn keeps_trip_rules(world: World, next: World) -> Bool {
  keeps_time(world.outings, next.outings)
    and goes_when_she_has_had_enough(world, next)
    and keeps_load(world, next)
    and is_clear_of_earth(next)
}

// A trip that goes on is a tick older. Her time at home starts again as she lands, and then gains a
// tick with each step.
spec fn keeps_time(outings: Outings, next: Outings) -> Bool {
  trip = outings.trip else return next.ticks_at_home == outings.ticks_at_home + 1
  if next.trip is some(after) { after.ticks == trip.ticks + 1 } else { next.ticks_at_home == 0 }
}

// She goes out by herself just when she has been home for two minutes, and has good reason to.
spec fn goes_when_she_has_had_enough(world: World, next: World) -> Bool {
  has_had_enough = next.outings.ticks_at_home >= 2 * 60 * 60
    and next.belongings.things.count(thing => thing.place == :indoors) < 90
    and any room: Room { things_in(room, next.belongings) >= 10 }
  if world.outings.trip is none { (next.outings.trip is not none) == has_had_enough }
}

// What's in the mortar stays there until she's home, and then it's indoors.
spec fn keeps_load(world: World, next: World) -> Bool {
  every id, thing in world.belongings.things {
    if thing.place == :in_mortar {
      next.belongings.things[id].place
        == if next.outings.trip is none { :indoors } else { :in_mortar }
    }
  }
}

// No tick ends with her in solid earth.
spec fn is_clear_of_earth(world: World) -> Bool {
  if world.outings.trip is some(trip) {
    trip.is_in_hut() or is_cleared(trip.mortar.at, world.ground)
  }
}

// She goes from inside the hut to outside it, or back.
pub spec fn uses_chimney(trip: Trip?, next: Trip?) -> Bool {
  trip is some(before) and next is some(after) and before.is_in_hut() != after.is_in_hut()
}
