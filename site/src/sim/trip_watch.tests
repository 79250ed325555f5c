// Fails a long run as soon as one of Baba Yaga's trips breaks a rule.
import shading { Vec2, vec2 }
import ../rules/belongings { Thing }
import ./land { whole }
import ./trip { Trip }
import ./world { World }

// `trip` and `things` are how they were on the last tick. `delivered` counts all that she has
// brought home.
pub type TripWatch {
  trip: Trip? = none,
  things: List<Thing>,
  ticks_out: Int = 0,
  pub readonly trips: Int = 0,
  pub readonly delivered: Int = 0,
}

pub fn TripWatch.new(world: World) -> TripWatch { TripWatch { things: world.belongings.things } }

// Call this after every tick.
pub fn TripWatch.look_at(edit self, world: World) {
  tally = world.belongings.tally()
  expect tally.indoors + tally.airborne + tally.buried + tally.with_worms + tally.in_mortar == 180
  expect tally.in_mortar <= if world.outings.trip is none { 0 } else { 20 }

  if @trip is some(before) {
    look_at_flight(before, world)
    @delivered += load_delivered(before, @things, world)
    @trips += Int(world.outings.trip is none)
  }

  @ticks_out = if world.outings.trip is none { 0 } else { @ticks_out + 1 }
  expect @ticks_out < 60 * 60
  (@trip, @things) = (world.outings.trip, world.belongings.things)
}

fn look_at_flight(before: Trip, world: World) {
  trip = world.outings.trip else {
    expect world.hut.to_inside(before.mortar.at).length() < 30
    return
  }

  // She never jumps. A pecking hut's chimney moves fast, and she has to keep up with it.
  at = trip.mortar.at
  expect (at - before.mortar.at).length()
    < if before.stage is :launch | :homeward | :landing { 16 } else { 6 }
  expect -20 < at.x < 500 and -50 < at.y < 230

  if trip.is_in_hut() != before.is_in_hut() {
    expect (at - world.hut.to_world(vec2(-20, -65))).length() < 5
  }

  if not trip.is_in_hut() { expect_no_earth_around(at, world) }
}

// This finds the cells for itself, since the claim about them shares that job with the pestle.
fn expect_no_earth_around(at: Vec2, world: World) {
  for y in max(whole(at.y) - 11, 0)..min(whole(at.y) + 12, 240) {
    for x in max(whole(at.x) - 11, 0)..min(whole(at.x) + 12, 480) {
      is_inside = (vec2(F32(x), F32(y)) + 0.5 - at).length() < 11
      expect not (is_inside and world.ground.is_solid(x, y))
    }
  }
}

fn load_delivered(before: Trip, things: [Thing], world: World) -> Int {
  for id, thing in things {
    place = world.belongings.things[id].place
    if thing.place == :in_mortar {
      expect place == if world.outings.trip is none { :indoors } else { :in_mortar }
    } else if place == :in_mortar and thing.place != :indoors {
      // A falling thing may have come a few grains nearer since the last tick.
      expect (thing.body.at - before.mortar.at).length() < 15 + 6
    }
  }

  if world.outings.trip is none { things.count(thing => thing.place == :in_mortar) } else { 0 }
}
