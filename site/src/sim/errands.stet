// How an idle worm chooses what to do next.
import shading { Vec2, vec2 }
import ../rules/belongings { Belongings }
import ../rules/floor_plan { niches }
import ./dials { Percent, dialed }
import ./dice { Dice }
import ./ground { Ground }
import ./household { Household }
import ./land { ticks_per_second }
import ./passages
import ./worm { Job, Worm }

// The hut goes after the strays above this row, and the worms bring up those below it.
pub const clutter_level: F32 = 185

// A load trails nearly this far behind its worm's head.
const trailing_distance: F32 = 25

// A free niche in a finished room, and the handiest stray thing that would suit it. No two worms go
// after the same thing, or the same niche.
pub fn find_job(
  worm: Worm,
  taken: [Job],
  household: Household,
  belongings: Belongings,
  ground: Ground,
  edit dice: Dice,
) -> Job? {
  claim if result is some(job) { job.is_sound() }
  claim if result is some(job) and job.niche is some(niche) {
    not belongings.is_taken(:displayed(niche)) and every other in taken { other.niche != niche }
  }

  first = dice.below(niches.size)
  for offset in 0..niches.size {
    number = (first + offset) % niches.size
    niche = niches[number]
    if household.state_of(niche.room) != :ready or ground.is_solid_at(niche.place()) { continue }
    if taken.any(job => job.niche == number) or belongings.is_taken(:displayed(number)) { continue }

    strays = belongings.ids_where(thing => thing.kind == niche.kind and thing.place == :buried)
    unclaimed = strays.filter(id => not taken.any(job => job.thing == id))
    handiest = unclaimed.min_by(id => bother(belongings.things[id].body.at, worm))
    if handiest is some(thing) { return Job { thing, niche: number } }
  }

  find_clutter(taken, belongings)
}

// Clutter that has fallen to the bottom of the burrow has to be carried out again. Otherwise
// everything would end up there, out of the hut's reach.
fn find_clutter(taken: [Job], belongings: Belongings) -> Job? {
  clutter =
    belongings.ids_where(thing => thing.place == :buried and thing.body.at.y > clutter_level)
  Job { thing: try clutter.first_where(id => not taken.any(job => job.thing == id)), niche: none }
}

// The nearest place on the surface that's high enough to leave clutter, or else the highest. In a
// pit it would still be clutter, and the worms' endless trips for it would wear the pit deeper. The
// place is well to one side, or the load would drop back down the shaft that it came up.
pub fn dumping_place(from: F32, ground: Ground) -> Vec2 {
  places = List.filled_by(land.width / 10 - 4, k => ground.surface_at(F32(25 + k * 10)))
  aside = places.filter(at => (at.x - from).abs() > 40)
  aside.min_by(at => (shortfall(at, ground), land.whole((at.x - from).abs()))) else never
}

// How far below the clutter's level a load might be left, by a worm that stops here.
fn shortfall(stop: Vec2, ground: Ground) -> Int {
  left = ground.surface_at(stop.x - trailing_distance)
  right = ground.surface_at(stop.x + trailing_distance)
  max(land.whole(max(stop.y + trailing_distance, max(left.y, right.y)) - clutter_level), 0)
}

// Deep things are safer to fetch.
fn bother(at: Vec2, worm: Worm) -> Int { land.whole((at - worm.head()).length() - at.y * 6) }

pub fn feels_like_basking(rain: Percent, edit dice: Dice) -> Bool {
  dice.chance(dialed(rain, 0.02, 0.6))
}

pub fn go_basking(edit worm: Worm, near: F32, ground: Ground, edit dice: Dice) {
  spot = ground.surface_at(near.clamp(25, land.width - 25)) - vec2(0, 1.5)
  worm.set_out(:bask, spot, patience: (7 + dice.below(7)) * ticks_per_second)
}

// With no work to do, a worm goes to enjoy the furniture, or else for a stroll.
pub fn pass_time(edit worm: Worm, household: Household, edit dice: Dice) {
  if dice.pick(household.rooms_that_are(:ready)) is some(room) and dice.chance(0.45) {
    seat = vec2(dice.between(7, 15) * (if dice.chance(0.5) { 1 } else { -1 }), -2.8)
    worm.set_out(:lounge, room.floor() + seat, patience: (5 + dice.below(6)) * ticks_per_second)
  } else {
    worm.set_out(:roam, passages.any_junction(edit dice))
  }
}
