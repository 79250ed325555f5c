// How the hut chooses where to dig next.
import ../rules/belongings { Belongings }
import ../rules/floor_plan { Room, room_size }
import ./colony { Colony }
import ./dials { Percent, dialed }
import ./dice { Dice }
import ./errands { clutter_level }
import ./ground { Ground }
import ./household { things_in }
import ./hut { Hut, most_strokes, nearest_spot }
import ./land { whole }
import ./offers_spec { may_call_away }
import ./raking { deepest_bite }

// Only these rooms are shallow enough for the hut to break into.
const rooms_in_reach: [Room; _] = [:parlor, :bathroom]
const things_worth_a_raid = 10
const pecks_between_raids = 13
const longest_raid = 5

// With fewer things than this indoors, Baba Yaga insists that it go and look for the rest.
const bare_cupboard = 80

// A tap no further than this from an offered spot is meant for that spot.
const fingertip: F32 = 10

pub type Aim = worm | offer | strays | raid(Room) | heap
pub data Plan { aim: Aim, x: F32, strokes: Int }

// The row at which the claws stop biting. The hut only digs deep when it has good reason to.
pub fn Aim.deepest_row(self) -> Int {
  match self {
    :worm | :strays | :heap => 166
    :offer | :raid(_) => deepest_bite
  }
}

// A tap makes an offer, which is `waiting` until the hut sets out for it, and is then the hut's
// `aim`. The star marks it all that time. It `lengthens_walk` if it was beyond the hut's spot when
// it was tapped. `last_tap` is the exact place, even of a tap that joined an earlier offer.
//
// `was_called_off` is whether the hut has left one offered spot for another since its last peck.
// `pecks` counts from when the last raid began or ended.
pub type Manners {
  pub readonly aim: Aim = :heap,
  pub readonly waiting: Plan? = none,
  pub readonly lengthens_walk: Bool = false,
  pub readonly last_tap: F32? = none,
  pub readonly was_called_off: Bool = false,
  pecks: Int = 0,
}
  claim if @waiting is some(plan) { plan.aim == :offer and plan.strokes <= most_strokes }
  // The two deep rooms are never raided.
  claim @aim != :raid(:bedroom) and @aim != :raid(:ballroom)

pub fn Manners.new() -> Manners { Manners {} }

// Tapping a spot again earns it another round, or one more stroke in a round that's still to come.
// The spot stays where it was first offered, so that it doesn't drift away from a shaky finger.
pub fn Manners.offer(edit self, x: F32, hut: Hut) {
  @last_tap = x
  if edit @waiting is some(plan) and is_same_spot(x, plan.x) {
    plan.strokes = min(plan.strokes + 1, most_strokes)
  } else {
    spot = if @has_accepted(x, hut) { hut.spot } else { x }
    @waiting = Plan { aim: :offer, x: spot, strokes: 3 }
    @lengthens_walk = hut.is_on_way_to(spot)
  }
}

// Taps that are too near a side, or beyond it, all send the hut to one spot.
fn is_same_spot(a: F32, b: F32) -> Bool {
  (a - b).abs() <= fingertip or nearest_spot(a) == nearest_spot(b)
}

// Whether the hut is heading for x, or working there, because it was offered.
fn Manners.has_accepted(self, x: F32, hut: Hut) -> Bool {
  @aim == :offer and hut.act != :rest and is_same_spot(x, hut.spot)
}

// The star is where the hut will dig for the offer that it has yet to peck.
pub fn Manners.star(self, hut: Hut) -> F32? {
  claim if @waiting is some(plan) { identical(result, some(nearest_spot(plan.x))) }

  if @waiting is some(plan) { return nearest_spot(plan.x) }
  if @aim == :offer and hut.act is not :gulp | :rest { hut.spot } else { none }
}

// It drops anything but a peck for a new spot that it's offered. But it finishes its round before
// it starts another at the same one, and once it has been called off, it will only walk further.
// With no offer, it waits until it's hungry.
pub fn Manners.is_ready(self, hut: Hut, hunger: Percent) -> Bool {
  claim if result {
    hut.act == :rest or (may_call_away(self, hut) and hut.act is not :tip | :peck)
  }

  if @waiting is some(plan) {
    is_new = not @has_accepted(plan.x, hut)
    return match hut.act {
      :rest => true
      :walk => is_new and (not @was_called_off or @lengthens_walk)
      :peer | :rake => is_new and not @was_called_off
      :turn | :tip | :peck | :gulp => false
    }
  }

  hut.act == :rest and hunger > 0 and F32(hut.ticks) >= dialed(hunger, 9, 0).powi(3)
}

pub fn Manners.choose(
  edit self,
  hut: Hut,
  colony: Colony,
  belongings: Belongings,
  ground: Ground,
  edit dice: Dice,
) -> Plan {
  // It only comes to rest by pecking, which starts the count again.
  if hut.act == :rest {
    @was_called_off = false
  } else if @aim == :offer and not (hut.act == :walk and @lengthens_walk) {
    @was_called_off = true
  }

  plan = @waiting.take()
    else @raid(belongings)
    else @tidy_up(belongings)
    else hunt(hut, colony)
    else forage(ground, edit dice)

  @pecks = if (plan.aim is :raid(_)) == (@aim is :raid(_)) { @pecks + 1 } else { 1 }
  @aim = plan.aim
  plan
}

// A raid goes on at one spot, deeper each time, until the room is emptied or the hut loses heart.
fn Manners.raid(self, belongings: Belongings) -> Plan? {
  if @aim is :raid(room) {
    loot = belongings.things.count(
      thing => thing.place is not :indoors | :in_mortar
        and (thing.body.at - room.floor()).length() < room_size.y
    )
    is_over = @pecks >= longest_raid or loot < 6
    return if is_over { none } else { Plan { aim: @aim, x: room.x, strokes: 6 } }
  }

  richest = try rooms_in_reach.max_by(room => things_in(room, belongings))
  if @pecks < pecks_between_raids or things_in(richest, belongings) < things_worth_a_raid {
    return none
  }

  Plan { aim: :raid(richest), x: richest.x, strokes: 6 }
}

// Goes to where the most strays lie together, but never twice running, since it has to eat too.
fn Manners.tidy_up(self, belongings: Belongings) -> Plan? {
  if @aim == :strays or belongings.tally().indoors >= bare_cupboard { return none }
  strays = belongings.things
    .filter(thing => thing.place == :buried and thing.body.at.y < clutter_level)
    .map(thing => thing.body.at)
  thickest = try strays.max_by(at => strays.count(other => (other - at).length() < 30))
  Plan { aim: :strays, x: thickest.x, strokes: 2 }
}

fn hunt(hut: Hut, colony: Colony) -> Plan? {
  baskers = colony.worms.filter(worm => worm.errand == :bask and worm.has_arrived())
  prey = try baskers.min_by(worm => whole((worm.track.x - hut.beak().x).abs()))
  Plan { aim: :worm, x: prey.track.x, strokes: 3 }
}

// With no worm in sight it tries high ground, which keeps the clearing roughly level.
fn forage(ground: Ground, edit dice: Dice) -> Plan {
  var highest = dice.between(0, land.width)
  for _ in 0..4 {
    other = dice.between(0, land.width)
    if ground.top_at(other) < ground.top_at(highest) { highest = other }
  }

  Plan { aim: :heap, x: highest, strokes: 4 }
}
