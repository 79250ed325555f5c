// The whole world, and the order in which its parts move. It knows nothing of the page or the GPU.
import ../rules/belongings { Belongings, leaves_mortar_alone }
import ./chimney { Chimney, is_lid_pushed }
import ./chimney_spec { keeps_chimney_rules }
import ./colony { Colony, only_catches }
import ./dials { Dials }
import ./dice { Dice }
import ./ground { Ground }
import ./ground_spec { has_no_thread }
import ./hut { Hut, nearest_spot }
import ./indoors
import ./jobs_spec { jobs_agree }
import ./land
import ./luck { Luck }
import ./manners { Manners }
import ./offers_spec { keeps_offer_rules, takes_offer }
import ./outdoors
import ./outings { Outings }
import ./pecking
import ./raking
import ./seepage { Seepage }
import ./slumping
import ./trip_spec { keeps_trip_rules, uses_chimney }
import ./weather { Weather }
import ./witch { Occasion, Witch }
import ./worm { Worm }

pub type World {
  pub readonly ground: Ground,
  pub readonly hut: Hut,
  pub readonly witch: Witch = Witch(),
  pub readonly outings: Outings = Outings(),
  pub readonly belongings: Belongings,
  pub readonly colony: Colony,
  pub readonly manners: Manners = Manners(),
  pub readonly weather: Weather = Weather(Dials {}.rain),
  pub readonly chimney: Chimney = Chimney(),
  pub readonly luck: Luck = Luck(),
  pub readonly ticks: Int = 0,
  seepage: Seepage = Seepage(),
  dice: Dice,
}
  claim jobs_agree(@colony.worms, @belongings)
  // Earth's own claim counts the grains against its supply, so that has to be the one it began
  // with.
  claim every method { @ground.earth.supply == old @ground.earth.supply }
  // Nothing stays in the mortar once she's home.
  claim if @outings.trip is none {
    every thing in @belongings.things { thing.place != :in_mortar }
  }
  // Only she puts anything into the mortar, or takes anything out.
  claim every method except [step, move_witch] { leaves_mortar_alone(old @belongings, @belongings) }
  // No tap, peck or cave-in changes her trip.
  claim every method except [step, move_witch, send_witch] { identical(@outings, old @outings) }
  // Nothing that the hut or Baba Yaga does makes an offer, or changes where the last tap was.
  claim every method except [offer] {
    identical(@manners.last_tap, old @manners.last_tap)
      and if old @manners.waiting is none { @manners.waiting is none }
  }
  // No tap or peck moves the lid, or lets smoke out.
  claim every method except [step] { identical(@chimney, old @chimney) }
  // A worm that has cleared the chimney stays clear of it until it's swallowed again.
  claim every method {
    every id, worm in @colony.worms {
      if worm.errand == :leap { old @colony.worms[id].errand is :swallowed | :leap }
    }
  }
  // No tap or peck delays a swallowed worm.
  claim every pub method except [step] { @colony.belly == old @colony.belly }
  claim every method except [step, move_passengers] {
    every id, ticks in old @colony.belly.ticks_left {
      if ticks > 0 { @colony.belly.ticks_left[id] == ticks }
    }
  }

pub fn World.new(seed: u32) -> World {
  var ground = Ground.forest_floor(), dice = Dice(seed)
  colony = Colony(238, edit ground, edit dice)
  belongings = indoors.furnish(edit dice)
  World { hut: Hut(175, ground), ground, belongings, colony, dice }
}

// Seconds, for animation. They start over every few hours, before an F32 would become too coarse.
pub fn World.time(self) -> F32 { F32(@ticks % 1_000_000) * land.tick }

pub fn World.is_alarmed(self, worm: Worm) -> Bool {
  worm.errand != :swallowed and @outings.trip is some(trip) and trip.alarms(worm.head())
}

// ## A tick

// The `_spec` file of each subject spells out the rules that are claimed here.
pub fn World.step(edit self, dials: Dials) {
  claim terminates
  claim Ground.step called
  claim has_no_thread(@ground.earth.cells, @ground.tops)

  claim keeps_offer_rules(old @manners, old @hut, @manners, @hut)
  claim keeps_trip_rules(old self, self)
  claim keeps_chimney_rules(old self, self, dials.rain)

  @ticks += 1
  @luck.step()

  // The lid moves first, so that it's out of the way of whatever goes through on this tick.
  @chimney.move_lid(dials.rain, is_lid_pushed(@colony, @outings.trip))
  @move_hut(dials)
  @chimney.move_smoke(@hut)
  @move_passengers()
  if @outings.trip is none { @witch.look_around(@hut, @chimney) }
  @witch.step(@hut, @belongings.share_lost())
  outdoors.step(edit @belongings, @ground)
  @colony.step(dials.rain, edit @ground, edit @belongings, edit @dice)
  @move_earth(dials)
  @move_witch()
}

fn World.move_hut(edit self, dials: Dials) {
  claim keeps_offer_rules(old @manners, old @hut, @manners, @hut)
  claim only_catches(old @colony, @colony)

  if @manners.is_ready(@hut, dials.hunger) { @choose_spot() }
  @hut.step(@ground, dials)
  raking.rake(@hut, dials.kick, @manners.aim.deepest_row(), edit @ground, edit @dice)
  raking.scatter(@hut, dials.kick, edit @belongings, @ground, edit @dice)
  if @hut.is_striking() { pecking.bite_earth(@hut, edit @ground) }
  if @hut.is_snapping() { @snap() }
}

fn World.choose_spot(edit self) {
  claim @manners.waiting is none and @hut.act is :turn | :walk
  claim if old @manners.waiting is some(plan) {
    @manners.aim == :offer and identical(@hut.spot, nearest_spot(plan.x))
  }

  spec walks_on = old (@hut.act == :walk and @manners.lengthens_walk)
  spec leaves_offer = old @manners.aim == :offer and not walks_on
  claim @manners.was_called_off
    == (old @hut.act != :rest and (old @manners.was_called_off or leaves_offer))

  was_raiding = @manners.aim is :raid(_)
  plan = @manners.choose(@hut, @colony, @belongings, @ground, edit @dice)
  @hut.go_for(plan.x, plan.strokes)
  if plan.aim is :raid(_) and not was_raiding {
    @luck.begin_raid()
    @notice_from_stove(:raid)
  }
}

// The door shuts on any worm that's there, and with luck on some belongings too.
fn World.snap(edit self) {
  claim identical(@hut, old @hut) and identical(@manners, old @manners)
  claim only_catches(old @colony, @colony)

  if @colony.feed(@hut, edit @belongings) { @notice_from_stove(:worm) }
  if @luck.try_scoop(@manners.aim, @hut, edit @belongings, edit @dice) {
    @notice_from_stove(:scoop)
  }
}

// While she's out, she has other things to talk about.
fn World.notice_from_stove(edit self, occasion: Occasion) {
  if @outings.trip is none { @witch.notice(occasion) }
}

fn World.move_passengers(edit self) {
  claim identical(@hut, old @hut) and identical(@manners, old @manners)
  claim every id, ticks in old @colony.belly.ticks_left {
    @colony.belly.ticks_left[id] == max(ticks - 1, 0)
      and if @colony.worms[id].errand == :leap {
        ticks == 1 or old @colony.worms[id].errand == :leap
      }
  }

  indoors.step(@hut, edit @belongings, edit @ground, edit @dice)
  @colony.move_escapers(@hut)
}

fn World.move_earth(edit self, dials: Dials) {
  claim identical(@hut, old @hut) and identical(@manners, old @manners)
  claim has_no_thread(@ground.earth.cells, @ground.tops)

  for x in @weather.step(dials.rain, @ground, edit @dice) { @seepage.splash(x) }
  @seepage.step(edit @ground, edit @dice)
  slumping.step(edit @ground, edit @dice)
  @ground.step(edit @dice)
  slumping.topple_threads(edit @ground, edit @dice)
}

// She moves after the earth does, so that she digs herself out of whatever has just fallen on her.
fn World.move_witch(edit self) {
  proved require has_no_thread(@ground.earth.cells, @ground.tops)
  claim has_no_thread(@ground.earth.cells, @ground.tops) and keeps_trip_rules(old self, self)
  claim identical(@hut, old @hut) and identical(@manners, old @manners)
  claim identical(@colony, old @colony)
  claim if uses_chimney(old @outings.trip, @outings.trip) {
    old @outings.trip is some(trip) and trip.pushes_lid()
  }

  @outings.step(@hut, edit @witch, edit @ground, edit @belongings, edit @dice)
}

// ## What the viewer does

// Suggests that the hut dig at x.
pub fn World.offer(edit self, x: F32) {
  claim terminates
  claim identical(@hut, old @hut) and takes_offer(x, old @manners, @hut, @manners)

  @manners.offer(x, @hut)
  @colony.lure(x, @ground, edit @dice)
  @notice_from_stove(:tap)
}

// Sends Baba Yaga out, unless she's out already or has nothing to fetch.
pub fn World.send_witch(edit self) {
  claim identical(@hut, old @hut) and identical(@manners, old @manners)
  claim identical(@belongings, old @belongings)
  claim if old @outings.trip is none and @outings.trip is some(trip) {
    trip.stage == :launch and trip.ticks == 0
  }

  claim if old @outings.trip is none {
    (@outings.trip is none) == every thing in @belongings.things { thing.place == :indoors }
  } else {
    identical(self, old self)
  }

  @outings.send(@hut, @belongings, edit @witch)
}
