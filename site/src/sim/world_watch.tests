// Fails a long run as soon as it breaks a rule that should hold at every moment.
import shading { Vec2, vec2 }
import ../rules/grain { Soil }
import ./dials { Dials }
import ./ground { Ground }
import ./lid_watch { LidWatch }
import ./thread_watch { ThreadWatch }
import ./trip_watch { TripWatch }
import ./world { World }
import ./worm { Worm }

// `worms` is how they were on the last tick. The other lists have the tick on which each worm last
// got anywhere, and on which each thing was last out of the air.
pub type WorldWatch {
  threads: ThreadWatch = ThreadWatch(),
  pub readonly witch: TripWatch,
  lid: LidWatch,
  grains: List<Int>,
  worms: List<Worm>,
  progressed_at: List<Int> = List.filled(14, 0),
  rested_at: List<Int> = List.filled(180, 0),
  indoors_before_tipping: Int = 0,
  delivered_before_tipping: Int = 0,
  has_kept_earth: Bool = false,
  pub readonly pecks: Int = 0,
  pub readonly escapes: Int = 0,
}

pub fn WorldWatch.new(world: World) -> WorldWatch {
  WorldWatch {
    witch: TripWatch(world),
    lid: LidWatch(world),
    grains: census(world.ground),
    worms: world.colony.worms,
  }
}

// This counts for itself, and doesn't use Earth's own sums.
pub fn census(ground: Ground) -> List<Int> {
  var counts = List.filled(Soil.all.size, 0)
  for cell in ground.earth.cells {
    if cell is some(grain) { counts[Int(grain.soil)] += 1 }
  }

  for mote in ground.earth.airborne + ground.earth.indoors { counts[Int(mote.grain.soil)] += 1 }
  counts
}

pub fn WorldWatch.play(edit self, edit world: World, dials: Dials, ticks: Int) {
  for _ in 0..ticks {
    world.step(dials)
    @threads.look_at(world.ground)
    @witch.look_at(world)
    @lid.look_at(world)
    @look_at_earth(world)
    @look_at_hut(world, dials)
    @look_at_things(world)
    @look_at_worms(world)
  }
}

// This plays nothing if the world is there already.
pub fn WorldWatch.play_until(
  edit self,
  edit world: World,
  dials: Dials,
  is_done: fn(World) -> Bool,
) {
  deadline = world.ticks + 5 * 60 * 60
  while not is_done(world) {
    expect world.ticks < deadline
    @play(edit world, dials, 1)
  }
}

// Something that's falling may get a few grains into the bottom before it's stopped.
fn is_in_world(at: Vec2) -> Bool { 0 <= at.x < 480 and -200 < at.y < 248 }

fn WorldWatch.look_at_earth(self, world: World) {
  ground = world.ground
  for mote in ground.earth.airborne { expect is_in_world(mote.body.at) }
  if world.ticks % 60 != 0 { return }

  expect census(ground) == @grains
  for x, top in ground.tops {
    expect ground.is_solid(x, top) and not ground.is_solid(x, top - 1)
  }

  // Shafts and pits come and go, but the clearing never wears down to the deep rooms.
  expect ground.tops.count(top => top > 210) < 60
}

fn WorldWatch.look_at_hut(edit self, world: World, dials: Dials) {
  hut = world.hut
  expect 0 < hut.at.x < 480 and 0 < hut.at.y < 220
  expect hut.ticks < 13 * 60 or (hut.act == :rest and dials.hunger == 0)
  @pecks += Int(hut.is_snapping())
  if hut.ticks != 0 { return }

  indoors = world.belongings.things.count(thing => thing.place == :indoors)
  if hut.act == :tip {
    (@indoors_before_tipping, @delivered_before_tipping) = (indoors, @witch.delivered)
  }

  if hut.act == :peck {
    arrivals = @witch.delivered - @delivered_before_tipping
    expect indoors < @indoors_before_tipping + arrivals or @indoors_before_tipping == 0

    // Once in thousands of pecks, a bouncing grain misses the door and has to wait for the next.
    has_kept_earth = not world.ground.earth.indoors.is_empty()
    expect not (has_kept_earth and @has_kept_earth)
    @has_kept_earth = has_kept_earth
  }
}

fn WorldWatch.look_at_things(edit self, world: World) {
  for id, thing in world.belongings.things {
    at = thing.body.at
    if thing.place == :indoors {
      expect at.length() < 105
    } else if thing.place == :in_mortar {
      expect at.length() <= 15
    } else {
      expect 0 < at.x < 480 and -200 < at.y < 241
    }

    if thing.place != :airborne { @rested_at[id] = world.ticks }
    expect world.ticks - @rested_at[id] < 15 * 60
    if thing.place is :towed(worm) {
      expect world.colony.worms[worm].errand is :tow(job) and job.thing == id
    }
  }
}

fn WorldWatch.look_at_worms(edit self, world: World) {
  for id, worm in world.colony.worms {
    before = @worms[id]
    waited = world.ticks - @progressed_at[id]
    if worm.errand == :swallowed {
      expect before.errand != :swallowed or waited < 7 * 60
    } else {
      expect is_in_world(worm.head())
      expect waited < (if before.has_arrived() { 20 } else { 15 }) * 60
    }

    if before.errand == :swallowed and worm.errand != :swallowed {
      // A worm keeps ten grains from the sides, even if the chimney doesn't.
      chimney = world.hut.to_world(vec2(-20, -72))
      expect (worm.head() - vec2(chimney.x.clamp(10, 470), chimney.y)).length() < 6
      @escapes += 1
    }

    // A worm that has come all the way to a stray thing doesn't leave without it, unless it's eaten
    // or a tap calls it up.
    if before.errand is :fetch(job) and before.has_arrived() {
      thing = world.belongings.things[job.thing]
      is_at_hand =
        thing.place is not :indoors | :in_mortar and (thing.body.at - before.head()).length() < 9
      if is_at_hand {
        expect thing.place == :towed(id) or worm.errand is :swallowed | :bask
      }
    }

    // A tap can renew a worm's basking on the spot.
    is_renewed = worm.errand == :bask and worm.patience > before.patience

    // A leap and the float down after it are timed as one.
    is_new_errand =
      worm.errand != before.errand and (before.errand, worm.errand) != (:leap, :parachute)
    if is_new_errand or worm.route != before.route or is_renewed {
      @progressed_at[id] = world.ticks
    }
  }

  @worms = world.colony.worms
}
