import shading { vec2 }
import ../rules/body { Body }
import ../rules/grain { Grain, Soil, Wetness }
import ./thread_watch { ThreadWatch }

fn World.run_until(edit self, dials: Dials, is_done: fn(World) -> Bool, minutes: Int = 5) {
  for _ in 0..minutes * 60 * 60 {
    @step(dials)
    if is_done(self) { return }
  }

  panic("it didn't happen in {minutes} minutes")
}

fn World.ids_indoors(self) -> List<Int> { @belongings.ids_where(thing => thing.place == :indoors) }

test "nothing leaves the hut until it tips, and then every peck spills something" {
  set_time_limit(120s)
  var world = World(2)
  for _ in 0..6 {
    world.run_until(Dials {}, now => now.hut.act == :rest)
    before = world.ids_indoors()
    world.run_until(Dials {}, now => now.hut.act == :tip)
    expect world.ids_indoors() == before

    world.run_until(Dials {}, now => now.hut.act == :peck)
    expect world.ids_indoors().size < before.size
  }
}

test "a peck takes earth indoors, and it's poured out before the next" {
  var world = World(2)
  world.run_until(Dials {}, now => now.hut.act == :gulp)
  expect world.ground.earth.indoors.size > 5
  world.run_until(Dials {}, now => now.hut.act == :peck)
  expect world.ground.earth.indoors.is_empty()
}

// One world's luck is down to its dice, so this pools several. About half of all pecks gain
// nothing, and about two in five gain a handful.
test "a lucky peck scoops things back inside" {
  set_time_limit(5m)
  var gains = List<Int>()
  for seed in 1..=6 {
    var world = World(u32(seed))
    for _ in 0..6 {
      world.run_until(Dials {}, now => now.hut.act == :peck)
      before = world.ids_indoors()
      world.run_until(Dials {}, now => now.hut.act == :rest)
      gains.push(world.ids_indoors().count(id => not before.has(id)))
    }
  }

  expect gains.count(gain => gain == 0) >= 6 and gains.count(gain => gain > 3) >= 6
}

// Lays the samovar at the beak 500 times, and counts the snaps that it takes to get it back.
fn snaps_until_lucky(take world: World) -> List<Int> {
  var waits = List<Int>()
  for _ in 0..500 {
    expect world.belongings.send(0, :airborne, Body { at: world.hut.beak() })
    var snaps = 0
    while world.belongings.things[0].place != :indoors and snaps < 99 {
      world.snap()
      snaps += 1
    }

    waits.push(snaps)
  }

  waits
}

test "luck comes within four pecks, or within two at an offered spot" (seed: u32) {
  set_time_limit(2m)
  (is_offered, longest_wait) = each((false, 4), (true, 2))
  var world = World(seed)
  if is_offered { world.offer(300) }
  world.step(Dials {})
  waits = snaps_until_lucky(world)
  expect waits.min() == 1 and waits.max() == longest_wait
}

test "the hut begins by going for the worm that it has spotted" {
  var world = World(2)
  world.run_until(Dials {}, now => now.hut.is_snapping())
  expect (world.hut.beak().x - 238).abs() < 5
}

test "a hut with no hunger sleeps, until it's offered a spot" {
  var world = World(2)
  sated = Dials { hunger: 0 }
  for _ in 0..20 * 60 { world.step(sated) }
  expect world.hut.is_dozing() and world.ids_indoors().size == 180

  world.offer(70)
  world.run_until(sated, now => now.hut.is_snapping())
  expect (world.hut.beak().x - 70).abs() < 5
}

fn ticks_for_four_pecks(hunger: Int) -> Int {
  var world = World(2)
  for _ in 0..4 {
    world.run_until(Dials { hunger }, now => now.hut.is_snapping())
  }

  world.ticks
}

test "a hungrier hut pecks more often" {
  set_time_limit(120s)
  expect 3 * ticks_for_four_pecks(100) < 2 * ticks_for_four_pecks(10)
}

// Plays a world through its first raid, and returns how many displayed things that won back.
fn haul_of_first_raid(seed: u32) -> Int {
  var world = World(seed), has_broken_in = false
  world.run_until(Dials {}, now => now.manners.aim is :raid(_), minutes: 10)
  :raid(room) = copy world.manners.aim else panic("there's no raid")
  loot = world.belongings.ids_where(thing => thing.place is :displayed(_))

  // This can't wait for the end, by when the worms may have begun to fill the hole.
  while world.manners.aim is :raid(_) {
    world.step(Dials {})
    beak = world.hut.beak()
    is_in_room = (beak.x - room.x).abs() < 5 and beak.y > room.y - 25
    if is_in_room and world.ground.top_at(room.x) > room.y - 25 { has_broken_in = true }
  }

  expect has_broken_in
  world.ids_indoors().count(id => loot.has(id))
}

// A raid wins back about eight things, but an unlucky one gets only two, so this pools several.
test "the hut digs down to a furnished room, and takes things back" {
  set_time_limit(10m)
  hauls = List.filled_by(8, seed => haul_of_first_raid(u32(seed)))
  expect hauls.sum() >= 5 * hauls.size
}

test "a swallowed worm comes out of the chimney seven seconds later, and goes back to its life" {
  var world = World(2)
  world.run_until(Dials {}, now => now.colony.worms[0].errand == :swallowed)
  swallowed_at = world.ticks
  world.run_until(Dials {}, now => now.colony.worms[0].errand != :swallowed)
  expect (world.ticks - swallowed_at).ceil_div(60) == 7
  expect (world.colony.worms[0].head() - world.hut.to_world(vec2(-20, -72))).length() < 4

  world.run_until(Dials {}, now => now.colony.worms[0].errand != :parachute)
  expect world.colony.worms[0].head().y > 120
}

test "a tapped spot really is promising, since a worm comes up there even with no rain" {
  var world = World(2)
  world.offer(400)
  world.run_until(Dials { hunger: 0, rain: 0 }, now => now.hut.is_snapping())
  expect world.colony.worms.count(worm => worm.errand == :swallowed) >= 1
}

// This counts for itself, and doesn't use Earth's own sums.
fn World.census(self) -> List<Int> {
  var counts = List.filled(Soil.all.size, 0)
  for cell in @ground.earth.cells {
    if cell is some(grain) { counts[Int(grain.soil)] += 1 }
  }

  for mote in @ground.earth.airborne + @ground.earth.indoors { counts[Int(mote.grain.soil)] += 1 }
  counts
}

fn World.expect_all_in_place(self) {
  expect 0 < @hut.at.x < 480 and 0 < @hut.at.y < 220
  for id, thing in @belongings.things {
    at = thing.body.at
    if thing.place == :indoors {
      expect at.length() < 105
    } else {
      expect 0 < at.x < 480 and at.y < 241
    }

    if thing.place is :towed(worm) {
      expect @colony.worms[worm].errand is :tow(job) and job.thing == id
    }
  }

  for x, top in @ground.tops {
    expect @ground.is_solid(x, top) and not @ground.is_solid(x, top - 1)
  }
}

test "minutes of frenzy and wild tapping lose nothing, and leave no worm stuck" {
  set_time_limit(10m)
  dials = Dials { hunger: 100, kick: 100, rain: each(0, 100) }
  var world = World(3), taps = Dice(4), watch = ThreadWatch()
  census = world.census()
  var routes = world.colony.worms.map(worm => worm.route), seconds_unchanged = List.filled(14, 0)
  for _ in 0..240 {
    if taps.chance(0.05) { world.offer(taps.between(-100, 580)) }
    for _ in 0..60 {
      world.step(dials)
      watch.look_at(world.ground)
    }

    expect world.census() == census
    world.expect_all_in_place()

    for id, worm in world.colony.worms {
      is_stalled = not worm.has_arrived() and worm.route == routes[id]
      seconds_unchanged[id] = if is_stalled { seconds_unchanged[id] + 1 } else { 0 }
      routes[id] = worm.route
      expect seconds_unchanged[id] < 15
    }
  }
}

test "two minutes of a tap on every tick keep the hut pecking, lose nothing and raise no thread" {
  set_time_limit(10m)
  (spot, kick, rain) = each((F32(290), 100, 100), (F32(95), 100, 0), (F32(479), 0, 100))
  var world = World(1), watch = ThreadWatch(), pecks = 0
  census = world.census()
  for _ in 0..120 * 60 {
    world.offer(spot)
    world.step(Dials { kick, rain })
    watch.look_at(world.ground)
    pecks += Int(world.hut.is_snapping())
  }

  expect pecks >= 12
  expect world.census() == census
  world.expect_all_in_place()
}

// The page's own world, with nobody tapping.
fn expect_no_thread(dials: Dials, minutes: Int) {
  var world = World(1), watch = ThreadWatch()
  for _ in 0..minutes * 60 * 60 {
    world.step(dials)
    watch.look_at(world.ground)
  }
}

test "no thread stands in five minutes of full kick and no rain" {
  set_time_limit(10m)
  expect_no_thread(Dials { kick: 100, rain: 0 }, 5)
}

test "no thread stands in 16 minutes with the dials untouched" {
  set_time_limit(10m)
  expect_no_thread(Dials {}, 16)
}

test "no thread stands in 11 minutes with every dial at 100" {
  set_time_limit(10m)
  expect_no_thread(Dials { hunger: 100, kick: 100, rain: 100 }, 11)
}

type Column = Int where 0 <= it < 480
type Row = Int where 0 <= it < 240
type Breadth = Int where 1 <= it <= 30

// A block of earth that's added to level ground, or dug out of it.
data Block { left: Column, breadth: Breadth, from: Row, to: Row, is_solid: Bool }

fn Block.covers(self, x: Int, y: Int) -> Bool {
  @left <= x < @left + @breadth and min(@from, @to) <= y <= max(@from, @to)
}

test "no thread stands, whatever shape the earth has been left in" (
  blocks: List<Block>,
  wetness: Wetness,
  dials: Dials,
) {
  set_time_limit(10m)
  ground = Ground((x, y) => {
    is_solid = blocks.last_where(block => block.covers(x, y))?.is_solid else (y >= 150)
    if is_solid { Grain { soil: :loam, wetness } } else { none }
  })

  var world = World { ..World(1), ground }, watch = ThreadWatch()
  census = world.census()
  for _ in 0..3 * 60 {
    world.move_earth(dials)
    watch.look_at(world.ground)
  }

  expect world.census() == census
}
