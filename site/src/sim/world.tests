import shading { Vec2, vec2 }
import ../rules/body { Body }
import ../rules/floor_plan { Room }
import ../rules/grain { Grain, Soil, Wetness }
import ./chimney { with_lid_propped }
import ./colony { hollow_out }
import ./dials { Percent }
import ./household { things_in }
import ./plots { block, dig_out }
import ./props { display }
import ./runs { run_for, run_until, sated }
import ./thread_watch { ThreadWatch }
import ./world_watch { WorldWatch, census }

// Where and when the hut pecks for a tap doesn't depend on the rest, which is far slower to move.
pub fn step_hut_alone(edit world: World, dials: Dials) { world.move_hut(dials) }

// With the worms and the hut at a standstill, nobody else can get to a thing first.
pub fn step_witch_and_earth(edit world: World) {
  outdoors.step(edit world.belongings, world.ground)
  world.move_earth(Dials {})
  world.move_witch()
}

// Here the earth stands still too, and nothing falls.
pub fn step_witch_alone(edit world: World) { world.move_witch() }

pub fn prop_lid_open(edit world: World) { world.chimney = with_lid_propped(world.chimney) }

// Only this file can reach inside a World, so it lends the others what they need to set a scene.
pub fn edit_ground(edit world: World, change: fn(edit Ground)) { change(edit world.ground) }

pub fn edit_things(edit world: World, change: fn(edit Belongings)) { change(edit world.belongings) }

// Gives the worms a room with `count` on display. They have to hollow it out themselves, or they
// would fill it in again.
pub fn move_worms_into(edit world: World, room: Room, count: Int) {
  hollow_out(edit world.colony, room, edit world.ground, edit world.dice)
  worm =
    world.colony.worms.find_where(other => other.errand is not :tow(_)) else panic("all are towing")
  display(edit world.belongings, room, count: count, worm: worm)
}

fn World.ids_indoors(self) -> List<Int> { @belongings.ids_where(thing => thing.place == :indoors) }

test "nothing leaves the hut until it tips, and then every peck spills something" {
  set_time_limit(120s)
  var world = World(2)
  for _ in 0..6 {
    run_until(edit world, Dials {}, now => now.hut.act == :rest)
    before = world.ids_indoors()
    run_until(edit world, Dials {}, now => now.hut.act == :tip)
    expect world.ids_indoors() == before

    run_until(edit world, Dials {}, now => now.hut.act == :peck)
    expect world.ids_indoors().size < before.size
  }
}

test "a peck takes earth indoors, and it's poured out before the next" {
  var world = World(2)
  run_until(edit world, Dials {}, now => now.hut.act == :gulp)
  expect world.ground.earth.indoors.size > 5
  run_until(edit world, Dials {}, now => now.hut.act == :peck)
  expect world.ground.earth.indoors.is_empty()
}

// One world's luck is down to its dice, so this pools several. About half of all pecks gain
// nothing, and about two in five gain a handful.
test "a lucky peck scoops things back inside" {
  set_time_limit(5m)
  var gains = List<Int>()
  for seed in 1..=6 {
    var world = World(u32(seed))
    for _ in 0..6 {
      run_until(edit world, Dials {}, now => now.hut.act == :peck)
      before = world.ids_indoors()
      run_until(edit world, Dials {}, now => now.hut.act == :rest)
      gains.push(world.ids_indoors().count(id => not before.has(id)))
    }
  }

  expect gains.count(gain => gain == 0) >= 6 and gains.count(gain => gain > 3) >= 6
}

// Lays the samovar at the beak 500 times, and counts the snaps that it takes to get it back.
fn snaps_until_lucky(take world: World) -> List<Int> {
  var waits = List<Int>()
  for _ in 0..500 {
    expect world.belongings.send(0, :airborne, Body { at: world.hut.beak() })
    var snaps = 0
    while world.belongings.things[0].place != :indoors and snaps < 99 {
      world.snap()
      snaps += 1
    }

    waits.push(snaps)
  }

  waits
}

test "luck comes within four pecks, or within two at an offered spot" (seed: u32) {
  set_time_limit(2m)
  (is_offered, longest_wait) = each((false, 4), (true, 2))
  var world = World(seed)
  if is_offered { world.offer(300) }
  world.step(Dials {})
  waits = snaps_until_lucky(world)
  expect waits.min() == 1 and waits.max() == longest_wait
}

test "the hut pecks no deeper than the world goes, even down a shaft that reaches the bottom" {
  var world = World(2)
  dig_out(edit world.ground, block(389, 0, 412, 240))
  world.offer(400)
  while world.hut.act != :gulp {
    step_hut_alone(edit world, Dials {})
    expect world.hut.beak().y < 236
  }
}

test "the hut begins by going for the worm that it has spotted" {
  var world = World(2)
  run_until(edit world, Dials {}, now => now.hut.is_snapping())
  expect (world.hut.beak().x - 238).abs() < 5
}

test "a hut with no hunger sleeps, until it's offered a spot" {
  var world = World(2)
  run_for(edit world, sated, 20 * 60)
  expect world.hut.is_dozing() and world.ids_indoors().size == 180

  world.offer(70)
  run_until(edit world, sated, now => now.hut.is_snapping())
  expect (world.hut.beak().x - 70).abs() < 5
}

fn ticks_for_four_pecks(hunger: Int) -> Int {
  var world = World(2)
  for _ in 0..4 {
    run_until(edit world, Dials { hunger }, now => now.hut.is_snapping())
  }

  world.ticks
}

test "a hungrier hut pecks more often" {
  set_time_limit(120s)
  expect 3 * ticks_for_four_pecks(100) < 2 * ticks_for_four_pecks(10)
}

// How many grains are in the air as the hut finishes its first raking.
fn first_fan(kick: Percent) -> Int {
  var world = World(2)
  run_until(edit world, Dials { kick }, now => now.hut.act == :tip)
  world.ground.earth.airborne.size
}

test "the Kick dial reaches the claws" { expect first_fan(100) > 4 * first_fan(0) }

// How many worms are out basking or on their way, summed over each tick of a minute.
fn World.minute_of_basking(edit self, rain: Percent) -> Int {
  var total = 0
  for _ in 0..60 * 60 {
    @step(Dials { hunger: 0, rain })
    total += @colony.worms.count(worm => worm.errand == :bask)
  }

  total
}

test "turning up the Rain dial brings the worms up" {
  set_time_limit(2m)
  var world = World(2)
  in_drought = world.minute_of_basking(0)
  expect world.minute_of_basking(100) > 2 * in_drought
}

test "a tall cliff slumps as the world runs, though the rain keeps it wet" {
  ground = Ground((x, y) => {
    if y >= (if x < 400 { 150 } else { 100 }) { Grain { soil: :clay, wetness: 100 } } else { none }
  })

  var world = World { ..World(1), ground }
  for _ in 0..20 * 60 { world.move_earth(Dials { rain: 100 }) }
  expect world.ground.tops[395] - world.ground.tops[405] < 20
}

// Plays a world through its first raid, and returns how many displayed things that won back.
fn haul_of_first_raid(seed: u32) -> Int {
  var world = World(seed), has_broken_in = false
  run_until(edit world, Dials {}, now => now.manners.aim is :raid(_), minutes: 10)
  :raid(room) = copy world.manners.aim else panic("there's no raid")
  loot = world.belongings.ids_where(thing => thing.place is :displayed(_))

  // This can't wait for the end, by when the worms may have begun to fill the hole.
  while world.manners.aim is :raid(_) {
    world.step(Dials {})
    beak = world.hut.beak()
    is_in_room = (beak.x - room.x).abs() < 5 and beak.y > room.y - 25
    if is_in_room and world.ground.top_at(room.x) > room.y - 25 { has_broken_in = true }
  }

  expect has_broken_in
  world.ids_indoors().count(id => loot.has(id))
}

// A raid wins back about eight things, but an unlucky one gets only two, so this pools several.
test "the hut digs down to a furnished room, and takes things back" {
  set_time_limit(10m)
  hauls = List.filled_by(8, seed => haul_of_first_raid(u32(seed)))
  expect hauls.sum() >= 5 * hauls.size
}

test "a swallowed worm comes out of the chimney seven seconds later, and goes back to its life" {
  var world = World(2)
  run_until(edit world, Dials {}, now => now.colony.worms[0].errand == :swallowed)
  swallowed_at = world.ticks
  run_until(edit world, Dials {}, now => now.colony.worms[0].errand != :swallowed)
  expect (world.ticks - swallowed_at).ceil_div(60) == 7
  expect (world.colony.worms[0].head() - world.hut.to_world(vec2(-20, -72))).length() < 4

  run_until(edit world, Dials {}, now => not now.colony.worms[0].is_floating())
  expect world.colony.worms[0].head().y > 120
}

// About one worm in fifteen has gone home again by the time that the hut has walked over.
test "a tapped spot really is promising, since a worm comes up there even with no rain" {
  set_time_limit(2m)
  dry = Dials { hunger: 0, rain: 0 }
  var meals = 0
  for seed in 1..=10 {
    var world = World(u32(seed))
    world.offer(400)
    run_for(edit world, dry, 6 * 60)
    spot = world.ground.surface_at(400)
    expect world.colony.worms.any(worm => worm.errand == :bask and (worm.track - spot).length() < 8)

    run_until(edit world, dry, now => now.hut.is_snapping())
    meals += Int(world.colony.worms.any(worm => worm.errand == :swallowed))
  }

  expect meals >= 6
}

test "minutes of frenzy and wild tapping break no rule" {
  set_time_limit(10m)
  dials = Dials { hunger: 100, kick: 100, rain: each(0, 100) }
  var world = World(3), taps = Dice(4)
  var watch = WorldWatch(world)
  for _ in 0..240 {
    if taps.chance(0.05) { world.offer(taps.between(-100, 580)) }
    watch.play(edit world, dials, 60)
  }
}

test "two minutes of a tap on every tick keep the hut pecking, and break no rule" {
  set_time_limit(10m)
  (spot, kick, rain) = each((F32(290), 100, 100), (F32(95), 100, 0), (F32(479), 0, 100))
  var world = World(1)
  var watch = WorldWatch(world)
  for _ in 0..120 * 60 {
    world.offer(spot)
    watch.play(edit world, Dials { kick, rain }, 1)
  }

  expect watch.pecks >= 12
}

test "two minutes of taps all over, by the second or the tick, keep it pecking and break no rule" {
  set_time_limit(10m)
  gap = each(60, 1)
  var world = World(1), finger = Dice(6)
  var watch = WorldWatch(world)
  for _ in 0..3 {
    pecks = copy watch.pecks
    for _ in 0..40 * 60 / gap {
      world.offer(finger.between(0, 480))
      watch.play(edit world, Dials {}, gap)
    }

    expect watch.pecks > pecks
  }
}

// The page's own world, with nobody tapping.
fn watch_untapped_world(dials: Dials, minutes: Int) {
  var world = World(1)
  var watch = WorldWatch(world)
  watch.play(edit world, dials, minutes * 60 * 60)

  // A world in which nothing happened would keep the rules too.
  expect watch.pecks >= 4 * minutes and watch.escapes >= 1
}

test "no rule breaks in five minutes of full kick and no rain" {
  set_time_limit(10m)
  watch_untapped_world(Dials { kick: 100, rain: 0 }, 5)
}

test "no rule breaks in 45 minutes with the dials untouched" {
  set_time_limit(20m)
  watch_untapped_world(Dials {}, 45)
}

test "no rule breaks in 11 minutes with every dial at 100" {
  set_time_limit(10m)
  watch_untapped_world(Dials { hunger: 100, kick: 100, rain: 100 }, 11)
}

// Half the time it's at one end or the other, as when a dial is thrown.
fn any_setting(edit hand: Dice) -> Percent { (hand.below(200) - 50).clamp(0, 100) }

test "no rule breaks in eight minutes of turning the dials, whether wildly or now and then" {
  set_time_limit(10m)
  ticks_between_turns = each(6, 10 * 60, 60 * 60)
  var world = World(u32(ticks_between_turns)), hand = Dice(7)
  var watch = WorldWatch(world)
  for _ in 0..8 * 60 * 60 / ticks_between_turns {
    [hunger, kick, rain] = List.filled_by(3, _ => any_setting(edit hand)) else never
    if hand.below(30 * 60) < ticks_between_turns { world.offer(hand.between(-90, 570)) }
    watch.play(edit world, Dials { hunger, kick, rain }, ticks_between_turns)
  }

  expect watch.pecks >= 8 and watch.escapes >= 1
}

// The empty cells that have earth over them, down to a little above the water table.
fn upper_tunnels(ground: Ground) -> Int {
  var cells = 0
  for x, top in ground.tops {
    for y in top..185 { cells += Int(not ground.is_solid(x, y)) }
  }

  cells
}

test "a world that's been dug over sleeps through a drought, and revives with the rain" {
  set_time_limit(10m)
  var world = World(1)
  var watch = WorldWatch(world)
  watch.play(edit world, Dials { hunger: 100, rain: 100 }, 30 * 60)
  tunnels = upper_tunnels(world.ground)

  watch.play(edit world, Dials { hunger: 0, rain: 0 }, 20 * 60)
  pecks = watch.pecks
  watch.play(edit world, Dials { hunger: 0, rain: 0 }, 160 * 60)
  expect world.hut.is_dozing() and watch.pecks == pecks
  expect world.weather.drops.is_empty()
  expect 2 * upper_tunnels(world.ground) < tunnels

  watch.play(edit world, Dials { hunger: 100, kick: 0, rain: 100 }, 120 * 60)
  expect watch.pecks >= pecks + 10
  expect 2 * upper_tunnels(world.ground) > tunnels
}

test "left alone, the worms furnish all four rooms" {
  set_time_limit(10m)
  var world = World(each(1, 2, 3))
  for room in Room.all {
    run_until(edit world, Dials {}, now => things_in(room, now.belongings) >= 7)
  }

  expect world.ticks < 8 * 60 * 60
}

type Column = Int where 0 <= it < 480
type Row = Int where 0 <= it < 240
type Breadth = Int where 1 <= it <= 30

// A block of earth that's added to level ground, or dug out of it.
data Block { left: Column, breadth: Breadth, from: Row, to: Row, is_solid: Bool }

fn Block.covers(self, x: Int, y: Int) -> Bool {
  @left <= x < @left + @breadth and min(@from, @to) <= y <= max(@from, @to)
}

fn expect_no_thread_among(blocks: [Block], wetness: Wetness, dials: Dials, seed: u32) {
  ground = Ground((x, y) => {
    is_solid = blocks.last_where(block => block.covers(x, y))?.is_solid else (y >= 150)
    if is_solid { Grain { soil: :loam, wetness } } else { none }
  })

  var world = World { ..World(seed), ground }, watch = ThreadWatch()
  grains = census(ground)
  for _ in 0..3 * 60 {
    world.move_earth(dials)
    watch.look_at(world.ground)
  }

  expect census(world.ground) == grains
}

test "no thread stands, whatever shape the earth has been left in" (
  blocks: List<Block>,
  wetness: Wetness,
  dials: Dials,
  seed: u32,
) {
  set_time_limit(10m)
  expect_no_thread_among(blocks, wetness, dials, seed)
}

test "no thread hides behind the grains that keep sliding off a tower" {
  blocks = [
    Block { left: 4, breadth: 4, from: 149, to: 1, is_solid: true },
    Block { left: 3, breadth: 1, from: 149, to: 0, is_solid: true },
    Block { left: 0, breadth: 3, from: 0, to: 4, is_solid: true },
  ]
  expect_no_thread_among(blocks, 64, Dials { hunger: 0, kick: 0, rain: 4 }, 201)
}
