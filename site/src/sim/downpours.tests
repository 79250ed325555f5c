// The chimney's lid and its smoke, in a whole world.
import ../rules/belongings { Tally }
import ../rules/lid { Lid, propped_lift, widest_lift }
import ./dials { Dials, Percent }
import ./dice { Dice }
import ./flue { chimney_top }
import ./chimney { thickest_haze }
import ./runs { run_for }
import ./witch { is_about_smoke }
import ./world { World, prop_lid_open }
import ./world_watch { WorldWatch }

const second = 60
const wet = Dials { hunger: 0, rain: 100 }

// Plays the page's world with no hunger, and returns how many puffs left the chimney.
fn play(edit world: World, rain: Percent, ticks: Int) -> Int {
  var puffs = 0
  for _ in 0..ticks {
    world.step(Dials { hunger: 0, rain })
    puffs += world.chimney.puffs.count(puff => puff.age == 0)
  }

  puffs
}

fn is_propped_open(world: World) -> Bool {
  world.chimney.lid == Lid() and not world.chimney.lid.is_shut()
}

fn shut_lid(edit world: World, rain: Percent) {
  for _ in 0..second {
    _ = play(edit world, rain, 1)
    if world.chimney.lid.is_shut() { return }
  }

  panic("the lid didn't shut within a second")
}

test "in a minute of light rain, the lid stands open and the chimney smokes" {
  set_time_limit(2m)
  var world = World(1)
  for _ in 0..60 {
    expect play(edit world, 35, second) >= 4 and is_propped_open(world) and world.chimney.haze == 0
  }
}

test "the lid stays open at 69 and shuts at 70, and the last puffs drift away" {
  var world = World(1)
  _ = play(edit world, 69, 10 * second)
  expect is_propped_open(world)

  shut_lid(edit world, 70)
  puffs = copy world.chimney.puffs
  expect play(edit world, 70, 1) == 0 and puffs.size > 10
  expect world.chimney.puffs.last()?.at.y is some(y) and y < puffs[puffs.size - 1].at.y
  expect play(edit world, 70, 3 * second - 1) == 0 and world.chimney.puffs.is_empty()
}

test "the haze thickens steadily for 20 seconds after the lid shuts, and then no more" {
  set_time_limit(2m)
  var world = World(1)
  shut_lid(edit world, 100)

  // The tick on which it shut is the first of the 20 seconds.
  for seconds in 1..=60 {
    _ = play(edit world, 100, if seconds == 1 { second - 1 } else { second })
    expect 20 * world.chimney.haze == min(seconds, 20) * thickest_haze
  }

  expect world.belongings.tally() == Tally { indoors: 180 }
}

test "a downpour goes on at 51, and ends at 50, when the haze thins steadily for five seconds" {
  set_time_limit(2m)
  var world = World(1)
  _ = play(edit world, 100, 30 * second)
  expect play(edit world, 51, 30 * second) == 0 and world.chimney.lid.is_shut()
  for seconds in 1..=6 {
    expect play(edit world, 50, second) >= 4 and is_propped_open(world)
    expect 5 * world.chimney.haze == max(5 - seconds, 0) * thickest_haze
  }
}

test "once a downpour has ended, 60 is fair weather" {
  set_time_limit(2m)
  var world = World(1)
  _ = play(edit world, 100, 5 * second)
  _ = play(edit world, 0, 5 * second)
  for _ in 0..60 * second {
    _ = play(edit world, 60, 1)
    expect is_propped_open(world) and world.chimney.haze == 0
  }
}

test "with Rain thrown five times a second, the lid swings to and fro without a jump" {
  var world = World(1)
  for turn in 0..50 {
    (rain, way) = if turn % 2 == 0 { (100, -1) } else { (0, 1) }
    for _ in 0..second / 5 {
      lift = copy world.chimney.lid.lift
      _ = play(edit world, rain, 1)
      expect world.chimney.lid.lift == lift + way
    }
  }

  _ = play(edit world, 0, second - second / 5)
  expect is_propped_open(world)
  _ = play(edit world, 0, 5 * second)
  expect world.chimney.haze == 0
}

// ## Coughing

// The fits of coughing that she began, and the remarks about the smoke.
data Complaints { coughs: Int = 0, remarks: List<Text> = [] }

fn listen(edit world: World, dials: Dials, ticks: Int) -> Complaints {
  var heard = Complaints {}
  for _ in 0..ticks {
    before = copy world.witch
    world.step(dials)
    heard.coughs += Int(before.cough() is none and world.witch.cough() is not none)
    if world.witch.remark() is some(words) and before.remark() != words and is_about_smoke(words) {
      heard.remarks.push(words)
    }
  }

  heard
}

test "once the haze is half thick, she coughs now and then, and has three things to say or more" {
  set_time_limit(2m)
  var world = World(1)
  shut_lid(edit world, 100)
  expect listen(edit world, wet, 10 * second - 2) == Complaints {}
  expect listen(edit world, wet, 1).coughs == 1

  heard = listen(edit world, wet, 50 * second)
  expect heard.coughs == 10 and Set.of(heard.remarks).size >= 3
}

test "she starts no remark about the smoke after a downpour, whenever that ends" {
  set_time_limit(5m)
  var world = World(1)
  _ = play(edit world, 100, 30 * second)
  _ = play(edit world, 51, each(21..=30) * second)
  expect listen(edit world, Dials { hunger: 0, rain: 50 }, 3 * second).remarks.is_empty()
  expect listen(edit world, Dials { hunger: 0, rain: 50 }, 20 * second) == Complaints {}
}

test "she neither coughs nor complains of the smoke while she's out" {
  set_time_limit(2m)
  var world = World(1), thickest = 0
  run_for(edit world, Dials {}, 60 * second)
  _ = play(edit world, 100, 40 * second)
  world.send_witch()
  while world.outings.trip is not none {
    expect listen(edit world, wet, 1) == Complaints {}
    thickest = max(thickest, if world.outings.trip?.stage == :dig { world.chimney.haze } else { 0 })
  }

  expect 2 * thickest > thickest_haze
}

// ## Going through the chimney

// Plays until a tap has had the hut swallow a worm and spill some things.
fn play_to_first_meal(edit watch: WorldWatch, edit world: World) {
  world.offer(238)
  watch.play_until(edit world, wet, now => now.colony.worms[0].errand == :swallowed)
  expect world.ticks < 20 * second
}

test "in a downpour, a worm pushes the lid up and is out on time, and the lid falls shut again" {
  var world = World(1)
  var watch = WorldWatch(world)
  play_to_first_meal(edit watch, edit world)
  watch.play(edit world, wet, 5 * second)
  expect world.chimney.lid.is_shut() and world.chimney.puffs.is_empty()
  haze = copy world.chimney.haze

  watch.play(edit world, wet, 2 * second)
  expect watch.escapes >= 1 and world.colony.worms[0].is_floating()
  expect world.chimney.lid.lift > Lid().lift
    and not world.chimney.puffs.is_empty()
    and world.chimney.haze < haze

  // Its tail takes a moment to follow.
  watch.play(edit world, wet, second / 2)
  shut_lid(edit world, 100)
}

test "in a downpour, the lid opens as she leaves and as she lands, and is shut in between" {
  var world = World(1), lifts = 0
  var watch = WorldWatch(world)
  play_to_first_meal(edit watch, edit world)
  watch.play(edit world, wet, 9 * second)
  world.send_witch()
  while world.outings.trip is not none {
    was_shut = world.chimney.lid.is_shut()
    watch.play(edit world, wet, 1)
    lifts += Int(was_shut and not world.chimney.lid.is_shut())
  }

  expect lifts == 2 and watch.witch.delivered >= 1 and world.chimney.lid.is_shut()
}

test "on an untouched page, the lid opens for two worms, and stays on its prop as they drift past" {
  var world = World(1)
  run_for(edit world, Dials {}, 13 * second)
  expect world.chimney.lid.lift == widest_lift

  var passing = List<Int>()
  while world.ticks < 16 * second {
    world.step(Dials {})
    if 2 * world.ticks >= 29 * second { expect is_propped_open(world) }
    if world.ticks >= 15 * second { passing += worms_at_chimney(world) }
  }

  expect Set.of(passing).size == 2
}

fn worms_at_chimney(world: World) -> List<Int> {
  mouth = world.hut.to_world(chimney_top)
  List.filled_by(14, id => id).filter(id => {
    worm = world.colony.worms[id]
    worm.is_floating() and worm.joints.any(joint => (joint - mouth).length() < 6.5)
  })
}

test "in a downpour, the lid falls without going back up once the worm is clear at 2:42.9" {
  set_time_limit(5m)
  dials = Dials { hunger: 100, rain: 100 }
  var world = World(1), has_drifted_past = false
  run_for(edit world, dials, 162 * second + 54)
  expect world.chimney.lid.lift > propped_lift

  for _ in 0..second {
    lift = copy world.chimney.lid.lift
    world.step(dials)
    expect world.chimney.lid.lift == max(lift - 1, 0)
    if not worms_at_chimney(world).is_empty() { has_drifted_past = true }
  }

  expect world.chimney.lid.is_shut() and has_drifted_past
}

test "the lid is never in anyone's way, whenever a downpour begins or ends" (seed: u32) {
  set_time_limit(10m)
  var world = World(seed), hand = Dice(seed)
  var watch = WorldWatch(world)
  while watch.escapes < 3 or watch.witch.trips < 2 {
    if hand.chance(0.2) { world.send_witch() }
    rain = if hand.chance(0.7) { 100 } else { 0 }
    watch.play(edit world, Dials { hunger: 100, rain }, 1 + hand.below(90))
    expect world.ticks < 5 * 60 * second
  }
}

test "all but the smoke goes just as it would with the lid kept open" {
  set_time_limit(5m)
  var world = World(1), twin = World(1), thickest = 0
  for seconds in 0..120 {
    if seconds == 60 {
      world.send_witch()
      twin.send_witch()
    }

    for _ in 0..second {
      prop_lid_open(edit twin)
      world.step(Dials { rain: 100 })
      twin.step(Dials { rain: 100 })
    }

    expect world.ground == twin.ground and world.belongings == twin.belongings
    expect world.colony == twin.colony and world.outings.trip == twin.outings.trip
    expect world.hut == twin.hut and twin.chimney.haze == 0
    thickest = max(thickest, world.chimney.haze)
  }

  expect 2 * thickest > thickest_haze
}
