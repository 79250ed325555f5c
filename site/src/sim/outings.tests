// Baba Yaga's trips in a whole world, over many minutes.
import ../rules/floor_plan { Room, niches }
import ./dials { Dials }
import ./dice { Dice }
import ./household { things_in }
import ./world { World }
import ./world_watch { WorldWatch }

const minute = 60 * 60

type Run { world: World, watch: WorldWatch }

fn Run.new(seed: u32, minutes: Int) -> Run {
  world = World(seed)
  var run = Run { watch: WorldWatch(world), world }
  run.play(Dials {}, minutes * minute)
  run
}

fn Run.play(edit self, dials: Dials, ticks: Int) { @watch.play(edit @world, dials, ticks) }

fn has_had_enough(world: World) -> Bool {
  world.belongings.tally().indoors < 90
    and Room.all.any(room => things_in(room, world.belongings) >= 10)
}

test "left alone for 20 minutes, she robs both deep rooms, and the worms furnish them again" {
  set_time_limit(10m)
  var run = Run(each(1, 2), 0), ticks_at_home = 0
  var robbed = List<Room>(), refurnished = List<Room>()
  for _ in 0..20 * minute {
    (was_home, before) = (run.world.outings.trip is none, copy run.world.belongings)
    run.play(Dials {}, 1)
    world = run.world
    ticks_at_home = if was_home { ticks_at_home + 1 } else { 0 }
    if was_home {
      expect (world.outings.trip is not none)
        == (ticks_at_home >= 2 * minute and has_had_enough(world))
      refurnished += robbed.filter(
        room => things_in(room, world.belongings) >= 10 and not refurnished.has(room)
      )
    }

    for id in world.belongings.ids_where(thing => thing.place == :in_mortar) {
      if before.things[id].place is :displayed(niche) and not robbed.has(niches[niche].room) {
        robbed.push(niches[niche].room)
      }
    }
  }

  expect run.watch.witch.trips >= 4
  expect refurnished.has(:bedroom) and refurnished.has(:ballroom)
}

test "sent again and again while the hut sleeps, she gets all 180 things home, and celebrates" {
  set_time_limit(10m)
  var run = Run(each(1, 2, 3), 5)
  while run.world.belongings.tally().indoors < 180 {
    run.world.send_witch()
    run.play(Dials { hunger: 0 }, 6)
    expect run.world.ticks < 25 * minute
    expect (run.world.witch.celebration() is not none)
      == (run.world.belongings.tally().indoors == 180)
  }
}

test "ten minutes of frenzy, drought and far taps neither keep her out nor stall the hut" {
  set_time_limit(10m)
  var run = Run(1, 5), pecked_at = 0
  for second in 0..600 {
    pecks = copy run.watch.pecks
    run.world.offer(if second % 2 == 0 { 30 } else { 450 })
    for _ in 0..10 {
      run.world.send_witch()
      run.play(Dials { hunger: 100, kick: 100, rain: 0 }, 6)
    }

    if run.watch.pecks > pecks { pecked_at = second }
    expect second - pecked_at < 39
  }

  expect run.watch.witch.trips >= 10
}

test "the hut gets nothing out of the mortar, however it rakes and pecks at her shaft" {
  set_time_limit(10m)
  var run = Run(each(1, 2, 3), 4)
  hungry = Dials { hunger: 100 }
  run.watch.play_until(edit run.world, hungry, now => now.outings.trip is none)
  run.world.send_witch()
  run.watch.play_until(edit run.world, hungry, now => now.outings.trip?.stage == :dig)

  // The watch checks on every tick that nothing leaves the mortar.
  spot = run.world.outings.trip?.mortar.at.x else panic("she isn't out")
  (pecks, delivered) = (copy run.watch.pecks, copy run.watch.witch.delivered)
  while run.world.outings.trip is not none {
    run.world.offer(spot)
    run.play(hungry, 15)
  }

  expect run.watch.pecks > pecks and run.watch.witch.delivered >= delivered + 10
}

fn watch_trip_after_trip(seed: u32, dials: Dials) {
  var run = Run(seed, 1), finger = Dice(seed)
  for _ in 0..90 {
    run.world.send_witch()
    if finger.chance(0.2) { run.world.offer(finger.between(0, 480)) }
    run.play(dials, 60)
  }

  expect run.watch.witch.trips >= 1 and run.watch.witch.delivered >= 10
}

test "no rule breaks while she's sent again and again, whatever the dials and the taps" (
  seed: u32,
  dials: Dials,
) {
  set_time_limit(10m)
  watch_trip_after_trip(seed, dials)
}

test "the lid doesn't shut on the tail of a worm that the raking hut keeps up with" {
  set_time_limit(2m)
  watch_trip_after_trip(13, Dials { hunger: 0, kick: 1, rain: 97 })
}
