import shading { vec2 }

fn World.run_until(edit self, dials: Dials, is_done: fn(World) -> Bool) {
  for _ in 0..300 * 60 {
    @step(dials)
    if is_done(self) { return }
  }

  panic("it didn't happen in five minutes")
}

fn World.ids_indoors(self) -> List<Int> { @belongings.ids_where(thing => thing.place == :indoors) }

test "nothing leaves the hut until it tips, and then every peck spills something" {
  set_time_limit(120s)
  var world = World(2)
  for _ in 0..6 {
    world.run_until(Dials {}, now => now.hut.act == :rest)
    before = world.ids_indoors()
    world.run_until(Dials {}, now => now.hut.act == :tip)
    expect world.ids_indoors() == before

    world.run_until(Dials {}, now => now.hut.act == :peck)
    expect world.ids_indoors().size < before.size
  }
}

test "a peck takes earth indoors, and it's poured out before the next" {
  var world = World(2)
  world.run_until(Dials {}, now => now.hut.act == :gulp)
  expect world.ground.earth.indoors.size > 5
  world.run_until(Dials {}, now => now.hut.act == :peck)
  expect world.ground.earth.indoors.is_empty()
}

test "a lucky peck scoops things back inside" {
  set_time_limit(120s)
  var world = World(2), gains = List<Int>()
  for _ in 0..6 {
    world.run_until(Dials {}, now => now.hut.act == :peck)
    before = world.ids_indoors()
    world.run_until(Dials {}, now => now.hut.act == :rest)
    gains.push(world.ids_indoors().count(id => not before.has(id)))
  }

  expect gains.has(0) and gains.any(gain => gain > 3)
}

test "the hut begins by going for the worm that it has spotted" {
  var world = World(2)
  world.run_until(Dials {}, now => now.hut.is_snapping())
  expect (world.hut.beak().x - 238).abs() < 5
}

test "a hut with no hunger sleeps, until it's offered a spot" {
  var world = World(2)
  sated = Dials { hunger: 0 }
  for _ in 0..20 * 60 { world.step(sated) }
  expect world.hut.is_dozing() and world.ids_indoors().size == 180

  world.offer(70)
  world.run_until(sated, now => now.hut.is_snapping())
  expect (world.hut.beak().x - 70).abs() < 5
}

fn ticks_for_four_pecks(hunger: Int) -> Int {
  var world = World(2)
  for _ in 0..4 {
    world.run_until(Dials { hunger }, now => now.hut.is_snapping())
  }

  world.ticks
}

test "a hungrier hut pecks more often" {
  set_time_limit(120s)
  expect 3 * ticks_for_four_pecks(100) < 2 * ticks_for_four_pecks(10)
}

test "the hut digs down to a furnished room, and takes things back" {
  set_time_limit(240s)
  var world = World(2)
  world.run_until(Dials {}, now => now.manners.aim is :raid(_))
  :raid(room) = copy world.manners.aim else panic("there's no raid")
  loot = world.belongings.ids_where(thing => thing.place is :displayed(_))

  world.run_until(Dials {}, now => now.manners.aim is not :raid(_))
  expect world.ground.top_at(room.x) > room.y - 25
  expect world.ids_indoors().count(id => loot.has(id)) >= 5
}

test "a swallowed worm comes out of the chimney seven seconds later, and goes back to its life" {
  var world = World(2)
  world.run_until(Dials {}, now => now.colony.worms[0].errand == :swallowed)
  swallowed_at = world.ticks
  world.run_until(Dials {}, now => now.colony.worms[0].errand != :swallowed)
  expect (world.ticks - swallowed_at).ceil_div(60) == 7
  expect (world.colony.worms[0].head() - world.hut.to_world(vec2(-20, -72))).length() < 4

  world.run_until(Dials {}, now => now.colony.worms[0].errand != :parachute)
  expect world.colony.worms[0].head().y > 120
}

test "a tapped spot really is promising, since a worm comes up there even with no rain" {
  var world = World(2)
  world.offer(400)
  world.run_until(Dials { hunger: 0, rain: 0 }, now => now.hut.is_snapping())
  expect world.colony.worms.count(worm => worm.errand == :swallowed) >= 1
}
