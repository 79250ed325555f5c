fn World.run_until(edit self, dials: Dials, is_done: fn(World) -> Bool) {
  for _ in 0..300 * 60 {
    @step(dials)
    if is_done(self) { return }
  }

  panic("it didn't happen in five minutes")
}

fn World.ids_indoors(self) -> List<Int> { @belongings.ids_where(thing => thing.place == :indoors) }

test "nothing leaves the hut until it tips, and then every peck spills something" {
  set_time_limit(120s)
  var world = World(2)
  for _ in 0..6 {
    world.run_until(Dials {}, now => now.hut.act == :rest)
    before = world.ids_indoors()
    world.run_until(Dials {}, now => now.hut.act == :tip)
    expect world.ids_indoors() == before

    world.run_until(Dials {}, now => now.hut.act == :peck)
    expect world.ids_indoors().size < before.size
  }
}

test "a peck takes earth indoors, and it's poured out before the next" {
  var world = World(2)
  world.run_until(Dials {}, now => now.hut.act == :gulp)
  expect world.ground.earth.indoors.size > 5
  world.run_until(Dials {}, now => now.hut.act == :peck)
  expect world.ground.earth.indoors.is_empty()
}

test "a lucky peck scoops things back inside" {
  set_time_limit(120s)
  var world = World(2), gains = List<Int>()
  for _ in 0..6 {
    world.run_until(Dials {}, now => now.hut.act == :peck)
    before = world.ids_indoors()
    world.run_until(Dials {}, now => now.hut.act == :rest)
    gains.push(world.ids_indoors().count(id => not before.has(id)))
  }

  expect gains.has(0) and gains.any(gain => gain > 3)
}
