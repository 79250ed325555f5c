import ./dials { Dials }
import ./world { World }

// Taps every `gap` ticks, and returns where the beak snapped shut after each bout of raking.
fn drum(edit world: World, seconds: Int, gap: Int, place: fn(World) -> F32) -> List<F32> {
  var pecks = List<F32>(), has_raked = false
  for tick in 0..seconds * 60 {
    if tick % gap == 0 { world.offer(place(world)) }
    world.step(Dials {})
    if world.hut.act == :rake { has_raked = true }
    if world.hut.is_snapping() and replace(edit has_raked, false) { pecks.push(world.hut.beak().x) }
  }

  pecks
}

test "a hut that's drummed at rakes, pecks and spills, even if the finger wanders" {
  (gap, wander) = each((20, F32(0)), (90, F32(0)), (20, F32(4)))
  var world = World(1), finger = Dice(5)
  pecks = drum(edit world, 30, gap, _ => 195 + finger.between(-wander, wander))
  expect pecks.size >= 2 and pecks.all(x => (x - 195).abs() < 5 + wander)
  expect world.ground.top_at(195) > 180
  expect world.belongings.tally().indoors < 180
}

test "an offer that keeps ahead of the hut, as an arrow key's does, has it dig at the side" {
  (lead, side) = each((F32(90), F32(458)), (F32(-90), F32(22)))
  var world = World(1)
  pecks = drum(edit world, 40, 12, now => now.hut.at.x + lead)
  expect pecks.size >= 3 and pecks.all(x => (x - side).abs() < 5)
}

// Taps three times a second, and returns how low the ground there lies once the hut is asleep
// again.
fn pit_after(taps: Int, spot: F32, take world: World) -> Int {
  for tick in 0..30 * 60 {
    if tick % 20 == 0 and tick / 20 < taps { world.offer(spot) }
    world.step(Dials { hunger: 0 })
  }

  expect world.hut.is_dozing()

  // The median leaves out any worm's shaft.
  world.ground.tops[whole(spot) - 10..whole(spot) + 11].sorted()[10]
}

test "five taps dig deeper than one, and then a sated hut goes back to its nap" {
  spot: F32 = each(195.0, 110.0, 400.0)
  expect pit_after(5, spot, World(1)) > pit_after(1, spot, World(1)) + 5
}

test "taps add up even while the hut is finishing a peck elsewhere" {
  var world = World(1)
  while world.hut.act != :tip { world.step(Dials {}) }
  expect pit_after(5, 400, world) > pit_after(1, 400, world) + 5
}

test "a tap further away calls the hut off its raking, however much it was encouraged" {
  spot: F32 = each(345.0, 45.0, 206.0)
  var world = World(1)
  _ = drum(edit world, 1, each(60, 5), _ => 195)
  while world.hut.act != :rake { world.step(Dials {}) }

  world.offer(spot)
  world.step(Dials {})
  expect world.hut.act is :turn | :walk
  while not world.hut.is_snapping() { world.step(Dials {}) }
  expect (world.hut.beak().x - spot).abs() < 5
}
