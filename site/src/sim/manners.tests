import shading { vec2 }
import ./dials { Dials }
import ./drummer { Drummer, Gap, Place, Rhythm, Tap }
import ./hut { Act }
import ./props { bury, display }
import ./runs { run_for, run_until, sated }
import ./world { World }

// One tap after another at these places, in turn.
fn taps_at(places: [Place], gap: Gap) -> List<Tap> {
  places.map(place => Tap { target: :at(place), after: gap })
}

test "a hut that's drummed at rakes, pecks and spills, even if the finger wanders" {
  (gap, wander) = each((20, F32(0)), (90, F32(0)), (20, F32(4)))
  var drummer = Drummer { world: World(1), wander }
  drummer.drum(taps_at([195], gap), 30 * 60)
  expect drummer.pecks.size >= 2
  expect drummer.pecks.all(peck => peck.was_raked and (peck.beak - 195).abs() < 5 + wander)
  expect drummer.world.ground.top_at(195) > 180
  expect drummer.world.belongings.tally().indoors < 180
}

test "an offer that keeps ahead of the hut, as an arrow key's does, has it dig at the side" {
  (lead, side) = each((90, F32(458)), (-90, F32(22)))
  var drummer = Drummer { world: World(1) }
  drummer.drum([Tap { target: :beside_hut(lead / 3), after: 12 }], 40 * 60)
  expect drummer.pecks.size >= 3
  expect drummer.pecks.all(peck => peck.was_raked and (peck.beak - side).abs() < 5)
}

// Taps three times a second, and returns the lowest that the ground there gets before the hut dozes
// off. How much of the pit is left by then is down to where the worms happen to put their spoil.
fn pit_after(taps: Int, spot: F32, take world: World) -> Int {
  var lowest = 0
  for tick in 0..30 * 60 {
    if tick % 20 == 0 and tick / 20 < taps { world.offer(spot) }
    world.step(Dials { hunger: 0 })

    // The median leaves out any worm's shaft.
    lowest = max(lowest, world.ground.tops[whole(spot) - 10..whole(spot) + 11].sorted()[10])
    if world.hut.is_dozing() { break }
  }

  expect world.hut.is_dozing()
  lowest
}

test "five taps dig deeper than one, and then a sated hut goes back to its nap" {
  spot: F32 = each(195.0, 110.0, 400.0)
  expect pit_after(5, spot, World(1)) > pit_after(1, spot, World(1)) + 5
}

test "taps add up even while the hut is finishing a peck elsewhere" {
  var world = World(1)
  run_until(edit world, Dials {}, now => now.hut.act == :tip)
  expect pit_after(5, 400, world) > pit_after(1, 400, world) + 5
}

test "a tap further away calls the hut off its raking, however much it was encouraged" {
  spot: F32 = each(345.0, 45.0, 206.0)
  var drummer = Drummer { world: World(1) }
  drummer.drum(taps_at([195], each(60, 5)), 60)
  drummer.wait_for(:rake)

  edit world = drummer.world
  world.offer(spot)
  world.step(Dials {})
  expect world.hut.act is :turn | :walk
  run_until(edit world, Dials {}, now => now.hut.is_snapping())
  expect (world.hut.beak().x - spot).abs() < 5
}

test "two fingers that drum in turn get their pecks, whether they're quick or slow" {
  set_time_limit(2m)
  (gap, fewest) = each((15, 5), (120, 4))
  var drummer = Drummer { world: World(1) }
  drummer.drum(taps_at([200, 212], gap), 60 * 60)
  expect drummer.pecks.size >= fewest
  expect drummer.pecks.all(peck => (peck.beak - 200).abs() < 5 or (peck.beak - 212).abs() < 5)
}

test "taps at each side in turn never keep the slowest hut from pecking for 40 seconds" {
  set_time_limit(2m)
  var drummer = Drummer { world: World(1), dials: sated }
  drummer.drum(taps_at([30, 450], 60), 120 * 60)
  seconds = [0] + drummer.pecks.map(peck => (peck.tick - 1) / 60) + [120]
  for i in 1..seconds.size { expect seconds[i] - seconds[i - 1] < 40 }
}

// Plays on until the hut is doing `act` for this spot, and returns the spots that it pecked
// meanwhile.
fn pecks_until(edit world: World, act: Act, spot: F32) -> List<F32> {
  var pecks = List<F32>()
  while not (world.hut.act == act and world.hut.spot == spot) {
    world.step(sated)
    expect not world.hut.is_dozing()
    if world.hut.is_snapping() { pecks.push(world.hut.spot) }
  }

  pecks
}

fn expect_to_leave_at_once(edit world: World, spot: F32) {
  world.offer(spot)
  world.step(sated)
  expect world.hut.act is :turn | :walk and world.hut.spot == spot
}

test "the hut is called off once between pecks, and then the spot that was tapped last waits" {
  var world = World(1)
  world.offer(200)
  expect pecks_until(edit world, :rake, 200) == []
  expect_to_leave_at_once(edit world, 300)
  expect pecks_until(edit world, :rake, 300) == []

  for spot in [F32(100), F32(400)] {
    world.offer(spot)
    world.step(sated)
    expect world.hut.act == :rake and world.manners.star(world.hut) == spot
    expect world.colony.worms.any(
      worm => worm.errand == :bask and worm.route.any(at => (at.x - spot).abs() < 8)
    )
  }

  expect pecks_until(edit world, :rake, 400) == [300]

  // That peck has started the count again.
  last: F32 = each(400.0, 250.0)
  if last != 400 { expect_to_leave_at_once(edit world, last) }
  expect pecks_until(edit world, :rest, last) == [last]
  run_for(edit world, sated, 4 * 60)
  expect world.hut.is_dozing()
}

// A sated hut that has just been called off 200, and has set out for 300.
fn called_off_hut() -> World {
  var world = World(1)
  world.offer(200)
  _ = pecks_until(edit world, :rake, 200)
  expect_to_leave_at_once(edit world, 300)
  world
}

test "more taps at the waiting spot add strokes" {
  (taps, strokes) = each((1, 3), (3, 5))
  var world = called_off_hut()
  for _ in 0..taps {
    world.offer(100)
    world.step(sated)
  }

  expect pecks_until(edit world, :rake, 100) == [300]
  began = world.ticks
  _ = pecks_until(edit world, :tip, 100)
  expect world.ticks - began == strokes * 30
}

test "leaving its own business for a tap doesn't count as being called off" {
  act: Act = each(:walk, :peer, :rake)
  var world = World(1)
  run_until(edit world, Dials {}, now => now.hut.act == act)
  expect world.manners.aim == :worm

  expect_to_leave_at_once(edit world, 100)
  expect pecks_until(edit world, :rake, 100) == []
  expect_to_leave_at_once(edit world, 300)
}

test "a tap beyond its spot, as it turns or walks, doesn't count as being called off" {
  act: Act = each(:turn, :walk)
  var world = World(1)
  world.offer(120)
  expect pecks_until(edit world, act, 120) == []
  world.offer(90)
  expect pecks_until(edit world, :rake, 90) == []
  expect_to_leave_at_once(edit world, 300)
}

test "once it's been called off, a tap beyond its spot lengthens its walk, and any other waits" {
  (act, tap, pecks) = each(
    (Act.walk, F32(400), 0),
    (Act.walk, F32(250), 1),
    (Act.walk, F32(100), 1),
    (Act.peer, F32(400), 1),
  )
  var world = called_off_hut()
  _ = pecks_until(edit world, act, 300)
  world.offer(tap)
  expect pecks_until(edit world, :rake, tap) == List.filled(pecks, F32(300))
}

// Near a side it faces outward, so it may have to back past its spot.
test "a waiting spot goes on waiting, though the hut's walk puts it on the far side" {
  var world = World(1)
  world.offer(22)
  _ = pecks_until(edit world, :rake, 22)
  expect_to_leave_at_once(edit world, 70)
  world.offer(30)
  expect pecks_until(edit world, :rake, 30) == [70]
}

test "an arrow key walks the hut to the side without a stop, even once it's been called off" {
  var world = if each(false, true) { called_off_hut() } else { World(1) }
  var acts = List<Act>()
  for tick in 0..20 * 60 {
    if tick % 12 == 0 { world.offer(world.hut.at.x + 90) }
    world.step(sated)
    if acts.last() != world.hut.act { acts.push(world.hut.act) }
    if world.hut.is_snapping() { break }
  }

  expect acts == [:walk, :peer, :rake, :tip, :peck] and (world.hut.beak().x - 458).abs() < 5
}

// An arrow key can offer a spot that's up to 90 grains beyond a side.
type Spot = Int where -90 <= it <= 570
type Ticks = Int where 1 <= it <= 300
type Miss = Int where -10 <= it <= 10

test "no rhythm of taps near a spot keeps the hut from raking and pecking there" (
  spot: Spot,
  head_start: Ticks,
  rhythm: Rhythm,
  misses: [Miss; 6],
  dials: Dials,
) {
  set_time_limit(10m)

  // The rhythm gives only the gaps. A wait for a cue could be long enough for the hut to move on.
  taps =
    List.filled_by(rhythm.size, k => Tap { target: :at(spot + misses[k]), after: rhythm[k].after })
  var drummer = Drummer { world: World(1), dials }
  drummer.wait(head_start)

  // The hut can't dig nearer than 22 grains to a side.
  goal = F32(spot.clamp(22, 458))
  drummer.tap(F32(spot))

  // It has this long to finish a peck and cross the whole clearing, and then ten seconds a peck.
  var ticks_left = 16 * 60, has_arrived = false, has_raked = false, pecks = 0
  while pecks < 3 {
    before = copy drummer.world.hut
    drummer.beat(taps)
    ticks_left -= 1
    expect ticks_left >= 0

    hut = copy drummer.world.hut
    if has_arrived {
      expect hut.spot == goal
      if before.act is :peer | :rake { expect Int(hut.act) >= Int(before.act) }
      if hut.act == :rake { has_raked = true }
      if hut.is_snapping() {
        expect has_raked and (hut.beak().x - goal).abs() < 5
        (ticks_left, has_raked, pecks) = (10 * 60, false, pecks + 1)
      }
    } else if hut.act == :peer and hut.spot == goal {
      (ticks_left, has_arrived) = (10 * 60, true)
    }
  }
}

fn Manners.next_plan(edit self, world: World, all: Belongings) -> Plan {
  var dice = Dice(1)
  @choose(world.hut, world.colony, all, world.ground, edit dice)
}

test "a tap earns three strokes, and each of the next five adds one" {
  (taps, strokes) = each((1, 3), (2, 4), (6, 8), (99, 8))
  world = World(1)
  var manners = Manners()
  for _ in 0..taps { manners.offer(300, world.hut) }
  expect manners.next_plan(world, world.belongings) == Plan { aim: :offer, x: 300, strokes }
}

test "a furnished room is raided if it's shallow, for five pecks at most" {
  (room, raids) = each((Room.parlor, 5), (Room.bathroom, 5), (Room.bedroom, 0), (Room.ballroom, 0))
  world = World(1)
  var manners = Manners(), all = copy world.belongings
  display(edit all, room)
  plans = List.filled_by(25, _ => manners.next_plan(world, all))
  expect plans.count(plan => plan.aim is :raid(_)) == raids
  expect plans.count(plan => plan.aim == :raid(room) and plan.x == room.x) == raids
}

test "with the cupboard bare, every other peck is where the most strays lie" {
  world = World(1)
  var manners = Manners(), all = copy world.belongings
  for id in 0..120 {
    bury(edit all, id, vec2(if id < 50 { 100 } else { 400 }, 150))
  }

  plans = List.filled_by(4, _ => manners.next_plan(world, all))
  expect plans.map(plan => plan.aim) == [:strays, :worm, :strays, :worm]
  expect plans[0].x == 400
}
