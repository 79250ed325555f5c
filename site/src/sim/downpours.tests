// The chimney's lid and its smoke, in a whole world.
import ../rules/lid { Lid }
import ./dials { Dials, Percent }
import ./world { World }

const second = 60

// Plays the page's world with no hunger, and returns how many puffs left the chimney.
fn play(edit world: World, rain: Percent, ticks: Int) -> Int {
  var puffs = 0
  for _ in 0..ticks {
    world.step(Dials { hunger: 0, rain })
    puffs += world.puffs.count(puff => puff.age == 0)
  }

  puffs
}

fn is_propped_open(world: World) -> Bool { world.lid == Lid() and not world.lid.is_shut() }

fn shut_lid(edit world: World, rain: Percent) {
  for _ in 0..second {
    _ = play(edit world, rain, 1)
    if world.lid.is_shut() { return }
  }

  panic("the lid didn't shut within a second")
}

test "in a minute of light rain, the lid stands open and the chimney smokes" {
  set_time_limit(2m)
  var world = World(1)
  for _ in 0..60 {
    expect play(edit world, 35, second) >= 4 and is_propped_open(world)
  }
}

test "the lid stays open at 69 and shuts at 70, and the last puffs drift away" {
  var world = World(1)
  _ = play(edit world, 69, 10 * second)
  expect is_propped_open(world)

  shut_lid(edit world, 70)
  puffs = copy world.puffs
  expect play(edit world, 70, 1) == 0 and puffs.size > 10
  expect world.puffs.last()?.at.y is some(y) and y < puffs[puffs.size - 1].at.y
  expect play(edit world, 70, 3 * second - 1) == 0 and world.puffs.is_empty()
}

test "a downpour goes on at 51, and ends at 50" {
  set_time_limit(2m)
  var world = World(1)
  _ = play(edit world, 100, 30 * second)
  expect play(edit world, 51, 30 * second) == 0 and world.lid.is_shut()
  expect play(edit world, 50, second) >= 4 and is_propped_open(world)
}

test "once a downpour has ended, 60 is fair weather" {
  set_time_limit(2m)
  var world = World(1)
  _ = play(edit world, 100, 5 * second)
  _ = play(edit world, 0, 5 * second)
  for _ in 0..60 * second {
    _ = play(edit world, 60, 1)
    expect is_propped_open(world)
  }
}

test "with Rain thrown five times a second, the lid swings to and fro without a jump" {
  var world = World(1)
  for turn in 0..50 {
    (rain, way) = if turn % 2 == 0 { (100, -1) } else { (0, 1) }
    for _ in 0..second / 5 {
      lift = copy world.lid.lift
      _ = play(edit world, rain, 1)
      expect world.lid.lift == lift + way
    }
  }

  _ = play(edit world, 0, second - second / 5)
  expect is_propped_open(world)
}
