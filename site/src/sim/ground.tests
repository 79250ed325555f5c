import ../rules/grain { Wetness }
import ./plots { block, dig_out, flat_plot, settle }
import ./thread_watch { ThreadWatch }

test "wet earth holds a tunnel" {
  var ground = flat_plot(100)
  dig_out(edit ground, block(200, 170, 260, 174))
  settle(edit ground, 200)
  expect not ground.is_solid(230, 170) and not ground.is_solid(230, 173)
  expect ground.tops.all(top => top == 150)
}

test "dry earth fills a tunnel, and the surface sinks" {
  var ground = flat_plot(0)
  dig_out(edit ground, block(200, 170, 260, 174))
  settle(edit ground, 200)
  expect ground.is_solid(230, 170) and ground.is_solid(230, 173)
  expect ground.tops[230] == 154
}

test "a pit keeps its sheer walls only while it's wet" {
  var ground = flat_plot(100)
  dig_out(edit ground, block(200, 150, 260, 165))
  settle(edit ground, 100)
  expect ground.tops[200] - ground.tops[198] > 10

  for cell in 0..width * height { ground.set_wetness(cell, 0) }
  settle(edit ground, 300)
  for x in 2..width { expect (ground.tops[x] - ground.tops[x - 2]).abs() <= 1 }
}

test "a flung grain comes down on the surface, even if it hits the side of the world" {
  var ground = flat_plot(100)
  ground.fling(cell_of(20, 150), vec2(each(-300.0, 40.0), each(-60.0, -400.0)))
  expect ground.tops[20] == 151
  settle(edit ground, 400)
  expect ground.earth.airborne.is_empty()
  expect ground.tops.count(top => top == 149) == 1
}

test "a wet grain falls once the earth that it clung to is dug from above it" {
  var ground = flat_plot(100)
  dig_out(edit ground, block(200, 170, 230, 174))
  dig_out(edit ground, block(230, 171, 231, 174))
  dig_out(edit ground, block(231, 171, 260, 174))
  settle(edit ground, 10)
  expect ground.is_solid(230, 170)

  dig_out(edit ground, block(229, 169, 230, 170))
  settle(edit ground, 10)
  expect not ground.is_solid(230, 170)
}

test "a grain that begins in midair falls, though nothing has touched it" {
  var ground =
    Ground((x, y) => if (x, y) == (9, 200) { Grain { soil: :loam, wetness: 0 } } else { none })
  settle(edit ground, 39)
  expect ground.tops[9] == 239
}

type Column = Int where 0 <= it < 480
type Speed = Int where -250 <= it <= 250
type GrainsPerTick = Int where 2 <= it <= 60

// Nothing slumps here, so it's the landing itself that has to make a heap.
test "a stream of earth lands in a heap, however thick it is and wherever it's aimed" (
  from: Column,
  speed: Speed,
  grains_per_tick: GrainsPerTick,
  wetness: Wetness,
) {
  set_time_limit(5m)
  var ground = flat_plot(wetness), dice = Dice(1), watch = ThreadWatch()
  dig_out(edit ground, block(0, 150, 480, 151))
  for _ in 0..8 * 60 {
    for _ in 0..min(grains_per_tick, ground.earth.indoors.size) {
      ground.spill(0, Body { at: vec2(F32(from), 100), velocity: vec2(F32(speed), 0) })
    }

    ground.step(edit dice)
    watch.look_at(ground)
  }

  expect ground.earth.indoors.is_empty() and ground.earth.airborne.is_empty()
}

// A plain model of the rule for sliding, which looks at every grain in the world.
fn loose_grains(ground: Ground) -> List<(Int, Int)> {
  var loose = List<(Int, Int)>()
  for cell, content in ground.earth.cells {
    grain = content else continue
    (x, y) = (cell % 480, cell / 480)
    var has_way_down = not ground.is_solid(x, y + 1)
    for side in [-1, 1] {
      for run in 1..=(if grain.wetness < 50 { 2 } else { 1 }) {
        if ground.is_solid(x + side * run, y) { break }
        if not ground.is_solid(x + side * run, y + 1) { has_way_down = true }
      }
    }

    if not has_way_down { continue }
    clump = [-1, 0, 1].sum(down => [-1, 0, 1].count(right => ground.is_solid(x + right, y + down)))
    if grain.wetness < 50 or clump < 5 { loose.push((x, y)) }
  }

  loose
}

// A cell in a small patch at the bottom of the world, so that one is often beside another.
fn any_cell_near(left: Int, edit dice: Dice) -> Int {
  x = left + dice.below(12)
  cell_of(x, 230 + dice.below(10))
}

test "whatever is done to the ground, it settles until no grain has a way down" (seed: u32) {
  set_time_limit(5m)
  var ground = Ground((_, y) => if y >= 230 { Grain { soil: :loam, wetness: 50 } } else { none })
  var dice = Dice(seed)
  left = each(0, 468)
  for _ in 0..10 {
    for _ in 0..6 {
      cell = any_cell_near(left, edit dice)
      match dice.below(6) {
        0 => ground.fling(cell, vec2(0, -20))
        1 => ground.swap(cell, any_cell_near(left, edit dice))
        2 => ground.set_wetness(cell, 49)
        else => ground.swallow(cell, Body { at: vec2(0, 0) })
      }
    }

    settle(edit ground, 100)
    expect loose_grains(ground) == []
  }
}
