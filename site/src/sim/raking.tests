import ../rules/grain { Wetness }
import ./dials { Dials }
import ./indoors
import ./plots { flat_plot }
import ./props { bury }

// The ground after a hut that faces right has raked at x = 300.
fn raked(kick: Percent, strokes: Int) -> Ground {
  var ground = flat_plot(100), dice = Dice(1)
  var hut = Hut(280, ground)
  hut.go_for(300, strokes)
  for _ in 0..strokes * 30 + 240 {
    hut.step(ground, Dials {})
    rake(hut, kick, deepest_bite, edit ground, edit dice)
    ground.step(edit dice)
  }

  ground
}

fn farthest_spoil(ground: Ground) -> Int {
  300 - (ground.tops.find_where(top => top < 150) else panic("nothing was thrown"))
}

test "a stronger kick digs deeper and throws farther, and always backward" {
  (gentle, fierce) = (raked(0, 2), raked(100, 2))
  expect 150 < gentle.tops[296] < 156 and fierce.tops[296] > 162
  expect farthest_spoil(fierce) > 2 * farthest_spoil(gentle)
  expect fierce.tops[330..].all(top => top == 150)
}

test "no amount of raking gets through the bottom of the world" {
  expect raked(100, 14).tops.max() == 194
}

// The share of one stroke's grains that leave at nearly the velocity of the grain before.
fn percent_in_clods(wetness: Wetness, seed: u32) -> Int {
  var ground = flat_plot(wetness), dice = Dice(seed)
  var hut = Hut(280, ground)
  hut.go_for(300, 1)
  while hut.act != :tip {
    hut.step(ground, Dials {})
    rake(hut, 100, deepest_bite, edit ground, edit dice)
  }

  speeds = ground.earth.airborne.map(mote => mote.body.velocity)
  gaps = List.filled_by(speeds.size - 1, k => (speeds[k + 1] - speeds[k]).length())
  100 * gaps.count(gap => gap < 9) / gaps.size
}

test "wet earth flies in clods, and dry earth grain by grain" (seed: u32) {
  set_time_limit(2m)
  expect percent_in_clods(50, seed) > 80 and percent_in_clods(49, seed) < 20
}

test "the claws kick up a thing in their furrow, but not one beside it or deep below" {
  ground = flat_plot(100)
  var hut = Hut(280, ground), dice = Dice(1)
  var all = indoors.furnish(edit dice)
  for id, at in [vec2(296, 149), vec2(340, 149), vec2(296, 160)] { bury(edit all, id, at) }

  hut.go_for(300, 1)
  while hut.act != :tip {
    hut.step(ground, Dials {})
    scatter(hut, 50, edit all, ground, edit dice)
  }

  expect all.things[..3].map(thing => thing.place) == [:airborne, :buried, :buried]
  expect all.things[0].body.velocity.x < 0 and all.things[0].body.velocity.y < 0
}
