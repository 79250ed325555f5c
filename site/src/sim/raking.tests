import ./dials { Dials }
import ./plots { flat_plot }

// The ground after a hut that faces right has raked at x = 300.
fn raked(kick: Percent, strokes: Int) -> Ground {
  var ground = flat_plot(100), dice = Dice(1)
  var hut = Hut(280, ground)
  hut.go_for(300, strokes)
  for _ in 0..strokes * 30 + 240 {
    hut.step(ground, Dials {})
    rake(hut, kick, deepest_bite, edit ground, edit dice)
    ground.step(edit dice)
  }

  ground
}

fn farthest_spoil(ground: Ground) -> Int {
  300 - (ground.tops.find_where(top => top < 150) else panic("nothing was thrown"))
}

test "a stronger kick digs deeper and throws farther, and always backward" {
  (gentle, fierce) = (raked(0, 2), raked(100, 2))
  expect 150 < gentle.tops[296] < 156 and fierce.tops[296] > 162
  expect farthest_spoil(fierce) > 2 * farthest_spoil(gentle)
  expect fierce.tops[330..].all(top => top == 150)
}

test "no amount of raking gets through the bottom of the world" {
  expect raked(100, 14).tops.max() == 194
}
