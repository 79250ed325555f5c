import shading { vec2 }
import ./plots { flat_plot }

test "spoil raises the surface, until there's a disused tunnel to pack it into" {
  var ground = flat_plot(100), burrow = Burrow(), dice = Dice(1)
  burrow.hollow_out(cell_of(50, 200), edit ground, edit dice)
  burrow.tunnel(vec2(100, 200), edit ground, edit dice)
  expect not ground.is_solid(100, 200)
  expect ground.tops.sum(top => 150 - top) == 1 + 16

  for _ in 0..30 * 60 { burrow.step(ground) }
  for x in 300..316 {
    burrow.hollow_out(cell_of(x, 200), edit ground, edit dice)
    burrow.step(ground)
  }

  expect ground.is_solid(100, 200) and not ground.is_solid(50, 200)
  expect ground.tops.sum(top => 150 - top) == 1 + 16
}
