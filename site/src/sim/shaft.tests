import ../rules/grain { Wetness }
import ./plots { flat_plot, settle }

type Column = Int where 11 <= it <= 469

test "the pestle throws out the earth where she is, which lands aside, and the broom puts it back" (
  column: Column,
  wetness: Wetness,
) {
  set_time_limit(2m)
  x = F32(column)
  var ground = flat_plot(wetness), dice = Dice(1), shaft = Shaft(vec2(x, 138))
  for row in 140..215 {
    at = vec2(x, F32(row))
    shaft.deepen_to(at.y)
    expect pound(at, shaft.span(), edit ground, edit dice)
    expect land.cells_within(at, 11).all(cell => ground.earth.cells[cell] is none)
  }

  // Some runs back in by itself, if it's dry or is all heaped on one side.
  settle(edit ground, 180)
  expect ground.earth.airborne.size < 20 and ground.tops[column] >= 160

  for tick in 0..270 {
    shaft.sweep(shaft.sweeping_place(F32(tick) / 270), edit ground, edit dice)
    ground.step(edit dice)
  }

  settle(edit ground, 180)
  expect ground.tops.all(top => 140 < top < 160)
}
