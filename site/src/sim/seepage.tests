import ../rules/grain { Grain }
import ./dials { Percent }
import ./plots { flat_plot }
import ./weather { Weather }

fn leave_out(edit ground: Ground, rain: Percent, seconds: Int) {
  var seepage = Seepage(), weather = Weather(rain), dice = Dice(1)
  for _ in 0..seconds * 60 {
    for x in weather.step(rain, ground, edit dice) { seepage.splash(x) }
    seepage.step(edit ground, edit dice)
  }
}

fn row_of(ground: Ground, y: Int) -> List<Grain> {
  ground.earth.cells[cell_of(0, y)..cell_of(0, y + 1)].filter_map(cell => cell)
}

test "rain soaks dry ground from the top down" {
  var ground = flat_plot(0)
  leave_out(edit ground, 100, 15)
  expect row_of(ground, 153).all(grain => grain.is_wet())
  expect not row_of(ground, 185).any(grain => grain.is_wet())
}

test "a drought dries the ground from the top, down to the water table" {
  var ground = flat_plot(100)
  leave_out(edit ground, 0, 20)
  expect not row_of(ground, 153).any(grain => grain.is_wet())
  expect row_of(ground, 165).all(grain => grain.is_wet())

  leave_out(edit ground, 0, 120)
  expect not row_of(ground, 185).any(grain => grain.is_wet())
  expect row_of(ground, 192).all(grain => grain.is_wet())
}

test "clay that's left on top sinks through the loam" {
  var ground = Ground((_, y) => if y < 220 {
    none
  } else {
    Grain { soil: if y < 223 { :clay } else { :loam }, wetness: 100 }
  })

  leave_out(edit ground, 0, 30)
  expect row_of(ground, 220).all(grain => grain.soil == :loam)
  expect row_of(ground, 239).all(grain => grain.soil == :clay)
}
