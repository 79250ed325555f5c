import shading { vec2 }

const clod = Grain { soil: :clay, wetness: 80 }
const needle = Grain { soil: :needles, wetness: 0 }
const somewhere = Body { at: vec2(1, 2) }

test "a grain goes through the hut and the air, and comes down as it was" {
  var earth = Earth([clod, none, needle])
  earth.swallow(0, somewhere)
  expect earth.cells == [none, none, needle] and earth.indoors.size == 1

  earth.spill(0, somewhere)
  expect earth.indoors.is_empty() and earth.airborne.size == 1

  earth.land(0, 1)
  expect earth.cells == [none, clod, needle] and earth.airborne.is_empty()
}

test "a grain stays in the air if its landing place is taken" {
  var earth = Earth([clod, needle])
  earth.fling(0, somewhere)
  earth.land(0, 1)
  expect earth.cells == [none, needle] and earth.airborne.size == 1
}

test "nothing comes out of an empty cell" {
  var earth = Earth([none])
  earth.fling(0, somewhere)
  earth.swallow(0, somewhere)
  expect earth.airborne.is_empty() and earth.indoors.is_empty()
}
