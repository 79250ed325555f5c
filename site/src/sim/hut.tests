import ./plots { flat_plot }

test "the hut goes to a spot on either side, and its beak comes down there" {
  ground = flat_plot(100)
  spot: F32 = each(30.0, 180.0, 245.0, 450.0)
  var hut = Hut(240, ground), snaps = 0
  hut.go_for(spot, 2)
  for _ in 0..600 {
    hut.step(ground, Dials {})
    if hut.is_snapping() {
      snaps += 1
      expect (hut.beak() - vec2(spot, 150)).length() < 5
    }
  }

  expect snaps == 1 and hut.act == :rest
}

test "a point inside a tilted, mirrored hut is found again from outside" {
  hut = Hut { ..Hut(240, flat_plot(0)), tilt: 0.7, facing: -1 }
  expect (hut.to_inside(hut.to_world(vec2(20, -9))) - vec2(20, -9)).length() < 0.01
}
