import ./sim/dials { Dials }
import ./sim/world { World }

// The soil scrolls under a still finger, which can lead the hut along until the picture stops. It
// goes slowest when the finger is just over 10 grains from the middle.
test "a still finger on a phone never stalls the hut for good, or loses it from the picture" {
  set_time_limit(10m)
  share: F32 = each(0.0, 0.44, 0.5, 0.56, 1.0)
  ticks_between_taps = each(6, 20, 120)
  var world = World(1), pecks = 0
  var focus = world.hut.beak().x
  while pecks < 3 {
    world.step(Dials { hunger: 0 })
    focus = follow(focus, world.hut)
    left = framing(0.6, focus).top_left.x
    if world.ticks % ticks_between_taps == 0 { world.offer(left + share * 190) }
    pecks += Int(world.hut.is_snapping())

    expect world.ticks < (60 + 10 * pecks) * 60
    expect left < world.hut.at.x < left + 190
  }
}
