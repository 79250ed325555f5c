import ./sim/dials { Dials, Percent }
import ./sim/world { World }

type AspectPercent = Int where 30 <= it <= 200
type HeadStart = Int where 0 <= it <= 1200
type Gap = Int where 1 <= it <= 300

test "in any window, a still finger has the hut peck under it, and keeps the hut in the picture" (
  shape: AspectPercent,
  across: Percent,
  head_start: HeadStart,
  gap: Gap,
  dials: Dials,
) {
  set_time_limit(10m)
  (aspect, share) = (F32(shape) / 100, F32(across) / 100)
  var world = World(1)
  var focus = world.hut.beak().x
  for _ in 0..head_start {
    world.step(dials)
    focus = follow(focus, world.hut)
  }

  // It has this long to finish a peck and cross the whole clearing, and then ten seconds a peck.
  var ticks_left = 20 * 60, pecks = 0, first_spot: F32? = none
  while pecks < 3 {
    camera = framing(aspect, focus)
    (left, right) = (camera.top_left.x, camera.top_left.x + camera.size.x)
    if (world.ticks - head_start) % gap == 0 { world.offer(mix(left, right, share)) }
    spot = first_spot else mix(left, right, share).clamp(22, 458)
    first_spot = spot

    world.step(dials)
    focus = follow(focus, world.hut)
    ticks_left -= 1
    expect ticks_left >= 0 and left < world.hut.at.x < right
    if world.hut.is_snapping() and world.manners.aim == :offering {
      // A slower finger can let a whole round go by, and then it's offering a new spot.
      if gap <= 4 * 60 { expect (world.hut.beak().x - spot).abs() < 5 }
      (ticks_left, pecks) = (10 * 60, pecks + 1)
    }
  }
}
