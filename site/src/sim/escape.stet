// A swallowed worm's way out: across the floor, through the stove, up the chimney, and down again
// under a toadstool.
import shading { Vec2, sin, vec2 }
import ../rules/belly { ticks_to_escape }
import ../rules/lid { ticks_to_open }
import ./flue { chimney_top, flue_at, rim_radius }
import ./hut { Hut }
import ./worm { Worm }

const way_out: [Vec2; _] = [
  vec2(50, -8),
  vec2(26, -12),
  vec2(15, -9),
  vec2(4, -5),
  vec2(-7, -4),
  vec2(-17, -7),
  flue_at(-19),
  flue_at(-32),
  flue_at(-50),
  chimney_top,
  chimney_top - vec2(0, 8),
]

// The head passes the top of the chimney as the last leg begins, and the hat a little sooner.
const ticks_per_leg = ticks_to_escape / (way_out.size - 1)
const hat_lead_ticks = 10

// A joint this far from the middle of the chimney's mouth has cleared the rim, with room for its
// girth.
const clear_of_rim = rim_radius + 0.9

// A worm pushes the lid until it leaps, and begins in time to have it wide open for its hat.
pub fn pushes_lid(ticks_left: Int) -> Bool {
  0 < ticks_left <= ticks_per_leg + hat_lead_ticks + ticks_to_open
}

pub fn enter(edit worm: Worm, hut: Hut) {
  (worm.errand, worm.route) = (:swallowed, [])
  for edit joint in worm.joints { joint = hut.to_inside(joint) }
}

// Here and in `leap`, each worm has a style of its own, so that two that are swallowed together
// don't hide each other.
pub fn climb(edit worm: Worm, id: Int, ticks_left: Int) {
  claim worm.errand == old worm.errand

  along = F32((ticks_to_escape - ticks_left) * (way_out.size - 1)) / ticks_to_escape
  leg = along.floor().to_int_clamped(0, way_out.size - 2)
  worm.lead(
    way_out[leg].mix(way_out[leg + 1], along - F32(leg)) + sin(along * 7 + F32(id) * 2.4) * 1.8
  )
}

pub fn leap(edit worm: Worm, id: Int, hut: Hut) {
  for edit joint in worm.joints { joint = hut.to_world(joint) }
  (worm.errand, worm.track, worm.velocity) =
    (:leap, worm.head(), vec2(-hut.facing * F32(30 + (id * 5 + 5) % 14 * 8), -45))
}

// The leap is over once the tail has followed the head out, which takes longer if the hut lurches
// the same way. The worm may drift past the chimney later, but by then it has left.
pub fn float(edit worm: Worm, hut: Hut) {
  claim worm.errand == old worm.errand or (old worm.errand == :leap and worm.errand == :parachute)

  worm.drift_down()
  if worm.errand != :leap { return }
  mouth = hut.to_world(chimney_top)
  if not worm.joints.any(joint => (joint - mouth).length() < clear_of_rim) {
    worm.errand = :parachute
  }
}
