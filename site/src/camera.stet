// Which part of the world a window shows.
import shading { Camera2d, clamp, mix, vec2 }
import ./sim/hut { Hut }
import ./sim/land

const narrowest_view: F32 = 190

// Each tick, the focus eases toward the ground just in front of the hut.
pub fn follow(focus: F32, hut: Hut) -> F32 { mix(focus, hut.at.x + hut.facing * 14, 0.04) }

// A wide window shows the whole clearing. A narrower one follows `focus`, and a tall one has more
// sky.
pub fn framing(aspect: F32, focus: F32) -> Camera2d {
  width = clamp(land.height * aspect, narrowest_view, land.width)
  size = vec2(width, width / aspect)
  left = clamp(focus - width / 2, 0, land.width - width)
  Camera2d { top_left: vec2(left, land.height - size.y), size }
}

expect framing(2, 30) == Camera2d { top_left: vec2(0, 0), size: vec2(480, 240) }
expect framing(1, 200) == Camera2d { top_left: vec2(80, 0), size: vec2(240, 240) }
expect framing(0.5, 470) == Camera2d { top_left: vec2(290, -140), size: vec2(190, 380) }
