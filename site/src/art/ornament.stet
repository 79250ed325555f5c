// Gold line work, as formulas for the shaders to share.
import math { tau }
import shading { Rgb, Vec2, abs, floor, fract, saturate, sin, smoothstep, vec2 }
import ./palette { light_of }

// How much of a pixel lies inside an edge that's `distance` away, which is negative inside.
pub fn coverage(distance: F32, pixel: F32) -> F32 { saturate(0.5 - distance / pixel) }

// Gold leaf, with a gleam that wanders across the picture.
pub fn gilt(at: Vec2, time: F32) -> Rgb {
  gleam = smoothstep(-0.6, 1, sin(at.x * 0.045 + at.y * 0.06 - time * 0.5))
  light_of(palette.old_gold).mix(light_of(0xffe07a), gleam)
}

// The distance to a spiral around the origin, whose turns are `pitch` apart.
pub fn from_spiral(at: Vec2, pitch: F32) -> F32 {
  turns = at.length() / pitch - at.y.atan2(at.x + 0.0001) / tau
  abs(fract(turns) - 0.5) * pitch
}

// The distance to a leaf that lies along the x axis. `size` is half its length and half its width.
pub fn from_leaf(at: Vec2, size: Vec2) -> F32 {
  along = at.x / size.x
  steepness = 2 * size.y * along / size.x
  (abs(at.y) - size.y * (1 - along * along)) / (1 + steepness * steepness).sqrt()
}

// The distance to an endless vine along the x axis, with a curl and a leaf in each bend. It's about
// 1 high, and bends once in each unit of its length.
pub fn from_vine(at: Vec2) -> F32 {
  flip = fract(floor(at.x) / 2) * 4 - 1
  bend = vec2(fract(at.x) - 0.5, at.y * flip)
  stem = abs(bend.y + (bend.x * tau / 2).cos() * 0.36) * 0.8
  eye = bend - vec2(0, 0.02)
  curl = max(from_spiral(eye, 0.15), eye.length() - 0.27)
  leaf = from_leaf(
    (vec2(abs(bend.x), bend.y) - vec2(0.39, 0.26)).rotate(vec2(0.5, 0.87)),
    vec2(0.17, 0.045),
  )
  min(min(stem, curl), leaf)
}
