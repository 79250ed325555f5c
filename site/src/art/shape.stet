// Everything but the sky and the ground is built from a few flat shapes, which one shader draws.
import graphics { Fragment }
import shading { Quad, Rgba, Vec2, abs, clamp, floor, fract, mix, saturate, smoothstep, sqrt, vec2 }
import ./ornament { coverage, from_leaf, from_spiral }
import ./palette { Color, light_of }

pub type Form = oval | box | limb | leaf | wedge | dome | arc | star | glow
pub type Pattern = plain | dots | bands | veins | scales | curl | trellis

// `ink` is for the outline, which is `line` wide, and for the pattern, which repeats every `pitch`.
pub data Paint {
  fill: Color,
  ink: Color = palette.gold,
  line: F32 = 0.4,
  pattern: Pattern = :plain,
  pitch: F32 = 3,
  gloss: F32 = 1,
  opacity: F32 = 1,
}

pub fn flat(fill: Color, opacity: F32 = 1) -> Paint { Paint { fill, line: 0, gloss: 0, opacity } }

// `size` is half the shape's length and width in its own units, and `across` and `down` are one of
// those units in the world's. `detail` is a box's corner radius, a limb's radius at its far end, or
// an arc's thickness.
pub data Shape {
  form: Form,
  center: Vec2,
  across: Vec2,
  down: Vec2,
  size: Vec2,
  detail: F32,
  paint: Paint,
}

// A quad leaves this much room around its shape, for the edge to fade in.
const margin: F32 = 0.6

pub fn Shape.quad(self) -> Quad {
  Quad { center: @center, across: @across * (@size.x + margin), down: @down * (@size.y + margin) }
}

pub fn Shape.color_at(self, fragment: Fragment, pixel_size: F32) -> Rgba {
  at = (fragment.uv * 2 - 1) * (@size + margin)
  pixel = pixel_size / max(@across.length(), @down.length())
  fill = light_of(@paint.fill)
  if @form == :glow {
    return fill.with_alpha(saturate(1 - (at / @size).length()).powi(3) * @paint.opacity)
  }

  // Lacquer is brightest toward the top of a shape, and deepens toward its edge.
  distance = @distance(at)
  girth = min(@size.x, @size.y)
  lowness =
    (fragment.position_2d().y - @center.y) / (abs(@across.y) * @size.x + abs(@down.y) * @size.y)
  polish = smoothstep(0, -girth * 0.9, distance) * 0.4 - lowness * 0.22 - 0.22
  outline = coverage(-distance - @paint.line, pixel) * saturate(@paint.line * 10)
  inked = max(outline, coverage(@from_pattern(at), pixel) * 0.85)
  color = (fill * (1 + polish * @paint.gloss)).mix(light_of(@paint.ink), inked)
  color.with_alpha(coverage(distance, pixel) * @paint.opacity)
}

// How far a point is outside the shape.
fn Shape.distance(self, at: Vec2) -> F32 {
  match @form {
    :oval | :glow => from_oval(at, @size)
    :box => from_box(at, @size - @detail) - @detail
    :limb => from_limb(at, @size, @detail)
    :leaf => from_leaf(at, @size)
    :wedge => from_wedge(at, @size)
    :dome => max(from_oval(at - vec2(0, @size.y), @size * vec2(1, 2)), at.y - @size.y)
    :arc => max(abs(from_oval(at, @size - @detail / 2)) - @detail / 2, -at.y)
    :star => (sqrt(abs(at.x) / @size.x) + sqrt(abs(at.y) / @size.y) - 1) * @size.x * 0.35
  }
}

fn from_oval(at: Vec2, size: Vec2) -> F32 {
  scaled = (at.abs() + 0.001) / size
  scaled.length() * (scaled.length() - 1) / (scaled / size).length()
}

fn from_box(at: Vec2, size: Vec2) -> F32 {
  beyond = at.abs() - size
  beyond.max(Vec2.zero()).length() + min(max(beyond.x, beyond.y), 0)
}

// A limb is thickest at its left end.
fn from_limb(at: Vec2, size: Vec2, tip_radius: F32) -> F32 {
  reach = max(size.x - size.y, 0.001)
  nearest = clamp(at.x, -reach, reach)
  (at - vec2(nearest, 0)).length() - mix(size.y, tip_radius, (nearest / reach + 1) / 2)
}

// A wedge points up.
fn from_wedge(at: Vec2, size: Vec2) -> F32 {
  outward = vec2(2 * size.y, -size.x).normalize_or_zero()
  max(vec2(abs(at.x), at.y + size.y).dot(outward), at.y - size.y)
}

fn Shape.from_pattern(self, at: Vec2) -> F32 {
  tile = at / @paint.pitch
  brick = vec2(tile.x + floor(tile.y) / 2, tile.y).map(fract)
  in_tiles: F32 = match @paint.pattern {
    :plain => 9
    :dots => (brick - 0.5).length() - 0.2
    :bands => abs(fract(tile.x) - 0.5) - 0.08
    :veins => abs(fract(tile.x - abs(tile.y) * 1.4) - 0.5) * 0.58 - 0.04
    :scales => abs((brick - vec2(0.5, 0.3)).length() - 0.58) - 0.05
    :curl => from_spiral(tile, 1) - 0.07
    :trellis => abs(abs(fract(tile.x) - 0.5) + abs(fract(tile.y) - 0.5) - 0.5) - 0.02
  }

  in_tiles * @paint.pitch
}
