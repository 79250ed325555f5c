// Collects shapes in the order that they're painted, each in the coordinates of the thing it's part
// of.
import shading { Vec2, direction, vec2 }
import ./palette { Color }
import ./shape { Form, Paint, Shape, flat }

pub type Brush {
  pub readonly shapes: List<Shape> = [],
  origin: Vec2 = Vec2.zero(),
  across: Vec2 = vec2(1, 0),
  down: Vec2 = vec2(0, 1),
}

pub fn Brush.new() -> Brush { Brush {} }

// Paints a part that has its own origin, and is turned clockwise by `angle`. It's then stretched by
// `scale`, whose x is negative for a mirror image.
pub fn Brush.part(
  edit self,
  origin: Vec2,
  angle: F32,
  paint: fn(edit Brush),
  scale: Vec2 = vec2(1, 1),
) {
  outer = (@origin, @across, @down)
  heading = direction(angle)
  (@origin, @across, @down) =
    (@origin + @span(origin), @span(heading * scale), @span(heading.perpendicular() * scale))
  paint(edit self)
  (@origin, @across, @down) = outer
}

fn Brush.span(self, offset: Vec2) -> Vec2 { @across * offset.x + @down * offset.y }

fn Brush.add(
  edit self,
  form: Form,
  center: Vec2,
  size: Vec2,
  paint: Paint,
  heading: Vec2 = vec2(1, 0),
  detail: F32 = 0,
) {
  (across, down) = (@span(heading), @span(heading.perpendicular()))
  @shapes.push(Shape { form, center: @origin + @span(center), across, down, size, detail, paint })
}

// ## Shapes around a center, which reach `size` from it each way

pub fn Brush.oval(edit self, center: Vec2, size: Vec2, paint: Paint) {
  @add(:oval, center, size, paint)
}

pub fn Brush.disc(edit self, center: Vec2, radius: F32, paint: Paint) {
  @add(:oval, center, vec2(radius, radius), paint)
}

pub fn Brush.box(edit self, center: Vec2, size: Vec2, paint: Paint, corner: F32 = 0.5) {
  @add(:box, center, size, paint, detail: corner)
}

pub fn Brush.wedge(edit self, center: Vec2, size: Vec2, paint: Paint) {
  @add(:wedge, center, size, paint)
}

// The lower half of an oval's rim, like a smile.
pub fn Brush.arc(edit self, center: Vec2, size: Vec2, thickness: F32, color: Color) {
  @add(:arc, center, size, flat(color), detail: thickness)
}

pub fn Brush.star(edit self, center: Vec2, radius: F32, paint: Paint) {
  @add(:star, center, vec2(radius, radius), paint)
}

pub fn Brush.glow(edit self, center: Vec2, radius: F32, color: Color, opacity: F32) {
  @add(:glow, center, vec2(radius, radius), flat(color, opacity: opacity))
}

// ## Shapes that start somewhere

// The upper half of an oval, whose center is at `base`.
pub fn Brush.dome(edit self, base: Vec2, size: Vec2, paint: Paint) {
  @add(:dome, base - vec2(0, size.y / 2), size * vec2(1, 0.5), paint)
}

pub fn Brush.leaf(edit self, from: Vec2, to: Vec2, half_width: F32, paint: Paint) {
  size = vec2((to - from).length() / 2, half_width)
  @add(:leaf, from.mix(to, 0.5), size, paint, heading: heading_of(to - from))
}

// A stroke with round ends, which tapers from `radius` to `tip`.
pub fn Brush.limb(edit self, from: Vec2, to: Vec2, radius: F32, tip: F32, paint: Paint) {
  if tip > radius { return @limb(to, from, tip, radius, paint) }
  size = vec2((to - from).length() / 2 + radius, radius)
  @add(:limb, from.mix(to, 0.5), size, paint, heading: heading_of(to - from), detail: tip)
}

pub fn Brush.line(edit self, from: Vec2, to: Vec2, radius: F32, color: Color) {
  @limb(from, to, radius, radius, flat(color))
}

fn heading_of(span: Vec2) -> Vec2 { span.normalize() else vec2(1, 0) }
