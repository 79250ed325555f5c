// The star that hovers over a spot that the hut has been offered.
import shading { Vec2, direction, fract, sin, vec2 }
import ./brush { Brush }
import ./palette { crimson, gold }
import ./shape { Paint, flat }

pub fn paint_marker(edit brush: Brush, spot: Vec2, time: F32) {
  for ripple in [fract(time), fract(time + 0.5)] {
    brush.arc(spot, vec2(3, 3) + ripple * 14, (1 - ripple) * 1.2, gold)
  }

  center = spot + vec2(0, sin(time * 5) - 22)
  brush.glow(center, 18, 0xffffff, 0.8)
  for point in 0..8 {
    length: F32 = if point == 0 { 11 } else { 7 - F32(point % 2) * 2 }
    brush.leaf(center, center + vec2(0, length).rotate(direction(F32(point) * 0.7854)), 1.3, Paint {
      fill: crimson,
    })
  }

  brush.disc(center, 2.4, flat(gold))
}
