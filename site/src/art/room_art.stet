// The inside of the hut, in the hut's own coordinates.
import shading { Vec2, direction, sin, vec2 }
import ../sim/flue { flue_at }
import ../sim/hut { Hut }
import ./brush { Brush }
import ./palette { amber, cobalt, cream, emerald, gold, lacquer, old_gold, vermilion }
import ./shape { Paint, flat }

pub fn paint_room(edit brush: Brush, hut: Hut, time: F32) {
  brush.box(vec2(1, -19), vec2(35, 20), flat(lacquer))
  for row in 0..8 {
    brush.box(vec2(1, -2.2 - F32(row) * 4.9), vec2(35, 2.3), Paint {
      fill: 0x3f1a1c,
      ink: 0x5c2a1c,
      line: 0.3,
    })
  }

  brush.glow(vec2(-14, -16), 34, amber, 0.45 + sin(time * 9) * 0.04)
  for bunch, color in [emerald, vermilion, old_gold] {
    down = hut.to_inside_direction(
      direction(1.57 + sin(time * 3 + F32(bunch)) * 0.12 + hut.velocity.x * 0.006)
    )
    paint_herbs(edit brush, vec2(6 + F32(bunch) * 5, -37), down, color)
  }

  paint_stove(edit brush, time)
}

fn paint_herbs(edit brush: Brush, hook: Vec2, down: Vec2, color: palette.Color) {
  knot = hook + down * 2.5
  brush.line(hook, knot, 0.2, cream)
  for spread in [F32(-0.35), 0.35, 0] {
    brush.leaf(knot, knot + down.rotate(direction(spread)) * 6, 0.9, Paint {
      fill: color,
      line: 0.15,
    })
  }
}

fn paint_stove(edit brush: Brush, time: F32) {
  plaster = Paint { fill: cream, ink: cobalt, gloss: 0.6 }
  brush.box(flue_at(-31), vec2(4.6, 8), Paint { ..plaster, pattern: :trellis, pitch: 4.2 })
  brush.box(vec2(-21, -12), vec2(10.5, 12), plaster)
  brush.box(vec2(-21, -4), vec2(10.5, 4), Paint { ..plaster, pattern: :trellis, pitch: 4 })
  brush.box(vec2(-21, -24), vec2(11.3, 1.3), Paint { fill: cobalt })
  brush.dome(vec2(-22, -10), vec2(7, 10.5), Paint { fill: lacquer, ink: vermilion, line: 0.9 })
  for tongue in [F32(-2), 2, -1, 1, 0] {
    root = vec2(-22 + tongue * 1.9, -10.4)
    tip = root
      + vec2(sin(time * 7 + tongue * 2), tongue.abs() * 1.4 - 7.5 + sin(time * 11 + tongue * 5))
    brush.leaf(root, tip, 1.5, Paint { fill: gold, ink: vermilion, line: 0.5, gloss: 0 })
  }

  // This is the rail that Baba Yaga hangs on to.
  brush.limb(vec2(-9.6, -23), vec2(-9.6, -14), 0.7, 0.7, Paint { fill: gold, line: 0 })
}
