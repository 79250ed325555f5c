// Grains that are out of the ground.
import shading { direction, fract, vec2 }
import ../rules/earth { Mote }
import ./brush { Brush }
import ./palette { lacquer, old_gold }
import ./shape { Paint }

pub fn paint_motes(edit brush: Brush, motes: [Mote]) {
  for mote in motes {
    // A mote's spin never changes, so it can stand in for a size of its own.
    (at, radius) = (mote.body.at, 0.65 + fract(mote.body.spin * 7) * 0.55)
    match mote.grain.soil {
      :needles => {
        half = direction(mote.body.angle) * 2.4
        brush.leaf(at - half, at + half, 0.5, Paint {
          fill: if radius > 0.9 { 0x1f7a2a } else { 0x6fb02a },
          line: 0,
        })
      }
      :loam => brush.disc(at, radius, Paint { fill: lacquer, ink: old_gold, line: 0.07 })
      :clay => brush.disc(at, radius, Paint { fill: 0xe8401a, ink: palette.crimson, line: 0.15 })
    }
  }
}
