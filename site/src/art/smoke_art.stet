// Smoke, which is painted as curls wherever it is.
import shading { Vec2, direction, sin, smoothstep, vec2 }
import ../sim/chimney { Haze, Puff, thickest_haze }
import ./brush { Brush }
import ./palette { Color, cream }
import ./shape { Paint }

pub fn paint_curl(
  edit brush: Brush,
  at: Vec2,
  radius: F32,
  angle: F32,
  opacity: F32,
  fill: Color = cream,
  ink: Color = 0xb07ac8,
) {
  wisp = Paint { fill, ink, line: 0.25, pattern: :curl, pitch: radius / 2, gloss: 0.3, opacity }
  brush.part(at, angle, (edit part) => part.disc(vec2(0, 0), radius, wisp))
}

pub fn paint_puffs(edit brush: Brush, puffs: [Puff]) {
  for puff in puffs {
    (radius, opacity) = (1.5 + puff.age * 5, smoothstep(1, 0.2, puff.age))
    paint_curl(edit brush, puff.at, radius, puff.age * -6, opacity)
  }
}

// Two rows of curls turn slowly under the ceiling. The lower is fainter, and sinks as the haze
// thickens.
pub fn paint_haze(edit brush: Brush, haze: Haze, time: F32) {
  if haze == 0 { return }

  thickness = F32(haze) / thickest_haze
  for curl in 0..15 {
    (row, phase) = (F32(curl % 2), F32(curl) * 2.4)
    radius = 4.6 + thickness * 1.2 + sin(time * 0.8 + phase) * 0.5
    at = vec2(F32(curl) * 4.1 - 28, row * (2 + thickness * 5) - 33.5)
      + direction(time * 0.6 + phase) * 0.9
    (angle, opacity) = (time * (row - 0.5) + phase, thickness * (0.22 - row * 0.08))
    paint_curl(edit brush, at, radius, angle, opacity, fill: 0xa08cc0, ink: 0xffffff)
  }
}
