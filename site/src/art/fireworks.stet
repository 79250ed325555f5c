// Baba Yaga's celebration, which fills whatever part of the sky is in the picture.
import math { tau }
import shading { Camera2d, Vec2, direction, fract, mix, random, sin, smoothstep, vec2 }
import ../sim/witch { celebration_seconds }
import ./brush { Brush }
import ./palette { Color, amber, cream, gold, rose, turquoise, vermilion }
import ./shape { Paint, flat }

const colors: [Color; _] = [gold, vermilion, turquoise, rose, amber, 0x9ad63c, 0xc070ff]
const rocket_count = 34
const rocket_seconds: F32 = 1.9

// Night falls for as long as they last, to set them off.
pub fn paint_fireworks(edit brush: Brush, camera: Camera2d, seconds: F32) {
  darkness = smoothstep(0, 0.5, seconds)
    * smoothstep(celebration_seconds, celebration_seconds - 1.5, seconds)
  brush.box(
    camera.top_left + camera.size / 2,
    camera.size,
    flat(0x140a3c, opacity: darkness * 0.95),
  )
  for rocket in 0..rocket_count {
    age = (seconds - F32(rocket - 2) * 0.21) / rocket_seconds
    if not (0 < age < 1) { continue }
    at = vec2(
      camera.top_left.x + camera.size.x * mix(0.08, 0.92, fract(F32(rocket) * 0.618)),
      mix(camera.top_left.y + 30, 85, random(rocket)),
    )

    paint_rocket(edit brush, at, age, colors[rocket % colors.size], 30 + random(rocket + 40) * 18)
  }
}

// It climbs for the first fifth of its life, and then opens like a painted flower.
fn paint_rocket(edit brush: Brush, at: Vec2, age: F32, color: Color, radius: F32) {
  if age < 0.2 {
    head = vec2(at.x, mix(150, at.y, (age * 5).sqrt()))
    brush.leaf(head, head + vec2(0, 24), 1, flat(gold))
    brush.star(head, 5, flat(0xffffff))
    return
  }

  bloom = (age - 0.2) / 0.8
  (spread, opacity) = (radius * (1 - (1 - bloom).powi(3)), smoothstep(1, 0.6, bloom))
  center = at + vec2(0, bloom * bloom * 10)
  brush.glow(center, radius * 1.7, color, opacity * 0.7)
  for petal in 0..16 {
    way = direction(F32(petal) * F32(tau) / 16) * (if petal % 2 == 0 { 1 } else { 0.7 })
    brush.leaf(center + way * (spread * 0.35), center + way * spread, 2.2, Paint {
      fill: if petal % 2 == 0 { color } else { cream },
      pattern: :veins,
      opacity,
    })

    twinkle = 3 + sin(age * 40 + F32(petal)) * 1.2
    brush.star(center + way * (spread * 1.15), twinkle, flat(0xffffff, opacity: opacity))
  }
}
