// Curly clouds, raindrops and their splashes.
import shading { random, smoothstep, vec2 }
import ../sim/ground { Ground }
import ../sim/weather { Cloud, Weather, drop_velocity }
import ./brush { Brush }
import ./palette { blend }
import ./shape { Paint }

const water: palette.Color = 0xe6fbff

pub fn paint_weather(edit brush: Brush, weather: Weather, ground: Ground) {
  for drop in weather.drops {
    brush.line(drop - drop_velocity * 0.024, drop, 0.26, water)
    floor = ground.top_at(drop.x)
    splash = (drop.y + 14 - floor) / 6
    if splash > 0.5 {
      brush.arc(vec2(drop.x, floor - splash), vec2(splash, splash), 0.35, water)
    }
  }

  for number, cloud in weather.clouds() { paint_cloud(edit brush, cloud, number, weather.gloom) }
}

// The puffs are painted from the ends inward, and the middle ones are the biggest.
fn paint_cloud(edit brush: Brush, cloud: Cloud, seed: Int, gloom: F32) {
  storminess = smoothstep(0.35, 0.9, gloom)
  vapor = Paint {
    fill: blend(0xfffaf0, 0x4a62c4, storminess),
    ink: blend(0xf0a35c, palette.gold, storminess),
    line: 0.35,
    gloss: 0.2 + storminess,
  }

  wisp = vec2(cloud.half_width * 1.3, 0)
  brush.leaf(cloud.at - wisp + vec2(0, 2), cloud.at + wisp + vec2(0, 2), 3, vapor)
  for puff in reverse 0..11 {
    offset = F32((puff + 1) / 2) / 5 * F32(puff % 2 * 2 - 1)
    radius = (5 + cloud.half_width * 0.13) * (1 - offset * offset * 0.5)
      * (0.75 + random(seed * 11 + puff) * 0.35)
    center = cloud.at + vec2(
      offset * cloud.half_width * 0.9,
      2 - radius * (0.3 + random(seed * 11 + puff + 99) * 0.6),
    )
    brush.disc(center, radius, Paint { ..vapor, pattern: :curl, pitch: radius * 0.4 })
  }
}
