// All that's far away: the sky, the sun, the hills, and the back of any pit that the hut digs.
import shading { Rgb, Vec2, abs, fract, sin, smoothstep, vec2 }
import ../sim/land
import ./ornament { coverage, gilt }
import ./palette { light_of }

pub const sun = vec2(372, 50)

// `gloom` goes from 0 with no rain to 1 with Rain at 100. It makes no jump as a downpour begins.
pub fn color_at(at: Vec2, pixel: F32, time: F32, gloom: F32) -> Rgb {
  var color = heavens(at, pixel, time, gloom)
  color = color.mix(light_of(0x58bfa0), coverage(treeline(at.x, 116, 7) - at.y, pixel * 2) * 0.8)
  color = color.mix(light_of(0x1c9480), coverage(treeline(at.x + 170, 129, 10) - at.y, pixel * 2))

  meadow = 137 + sin(at.x * 0.03) * 3 - at.y
  grass = light_of(0x7fbf3f).mix(light_of(palette.emerald), smoothstep(0, -13, meadow))
  color = color
    .mix(grass, coverage(meadow, pixel))
    .mix(gilt(at, time), coverage(abs(meadow) - 0.25, pixel))

  bank = land.floor_level + 2 + abs(sin(at.x * 0.4)) * 1.5 - at.y
  color.mix(far_bank(at, pixel), coverage(bank, pixel)) * (1 - gloom * 0.25)
}

fn heavens(at: Vec2, pixel: F32, time: F32, gloom: F32) -> Rgb {
  zenith = light_of(0x0a84b0).mix(light_of(0x14246e), gloom)
  middle = light_of(0x5fd6cc).mix(light_of(0x2270a8), gloom)
  horizon = light_of(0xffe79a).mix(light_of(0x9fdcc8), gloom)
  air = zenith.mix(middle, smoothstep(-40, 75, at.y)).mix(horizon, smoothstep(45, 120, at.y))

  away = at - sun
  ray = sin(away.y.atan2(away.x + 0.0001) * 18 + time * 0.15 + sin(away.length() * 0.06) * 0.7)
  beams = coverage(ray * away.length() / 18, pixel) * smoothstep(420, 0, away.length()) * 0.13
  halo = smoothstep(75, 10, away.length()) * 0.6
  (air * (1 + beams)).mix(light_of(0xfff2a0), halo * (1 + beams * 3) * (1 - gloom * 0.8))
}

// The height of a distant wood, whose tips are `spacing` apart.
fn treeline(x: F32, level: F32, spacing: F32) -> F32 {
  tip = abs(fract(x / spacing) - 0.5) * 2 - 1
  level + sin(x * 0.017) * 7 + tip * spacing * (1 + sin(x * 0.19) * 0.35)
}

fn far_bank(at: Vec2, pixel: F32) -> Rgb {
  ochre = light_of(0xd9953f).mix(light_of(0x8a3d1c), smoothstep(150, 200, at.y))
  seam = abs(fract((at.y + sin(at.x * 0.09) * 1.5) / 5) - 0.5) * 5
  ochre * (1 - coverage(seam - 0.2, pixel) * 0.25)
}
