// The hut's feet, which stay where they're planted until its body has moved too far from them.
import math { pi }
import shading { Vec2, mix, sin, vec2 }
import ./ground { Ground }

const ticks_per_step: F32 = 13
const stance: F32 = 8
const longest_lag: F32 = 9

// A foot is stepping from one x to another until its `progress` reaches 1.
pub data Foot { at: Vec2, from: F32, to: F32, progress: F32 = 1 }

pub fn Foot.planted(at: Vec2) -> Foot { Foot { at, from: at.x, to: at.x } }

pub fn standing_at(x: F32, ground: Ground) -> [Foot; 2] {
  [Foot.planted(ground.surface_at(x - stance)), Foot.planted(ground.surface_at(x + stance))]
}

// Keeps the feet under x. They take turns, and each aims a little past its place.
pub fn follow(edit feet: [Foot; 2], x: F32, ground: Ground) {
  lags = [x - stance - feet[0].at.x, x + stance - feet[1].at.x]
  laggard = if lags[0].abs() > lags[1].abs() { 0 } else { 1 }
  if feet.all(foot => foot.progress >= 1) and lags[laggard].abs() > longest_lag {
    at = copy feet[laggard].at
    feet[laggard] = Foot {
      at,
      from: at.x,
      to: at.x + lags[laggard] + lags[laggard].sign() * (longest_lag - 1),
      progress: 0,
    }
  }

  for edit foot in feet { foot.step(ground) }
}

fn Foot.step(edit self, ground: Ground) {
  @progress = min(@progress + 1 / ticks_per_step, 1)
  below = ground.surface_at(mix(@from, @to, @progress))
  @at = vec2(below.x, mix(@at.y, below.y - sin(@progress * F32(pi)) * 9, 0.5))
}
