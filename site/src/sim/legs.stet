// The hut's feet, which stay where they're planted until its body has moved too far from them.
import math { pi }
import shading { Vec2, mix, sin, vec2 }
import ./ground { Ground }

const ticks_per_step: F32 = 13
const stance: F32 = 8
const longest_lead: F32 = 19

// A foot is stepping from one x to another until its `progress` reaches 1.
pub data Foot { at: Vec2, from: F32, to: F32, progress: F32 = 1 }

pub fn Foot.planted(at: Vec2) -> Foot { Foot { at, from: at.x, to: at.x } }

pub fn standing_at(x: F32, ground: Ground) -> [Foot; 2] {
  [Foot.planted(ground.surface_at(x - stance)), Foot.planted(ground.surface_at(x + stance))]
}

// Keeps the feet under x, which is on its way to `goal`. They take turns to step.
pub fn follow(edit feet: [Foot; 2], x: F32, goal: F32, ground: Ground) {
  lead = (goal - x).clamp(-longest_lead, longest_lead)
  places = [x + lead - stance, x + lead + stance]
  laggard = if (places[0] - feet[0].to).abs() > (places[1] - feet[1].to).abs() { 0 } else { 1 }
  at = copy feet[laggard].at
  if feet.all(foot => foot.progress >= 1) and (places[laggard] - at.x).abs() > 3 {
    feet[laggard] = Foot { at, from: at.x, to: places[laggard], progress: 0 }
  }

  for edit foot in feet { foot.step(ground) }
}

fn Foot.step(edit self, ground: Ground) {
  @progress = min(@progress + 1 / ticks_per_step, 1)
  below = ground.surface_at(mix(@from, @to, @progress))
  @at = vec2(below.x, mix(@at.y, below.y - sin(@progress * F32(pi)) * 9, 0.5))
}
