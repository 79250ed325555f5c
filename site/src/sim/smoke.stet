// Puffs from the chimney.
import shading { Vec2, vec2 }
import ./hut { Hut, chimney_top }
import ./land { tick }

// A puff's `age` goes from 0 to 1.
pub data Puff { at: Vec2, age: F32 = 0 }

pub fn step(edit puffs: List<Puff>, hut: Hut) {
  for edit puff in puffs {
    puff.at += vec2(3 + puff.age * 14, -11) * tick
    puff.age += tick / 2.5
  }

  puffs.retain(puff => puff.age < 1)
  if puffs.all(puff => puff.age > 0.08) { puffs.push(Puff { at: hut.to_world(chimney_top) }) }
}
