// Puffs from the chimney.
import shading { Vec2, vec2 }
import ../rules/lid { Lid }
import ./hut { Hut, chimney_top }
import ./land { tick }

// A puff's `age` goes from 0 to 1.
pub data Puff { at: Vec2, age: F32 = 0 }

pub fn step(edit puffs: List<Puff>, hut: Hut, lid: Lid) {
  claim if lid.is_shut() { identical(puffs, drifted(old puffs)) }

  puffs = drifted(puffs)
  if not lid.is_shut() and puffs.all(puff => puff.age > 0.08) {
    puffs.push(Puff { at: hut.to_world(chimney_top) })
  }
}

fn drifted(puffs: [Puff]) -> List<Puff> {
  older = puffs.map(puff => Puff {
    at: puff.at + vec2(3 + puff.age * 14, -11) * tick,
    age: puff.age + tick / 2.5,
  })

  older.filter(puff => puff.age < 1)
}
