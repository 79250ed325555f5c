// The chimney's lid, and the stove's smoke, which leaves in puffs or gathers indoors while the lid
// is shut.
import shading { Vec2, vec2 }
import ../rules/lid { Lid }
import ./colony { Colony }
import ./flue { chimney_top }
import ./hut { Hut }
import ./land { tick, ticks_per_second }
import ./trip { Trip }

pub const thickest_haze = 20 * ticks_per_second
const thinning_per_tick = 4

// How many ticks' worth of smoke is under the ceiling.
pub type Haze = Int where 0 <= it <= thickest_haze

// A puff's `age` goes from 0 to 1.
pub data Puff { at: Vec2, age: F32 = 0 }

pub type Chimney {
  pub readonly lid: Lid = Lid(),
  pub readonly puffs: List<Puff> = [],
  pub readonly haze: Haze = 0,
}

pub fn Chimney.new() -> Chimney { Chimney {} }

pub fn Chimney.is_haze_half_thick(self) -> Bool { 2 * @haze >= thickest_haze }

pub fn is_lid_pushed(colony: Colony, trip: Trip?) -> Bool {
  colony.pushes_lid() or trip?.pushes_lid() == true
}

pub fn Chimney.move_lid(edit self, rain: Int, is_pushed: Bool) {
  claim identical(self, Chimney { ..old self, lid: @lid, haze: @haze })

  @lid.step(rain, is_pushed)
  @haze = if @lid.is_shut() {
    min(@haze + 1, thickest_haze)
  } else {
    max(@haze - thinning_per_tick, 0)
  }
}

pub fn Chimney.move_smoke(edit self, hut: Hut) {
  claim identical(self, Chimney { ..old self, puffs: @puffs })
  claim if @lid.is_shut() { identical(@puffs, drifted(old @puffs)) }

  @puffs = drifted(@puffs)
  if not @lid.is_shut() and @puffs.all(puff => puff.age > 0.08) {
    @puffs.push(Puff { at: hut.to_world(chimney_top) })
  }
}

pub fn drifted(puffs: [Puff]) -> List<Puff> {
  claim result.size <= puffs.size

  older = puffs.map(puff => Puff {
    at: puff.at + vec2(3 + puff.age * 14, -11) * tick,
    age: puff.age + tick / 2.5,
  })

  older.filter(puff => puff.age < 1)
}
