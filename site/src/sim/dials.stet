// What the viewer sets.

pub type Percent = Int where 0 <= it <= 100

pub data Dials { hunger: Percent = 60, kick: Percent = 55, rain: Percent = 35 }

// Goes from `least` to `most` as a dial is turned up.
pub fn dialed(dial: Percent, least: F32, most: F32) -> F32 {
  least + (most - least) * F32(dial) / 100
}
