// Wet earth holds a steep bank, but not a tall cliff, whose brow crumbles away in clods. This also
// brings down whatever is left of a roof that the hut has broken through.
import shading { vec2 }
import ./dice { Dice }
import ./ground { Ground }
import ./land { width }

const columns_per_tick = 120

// A cliff drops by more than `tallest_bank` within `bank_width` columns.
const bank_width: F32 = 8
const tallest_bank: F32 = 8

pub fn step(edit ground: Ground, edit dice: Dice) {
  for _ in 0..columns_per_tick {
    x = dice.below(width)
    side: F32 = if dice.chance(0.5) { -1 } else { 1 }
    top = ground.tops[x]
    if ground.surface_at(F32(x) + side * bank_width).y - F32(top) > tallest_bank {
      ground.fling(land.cell_of(x, top), vec2(side * dice.between(20, 50), -12))
    }
  }
}
