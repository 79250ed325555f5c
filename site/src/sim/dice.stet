// Repeatable luck. This is xorshift32, because a page runs as JavaScript, where the 64-bit
// arithmetic of the standard generator is slow.
import shading { Vec2, vec2 }

pub type Dice { state: u32 }

pub fn Dice.new(seed: u32) -> Dice { Dice { state: (seed *% 2_654_435_761) | 1 } }

// From 0 up to, but not including, 1.
pub fn Dice.roll(edit self) -> F32 {
  @state ^= @state <<% 13
  @state ^= @state >> 17
  @state ^= @state <<% 5
  F32(@state >> 8) / 16_777_216
}

pub fn Dice.between(edit self, low: F32, high: F32) -> F32 { low + (high - low) * @roll() }

pub fn Dice.chance(edit self, odds: F32) -> Bool { @roll() < odds }

pub fn Dice.below(edit self, count: Int) -> Int {
  (@roll() * F32(count)).to_int_clamped(0, count - 1)
}

pub fn Dice.pick<T: Copy>(edit self, choices: [T]) -> T? {
  if choices.is_empty() { none } else { choices[@below(choices.size)] }
}

// A nudge of up to `reach` along each axis.
pub fn Dice.jitter(edit self, reach: F32) -> Vec2 {
  x = @between(-reach, reach)
  vec2(x, @between(-reach, reach))
}
