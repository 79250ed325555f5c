// Wet earth holds a steep bank, but not a tall cliff, whose brow crumbles away in clods. This also
// brings down whatever is left of a roof that the hut has broken through.
import shading { vec2 }
import ./dice { Dice }
import ./ground { Ground }
import ./ground_spec { fills_nothing, is_thread }
import ./land { width }

const columns_per_tick = 120

// A cliff drops by more than `tallest_bank` within `bank_width` columns.
const bank_width: F32 = 8
const tallest_bank = 8

// A thread stands more than `tallest_peak` above the ground `peak_reach` columns to each side.
const peak_reach = 5
const tallest_peak = 20

pub fn step(edit ground: Ground, edit dice: Dice) {
  for _ in 0..columns_per_tick {
    x = dice.below(width)
    side: F32 = if dice.chance(0.5) { -1 } else { 1 }
    if drop_from(x, side * bank_width, ground) > tallest_bank {
      crumble(x, side, edit ground, edit dice)
    }
  }
}

// A thread can be left when the earth around it is dug away or caves in. It would take seconds to
// crumble as a cliff does, so its top comes off all at once.
pub fn topple_threads(edit ground: Ground, edit dice: Dice) {
  claim fills_nothing(old ground.earth.cells, ground.earth.cells)
  claim every x in 0..width { not is_thread(ground.earth.cells, ground.tops, x) }

  // Lowering one column can leave an earlier one standing alone, so each search starts over.
  while first_thread(ground) is some(x) {
    decreases width * land.height - ground.tops.sum()

    crumble(x, if dice.chance(0.5) { -1 } else { 1 }, edit ground, edit dice)
  }
}

fn first_thread(ground: Ground) -> Int? {
  claim match result {
    some(x) => 0 <= x < width and is_thread(ground.earth.cells, ground.tops, x)
    none => every x in 0..width { not is_thread(ground.earth.cells, ground.tops, x) }
  }

  for x in 0..width {
    if peak_height(x, ground) > tallest_peak and not is_wall_between_shafts(x, ground) { return x }
  }

  none
}

// At an edge of the world, the one side stands for both.
fn peak_height(x: Int, ground: Ground) -> Int {
  left = if x >= peak_reach { x - peak_reach } else { x + peak_reach }
  right = if x < width - peak_reach { x + peak_reach } else { left }
  min(ground.tops[left], ground.tops[right]) - ground.tops[x]
}

fn is_wall_between_shafts(x: Int, ground: Ground) -> Bool {
  for depth in 0..tallest_peak {
    if not ground.is_solid(x, ground.tops[x] + depth) { return false }
  }

  // A shaft is narrow, so beyond it the ground is back up at about the wall's height.
  (left, right) = (max(x - 2 * peak_reach, 0), min(x + 2 * peak_reach, width - 1))
  peak_reach <= x < width - peak_reach
    and max(ground.tops[left], ground.tops[right]) - ground.tops[x] <= tallest_bank
}

// How far below the top of column x the broad surface lies, `away` columns to the right.
fn drop_from(x: Int, away: F32, ground: Ground) -> F32 {
  ground.surface_at(F32(x) + away).y - F32(ground.tops[x])
}

fn crumble(x: Int, side: F32, edit ground: Ground, edit dice: Dice) {
  proved require 0 <= x < width
  claim old ground.tops.sum() < ground.tops.sum() <= width * land.height

  ground.fling(land.cell_of(x, ground.tops[x]), vec2(side * dice.between(20, 50), -12))
}
