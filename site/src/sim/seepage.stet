// The slow work underground: rain soaks in, the sun dries it out, and churned soil sorts itself
// back into layers. Each column has its turn once a second.
import shading { sin }
import ../rules/grain { soaked }
import ./dice { Dice }
import ./ground { Ground }
import ./land { cell_of, height, width }

const columns_per_tick = width / land.ticks_per_second
const water_per_drop = 18
const splash_reach = 4
const drying_per_turn = 40

// No grain gains or loses more than this in a turn, so that wet fades into dry.
const most_change = 14

// The ground from this row down never dries, and damp creeps up a few rows from it.
const water_table = 192

// `puddles` has the water that's waiting to soak into each column.
pub type Seepage { puddles: List<Int> = List.filled(width, 0), column: Int = 0 }

pub fn Seepage.new() -> Seepage { Seepage {} }

pub fn Seepage.splash(edit self, x: F32) {
  middle = land.whole(x)
  for column in max(middle - splash_reach, 0)..=min(middle + splash_reach, width - 1) {
    @puddles[column] += water_per_drop
  }
}

pub fn Seepage.step(edit self, edit ground: Ground, edit dice: Dice) {
  for _ in 0..columns_per_tick {
    // The stride has no factor in common with the width, so it visits every column, without
    // sweeping visibly across the picture.
    @column = (@column + 187) % width
    soak(edit ground, @column, replace(edit @puddles[@column], 0) - drying_per_turn)
    sort_layers(edit ground, @column, edit dice)
  }
}

// Shares out water from the top of a column down, or draws it out if the amount is negative.
fn soak(edit ground: Ground, x: Int, amount: Int) {
  var left = amount
  damp_level = water_table - land.whole(3 + sin(F32(x) * 0.07) * 2 + sin(F32(x) * 0.19))
  for y in ground.tops[x]..height {
    grain = ground.earth.cells[cell_of(x, y)] else continue
    offered = if y >= damp_level { most_change } else { left.clamp(-most_change, most_change) }
    wetness = (grain.wetness + offered).clamp(0, soaked)
    left -= wetness - grain.wetness
    if wetness != grain.wetness { ground.set_wetness(cell_of(x, y), wetness) }
  }
}

// Without this, the hut would soon rake the three soils into one brown.
fn sort_layers(edit ground: Ground, x: Int, edit dice: Dice) {
  for y in ground.tops[x]..height - 1 {
    (upper, lower) = (cell_of(x, y), cell_of((x + dice.below(5) - 2).clamp(0, width - 1), y + 1))
    if ground.is_heavier(upper, lower) { ground.swap(upper, lower) }
  }
}
