// Plain pieces of ground for the other tests, and a way to dig in them.
import shading { vec2 }
import ../rules/body { Body }
import ../rules/grain { Grain, Wetness }
import ./dice { Dice }
import ./ground { Ground }
import ./land { cell_of }

// Level loam, whose top is in row 150.
pub fn flat_plot(wetness: Wetness) -> Ground {
  Ground((_, y) => if y >= 150 { Grain { soil: :loam, wetness } } else { none })
}

pub fn settle(edit ground: Ground, ticks: Int) {
  var dice = Dice(1)
  for _ in 0..ticks { ground.step(edit dice) }
}

// The cells of a rectangle, which stops short of `right` and `bottom`.
pub fn block(left: Int, top: Int, right: Int, bottom: Int) -> List<Int> {
  var cells = List<Int>()
  for y in top..bottom {
    for x in left..right { cells.push(cell_of(x, y)) }
  }

  cells
}

// No grain may be lost, so they all go indoors.
pub fn dig_out(edit ground: Ground, cells: [Int]) {
  for cell in cells { ground.swallow(cell, Body { at: vec2(0, 0) }) }
}
