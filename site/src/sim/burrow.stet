// Digging. A worm can't destroy a grain, so it packs each one into a disused tunnel, or failing
// that pushes it up into a dip in the forest floor.
import shading { Vec2 }
import ./dice { Dice }
import ./ground { Ground }
import ./land { cell_of, height, width }
import ./passages

const tunnel_radius: F32 = 2.3
const ticks_until_disused = 20 * land.ticks_per_second

// `wanted_until` has the tick until which each cell should be left open, and `is_permanent` marks
// the rooms and main passages. `column` is how far the search for disused cells has got.
pub type Burrow {
  wanted_until: List<Int> = List.filled(width * height, 0),
  is_permanent: List<Bool> = List.filled(width * height, false),
  disused: List<Int> = [],
  column: Int = 0,
  ticks: Int = 0,
}

pub fn Burrow.new() -> Burrow { Burrow {} }

pub fn Burrow.dig_passages(edit self, edit ground: Ground, edit dice: Dice) {
  for at in passages.trace_all() {
    for cell in land.cells_within(at, tunnel_radius) { @hollow_out(cell, edit ground, edit dice) }
  }
}

pub fn Burrow.step(edit self, ground: Ground) {
  @ticks += 1
  if not @disused.is_empty() { return }

  @column = (@column + 1) % width
  for y in ground.tops[@column]..height {
    if @is_disused(cell_of(@column, y), ground) { @disused.push(cell_of(@column, y)) }
  }
}

fn Burrow.is_disused(self, cell: Int, ground: Ground) -> Bool {
  ground.earth.cells[cell] is none and not @is_permanent[cell] and @wanted_until[cell] < @ticks
}

// Clears the way for a worm's head.
pub fn Burrow.tunnel(edit self, at: Vec2, edit ground: Ground, edit dice: Dice) {
  for cell in land.cells_within(at, tunnel_radius) {
    @wanted_until[cell] = @ticks + ticks_until_disused
    @clear(cell, edit ground, edit dice)
  }
}

// Clears a cell that the worms will never fill again.
pub fn Burrow.hollow_out(edit self, cell: Int, edit ground: Ground, edit dice: Dice) {
  @is_permanent[cell] = true
  @clear(cell, edit ground, edit dice)
}

fn Burrow.clear(edit self, cell: Int, edit ground: Ground, edit dice: Dice) {
  if ground.earth.cells[cell] is none { return }
  while @disused.pop() is some(hole) {
    if @is_disused(hole, ground) { return ground.swap(cell, hole) }
  }

  heave(cell, low_column(ground, edit dice), edit ground)
}

fn low_column(ground: Ground, edit dice: Dice) -> Int {
  var lowest = dice.below(width)
  for _ in 0..2 {
    other = dice.below(width)
    if ground.tops[other] > ground.tops[lowest] { lowest = other }
  }

  lowest
}

// Works a grain into its own layer of column x, which lifts the lighter soils above it.
fn heave(cell: Int, x: Int, edit ground: Ground) {
  top = ground.tops[x]
  if top == 0 { return }

  var place = cell_of(x, top - 1)
  ground.swap(cell, place)
  for y in top..height {
    if ground.is_heavier(place, cell_of(x, y)) {
      ground.swap(place, cell_of(x, y))
      place = cell_of(x, y)
    }
  }
}
