// The measures that the whole world shares. One unit is the width of a grain, and y runs down.
import shading { Vec2, vec2 }

pub const width = 480
pub const height = 240

// About where the forest floor lies before the hut has dug in it.
pub const floor_level = 150

pub const ticks_per_second = 60
pub const tick: F32 = 1.0 / 60.0
pub const gravity: F32 = 170

pub fn whole(coordinate: F32) -> Int { coordinate.floor().to_int_clamped(-10_000, 10_000) }

// The nearest column of the world to x.
pub fn column_at(x: F32) -> Int { whole(x).clamp(0, width - 1) }

pub fn has_cell(x: Int, y: Int) -> Bool { 0 <= x < width and 0 <= y < height }

pub fn cell_of(x: Int, y: Int) -> Int { y * width + x }

pub fn center_of(cell: Int) -> Vec2 { vec2(F32(cell % width) + 0.5, F32(cell / width) + 0.5) }

pub fn cells_within(center: Vec2, radius: F32) -> List<Int> {
  var cells = List<Int>()
  for y in whole(center.y - radius)..=whole(center.y + radius) {
    for x in whole(center.x - radius)..=whole(center.x + radius) {
      if has_cell(x, y) and (center_of(cell_of(x, y)) - center).length() <= radius {
        cells.push(cell_of(x, y))
      }
    }
  }

  cells
}
