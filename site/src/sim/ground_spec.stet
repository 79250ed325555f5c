// The words in which the ground's claims are written. They look only at the cells, and share no
// code with the ground that they judge.
import ../rules/grain { Grain }
import ./land { height, width }

pub spec fn grain_in(cells: [Grain?], x: Int, y: Int) -> Grain? {
  if 0 <= x < width and 0 <= y * width + x < cells.size { cells[y * width + x] } else { none }
}

// The sky is open, but the world's sides and bottom aren't.
pub spec fn is_open(cells: [Grain?], x: Int, y: Int) -> Bool {
  y < 0 or (0 <= x < width and y < height and grain_in(cells, x, y) is none)
}

// Whether a fall down column x from row `from` would be stopped by `row`.
pub spec fn is_first_solid(cells: [Grain?], x: Int, from: Int, row: Int) -> Bool {
  from <= row <= height
    and not is_open(cells, x, row)
    and every y in from..row { is_open(cells, x, y) }
}

// Whether there's a grain here that ought to move. A dry one takes any way down within two columns.
// A wet one takes only those within one, and not even those if it has four neighbors.
pub spec fn is_loose(cells: [Grain?], x: Int, y: Int) -> Bool {
  grain = grain_in(cells, x, y) else return false
  has_drop =
    is_open(cells, x, y + 1) or is_step_down(cells, x - 1, y) or is_step_down(cells, x + 1, y)
  if grain.wetness >= 50 { return has_drop and neighbors_of(cells, x, y) < 4 }

  has_drop
    or (is_open(cells, x - 1, y) and is_step_down(cells, x - 2, y))
    or (is_open(cells, x + 1, y) and is_step_down(cells, x + 2, y))
}

// An empty cell that has no steep drop to either side.
pub spec fn is_at_foot(cells: [Grain?], x: Int, y: Int) -> Bool {
  is_open(cells, x, y) and not is_step_down(cells, x - 1, y) and not is_step_down(cells, x + 1, y)
}

spec fn is_step_down(cells: [Grain?], x: Int, y: Int) -> Bool {
  is_open(cells, x, y) and is_open(cells, x, y + 1)
}

pub spec fn neighbors_of(cells: [Grain?], x: Int, y: Int) -> Int {
  above = solidity(cells, x - 1, y - 1) + solidity(cells, x, y - 1) + solidity(cells, x + 1, y - 1)
  beside = solidity(cells, x - 1, y) + solidity(cells, x + 1, y)
  below = solidity(cells, x - 1, y + 1) + solidity(cells, x, y + 1) + solidity(cells, x + 1, y + 1)
  above + beside + below
}

spec fn solidity(cells: [Grain?], x: Int, y: Int) -> Int {
  if is_open(cells, x, y) { 0 } else { 1 }
}

// The only change is that the grain in one cell has gone to an empty one in the next row down.
pub spec fn has_moved(before: [Grain?], after: [Grain?], from: Int, to: Int) -> Bool {
  0 <= from < to < before.size
    and to / width == from / width + 1
    and before[to] is none
    and after.size == before.size
    and every cell, grain in after {
      grain == if cell == from { none } else if cell == to { before[from] } else { before[cell] }
    }
}

// Whether none of these places has a grain.
pub spec fn are_empty(cells: [Grain?], places: [Int]) -> Bool {
  every cell in places {
    if 0 <= cell < cells.size { cells[cell] is none }
  }
}

// Grains may have left the ground, but none has arrived in it.
pub spec fn fills_nothing(before: [Grain?], after: [Grain?]) -> Bool {
  after.size == before.size and every cell, grain in before {
    if grain is none { after[cell] is none }
  }
}

// Whether column x stands over 20 grains above the ground five grains away on every side that it
// has, without being a wall between two shafts.
pub spec fn is_thread(cells: [Grain?], tops: [Int], x: Int) -> Bool {
  require 0 <= x < width and tops.size == width

  top = tops[x]
  is_peak = (x < 5 or tops[x - 5] > top + 20) and (x + 5 >= width or tops[x + 5] > top + 20)
  is_between_shafts = 5 <= x < width - 5
    and tops[max(x - 10, 0)] <= top + 8
    and tops[min(x + 10, width - 1)] <= top + 8
  is_unbroken = every y in top..top + 20 { not is_open(cells, x, y) }
  is_peak and not (is_between_shafts and is_unbroken)
}

pub spec fn has_no_thread(cells: [Grain?], tops: [Int]) -> Bool {
  require tops.size == width

  every x in 0..width { not is_thread(cells, tops, x) }
}
