// Fails a test in which earth stands in a thread. It measures for itself, and calls none of the
// code that keeps the earth down.
import ./ground { Ground }

// `ages` has the number of ticks for which each column has been a thread.
pub type ThreadWatch { ages: List<Int> = List.filled(480, 0) }

pub fn ThreadWatch.new() -> ThreadWatch { ThreadWatch {} }

// Call this after every tick.
pub fn ThreadWatch.look_at(edit self, ground: Ground) {
  for x in 0..480 {
    is_thread = rise(ground.tops, x) > 20 and not is_wall(ground, x)
    @ages[x] = if is_thread { @ages[x] + 1 } else { 0 }
  }

  expect @ages.find_where(age => age > 15) == none
}

// How far a column stands above the surface five grains away, on every side that it has.
fn rise(tops: [Int], x: Int) -> Int {
  if x < 5 { return tops[x + 5] - tops[x] }
  if x >= 475 { return tops[x - 5] - tops[x] }
  min(tops[x - 5], tops[x + 5]) - tops[x]
}

// A clod that hangs over a hole is no wall.
fn is_wall(ground: Ground, x: Int) -> Bool {
  is_unbroken = List.filled_by(20, depth => ground.tops[x] + depth).all(y => ground.is_solid(x, y))
  is_unbroken and is_between_shafts(ground.tops, x)
}

// A shaft is narrow, so within ten grains the ground is back up at about the wall's height.
fn is_between_shafts(tops: [Int], x: Int) -> Bool {
  5 <= x < 475 and tops[max(x - 10, 0)] <= tops[x] + 8 and tops[min(x + 10, 479)] <= tops[x] + 8
}
