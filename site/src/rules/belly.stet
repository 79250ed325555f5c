// The worms that the hut has swallowed, each of which is on its way to the chimney.

pub const worm_count = 14
pub const ticks_to_escape = 420

// A worm that's at liberty has no ticks left.
pub type Belly { pub readonly ticks_left: List<Int> }
  claim @ticks_left.size == worm_count
  claim every ticks in @ticks_left { 0 <= ticks <= 7 * 60 }

pub fn Belly.new() -> Belly { Belly { ticks_left: List.filled(worm_count, 0) } }

pub fn Belly.holds(self, worm: Int) -> Bool { @ticks_left[worm] > 0 }

pub fn Belly.swallow(edit self, worm: Int) {
  require 0 <= worm < worm_count
  claim @ticks_left[worm] > 0

  // No amount of pecking delays a worm that's already inside, or catches a bystander.
  claim every id, ticks in old @ticks_left {
    if ticks > 0 or id != worm { @ticks_left[id] == ticks }
  }

  if not @holds(worm) { @ticks_left[worm] = ticks_to_escape }
}

// Brings each swallowed worm a tick nearer the chimney, and returns those that come out of it.
pub fn Belly.tick(edit self) -> List<Int> {
  claim every worm, ticks in old @ticks_left { @ticks_left[worm] == max(ticks - 1, 0) }
  claim every worm, ticks in old @ticks_left { result.has(worm) == (ticks == 1) }

  var escaped = List<Int>()
  for worm, ticks in @ticks_left {
    if ticks == 1 { escaped.push(worm) }
  }

  @ticks_left = @ticks_left.map(ticks => max(ticks - 1, 0))
  escaped
}
