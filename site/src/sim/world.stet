// The whole world, and the order in which its parts move. It knows nothing of the page or the GPU.
import ./dice { Dice }
import ./ground { Ground }
import ./land

pub type World { pub readonly ground: Ground, pub readonly ticks: Int = 0, dice: Dice }

pub fn World.new(seed: u32) -> World { World { ground: Ground.forest_floor(), dice: Dice(seed) } }

// Seconds, for animation. They start over every few hours, before an F32 would become too coarse.
pub fn World.time(self) -> F32 { F32(@ticks % 1_000_000) * land.tick }

pub fn World.step(edit self) {
  @ticks += 1
  @ground.step(edit @dice)
}
