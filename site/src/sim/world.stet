// The whole world, and the order in which its parts move. It knows nothing of the page or the GPU.
import ./dials { Dials }
import ./dice { Dice }
import ./ground { Ground }
import ./hut { Hut }
import ./land
import ./raking

pub type World {
  pub readonly ground: Ground,
  pub readonly hut: Hut,
  pub readonly ticks: Int = 0,
  dice: Dice,
}

pub fn World.new(seed: u32) -> World {
  ground = Ground.forest_floor()
  World { hut: Hut(215, ground), ground, dice: Dice(seed) }
}

// Seconds, for animation. They start over every few hours, before an F32 would become too coarse.
pub fn World.time(self) -> F32 { F32(@ticks % 1_000_000) * land.tick }

pub fn World.step(edit self, dials: Dials) {
  @ticks += 1
  if @hut.act == :rest { @hut.go_for(@dice.between(200, 280), 3) }
  @hut.step(@ground, dials)
  raking.rake(@hut, dials.kick, edit @ground, edit @dice)
  @ground.step(edit @dice)
}
