// The whole world, and the order in which its parts move. It knows nothing of the page or the GPU.
import ../rules/belongings { Belongings }
import ./colony { Colony }
import ./dials { Dials }
import ./dice { Dice }
import ./floor_plan { room_size }
import ./ground { Ground }
import ./hut { Hut }
import ./indoors
import ./land
import ./manners { Aim, Manners }
import ./outdoors
import ./pecking
import ./raking
import ./seepage { Seepage }
import ./slumping
import ./smoke { Puff }
import ./weather { Weather }

pub type World {
  pub readonly ground: Ground,
  pub readonly hut: Hut,
  pub readonly belongings: Belongings,
  pub readonly colony: Colony,
  pub readonly manners: Manners = Manners(),
  pub readonly weather: Weather = Weather(Dials {}.rain),
  pub readonly puffs: List<Puff> = [],
  pub readonly ticks: Int = 0,
  seepage: Seepage = Seepage(),
  dice: Dice,
  luck: F32 = 0,
}

pub fn World.new(seed: u32) -> World {
  var ground = Ground.forest_floor(), dice = Dice(seed)
  colony = Colony(238, edit ground, edit dice)
  belongings = indoors.furnish(edit dice)
  World { hut: Hut(175, ground), ground, belongings, colony, dice }
}

// Seconds, for animation. They start over every few hours, before an F32 would become too coarse.
pub fn World.time(self) -> F32 { F32(@ticks % 1_000_000) * land.tick }

pub fn World.offer(edit self, x: F32) { @manners.offer(x) }

pub fn World.step(edit self, dials: Dials) {
  @ticks += 1
  if @manners.is_ready(@hut, dials.hunger) {
    plan = @manners.choose(@hut, @colony, @belongings, @ground, edit @dice)
    @hut.go_for(plan.x, plan.strokes)
    if plan.aim is :raid(_) { @luck = 0 }
  }

  @hut.step(@ground, dials)
  raking.rake(@hut, dials.kick, @manners.aim.deepest_row(), edit @ground, edit @dice)
  raking.scatter(@hut, dials.kick, edit @belongings, @ground, edit @dice)
  @peck()
  @colony.make_for_chimney(@hut)
  smoke.step(edit @puffs, @hut)
  indoors.step(@hut, edit @belongings, edit @ground, edit @dice)
  outdoors.step(edit @belongings, @ground)
  @colony.step(dials.rain, edit @ground, edit @belongings, edit @dice)
  for x in @weather.step(dials.rain, @ground, edit @dice) { @seepage.splash(x) }
  @seepage.step(edit @ground, edit @dice)
  slumping.step(edit @ground, edit @dice)
  @ground.step(edit @dice)
}

fn World.peck(edit self) {
  if @hut.is_striking() { pecking.bite_earth(@hut, edit @ground) }
  if not @hut.is_snapping() { return }

  _ = @colony.feed(@hut, edit @belongings)
  @luck += luck_per_peck(@manners.aim, @hut.beak().y)
  if @dice.chance(@luck) and pecking.scoop(@hut, edit @belongings) > 0 { @luck = 0 }
}

// Each peck adds to the odds of a lucky one, so the hut is never unlucky for long. A raid's luck is
// all saved for when it has broken through the roof.
fn luck_per_peck(aim: Aim, depth: F32) -> F32 {
  match aim {
    :worm | :heap => 0.25
    :offering | :strays => 0.6
    :raid(room) => if depth > room.y - room_size.y + 5 { 1 } else { 0 }
  }
}
