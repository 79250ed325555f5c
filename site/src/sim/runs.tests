// Plays a world on, for the other tests. world_watch.tests does so too, and checks the rules as it
// goes.
import ./dials { Dials }
import ./world { World }

pub const sated = Dials { hunger: 0 }

pub fn run_for(edit world: World, dials: Dials, ticks: Int) {
  for _ in 0..ticks { world.step(dials) }
}

// This takes at least one step.
pub fn run_until(edit world: World, dials: Dials, is_done: fn(World) -> Bool, minutes: Int = 5) {
  for _ in 0..minutes * 60 * 60 {
    world.step(dials)
    if is_done(world) { return }
  }

  panic("it didn't happen in {minutes} minutes")
}
