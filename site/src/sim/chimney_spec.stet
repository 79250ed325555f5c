// What a step of the world has to do about the chimney, and about whoever goes through it.
import ../rules/lid { propped_lift }
import ./chimney { drifted, is_lid_pushed }
import ./dials { Percent }
import ./trip_spec { uses_chimney }
import ./world { World }

pub spec fn keeps_chimney_rules(world: World, next: World, rain: Percent) -> Bool {
  next.chimney.lid.follows(world.chimney.lid, rain, is_lid_pushed(world.colony, world.outings.trip))
    and lid_rises_for_nobody_else(world, next)
    and nothing_passes_shut_lid(world, next)
    and haze_follows_lid(world, next)
    and swallowed_worms_climb(world, next)
}

// With nobody on the way through the chimney, the lid is falling, or no higher than its prop.
spec fn lid_rises_for_nobody_else(world: World, next: World) -> Bool {
  lid = next.chimney.lid
  if world.colony.worms.all(worm => worm.errand is not :swallowed | :leap)
      and world.outings.trip?.stage is not some(:launch | :homeward | :landing) {
    lid.lift < world.chimney.lid.lift or lid.lift <= if lid.is_downpour { 0 } else { propped_lift }
  }
}

// No smoke passes the shut lid, no worm in its last second in the chimney, and no witch.
spec fn nothing_passes_shut_lid(world: World, next: World) -> Bool {
  if next.chimney.lid.is_shut() {
    identical(next.chimney.puffs, drifted(world.chimney.puffs))
      and (every ticks in world.colony.belly.ticks_left { ticks == 0 or ticks > 60 })
      and not uses_chimney(world.outings.trip, next.outings.trip)
  }
}

// The haze takes 20 seconds to gather, and five to clear.
spec fn haze_follows_lid(world: World, next: World) -> Bool {
  haze = world.chimney.haze
  next.chimney.haze
    == if next.chimney.lid.is_shut() { min(haze + 1, 20 * 60) } else { max(haze - 20 / 5, 0) }
}

// Each swallowed worm gets a tick nearer the top, and is out after its last.
spec fn swallowed_worms_climb(world: World, next: World) -> Bool {
  every id, worm in world.colony.worms {
    ticks = world.colony.belly.ticks_left[id]
    if worm.errand == :swallowed {
      next.colony.belly.ticks_left[id] == ticks - 1
        and (next.colony.worms[id].errand == :swallowed) == (ticks > 1)
    }
  }
}
