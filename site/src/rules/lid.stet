// The chimney's lid, which is propped open in fair weather and falls shut in a downpour. It has no
// latch, so whoever uses the chimney pushes it open.
import shading { sin }

const downpour_begins = 70
const downpour_ends = 50

// The lid's `lift` is how many ticks it would take to fall shut.
pub const propped_lift = 24
pub const widest_lift = 48
const lift_per_push = 3

// Whoever is coming has to start pushing this long beforehand, to find a shut lid wide open.
pub const ticks_to_open = widest_lift / lift_per_push

pub type Lid { pub readonly is_downpour: Bool = false, pub readonly lift: Int = propped_lift }
  claim 0 <= @lift <= widest_lift < 60

pub fn Lid.new() -> Lid {
  claim not result.is_downpour and result.lift == propped_lift

  Lid {}
}

pub fn Lid.is_shut(self) -> Bool { @lift == 0 }

// The angle at which it stands on its hinge. It gathers speed as it falls.
pub fn angle_at(lift: Int) -> F32 { 1.66 * sin(F32(lift) / widest_lift * 1.57) }

// Left alone, the lid gets a tick nearer to its rest, which is under 60 away.
pub spec fn Lid.follows(self, before: Lid, rain: Int, is_pushed: Bool) -> Bool {
  swings = if is_pushed {
    @lift == min(before.lift + 3, widest_lift)
  } else if @is_downpour {
    @lift == max(before.lift - 1, 0)
  } else {
    (@lift - propped_lift).abs() == max((before.lift - propped_lift).abs() - 1, 0)
  }

  swings
    and (@lift - before.lift).abs() <= 3
    and @is_downpour == if before.is_downpour { rain > 50 } else { rain >= 70 }
}

pub fn Lid.step(edit self, rain: Int, is_pushed: Bool) {
  claim @follows(old self, rain, is_pushed)

  // In fair weather, the stove is never stifled.
  claim if not @is_downpour { not @is_shut() }

  if rain >= downpour_begins { @is_downpour = true }
  if rain <= downpour_ends { @is_downpour = false }
  if is_pushed {
    @lift = min(@lift + lift_per_push, widest_lift)
  } else {
    rest = if @is_downpour { 0 } else { propped_lift }
    @lift += (rest - @lift).clamp(-1, 1)
  }
}
