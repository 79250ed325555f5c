// Where the flue is, in the hut's own coordinates. It runs straight up from the stove to the top of
// the chimney.
import shading { Vec2, vec2 }

pub fn flue_at(y: F32) -> Vec2 { vec2(-20, y) }

pub const chimney_top = flue_at(-65)

// The chimney's rim reaches this far to each side.
pub const rim_radius: F32 = 5.6
