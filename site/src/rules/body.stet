// The motion of anything that's loose. The rules carry a Body around, and never depend on it.
import shading { Vec2 }

pub data Body { at: Vec2, velocity: Vec2 = Vec2.zero(), angle: F32 = 0, spin: F32 = 0 }
