// The hole that Baba Yaga pounds out with her pestle, and fills again with her broom.
import math { tau }
import shading { Vec2, sin, vec2 }
import ./dice { Dice }
import ./ground { Ground }
import ./ground_spec { are_empty }
import ./land { column_at, gravity }
import ./mortar { radius, within_world }

// From the foot of a shaft, she digs no further than this to either side.
const gallery_length: F32 = 36
const broom_reach = radius

// `mouth` is where the mortar met the ground, and `depth` is how far it has got below that.
pub type Shaft { pub readonly mouth: Vec2, depth: F32 = 0 }

pub fn Shaft.new(mouth: Vec2) -> Shaft { Shaft { mouth } }

pub fn Shaft.deepen_to(edit self, row: F32) { @depth = max(@depth, row - @mouth.y) }

// Whether a place is best got at from this shaft, when she's at `from`.
pub fn Shaft.leads_to(self, place: Vec2, from: Vec2) -> Bool {
  (place.x - @mouth.x).abs() <= gallery_length and place.y > from.y - 18
}

// How far to each side its spoil is thrown, and so how far she has to sweep.
pub fn Shaft.span(self) -> F32 { min(22 + @depth * 0.7, 75) }

// ## Pounding

// No grain is within the mortar's 11 grains of this place.
pub spec fn is_cleared(at: Vec2, ground: Ground) -> Bool {
  are_empty(ground.earth.cells, land.cells_within(at, 11))
}

// Throws out all the earth that's where she is, and returns whether there was any.
pub fn pound(at: Vec2, span: F32, edit ground: Ground, edit dice: Dice) -> Bool {
  claim is_cleared(at, ground)

  var clod: Vec2? = none
  cells = land.cells_within(at, radius)
  for done, cell in cells {
    invariant are_empty(ground.earth.cells, cells[..done])

    grain = ground.earth.cells[cell] else continue

    // Wet grains fly together in clods, and dry ones each go their own way.
    velocity = if clod is some(shared) and grain.is_wet() and dice.chance(0.75) {
      shared
    } else {
      lob(land.center_of(cell), spoil_heap(at.x, span, edit dice), ground, edit dice)
    }

    clod = velocity
    ground.fling(cell, velocity + dice.jitter(2))
  }

  clod is not none
}

fn spoil_heap(x: F32, span: F32, edit dice: Dice) -> F32 {
  aside = dice.between(radius + 6, span) * (if dice.chance(0.5) { -1 } else { 1 })
  if 0 < x + aside < land.width { x + aside } else { x - aside }
}

// A velocity that takes a grain up over the ground, and down again at about x.
fn lob(from: Vec2, x: F32, ground: Ground, edit dice: Dice) -> Vec2 {
  level = min(ground.surface_at(x).y, from.y)
  fall = dice.between(8, 18) + (from.y - level) * 0.4
  (rising, falling) = (time_to_fall(from.y - level + fall), time_to_fall(fall))
  vec2((x - from.x) / (rising + falling) * 1.08, -gravity * rising)
}

fn time_to_fall(height: F32) -> F32 { (2 * height / gravity).sqrt() }

// ## Sweeping

// She sweeps out to one side and back, and then the other, as `progress` goes from 0 to 1.
pub fn Shaft.sweeping_place(self, progress: F32) -> F32 {
  within_world(@mouth + vec2(sin(progress * F32(tau)) * (@span() - broom_reach / 2), 0)).x
}

// Flicks the high ground that's under the broom into the hole.
pub fn Shaft.sweep(self, broom: F32, edit ground: Ground, edit dice: Dice) {
  level = @fair_level(ground)
  for x in column_at(broom - broom_reach)..=column_at(broom + broom_reach) {
    for _ in 0..2 {
      if ground.tops[x] >= level { break }
      cell = land.cell_of(x, ground.tops[x])
      ground.fling(cell, lob(land.center_of(cell), @low_spot(ground, edit dice), ground, edit dice))
    }
  }
}

// The row at which the earth around the shaft would lie flat, once it has all come down.
fn Shaft.fair_level(self, ground: Ground) -> Int {
  tops = ground.tops[column_at(@mouth.x - @span())..column_at(@mouth.x + @span()) + 1]
  flying = ground.earth.airborne.count(mote => (mote.body.at.x - @mouth.x).abs() < @span())
  (tops.sum() - flying).ceil_div(tops.size)
}

fn Shaft.low_spot(self, ground: Ground, edit dice: Dice) -> F32 {
  var lowest = @mouth.x
  for _ in 0..3 {
    other = @mouth.x + dice.between(-0.6, 0.6) * @span()
    if ground.top_at(other) > ground.top_at(lowest) { lowest = other }
  }

  lowest + dice.between(-5, 5)
}
