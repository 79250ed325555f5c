// Baba Yaga's mortar, and its ways of moving. trip.stet decides where it goes.
import shading { Vec2, clamp, mix, vec2 }
import ../rules/belongings { Belongings }
import ../rules/body { Body }
import ./flue { chimney_top, flue_at }
import ./ground { Ground }
import ./hut { Hut }
import ./land { tick }

// She and the mortar fit in a circle of this radius, around the middle of its rim.
pub const radius: F32 = 11
pub const reach: F32 = 15

const top_speed = vec2(105, 85)
const steepest_rise: F32 = 3
const ticks_per_stroke = 22

// Her way out, in the hut's coordinates: from her place by the stove, into it, and up the flue.
pub const hearth = vec2(0, -13)
const stove_mouth = flue_at(-15)
const chimney_mouth = chimney_top - vec2(0, 4)

// `facing` swings between 1 for right and -1 for left. `size` is under 1 while she's squeezed into
// the flue. `aim` is the way that she's digging. `stroke` counts the ticks of the pestle's stroke,
// and is none while there's no earth in her way.
pub type Mortar {
  pub readonly at: Vec2,
  pub readonly velocity: Vec2 = Vec2.zero(),
  pub readonly facing: F32,
  pub readonly size: F32 = 1,
  pub readonly aim: Vec2 = vec2(0, 1),
  stroke: Int? = none,
  has_met_earth: Bool = false,
}

pub fn Mortar.new(hut: Hut) -> Mortar { Mortar { at: hut.to_world(hearth), facing: hut.facing } }

fn Mortar.move_to(edit self, at: Vec2, size: F32 = 1) {
  @velocity = (at - @at) / tick
  @at = at
  @size = mix(@size, size, 0.25)
  @facing = clamp(@facing + clamp(@velocity.x * 0.01, -0.2, 0.2), -1, 1)
  @facing = mix(@facing, @facing.sign(), 0.1)
}

// ## Through the chimney

// `progress` is 0 at her place by the stove, and 1 at the top of the chimney.
pub fn Mortar.ride_flue(edit self, hut: Hut, progress: F32) {
  inside = if progress < 0.4 {
    hearth.mix(stove_mouth, progress / 0.4)
  } else {
    stove_mouth.mix(chimney_mouth, (progress - 0.4) / 0.6)
  }

  @move_to(hut.to_world(inside), size: if progress < 0.2 { 1 } else { 0.4 })
}

// Closes a share of the gap on each tick, and all of it on the last, so the hut can't get away.
pub fn Mortar.fly_home(edit self, hut: Hut, ticks_left: Int) {
  goal = hut.to_world(chimney_mouth) - vec2(0, min(F32(ticks_left) * 0.7, 18))
  share = 2 / F32(ticks_left + 2)

  // She gains height early, to clear the heaps.
  @move_to(vec2(mix(@at.x, goal.x, share), mix(@at.y, goal.y, max(share, 0.035))))
}

// ## Through the air

// The lowest row at which she clears the ground at x.
pub fn hover_level(x: F32, ground: Ground) -> F32 {
  var level = F32(land.height)
  for column in -11..=11 {
    aside = F32(column)
    level = min(level, ground.top_at(x + aside) - (radius * radius - aside * aside).sqrt())
  }

  level - 1
}

// Swoops down on the goal, or on the ground over it.
pub fn Mortar.fly_toward(edit self, goal: Vec2, ground: Ground) {
  way = within_world(goal).x - @at.x
  floor = min(hover_level(@at.x, ground), hover_level(@at.x + clamp(way, -20, 20), ground))
  level = max(min(goal.y, floor - min(way.abs() * 0.3, 35)), 2 * radius)
  wanted = limited(vec2(way * 4, (level - @at.y) * 5), top_speed)

  // The chimney of a pecking hut could shoot her clean out of the picture.
  next = @at + limited(@velocity, top_speed * 2).mix(wanted, 0.14) * tick
  @move_to(vec2(next.x, min(next.y, max(hover_level(next.x, ground), @at.y - steepest_rise))))
}

fn limited(velocity: Vec2, most: Vec2) -> Vec2 { velocity.min(most).max(most * -1) }

// The nearest place where she fits between the world's sides, and above its bottom.
pub fn within_world(at: Vec2) -> Vec2 {
  vec2(clamp(at.x, radius, land.width - radius), min(at.y, land.height - radius))
}

// Keeps just off the ground at x, but no lower than `lowest`.
pub fn Mortar.skim(edit self, x: F32, lowest: F32, ground: Ground) {
  rise = (min(hover_level(x, ground), lowest) - @at.y) * 0.3
  @move_to(vec2(x, @at.y + clamp(rise, -steepest_rise, 1)))
}

// ## Through the earth

// How far the pestle is through its stroke, from 0 as it strikes to 1 as it's about to again.
pub fn Mortar.pounding(self) -> F32? { @stroke.map(ticks => F32(ticks) / ticks_per_stroke) }

// Where there's earth, she lurches on with each stroke of the pestle, at about half her speed.
pub fn Mortar.dig_toward(edit self, goal: Vec2, speed: F32) {
  way = within_world(goal) - @at
  @aim = @aim.mix(way.normalize_or_zero(), 0.2)
  pace = if @pounding() is some(phase) { 1.5 * (1 - phase) * (1 - phase) } else { 1 }
  @move_to(@at + way.normalize_or_zero() * min(speed * pace * tick, way.length()))
}

// She goes on pounding until a whole stroke has met no earth.
pub fn Mortar.wield_pestle(edit self, is_in_earth: Bool) {
  if is_in_earth { @has_met_earth = true }
  if @stroke is some(ticks) and ticks + 1 < ticks_per_stroke {
    @stroke = ticks + 1
  } else {
    @stroke = if replace(edit @has_met_earth, false) { 0 } else { none }
  }
}

// ## Its load, whose bodies are measured from the mortar

// Returns false if the thing is out of reach, or can't be taken.
pub fn Mortar.pick_up(self, id: Int, edit belongings: Belongings) -> Bool {
  claim if result { (old belongings.things[id].body.at - @at).length() <= 15 }

  offset = belongings.things[id].body.at - @at
  offset.length() <= reach and belongings.load_mortar(id, Body { at: offset, angle: F32(id) })
}

// Eases the things into rows of five, with the rarest on top.
pub fn settle_load(edit belongings: Belongings) {
  claim every id, thing in old belongings.things { belongings.things[id].place == thing.place }

  for rank, id in belongings.ids_where(thing => thing.place == :in_mortar).reversed() {
    (row, column) = (F32(rank / 5), F32(rank % 5 - 2))
    place = vec2(column * (2.5 + row * 0.45), 5.6 - row * 2.4)
    body = belongings.things[id].body
    belongings.move(id, Body { at: body.at.mix(place, 0.16), angle: body.angle * 0.9 })
  }
}
