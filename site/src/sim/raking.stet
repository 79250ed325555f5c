// What the hut's claws do to the ground.
import math { pi }
import shading { Vec2, direction, sin, vec2 }
import ../rules/belongings { Belongings, gives_worms_nothing, leaves_mortar_alone }
import ../rules/body { Body }
import ./dials { Percent, dialed }
import ./dice { Dice }
import ./ground { Ground }
import ./hut { Hut, furrow_progress }
import ./land { whole }

// Neither claws nor beak can bite below this row, so the hut never digs itself out of the picture.
pub const deepest_bite = 194

// Flings the earth that a claw has passed through in the last tick.
pub fn rake(hut: Hut, kick: Percent, deepest_row: Int, edit ground: Ground, edit dice: Dice) {
  if hut.act != :rake { return }
  (before, now) = (furrow_progress(hut.ticks - 1), furrow_progress(hut.ticks))
  if now <= before { return }

  (from, to) = (whole(hut.along_furrow(before)), whole(hut.along_furrow(now)))
  bite = dialed(kick, 1.5, 10) * sin((before + now) / 2 * F32(pi))
  var clod = toss(hut, kick, edit dice)
  for x in max(min(from, to), 0)..min(max(from, to), land.width) {
    top = ground.tops[x]
    if dice.chance(0.6) { clod = toss(hut, kick, edit dice) }
    for y in top..min(top + whole(bite + dice.roll()), deepest_row) {
      // Wet grains fly together in clods, and dry ones each go their own way.
      grain = ground.earth.cells[land.cell_of(x, y)] else continue
      velocity = if grain.is_wet() { clod + dice.jitter(3) } else { toss(hut, kick, edit dice) }
      ground.fling(land.cell_of(x, y), velocity)
    }
  }
}

// Sends flying any belonging that the claw has uncovered.
pub fn scatter(
  hut: Hut,
  kick: Percent,
  edit belongings: Belongings,
  ground: Ground,
  edit dice: Dice,
) {
  claim gives_worms_nothing(old belongings, belongings)
  claim leaves_mortar_alone(old belongings, belongings)

  progress = furrow_progress(hut.ticks)
  if hut.act != :rake or not (0 < progress < 1) { return }

  claw = ground.surface_at(hut.along_furrow(progress))
  for id in belongings.ids_where(
    thing => thing.place == :buried and (thing.body.at - claw).length() < 2.5
  ) {
    body = Body { ..belongings.things[id].body, velocity: toss(hut, kick, edit dice), spin: 12 }
    _ = belongings.send(id, :airborne, body)
  }
}

// A velocity somewhere in the fan behind the hut.
pub fn toss(hut: Hut, kick: Percent, edit dice: Dice) -> Vec2 {
  speed = dialed(kick, 95, 225) * dice.between(0.65, 1.1)
  throw = direction(dice.between(0.6, 1.25)) * speed

  // It kicks higher from down in a pit, so that the fan still clears the rim.
  depth = max(hut.feet[0].at.y - land.floor_level, 0)
  vec2(-hut.facing * throw.x, -(throw.y * throw.y + 2 * land.gravity * depth).sqrt())
}
