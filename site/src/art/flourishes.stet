// Small signs of what's going on.
import shading { Vec2, direction, fract, modulo, random, sin, vec2 }
import ../sim/world { World }
import ./brush { Brush }
import ./palette { cobalt, crimson, gold, vermilion }
import ./shape { Paint, flat }

// The star that hovers over a spot that the hut has been offered.
pub fn paint_star(edit brush: Brush, spot: Vec2, time: F32) {
  for ripple in [fract(time), fract(time + 0.5)] {
    brush.arc(spot, vec2(3, 3) + ripple * 14, (1 - ripple) * 1.2, gold)
  }

  center = spot + vec2(0, sin(time * 5) - 22)
  brush.glow(center, 18, 0xffffff, 0.8)
  for point in 0..8 {
    length: F32 = if point == 0 { 11 } else { 7 - F32(point % 2) * 2 }
    brush.leaf(center, center + vec2(0, length).rotate(direction(F32(point) * 0.7854)), 1.3, Paint {
      fill: crimson,
    })
  }

  brush.disc(center, 2.4, flat(gold))
}

// Stars burst from the door after a lucky peck. `age` goes from 0 to 1.
pub fn paint_luck(edit brush: Brush, door: Vec2, age: F32) {
  for spark in 0..16 {
    flight = direction(F32(spark) * 2.4) * (age.sqrt() * (14 + random(spark) * 24))
    brush.star(
      door + flight,
      0.5 + (1 - age) * 7,
      flat(if spark % 2 == 0 { gold } else { 0xffffff }),
    )
  }
}

// Worms sing when they're at home, and at ease.
pub fn paint_songs(edit brush: Brush, world: World) {
  for id, worm in world.colony.worms {
    if worm.errand != :lounge or not worm.has_arrived() or world.is_alarmed(worm) { continue }
    age = fract(world.time() * 0.5 + F32(id) * 0.37)
    ink = flat(0xffffff, opacity: 1 - age * age)
    note = worm.track + vec2(4 + sin(age * 6), -10 - age * 7)
    brush.oval(note, vec2(0.9, 0.7), ink)
    brush.limb(note + vec2(0.7, 0), note + vec2(0.7, -3), 0.2, 0.2, ink)
    brush.limb(note + vec2(0.7, -3), note + vec2(2, -2), 0.35, 0.15, ink)
  }
}

// Baba Yaga's swan-geese pass by now and then. The higher skein is for tall windows.
pub fn paint_geese(edit brush: Brush, time: F32) {
  for leader in [vec2(190, 44), vec2(300, -42), vec2(750, -60)] {
    for goose in 0..5 {
      rank = F32((goose + 1) / 2)
      place = vec2(
        modulo(leader.x - time * 13, 900) - 60 + rank * 13,
        leader.y + rank * F32(goose % 2 * 10 - 5),
      )
      brush.part(place, 0, (edit part) => paint_goose(edit part, sin(time * 5 + rank)))
    }
  }
}

fn paint_goose(edit brush: Brush, flap: F32) {
  down = Paint { fill: 0xffffff, line: 0, gloss: 0.4 }
  brush.leaf(vec2(-9, -0.8), vec2(-6, -1.2), 0.5, flat(vermilion))
  brush.limb(vec2(-6.3, -1.2), vec2(-2, 0), 0.8, 0.4, down)
  brush.leaf(vec2(-3.5, 0), vec2(5, 0), 1.5, down)
  brush.leaf(vec2(-0.5, 0), vec2(3, flap * 6), 1.4, Paint { ..down, ink: cobalt, line: 0.1 })
}
