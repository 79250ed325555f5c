// Baba Yaga in her mortar, with her pestle and her broom.
import math { pi }
import shading { Vec2, clamp, direction, fract, random, saturate, sin, smoothstep, vec2 }
import ../rules/belongings { Belongings }
import ../sim/mortar { Mortar }
import ../sim/trip { Trip }
import ../sim/witch { Witch }
import ./brush { Brush }
import ./palette {
  amber, cobalt, cream, crimson, emerald, gold, lacquer, old_gold, timber, turquoise, vermilion,
  walnut,
}
import ./shape { Paint, flat }
import ./smoke_art { paint_curl }
import ./things
import ./witch_art { linen, paint_hand, paint_head }

const shoulders = vec2(-0.5, -4.2)

pub fn paint_trip(edit brush: Brush, trip: Trip, witch: Witch, belongings: Belongings, time: F32) {
  mortar = trip.mortar
  paint_wake(edit brush, mortar, time)

  // She leans into her flight, and bobs like a boat.
  lean = clamp(mortar.velocity.x * 0.003, -0.35, 0.35) + sin(time * 3) * 0.04
  brush.part(mortar.at, lean, scale: vec2(mortar.size, mortar.size), (edit part) => {
    part.glow(vec2(0, 0), 30, 0xfff2a0, 0.55)
    facing(edit part, mortar, (edit rider) => {
      paint_broom(edit rider, trip, time)
      paint_rider(edit rider, witch, saturate(mortar.velocity.length() / 100), time)
    })

    paint_bowl(edit part, time)
    things.paint_things(edit part, belongings, time, place => place == :in_mortar)
    facing(edit part, mortar, (edit rider) => paint_pestle(edit rider, trip, time))
  })
}

// She turns round like a paper puppet, as the hut does.
fn facing(edit brush: Brush, mortar: Mortar, paint: fn(edit Brush)) {
  profile = mortar.facing.sign() * max(mortar.facing.abs(), 0.25)
  brush.part(vec2(0, 0), 0, scale: vec2(profile, 1), (edit part) => paint(edit part))
}

// Curls of smoke and a shower of sparks, which trail further the faster she goes.
fn paint_wake(edit brush: Brush, mortar: Mortar, time: F32) {
  haste = smoothstep(25, 90, mortar.velocity.length()) * mortar.size
  if haste == 0 or mortar.pounding() is not none { return }

  behind = mortar.velocity.normalize_or_zero() * -1
  for puff in 0..6 {
    age = fract(time * 1.6 + F32(puff) / 6)
    at = mortar.at + vec2(0, 5) + behind * (8 + age * 40 * haste)
    aside = behind.perpendicular() * (sin(F32(puff) * 2.1) * age * 5)
    paint_curl(edit brush, at + aside, 1.5 + age * 3.5, age * -7, haste * (1 - age))
  }

  for spark in 0..14 {
    age = fract(time * 2.1 + random(spark))
    aside = behind.perpendicular() * ((random(spark + 20) - 0.5) * (8 + age * 22))
    brush.star(
      mortar.at + vec2(0, 4 + age * age * 7) + behind * (9 + age * 52 * haste) + aside,
      0.4 + (1 - age) * 3.2,
      flat([gold, vermilion, 0xffffff][spark % 3], opacity: haste),
    )
  }
}

// ## The mortar, which is cut away like the hut

fn paint_bowl(edit brush: Brush, time: F32) {
  brush.wedge(vec2(0, 8.6), vec2(7, 3), Paint { fill: cobalt })
  brush.limb(vec2(-6.2, 11), vec2(6.2, 11), 0.9, 0.9, Paint { fill: gold, ink: crimson, line: 0.2 })
  brush.part(vec2(0, 0), 0, scale: vec2(1, -1), (edit bowl) => {
    bowl.dome(vec2(0, 0), vec2(11, 10.2), Paint { fill: cobalt, line: 0.5, gloss: 1.4 })
    bowl.dome(vec2(0, 0), vec2(8.9, 8.1), Paint { fill: lacquer, line: 0.3 })
    for stud in 0..9 {
      at = direction(0.25 + F32(stud) * 0.33) * vec2(9.8, -9)
      bowl.star(at, 1.2 + sin(time * 5 - F32(stud)) * 0.3, flat(gold))
    }
  })

  brush.limb(vec2(-10.6, 0), vec2(10.6, 0), 1.1, 1.1, Paint {
    fill: vermilion,
    line: 0.3,
    pattern: :trellis,
    pitch: 2.2,
  })
}

// ## The rider, who faces right

fn paint_rider(edit brush: Brush, witch: Witch, haste: F32, time: F32) {
  // Her shawl streams out behind her.
  for fold, color in [turquoise, emerald, crimson] {
    flap = sin(time * (5 + haste * 12) + F32(fold) * 1.3) * (0.08 + haste * 0.14)
    tip = shoulders + direction(2.7 + haste * 0.45 + F32(fold) * 0.22 + flap) * (10 + haste * 7)
    brush.leaf(shoulders, tip, 1.9, Paint { fill: color, line: 0.25, pattern: :veins, pitch: 2 })
  }

  brush.oval(vec2(-0.8, -2), vec2(3.8, 3.8), Paint { fill: emerald })
  brush.part(shoulders + vec2(0, -3.9), haste * 0.12, scale: vec2(0.85, 0.85), (edit head) => {
    paint_head(edit head, witch, time)
  })
}

// The broom trails behind her as a rudder, until there's sweeping to do.
fn paint_broom(edit brush: Brush, trip: Trip, time: F32) {
  angle = if trip.stage is :climb | :sweep {
    1.95 + sin(time * 17) * 0.5
  } else {
    2.75 + sin(time * 6) * 0.1
  }

  hand = vec2(-8.5, -3)
  brush.part(hand, angle, (edit broom) => {
    broom.line(vec2(-5, 0), vec2(10, 0), 0.5, timber)
    for twig in [F32(-0.42), 0.42, -0.22, 0.22, 0] {
      broom.leaf(vec2(8, 0), vec2(8, 0) + direction(twig) * 10, 1, Paint {
        fill: amber,
        ink: walnut,
        line: 0.15,
      })
    }

    broom.box(vec2(9.2, 0), vec2(0.7, 1.2), Paint { fill: vermilion, line: 0.2 })
  })

  brush.limb(shoulders, hand, 1.5, 0.8, linen)
  paint_hand(edit brush, hand)
}

// In the air she rows with the pestle. In the earth she draws it back, and rams it the way that
// she's going.
fn paint_pestle(edit brush: Brush, trip: Trip, time: F32) {
  var hand = vec2(10, -3) + direction(time * 5) * 1.2, way = direction(1.25 + sin(time * 5) * 0.35)
  if trip.mortar.pounding() is some(phase) and trip.stage is :dig | :climb {
    aim = trip.mortar.aim * vec2(trip.mortar.facing.sign(), 1)
    way = (aim + vec2(0.1, 0)).normalize() else vec2(0, 1)
    hand = vec2(9.5, -3) + way * (2.5 - sin(phase * phase * F32(pi)) * 8)
    paint_blow(edit brush, vec2(9.5, -3) + way * 15, phase * 2)
  }

  brush.limb(shoulders + vec2(1, 1), hand, 1.5, 0.8, linen)
  brush.limb(hand + way * 10, hand - way * 6, 2.3, 0.9, Paint {
    fill: gold,
    ink: crimson,
    line: 0.25,
    pattern: :bands,
    pitch: 2.6,
    gloss: 1.5,
  })

  brush.disc(hand - way * 6.5, 1.5, Paint { fill: vermilion, ink: old_gold, line: 0.25 })
  paint_hand(edit brush, hand)
}

// A burst where the pestle has struck, which is gone when `age` reaches 1.
fn paint_blow(edit brush: Brush, at: Vec2, age: F32) {
  if age >= 1 { return }
  brush.star(at, 3 + (1 - age) * 8, flat(0xffffff, opacity: 1 - age))
  for ray in 0..7 {
    brush.star(at + direction(F32(ray) * 0.9) * (3 + age * 10), 0.4 + (1 - age) * 2.6, flat(gold))
  }
}
