// Baba Yaga and her cat, in the hut's own coordinates.
import math { pi }
import shading { Vec2, direction, fract, saturate, sin, vec2 }
import ../sim/witch { Witch }
import ./brush { Brush }
import ./palette {
  Color, amber, blend, cream, crimson, emerald, gold, lacquer, silver, timber, vermilion, walnut,
}
import ./shape { Paint, flat }

const skin: Color = 0xf2cf9e
pub const linen = Paint { fill: cream, ink: crimson, line: 0.25 }
const rail = vec2(-9.6, -19)
const coughs_per_fit = 3

pub fn paint_witch(edit brush: Brush, witch: Witch, time: F32) {
  // When she dances, she hops, swings her skirt and kicks.
  (jig, beat): (F32, F32) = (if witch.celebration() is none { 0 } else { 1 }, sin(time * 7))
  flight = saturate(witch.swing)
  shoulders = vec2(-2 + flight * 2, -20 + flight * 2) + vec2(3, -6 * beat.abs()) * jig
  brush.part(
    shoulders,
    jig * beat * 0.5 - witch.swing,
    (edit body) => paint_body(edit body, max(flight, jig), time),
  )

  // One hand never lets go of the stove. The other shakes the broom, as hard as she feels.
  brush.limb(shoulders, rail, 1.7, 0.9, linen)
  paint_hand(edit brush, rail)
  brush.part(
    shoulders + vec2(1, 1),
    sin(time * 13) * (witch.temper + jig * 2) * 0.3 - flight * 0.3,
    (edit arm) => paint_broom_arm(edit arm),
  )
  heave = heave_of(witch)
  brush.part(
    shoulders - vec2(flight, 5.5) + heave * 1.4,
    flight * -0.25 + heave * 0.4,
    (edit head) => {
      paint_head(edit head, witch, time)
      if witch.cough() is some(fit) { paint_cough(edit head, fract(fit * coughs_per_fit)) }
    },
  )
}

// How far a cough has thrown her head forward, from 0 to 1.
fn heave_of(witch: Witch) -> F32 {
  if witch.cough() is some(fit) { sin(fit * coughs_per_fit * F32(pi)).abs() } else { 0 }
}

// Each cough blows out a few small puffs, which are gone when `age` reaches 1.
fn paint_cough(edit head: Brush, age: F32) {
  for way in [F32(-0.5), -0.1, 0.3] {
    head.disc(vec2(6, 3) + direction(way) * (2 + age * 9), 0.8 + age * 1.6, Paint {
      fill: cream,
      ink: 0xb07ac8,
      line: 0.2,
      opacity: 1 - age * age,
    })
  }
}

fn paint_body(edit body: Brush, flight: F32, time: F32) {
  for side in [F32(-1), 1] {
    ankle = vec2(side * (2.5 + sin(time * 15) * flight * 3.5), 18.5 + flight * 3)
    body.limb(vec2(side * 2, 11), ankle, 1.2, 0.9, Paint { ..linen, pattern: :bands, pitch: 1.3 })
    body.limb(ankle, ankle + vec2(3.5, -0.3), 1.4, 0.5, Paint { fill: vermilion, line: 0.25 })
  }

  hem = 7.5 + flight * (1 + sin(time * 11) * 0.6)
  body.dome(vec2(0, 14.5), vec2(hem, 13), Paint { fill: 0x2458d8, pattern: :dots, pitch: 2.6 })
  body.box(vec2(0, 14), vec2(hem, 1), Paint {
    fill: gold,
    ink: crimson,
    line: 0.2,
    pattern: :trellis,
    pitch: 2,
  })

  body.oval(vec2(-0.3, 2.2), vec2(3.9, 4.2), Paint { fill: emerald })
}

fn paint_broom_arm(edit arm: Brush) {
  (hand, neck) = (vec2(8, 1), vec2(11, -6))
  arm.limb(vec2(0, 0), hand, 1.7, 0.9, linen)
  arm.line(vec2(6.3, 5), neck, 0.45, timber)
  for twig in [F32(-0.4), 0.4, -0.15, 0.15] {
    arm.leaf(neck, neck + direction(twig - 1.17) * 8, 0.8, Paint {
      fill: amber,
      ink: walnut,
      line: 0.15,
    })
  }

  paint_hand(edit arm, hand)
}

pub fn paint_hand(edit brush: Brush, at: Vec2) {
  brush.disc(at, 1.3, Paint { fill: skin, ink: walnut, line: 0.2 })
}

pub fn paint_head(edit head: Brush, witch: Witch, time: F32) {
  kerchief = Paint { fill: vermilion, ink: cream, line: 0.2, pattern: :dots, pitch: 1.9 }
  for end in [F32(-2.5), -1.6] {
    knot = vec2(-1.5, -4.6)
    head.leaf(
      knot,
      knot + direction(end + sin(time * 9 + end) * witch.temper * 0.3) * 5.5,
      1.3,
      kerchief,
    )
  }

  head.disc(vec2(-0.6, -0.3), 5.2, kerchief)
  face = Paint {
    fill: blend(skin, 0xf5805e, witch.temper * witch.temper),
    ink: walnut,
    line: 0.15,
    gloss: 0.5,
  }

  chatter: F32 = if witch.remark() is none { 0 } else { 0.7 + sin(time * 19) * 0.5 }
  jaw = max(chatter, heave_of(witch) * 1.4)
  head.limb(vec2(2, 3 + jaw), vec2(5.6, 3.6 + jaw), 1.5, 0.7, face)
  head.oval(vec2(1.2, 0.4), vec2(3.6, 3.9), face)
  head.leaf(vec2(2, -3.8), vec2(-3.4, 2), 0.9, Paint { fill: silver, line: 0 })
  head.oval(vec2(3, 2.4 + jaw / 2), vec2(1.7, 0.35 + jaw * 0.8), flat(lacquer))
  head.line(vec2(3.4, 2.7 + jaw), vec2(3.5, 1.9 + jaw), 0.3, 0xffffff)

  head.limb(vec2(4, -0.3), vec2(8, 0.3), 1.3, 0.9, face)
  head.limb(vec2(7.8, 0.3), vec2(8.6, 2), 0.9, 0.4, face)
  head.disc(vec2(6, -1.1), 0.45, flat(timber))
  head.disc(vec2(2.4, -1), 1.15, flat(0xffffff))
  head.disc(vec2(2.8, -0.9), 0.55, flat(lacquer))
  head.line(vec2(1, -2.4 - witch.temper), vec2(3.9, -2.3 + witch.temper * 0.8), 0.4, lacquer)
}

// The cat sleeps on top of the stove, and clings to the flue when the hut tips.
pub fn paint_cat(edit brush: Brush, witch: Witch, time: F32) {
  fright = saturate(witch.swing)
  fur = Paint { fill: amber, ink: timber, line: 0.2, pattern: :bands, pitch: 1.6 }
  (head, rump) = (vec2(-20, -29 - fright), vec2(-27, -27.8 - fright * 3))
  brush.limb(
    rump,
    rump + direction(-2 + sin(time * 2) * 0.2 + fright) * 6,
    0.9 + fright * 0.6,
    0.7,
    fur,
  )
  brush.limb(head, vec2(-17, -25.8), 1, 0.8, fur)
  brush.limb(rump, head + vec2(0, 1.3), 2.6, 2, fur)
  for side in [F32(-1), 1] {
    brush.wedge(head + vec2(side * 1.6, -2.7), vec2(1.2, 1.5), Paint { fill: timber, line: 0 })
  }

  brush.oval(head, vec2(3, 2.5), Paint { ..fur, pattern: :plain })
  for side in [F32(-1), 1] {
    brush.oval(head + vec2(side * 1.2, -0.2), vec2(0.8, 0.2 + fright * 0.8), Paint {
      fill: lacquer,
      ink: cream,
      line: fright * 0.4,
    })
  }

  brush.disc(head + vec2(0, 0.9), 0.35, flat(crimson))
}
