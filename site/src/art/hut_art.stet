// The outside of the hut, which is part log cabin and part hen.
import shading { Vec2, direction, fract, sin, smoothstep, vec2 }
import ../rules/lid { Lid, angle_at, propped_lift }
import ../sim/flue { chimney_top, flue_at, rim_radius }
import ../sim/hut { Hut }
import ./brush { Brush }
import ./palette {
  amber, cobalt, cream, crimson, emerald, gold, lacquer, timber, turquoise, vermilion, walnut,
}
import ./shape { Paint, flat }

const log = Paint { fill: timber, ink: walnut }
const log_end = Paint { fill: 0xf0b050, ink: walnut, pattern: :curl, pitch: 1.3 }
const horn = Paint { fill: 0xffb51f, ink: 0x9a3a0c }

// Paints in the hut's own coordinates.
pub fn aboard(edit brush: Brush, hut: Hut, paint: fn(edit Brush)) {
  brush.part(hut.at, hut.tilt, scale: vec2(hut.profile(), 1), (edit part) => paint(edit part))
}

// ## Legs

const bone_length: F32 = 23

pub fn paint_legs(edit brush: Brush, hut: Hut) {
  for side, foot in hut.feet {
    hip = hut.to_world(vec2((F32(side) * 14 - 7) * hut.facing - 3, 3))
    ankle = foot.at - vec2(0, 2)
    hock = hock_between(hip, ankle, hut.profile())
    brush.limb(hip, hock, 3, 2.2, horn)
    brush.limb(hock, ankle, 2.5, 1.7, Paint { ..horn, pattern: :bands, pitch: 2.2 })
    brush.part(ankle, 0, scale: vec2(hut.profile(), 1), (edit part) => paint_foot(edit part))
    paint_thigh(edit brush, hip, hock)
  }
}

// A hen's leg bends backward.
fn hock_between(hip: Vec2, ankle: Vec2, facing: F32) -> Vec2 {
  slack = max(bone_length * bone_length - (ankle - hip).length_squared() / 4, 0).sqrt()
  hip.mix(ankle, 0.5) + (ankle - hip).normalize_or_zero().perpendicular() * (slack * facing)
}

fn paint_thigh(edit brush: Brush, hip: Vec2, hock: Vec2) {
  aside = (hock - hip).normalize_or_zero().perpendicular()
  for offset in [F32(-1), 1, 0] {
    feather = Paint { fill: if offset == 0 { vermilion } else { crimson }, pattern: :veins }
    brush.leaf(
      hip.mix(hock, -0.15) + aside * (offset * 4.5),
      hip.mix(hock, 0.9 - offset.abs() * 0.15) + aside * (offset * 3),
      3.8,
      feather,
    )
  }
}

fn paint_foot(edit brush: Brush) {
  for toe in [vec2(-5.5, 1), vec2(8, -2.6), vec2(10.5, 0), vec2(7, 2)] {
    brush.leaf(toe * 0.9, toe * 1.35 + vec2(0, 1.2), 0.8, Paint {
      fill: cream,
      ink: walnut,
      line: 0.25,
    })

    brush.limb(vec2(0, 0), toe, 1.8, 1, Paint { ..horn, pattern: :bands, pitch: 2.2 })
  }
}

// ## What goes behind the room

pub fn paint_tail(edit brush: Brush, hut: Hut, time: F32) {
  fan = 0.24 + hut.gape * 0.1 + sin(time * 2) * 0.015
  for rank, color in [cobalt, emerald, vermilion, turquoise, crimson] {
    reach = direction(3.2 + F32(rank) * fan) * (29 + F32(rank % 2) * 5)
    root = vec2(-31, -9)
    brush.leaf(root, root + reach, 4.2, Paint { fill: color, pattern: :veins })
    brush.disc(root + reach * 0.72, 1.9, Paint { fill: lacquer, line: 0.8 })
  }
}

// ## What goes in front of it

pub fn paint_shell(edit brush: Brush, hut: Hut, time: F32) {
  for row in 0..8 { brush.disc(vec2(-34, -2 - F32(row) * 5), 2.9, log_end) }
  for row in 4..8 {
    brush.limb(vec2(22, -2 - F32(row) * 5), vec2(36, -2 - F32(row) * 5), 2.7, 2.7, log)
  }

  brush.limb(vec2(-35, 2.6), vec2(35, 2.6), 2.8, 2.8, Paint {
    fill: crimson,
    pattern: :trellis,
    pitch: 4.4,
  })

  paint_chimney(edit brush)
  paint_roof(edit brush, time)
  paint_door(edit brush, hut)
  brush.part(vec2(29, -28.5), 0, (edit part) => paint_eye(edit part, hut, time))
}

fn paint_chimney(edit brush: Brush) {
  brush.box(flue_at(-55), vec2(4.2, 9), Paint {
    fill: cream,
    ink: cobalt,
    pattern: :trellis,
    pitch: 4.2,
  })

  brush.box(chimney_top + vec2(0, 1), vec2(rim_radius, 1.5), Paint { fill: vermilion })
}

fn paint_roof(edit brush: Brush, time: F32) {
  // The carving along the ridge is the hen's comb.
  for lobe in 0..5 {
    root = vec2(1 + F32(lobe) * 5, -56 + F32(lobe) * 2.4)
    tip = root
      + direction(-1.7 + F32(lobe) * 0.24 + sin(time * 5 + F32(lobe)) * 0.06)
        * (9 - F32(lobe - 1).abs())
    brush.limb(tip, root, 3.1, 1.8, Paint { fill: vermilion })
  }

  brush.wedge(vec2(0, -48), vec2(41, 10), Paint { fill: emerald, pattern: :scales, pitch: 4 })
  brush.limb(vec2(-36, -38.5), vec2(36, -38.5), 1.6, 1.6, log)
  for side in [F32(-1), 1] {
    brush.limb(vec2(0, -58), vec2(side * 42, -37.5), 2.1, 2.1, Paint {
      fill: crimson,
      pattern: :trellis,
    })

    brush.disc(vec2(side * 43, -38), 3, Paint { fill: crimson, pattern: :curl, pitch: 1.6 })
  }

  for petal in 0..8 {
    brush.leaf(vec2(0, -47), vec2(0, -47) + direction(F32(petal) * 0.7854) * 6, 1.4, Paint {
      fill: cream,
      ink: vermilion,
    })
  }

  brush.disc(vec2(0, -47), 1.9, Paint { fill: vermilion })
}

// The lid is hinged at the back, so that its weight still shuts it when the hut tips.
pub fn paint_lid(edit brush: Brush, lid: Lid) {
  hinge = chimney_top - vec2(rim_radius, 0.5)
  if not lid.is_downpour {
    top = hinge + direction(-angle_at(min(lid.lift, propped_lift))) * 9.5
    brush.limb(hinge + vec2(10, 0.5), top, 0.7, 0.6, Paint { ..log, line: 0.2 })
  }

  brush.part(hinge, -angle_at(lid.lift), (edit cap) => {
    cap.disc(vec2(rim_radius, -6.2), 1.4, Paint { fill: vermilion })
    cap.dome(vec2(rim_radius, -1), vec2(5.8, 4.4), Paint {
      fill: emerald,
      pattern: :scales,
      pitch: 2.6,
    })

    cap.limb(vec2(0, -0.9), vec2(11.6, -0.9), 1, 1, Paint { fill: crimson, line: 0.3 })
  })

  brush.disc(hinge, 1.3, Paint { fill: cobalt })
}

// The two halves of the front door are the beak, complete with hinges and a knob.
fn paint_door(edit brush: Brush, hut: Hut) {
  wattle = vec2(35, 3)
  brush.limb(wattle + hut.to_inside_direction(vec2(0, 6)), wattle, 2.7, 1.2, Paint {
    fill: vermilion,
  })

  for (hinge, side) in [(vec2(36, 1), F32(1)), (vec2(36, -19), F32(-1))] {
    brush.part(hinge, hut.gape * 0.62, scale: vec2(1, side), (edit half) => {
      for plank in [F32(8), 4.8, 1.4] {
        half.limb(vec2(1, -plank), vec2(17.5, -9.4), 2.3, 0.8, horn)
      }

      half.line(vec2(2.5, -1), vec2(2.5, -9), 0.6, walnut)
      half.disc(vec2(8, -7.4), 1.1, Paint { fill: crimson })
      half.disc(vec2(0, 0), 1.7, Paint { fill: cobalt })
    })
  }
}

// The window is its eye, and the blind is its eyelid.
fn paint_eye(edit brush: Brush, hut: Hut, time: F32) {
  gaze = if hut.act == :rest { direction(sin(time) * 2) } else { vec2(0.85, 0.6) }
  brush.box(
    vec2(0, 0),
    vec2(6.6, 6.8),
    Paint { fill: cobalt, pattern: :dots, pitch: 1.7 },
    corner: 2,
  )
  brush.disc(vec2(0, 0), 5.2, Paint { fill: 0xffffff, gloss: 0.4 })
  brush.disc(gaze * 1.8, 2.9, Paint {
    fill: lacquer,
    ink: amber,
    line: if hut.act == :peer { 0.4 } else { 1 },
  })

  brush.disc(gaze * 1.8 - 0.9, 0.7, flat(0xffffff))

  blink = if hut.is_dozing() or hut.act == :gulp {
    1
  } else {
    smoothstep(0.04, 0.01, fract(time / 3.7))
  }

  drawn = 1 + blink * 4.4
  brush.box(vec2(0, drawn - 5.6), vec2(5.6, drawn), Paint {
    fill: vermilion,
    ink: gold,
    pattern: :bands,
    pitch: 2.2,
  })
}
