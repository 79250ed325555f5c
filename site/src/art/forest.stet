// The sun, and the trees and toadstools that stand around the clearing.
import math { tau }
import shading { Vec2, direction, random, sin, vec2 }
import ./brush { Brush }
import ./palette {
  amber, cream, crimson, emerald, gold, lacquer, old_gold, pine, vermilion, walnut,
}
import ./shape { Paint, flat }
import ./sky

const root_level: F32 = 143

// Each tree's x and height.
const firs: [(F32, F32); _] = [
  (62, 66), (128, 48), (268, 44), (292, 58), (412, 62), (34, 96), (6, 128), (446, 100), (475, 130),
]

const birches: [(F32, F32); _] = [(96, 62), (338, 46)]

pub fn paint_sun(edit brush: Brush, time: F32) {
  brush.part(sky.sun, sin(time * 0.4) * 0.08, (edit sun) => {
    for ray in 0..20 {
      outward = direction(F32(ray) * F32(tau) / 20 + time * 0.04)
      is_long = ray % 2 == 0
      sun.leaf(outward * 7, outward * (if is_long { 24 } else { 19 }), 2.3, Paint {
        fill: if is_long { vermilion } else { amber },
      })
    }

    sun.disc(vec2(0, 0), 12.5, Paint { fill: 0xffd95a, ink: vermilion, line: 0.5 })
    for side in [F32(-1), 1] {
      sun.arc(vec2(side * 4.6, -3), vec2(2.6, 1.8), 0.6, crimson)
      sun.disc(vec2(side * 7, 2.6), 2.2, flat(0xff8a4a))
    }

    sun.arc(vec2(0, 1), vec2(1.3, 1.1), 0.45, crimson)
    sun.arc(vec2(0, 4.4), vec2(3.6, 2.6), 0.7, crimson)
  })
}

pub fn paint_woods(edit brush: Brush, time: F32) {
  for (x, height) in firs {
    brush.part(
      vec2(x, root_level),
      sin(time * 0.7 + x) * 0.012,
      (edit tree) => paint_fir(edit tree, height),
    )
  }

  for (x, height) in birches {
    brush.part(
      vec2(x, root_level),
      sin(time * 0.8 + x) * 0.02,
      (edit tree) => paint_birch(edit tree, height, time),
    )
  }

  for plant in 0..22 {
    root = vec2((F32(plant) + random(plant)) * 22, root_level - random(plant + 50) * 4)
    size = 0.7 + random(plant + 90) * 0.6
    brush.part(root, sin(time + F32(plant)) * 0.05, scale: vec2(size, size), (edit part) => {
      if plant % 3 == 1 { paint_toadstool(edit part) } else { paint_fern(edit part) }
    })
  }
}

// A fir is tiers of drooping boughs, from the bottom up.
fn paint_fir(edit tree: Brush, height: F32) {
  tree.limb(vec2(0, -1), vec2(0, -height * 0.8), height * 0.028, 0.5, Paint {
    fill: walnut,
    ink: old_gold,
  })

  tiers = (height / 14 + 2).to_int_clamped(1, 12)
  for tier in 0..tiers {
    rise = F32(tier + 1) / F32(tiers)
    joint = vec2(0, -height * (0.22 + rise * 0.74))
    length = height * (0.3 - rise * 0.22) + 4
    for rank, spread in [F32(0), -0.45, 0.45, -0.9, 0.9] {
      bough = Paint {
        fill: if rank < 3 { pine } else { 0x0a7550 },
        ink: old_gold,
        line: 0.25,
        pattern: :veins,
        pitch: 2.8,
      }

      tree.leaf(joint, joint + vec2(0, length).rotate(direction(spread)), length * 0.16, bough)
    }
  }

  tree.leaf(vec2(0, -height * 0.93), vec2(0, -height - 3), 1.3, Paint { fill: vermilion })
}

fn paint_birch(edit tree: Brush, height: F32, time: F32) {
  crown = vec2(0, -height * 0.7)
  tree.oval(crown, vec2(0.21, 0.32) * height, Paint { fill: 0xd9581a, line: 0 })
  tree.limb(vec2(0, -1), crown, 1.9, 0.9, Paint {
    fill: cream,
    ink: lacquer,
    line: 0.2,
    pattern: :bands,
    pitch: 4.3,
  })

  // Turning by the golden angle spreads the leaves evenly.
  for leaf in reverse 0..44 {
    outward = direction(F32(leaf) * 2.4) * (F32(leaf) / 44).sqrt()
    stalk = crown + outward * vec2(0.21, 0.33) * height - vec2(0, 3)
    droop = vec2(outward.x * 3 + sin(time * 1.7 + F32(leaf)) * 0.7, 7)
    tree.leaf(stalk, stalk + droop, 2, Paint {
      fill: if leaf % 3 == 0 { amber } else { gold },
      ink: 0xc4500f,
      line: 0.25,
    })
  }
}

fn paint_toadstool(edit brush: Brush) {
  brush.limb(vec2(0, -1), vec2(0, -6), 1.5, 1, Paint { fill: cream, ink: old_gold })
  brush.dome(vec2(0, -5.5), vec2(5.5, 4.8), Paint {
    fill: vermilion,
    ink: cream,
    line: 0.3,
    pattern: :dots,
    pitch: 2.4,
  })
}

fn paint_fern(edit brush: Brush) {
  for lean in [F32(-1), 1, -0.5, 0.5, 0] {
    tip = vec2(0, lean.abs() * 3 - 11).rotate(direction(lean))
    brush.leaf(vec2(0, 0), tip, 1.4, Paint {
      fill: emerald,
      ink: 0xc8e060,
      line: 0.25,
      pattern: :veins,
      pitch: 2,
    })
  }
}
