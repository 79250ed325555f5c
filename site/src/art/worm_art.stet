// The worms, in their Sunday hats.
import shading { sin, smoothstep, vec2 }
import ../sim/world { World }
import ../sim/worm { Worm }
import ./brush { Brush }
import ./palette { Color, cobalt, cream, emerald, gold, lacquer, rose, vermilion }
import ./shape { Paint, flat }

const outline: Color = 0x7a1640

pub fn paint_worms(edit brush: Brush, world: World, is_here: fn(Worm) -> Bool) {
  for id, worm in world.colony.worms {
    if is_here(worm) {
      if worm.is_floating() { paint_parachute(edit brush, worm) }
      paint_body(edit brush, worm)
      if world.is_alarmed(worm) {
        paint_alarmed_head(edit brush, worm, id, world.time())
      } else {
        paint_head(edit brush, worm, id)
      }
    }
  }
}

fn paint_body(edit brush: Brush, worm: Worm) {
  joints = worm.joints
  for joint in 1..joints.size {
    brush.line(joints[joint - 1], joints[joint], girth_at(joint) + 0.3, outline)
  }

  for joint in reverse 1..joints.size {
    skin = Paint { fill: if joint == 4 { 0xffc2c8 } else { rose }, ink: 0xe8668c, line: 0.25 }
    brush.limb(joints[joint - 1], joints[joint], girth_at(joint), girth_at(joint), skin)
  }
}

fn girth_at(joint: Int) -> F32 { 0.8 + sin(F32(joint) * 0.2 + 0.9) }

fn paint_head(edit brush: Brush, worm: Worm, id: Int) {
  heading = (worm.head() - worm.joints[2]).normalize_or_zero()
  brush.part(worm.head(), heading.x * 0.2, (edit head) => {
    head.disc(vec2(0, 0), 2.5, Paint { fill: rose, ink: outline, line: 0.3 })
    for side in [F32(-1), 1] {
      eye = vec2(side + heading.x * 0.5, -0.5)
      head.disc(eye, 0.9, flat(0xffffff))
      head.disc(eye + heading * 0.3, 0.48, flat(lacquer))
    }

    head.arc(vec2(heading.x * 0.5, 0.8), vec2(1, 0.8), 0.3, outline)
    paint_hat(edit head, id)
  })
}

// It trembles and gapes, its eyes pop, and its hat jumps off.
fn paint_alarmed_head(edit brush: Brush, worm: Worm, id: Int, time: F32) {
  brush.part(worm.head(), sin(time * 40 + F32(id)) * 0.14, (edit head) => {
    head.disc(vec2(0, 0), 2.8, Paint { fill: rose, ink: outline, line: 0.3 })
    head.oval(vec2(0, 1.5), vec2(0.8, 1), flat(outline))
    for side in [F32(-1), 1] {
      head.disc(vec2(side * 1.5, -1.2), 1.6, Paint {
        fill: 0xffffff,
        ink: outline,
        line: 0.2,
        gloss: 0,
      })

      head.disc(vec2(side * 1.4, -1.2), 0.4, flat(lacquer))
    }

    hop = sin(time * 9 + F32(id)).abs() * 2.5
    head.part(vec2(-0.8, -2.2 - hop), -0.4, (edit hat) => paint_hat(edit hat, id))
  })

  mark = Paint { fill: 0xffe45c, ink: lacquer, line: 0.3, gloss: 0 }
  brush.limb(worm.head() + vec2(5, -11), worm.head() + vec2(4.6, -6.6), 1.5, 0.8, mark)
  brush.disc(worm.head() + vec2(4.4, -4.2), 1.1, mark)
}

fn paint_hat(edit head: Brush, id: Int) {
  match id % 5 {
    0 => head.dome(vec2(0, -1.5), vec2(2.7, 2.2), Paint {
      fill: vermilion,
      ink: cream,
      line: 0.2,
      pattern: :dots,
      pitch: 1.3,
    })
    1 => {
      head.wedge(vec2(0, -3.8), vec2(2.2, 2.2), Paint { fill: emerald, line: 0.25 })
      head.disc(vec2(0, -6), 0.7, flat(gold))
    }
    2 => {
      head.box(vec2(0, -3.4), vec2(1.6, 1.6), Paint { fill: cobalt, line: 0.25 })
      head.line(vec2(-2.5, -1.9), vec2(2.5, -1.9), 0.35, gold)
    }
    else => {}
  }
}

fn paint_parachute(edit brush: Brush, worm: Worm) {
  spread = smoothstep(-25, 10, worm.velocity.y) * 0.9 + 0.1
  brush.part(
    worm.head(),
    sin(F32(worm.patience) * 0.07) * 0.3,
    scale: vec2(spread, 1),
    (edit part) => {
      for cord in [F32(-9), -3, 3, 9] { part.line(vec2(0, 2), vec2(cord, -9), 0.18, outline) }
      part.dome(vec2(0, -9), vec2(10, 7.5), Paint {
        fill: vermilion,
        ink: cream,
        pattern: :dots,
        pitch: 3.6,
      })
    },
  )
}
