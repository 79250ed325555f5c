// The belongings, wherever they are.
import shading { Vec2, fract, sin, smoothstep, vec2 }
import ../rules/belongings { Belongings, Kind, Place }
import ./brush { Brush }
import ./palette {
  Color, amber, cobalt, cream, crimson, emerald, gold, lacquer, rose, silver, turquoise, vermilion,
  walnut,
}
import ./shape { Paint, flat }

const bean_colors: [Color; _] = [cream, 0x9ad63c, 0xb0458f, cream]
const button_colors: [Color; _] = [turquoise, 0x3f7bff, gold, turquoise, rose]
const brass = Paint { fill: gold, ink: 0x8a4a0c, line: 0.25, gloss: 1.5 }

pub fn paint_things(
  edit brush: Brush,
  belongings: Belongings,
  time: F32,
  is_here: fn(Place) -> Bool,
) {
  for id, thing in belongings.things {
    if thing.kind == :ember and is_here(thing.place) {
      brush.glow(thing.body.at, 9 + sin(time * 5 + F32(id)), 0xff8a1e, 0.7)
    }
  }

  // The beans go first, so that they don't hide the rarer things.
  for id, thing in reverse belongings.things {
    if not is_here(thing.place) { continue }
    brush.part(
      thing.body.at,
      thing.body.angle,
      scale: vec2(1, 1) * size_in(thing.place),
      (edit part) => paint_thing(edit part, thing.kind, id, time),
    )
    if thing.place is :airborne | :towed(_) | :displayed(_) | :in_mortar {
      paint_glint(edit brush, thing.body.at, time * 0.35 + F32(id) * 0.618)
    }
  }
}

// The mortar is a tight fit for twenty.
fn size_in(place: Place) -> F32 {
  if place == :in_mortar { 0.8 } else { 1 }
}

fn paint_thing(edit brush: Brush, kind: Kind, id: Int, time: F32) {
  match kind {
    :bean => paint_bean(edit brush, bean_colors[id % bean_colors.size])
    :button => paint_button(edit brush, button_colors[id % button_colors.size])
    :spoon => paint_spoon(edit brush, if id % 2 == 0 { gold } else { silver })
    :ember => paint_ember(edit brush, sin(time * 5 + F32(id)))
    :samovar => paint_samovar(edit brush)
    :teacup => paint_teacup(edit brush)
    :boot => paint_boot(edit brush)
    :clock => paint_clock(edit brush, time)
  }
}

fn paint_glint(edit brush: Brush, at: Vec2, phase: F32) {
  flash = smoothstep(0.09, 0, (fract(phase) - 0.5).abs())
  if flash > 0.1 {
    brush.star(at + vec2(0.8, -0.8), flash * 4.5, flat(0xfffbe0))
  }
}

fn paint_bean(edit brush: Brush, color: Color) {
  brush.oval(vec2(0, 0), vec2(1.75, 1.15), Paint { fill: color, ink: walnut, line: 0.15 })
  brush.oval(vec2(0, -0.8), vec2(0.55, 0.3), flat(walnut))
}

fn paint_button(edit brush: Brush, color: Color) {
  brush.disc(vec2(0, 0), 1.9, Paint { fill: color, ink: cream, line: 0.35 })
  for side in [F32(-0.7), 0.7] { brush.disc(vec2(side, 0), 0.3, flat(lacquer)) }
}

fn paint_spoon(edit brush: Brush, color: Color) {
  brush.limb(vec2(0, 4.4), vec2(0, -1), 0.8, 0.5, Paint { ..brass, fill: color, line: 0.12 })
  brush.oval(vec2(0, -2.8), vec2(1.7, 2.3), Paint { ..brass, fill: color, line: 0.15 })
  brush.leaf(vec2(0, -1.6), vec2(0, -4.1), 0.65, flat(vermilion))
}

fn paint_ember(edit brush: Brush, flicker: F32) {
  brush.box(
    vec2(0, 0),
    vec2(1.5, 1.25),
    Paint { fill: 0xffe45c, ink: 0xff5a10, line: 0.55 - flicker * 0.15, gloss: 0 },
    corner: 0.8,
  )
}

fn paint_samovar(edit brush: Brush) {
  brush.wedge(vec2(0, 3.8), vec2(3, 1.7), brass)
  brush.arc(vec2(0, -2.2), vec2(5.6, 3.2), 0.6, gold)
  brush.limb(vec2(2, 1.4), vec2(5.6, 2.2), 0.6, 0.5, brass)
  brush.oval(vec2(0, -0.5), vec2(3.8, 4), brass)
  brush.box(vec2(0, -4.2), vec2(2.6, 0.6), brass)
  brush.dome(vec2(0, -4.7), vec2(2, 2.6), Paint {
    fill: vermilion,
    ink: cream,
    line: 0.2,
    pattern: :dots,
    pitch: 1.3,
  })
}

fn paint_teacup(edit brush: Brush) {
  china = Paint { fill: 0xffffff, ink: cobalt, gloss: 0.5 }
  brush.disc(vec2(4.2, -0.6), 1.7, Paint { fill: cobalt, ink: 0xffffff, line: 0.7 })
  brush.part(
    vec2(0, -2.5),
    0,
    scale: vec2(1, -1),
    (edit bowl) => bowl.dome(vec2(0, 0), vec2(4.4, 5.4), Paint {
      ..china,
      pattern: :curl,
      pitch: 2,
    }),
  )
  brush.oval(vec2(0, 3), vec2(5, 0.9), china)
}

fn paint_boot(edit brush: Brush) {
  brush.limb(vec2(-0.5, 2.6), vec2(5, 2.4), 2, 1, Paint { fill: emerald })
  brush.box(vec2(-0.5, -0.5), vec2(2.2, 4), Paint { fill: emerald, pattern: :curl, pitch: 2 })
  brush.box(vec2(-0.5, -4.2), vec2(2.8, 1), Paint { fill: cream }, corner: 1)
}

fn paint_clock(edit brush: Brush, time: F32) {
  bob = vec2(sin(time * 4) * 1.6, 6.5)
  brush.line(vec2(0, 2), bob, 0.2, gold)
  brush.disc(bob, 1, brass)
  brush.box(vec2(0, 0), vec2(3.4, 3.4), Paint { fill: amber })
  brush.wedge(vec2(0, -4.8), vec2(5, 1.8), Paint { fill: crimson })
  brush.disc(vec2(0, 0), 2.7, Paint { fill: cream, ink: walnut, line: 0.25 })
  brush.line(vec2(0, 0), shading.direction(time) * 2, 0.18, lacquer)
  brush.line(vec2(0, 0), shading.direction(time / 12) * 1.3, 0.25, lacquer)
}
