// The walls of the worms' rooms, which grow grander as the rooms are furnished. They're painted
// behind the ground, so each is uncovered as it's dug.
import shading { direction, saturate, sin, vec2 }
import ../rules/belongings { Belongings }
import ../rules/floor_plan { Room, room_size }
import ../sim/household { Household, things_in }
import ./brush { Brush }
import ./palette { Color, amber, blend, gold, lacquer }
import ./shape { Paint, Pattern, flat }

const bare_earth: Color = 0x3a1020

table wallpaper(room: Room) -> (Color, Pattern) {
  :parlor   => (0x075a44, :trellis)
  :bedroom  => (0x142890, :dots)
  :ballroom => (0x4c1478, :trellis)
  :bathroom => (0x07567e, :scales)
}

pub fn paint_rooms(edit brush: Brush, household: Household, belongings: Belongings, time: F32) {
  for room in Room.all {
    if household.state_of(room) == :unbegun { continue }
    splendor = saturate(F32(things_in(room, belongings)) / 14)
    brush.part(room.floor(), 0, (edit part) => paint_room(edit part, room, splendor, time))
  }
}

fn paint_room(edit brush: Brush, room: Room, splendor: F32, time: F32) {
  (color, pattern) = wallpaper(room)
  fill = blend(bare_earth, color, saturate(0.8 + splendor))
  brush.dome(vec2(0, 1), room_size + vec2(1, 2), Paint {
    fill,
    ink: blend(fill, gold, 0.06 + splendor * 0.2),
    pattern,
    pitch: 5,
  })

  brush.box(vec2(0, -1.2), vec2(room_size.x, 2.2), Paint {
    fill: lacquer,
    ink: blend(fill, gold, 0.2 + splendor * 0.6),
    pattern: :bands,
  })

  brush.glow(vec2(0, -10), 26, amber, splendor * 0.15)

  // An arch of gold studs goes up, from both ends, as the room fills.
  for stud in 0..(splendor * 11).to_int_clamped(0, 11) {
    for side in [F32(-1), 1] {
      at = direction(0.25 + F32(stud) * 0.126) * (room_size - 1.8) * vec2(side, -1)
      brush.star(at, 1.6 + sin(time * 3 - F32(stud)) * 0.5, flat(gold))
    }
  }
}
