// The home that the worms dream of: four domed rooms, and a niche for everything that they'd like.
import math { pi }
import shading { Vec2, direction, vec2 }
import ../rules/belongings { Kind }

// The rooms are listed in the order that they're dug. x and y are the middle of the floor.
pub table Room | x: F32 | y: F32 {
  parlor       | 290    | 199
  bedroom      | 185    | 231
  ballroom     | 395    | 229
  bathroom     | 95     | 200
}

// Half of a room's width, and the whole of its height.
pub const room_size = vec2(31, 25)

pub fn Room.floor(self) -> Vec2 { vec2(@x, @y) }

// Where the worms put a thing of one kind. `at` is measured from the middle of the room's floor.
pub data Niche { room: Room = :parlor, kind: Kind, at: Vec2, angle: F32 = 0 }

pub fn Niche.place(self) -> Vec2 { @room.floor() + @at }

pub const niches: List<Niche> =
  Room.all.flat_map(room => furniture_of(room).map(niche => Niche { ..niche, room }))

fn furniture_of(room: Room) -> List<Niche> {
  match room {
    :parlor => one(:samovar, 0, -5.5)
      + lamp(-23)
      + lamp(23)
      + garland(-9)
      + garland(9)
      + stack(-17, 1)
      + stack(17, 1)
      + one(:button, 0, -21)
    :bedroom => one(:boot, -2, -4.6)
      + lamp(-23)
      + bench(21)
      + rosette(-11, -16)
      + rosette(11, -16)
      + one(:ember, 0, -20)
    :ballroom => one(:clock, -20, -9) + chandelier() + stack(22, 3) + rosette(18, -15)
    :bathroom => one(:teacup, 0, -3.8)
      + lamp(23)
      + stack(-22, 2)
      + garland(-9)
      + rosette(9, -16)
      + one(:ember, -22, -9)
  }
}

fn one(kind: Kind, x: F32, y: F32, angle: F32 = 0) -> List<Niche> {
  [Niche { kind, at: vec2(x, y), angle }]
}

const quarter_turn = F32(pi) / 2

fn lamp(x: F32) -> List<Niche> { one(:spoon, x, -5) + one(:ember, x, -11.3) }

fn bench(x: F32) -> List<Niche> {
  one(:button, x - 3, -2) + one(:button, x + 3, -2) + one(:spoon, x, -4.8, angle: quarter_turn)
}

fn chandelier() -> List<Niche> {
  arms = [F32(-1), 1].flat_map(side => {
    one(:spoon, side * 5, -18.5, angle: side * quarter_turn)
      + one(:ember, side * 8, -21)
      + one(:bean, side * 8, -15, angle: quarter_turn)
  })

  arms + one(:button, 0, -18.5) + one(:bean, 0, -22.5, angle: quarter_turn) + one(:ember, 0, -15)
}

fn garland(x: F32) -> List<Niche> {
  [F32(-2), -1, 0, 1, 2].flat_map(
    bead => one(:bean, x + bead * 3.2, -17 - bead * bead * 0.7, angle: bead * -0.35)
  )
}

fn rosette(x: F32, y: F32) -> List<Niche> {
  petals = List.filled_by(5, petal => {
    angle = (F32(petal) * 0.8 - 1) * quarter_turn
    Niche { kind: :bean, at: vec2(x, y) + direction(angle) * 3.3, angle }
  })

  petals + one(:button, x, y)
}

// A pyramid of buttons.
fn stack(x: F32, rows: Int) -> List<Niche> {
  var buttons = List<Niche>()
  for row in 0..rows {
    for place in 0..=row {
      buttons += one(:button, x + F32(2 * place - row) * 1.9, F32(row - rows) * 3.3 + 1.4)
    }
  }

  buttons
}

// Every niche is inside its room.
expect niches.all(niche => (niche.at / room_size).length() < 0.98 and niche.at.y < 0)
