// How the worms' home is coming along: which rooms are begun, which are fit to live in, and what
// happens to the furniture when one isn't.
import shading { mix, vec2 }
import ../rules/belongings { Belongings, gives_worms_nothing, leaves_mortar_alone }
import ../rules/body { Body }
import ../rules/floor_plan { Room, niches, room_size }
import ./ground { Ground }
import ./land

// The worms begin another room each time that they've gathered this many more things.
const things_per_room = 9
const tolerable_rubble = 30

pub type State = unbegun | unsafe | blocked | ready

pub type Household {
  states: List<State> = List.filled(Room.all.size, State.unbegun),
  begun: Int = 1,
}

pub fn Household.new() -> Household { Household {} }

pub fn Household.state_of(self, room: Room) -> State { @states[Int(room)] }

pub fn Household.rooms_that_are(self, state: State) -> List<Room> {
  Room.all.filter(room => @state_of(room) == state)
}

// Each room's cells, from the middle of its floor outward.
const room_cells: List<List<Int>> = Room.all.map(room => {
  square = land.cells_within(room.floor(), room_size.x)
  dome = square.filter(cell => land.center_of(cell).y < room.y and remoteness(room, cell) <= 1000)
  dome.sorted_by(cell => remoteness(room, cell))
})

// How far a cell is toward a room's wall, in thousandths.
fn remoteness(room: Room, cell: Int) -> Int {
  land.whole(((land.center_of(cell) - room.floor()) / room_size).length() * 1000)
}

pub fn next_rubble(room: Room, ground: Ground) -> Int? {
  room_cells[Int(room)].first_where(cell => ground.earth.cells[cell] is not none)
}

pub fn Household.survey(edit self, ground: Ground, belongings: Belongings) {
  for room in Room.all[..@begun] { @states[Int(room)] = inspect(room, ground) }

  is_crowded = Room.all.sum(room => things_in(room, belongings)) >= @begun * things_per_room
  is_homeless = @rooms_that_are(:unsafe).size == @begun
  if is_crowded or is_homeless { @begun = min(@begun + 1, Room.all.size) }
}

fn inspect(room: Room, ground: Ground) -> State {
  if not [F32(-16), 0, 16].all(offset => has_roof(room.x + offset, room.y - room_size.y, ground)) {
    return :unsafe
  }

  rubble = room_cells[Int(room)].count(cell => ground.earth.cells[cell] is not none)
  if rubble > tolerable_rubble { :blocked } else { :ready }
}

// Only wet earth will stay up as a ceiling.
fn has_roof(x: F32, ceiling: F32, ground: Ground) -> Bool {
  cells = land.cells_within(vec2(x, ceiling - 4), 4)
  3 * cells.count(cell => ground.earth.cells[cell] is some(grain) and grain.is_wet()) > cells.size
}

pub fn things_in(room: Room, belongings: Belongings) -> Int {
  belongings.things.count(thing => thing.place is :displayed(niche) and niches[niche].room == room)
}

// Eases each displayed thing into its niche. It falls if the hut has laid the niche open to the
// sky, and is buried if the roof has come down.
pub fn keep_house(edit belongings: Belongings, ground: Ground) {
  claim gives_worms_nothing(old belongings, belongings)
  claim leaves_mortar_alone(old belongings, belongings)

  for id in 0..belongings.things.size {
    :displayed(number) = belongings.things[id].place else continue
    (body, niche) = (copy belongings.things[id].body, niches[number])
    if ground.is_solid_at(niche.place()) {
      _ = belongings.send(id, :buried, body)
    } else if niche.place().y < ground.surface_at(niche.place().x).y {
      _ = belongings.send(id, :airborne, body)
    } else {
      belongings.move(id, Body {
        at: body.at.mix(niche.place(), 0.07),
        angle: mix(body.angle, niche.angle, 0.07),
      })
    }
  }
}
