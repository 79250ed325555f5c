// What Baba Yaga wants to take next.
import shading { Vec2 }
import ../rules/belongings { Belongings, Thing }
import ../rules/floor_plan { Room, niches, room_size }
import ./ground { Ground }
import ./land { whole }
import ./shaft { Shaft }

// `room` is the one that she has chosen, until she has had all of its `furniture`. That includes
// whatever falls from its niche as she breaks in.
pub type Loot { pub readonly room: Room?, furniture: List<Int> = [] }

pub fn Loot.new(room: Room?) -> Loot { Loot { room } }

pub fn Loot.review(edit self, belongings: Belongings) {
  room = @room else return
  var furniture = List<Int>()
  for id, thing in belongings.things {
    is_on_display = thing.place is :displayed(niche) and niches[niche].room == room
    if is_on_display or (@furniture.has(id) and lies_in(room, thing)) { furniture.push(id) }
  }

  if furniture.is_empty() { @room = none }
  @furniture = furniture
}

fn lies_in(room: Room, thing: Thing) -> Bool {
  thing.place is :airborne | :buried and (thing.body.at - room.floor()).length() < room_size.x + 5
}

// The heirloom comes first, then the other furniture, and then any stray.
pub fn Loot.wanted(self, belongings: Belongings) -> List<Int> {
  if belongings.is_mortar_full() { return [] }
  if @room is none {
    return belongings.ids_where(thing => thing.place is :airborne | :buried)
  }

  heirloom = @furniture.first_where(id => belongings.things[id].kind.is_heirloom())
  if heirloom is some(id) { [id] } else { @furniture }
}

// Where to go down from the air. A room is broken into at the top of its dome.
pub fn Loot.handiest(self, from: Vec2, belongings: Belongings, ground: Ground) -> Vec2? {
  places = @places(belongings)
  if @room is some(room) and not places.is_empty() { return room.floor() }
  places.min_by(at => whole((at.x - from.x).abs() + 4 * max(at.y - ground.top_at(at.x), 0)))
}

// Where to go from down a shaft, if there's anywhere.
pub fn Loot.nearest(self, from: Vec2, shaft: Shaft, belongings: Belongings) -> Vec2? {
  nearby = @places(belongings).filter(at => @room is not none or shaft.leads_to(at, from))
  nearby.min_by(at => whole((at - from).length()))
}

fn Loot.places(self, belongings: Belongings) -> List<Vec2> {
  @wanted(belongings).map(id => belongings.things[id].body.at)
}
