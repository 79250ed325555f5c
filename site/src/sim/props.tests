// Puts Baba Yaga's belongings where the other tests want them.
import shading { Vec2 }
import ../rules/belongings { Belongings, Place }
import ../rules/body { Body }
import ../rules/floor_plan { Room, niches }
import ./dice { Dice }
import ./household { things_in }
import ./indoors

pub fn all_indoors() -> Belongings {
  var dice = Dice(1)
  indoors.furnish(edit dice)
}

pub fn bury(edit all: Belongings, id: Int, at: Vec2) {
  for place in [Place.airborne, :buried] { expect all.send(id, place, Body { at }) }
}

// Fills a room's first empty niches from the hut, until it has `count` on display or is full. Each
// thing has to get there in tow, behind a `worm` that has nothing else.
pub fn display(edit all: Belongings, room: Room, count: Int = niches.size, worm: Int = 0) {
  for number, niche in niches {
    if niche.room != room or all.is_taken(:displayed(number)) { continue }
    if things_in(room, all) == count { return }

    id = all.ids_where(thing => thing.place == :indoors and thing.kind == niche.kind)[0]
    bury(edit all, id, niche.place())
    for place in [Place.towed(worm), :displayed(number)] {
      expect all.send(id, place, Body { at: niche.place() })
    }
  }
}
