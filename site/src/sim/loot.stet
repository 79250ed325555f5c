// What Baba Yaga wants to take next.
import shading { Vec2 }
import ../rules/belongings { Belongings }
import ./ground { Ground }
import ./land { whole }

pub fn wanted(belongings: Belongings) -> List<Int> {
  if belongings.is_mortar_full() { return [] }
  belongings.ids_where(thing => thing.place is :airborne | :buried)
}

// Where the handiest of those things is.
pub fn next_goal(from: Vec2, belongings: Belongings, ground: Ground) -> Vec2? {
  places = wanted(belongings).map(id => belongings.things[id].body.at)
  places.min_by(at => whole((at.x - from.x).abs() + 4 * max(at.y - ground.top_at(at.x), 0)))
}
