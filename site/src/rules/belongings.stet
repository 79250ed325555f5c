// Baba Yaga's belongings, and the ways in which one can get from place to place.
import ./body { Body }
import ./floor_plan { niches }

pub type Kind = bean | button | spoon | ember | samovar | teacup | boot | clock

// Each of the worms' rooms is built around one of these.
pub fn Kind.is_heirloom(self) -> Bool { self is :samovar | :teacup | :boot | :clock }

pub const thing_count = 180
pub const mortar_capacity = 20

pub table kind_of(thing: Int) -> Kind {
  0       => :samovar
  1       => :teacup
  2       => :boot
  3       => :clock
  4..=27  => :ember
  28..=49 => :spoon
  50..=93 => :button
  else    => :bean
}

// A thing counts as buried whether it's lying on the ground or under it. A niche is a spot in the
// worms' household.
pub type Place = indoors | airborne | buried | towed(worm: Int) | displayed(niche: Int) | in_mortar

// Whatever leaves the hut is spilled into the air, and only a worm can put it on display. A worm
// can take a thing that's falling, since its own tunnel often loosens the one that it has come for.
// The mortar has methods of its own.
table can_move(from: Place, to: Place) -> Bool {
  :indoors             | :airborne                        => true
  :airborne            | :indoors or :buried              => true
  :buried              | :indoors or :airborne            => true
  :airborne or :buried | :towed(_)                        => true
  :towed(_)            | :indoors or :airborne or :buried => true
  :towed(_)            | :displayed(_)                    => true
  :displayed(_)        | :indoors or :airborne or :buried => true
  _                    | _                                => false
}

fn Place.holds_only_one(self) -> Bool { self is :towed(_) | :displayed(_) }

pub spec fn suits(thing: Int, niche: Int) -> Bool {
  0 <= thing < thing_count and 0 <= niche < niches.size and niches[niche].kind == kind_of(thing)
}

pub data Thing { kind: Kind, place: Place, body: Body }

pub type Belongings { pub readonly things: List<Thing> }
  // Nothing is lost, added or turned into something else.
  claim @things.size == 180
  claim every id, thing in @things { thing.kind == kind_of(id) }
  // A thing can leave the hut only through the air.
  claim every method {
    every id, thing in old @things {
      if thing.place == :indoors { @things[id].place is :indoors | :airborne }
    }
  }
  // The mortar holds 20 things at most, and nothing leaves it until it's unloaded.
  claim @things.count(thing => thing.place == :in_mortar) <= 20
  claim every method except [unload_mortar] {
    every id, thing in old @things {
      if thing.place == :in_mortar { @things[id].place == :in_mortar }
    }
  }
  // No worm tows two things, and no niche holds two.
  claim every first, a in @things {
    every second, b in @things {
      if first != second and a.place is :towed(_) | :displayed(_) { a.place != b.place }
    }
  }
  // A thing on display is in a niche that exists, and that was meant for its kind.
  claim every id, thing in @things {
    if thing.place is :displayed(niche) { suits(id, niche) }
  }

pub fn Belongings.new(bodies: [Body]) -> Belongings {
  require bodies.size == thing_count
  claim every thing in result.things { thing.place == :indoors }

  things = List.filled_by(thing_count, id => Thing {
    kind: kind_of(id),
    place: :indoors,
    body: bodies[id],
  })

  Belongings { things }
}

pub fn Belongings.ids_where(self, is_wanted: fn(Thing) -> Bool) -> List<Int> {
  var ids = List<Int>()
  for id, thing in @things {
    if is_wanted(thing) { ids.push(id) }
  }

  ids
}

pub fn Belongings.is_taken(self, place: Place) -> Bool {
  place.holds_only_one() and @things.any(thing => thing.place == place)
}

// Returns false if the thing can't get there from where it is, or if another is in the way.
pub fn Belongings.send(edit self, id: Int, place: Place, body: Body) -> Bool {
  require 0 <= id < thing_count
  proved require if place is :displayed(niche) { suits(id, niche) }
  spec before = old @things[id].place
  claim result == (can_move(before, place) and not old @is_taken(place))
  claim if result { @things[id].place == place } else { identical(self, old self) }
  claim every other in 0..thing_count {
    other == id or identical(@things[other], old @things[other])
  }

  // The worms can't steal from indoors, and can't hold on to what the hut scoops up.
  claim if result and before == :indoors { place == :airborne }
  claim if before is not :indoors | :in_mortar and place == :indoors { result }

  if not can_move(@things[id].place, place) or @is_taken(place) { return false }
  @things[id].place = place
  @things[id].body = body
  true
}

pub fn Belongings.move(edit self, id: Int, body: Body) {
  claim every other in 0..thing_count { @things[other].place == old @things[other].place }

  @things[id].body = body
}

// Whether Baba Yaga may take a thing from here. She leaves a worm whatever it's towing.
pub fn Place.is_fair_game(self) -> Bool { self is :airborne | :buried | :displayed(_) }

pub fn Belongings.is_mortar_full(self) -> Bool {
  @things.count(thing => thing.place == :in_mortar) >= mortar_capacity
}

// Returns false if the mortar is full, or the thing isn't hers to take.
pub fn Belongings.load_mortar(edit self, id: Int, body: Body) -> Bool {
  require 0 <= id < thing_count
  spec has_room = old @things.count(thing => thing.place == :in_mortar) < 20
  claim result == (has_room and old @things[id].place is not :indoors | :towed(_) | :in_mortar)
  claim if result { @things[id].place == :in_mortar } else { identical(self, old self) }
  claim every other in 0..thing_count {
    other == id or identical(@things[other], old @things[other])
  }

  if @is_mortar_full() or not @things[id].place.is_fair_game() { return false }
  @things[id].place = :in_mortar
  @things[id].body = body
  true
}

pub fn Belongings.unload_mortar(edit self) {
  claim every id, thing in old @things {
    @things[id].place == if thing.place == :in_mortar { :indoors } else { thing.place }
  }

  for edit thing in @things {
    if thing.place == :in_mortar { thing.place = :indoors }
  }
}

// Nothing has been newly taken in tow or put on display.
pub spec fn gives_worms_nothing(before: Belongings, after: Belongings) -> Bool {
  every id, thing in after.things {
    if thing.place is :towed(_) | :displayed(_) { thing.place == before.things[id].place }
  }
}

// Nothing has gone into the mortar, or come out of it.
pub spec fn leaves_mortar_alone(before: Belongings, after: Belongings) -> Bool {
  every id, thing in after.things {
    (thing.place == :in_mortar) == (before.things[id].place == :in_mortar)
  }
}

// How much of it all is out of doors, from 0 to 1.
pub fn Belongings.share_lost(self) -> F32 { 1 - F32(@tally().indoors) / thing_count }

// What the page reports. A thing that's being towed is already counted as the worms'.
pub data Tally {
  indoors: Int = 0,
  airborne: Int = 0,
  buried: Int = 0,
  with_worms: Int = 0,
  in_mortar: Int = 0,
}

pub fn Belongings.tally(self) -> Tally {
  claim result.indoors + result.airborne + result.buried + result.with_worms + result.in_mortar
    == 180
  claim result.indoors == @things.count(thing => thing.place == :indoors)
  claim result.airborne == @things.count(thing => thing.place == :airborne)
  claim result.buried == @things.count(thing => thing.place == :buried)
  claim result.in_mortar == @things.count(thing => thing.place == :in_mortar)

  var tally = Tally {}
  for done, thing in @things {
    invariant tally.indoors + tally.airborne + tally.buried + tally.with_worms + tally.in_mortar
      == done

    match thing.place {
      :indoors => tally.indoors += 1
      :airborne => tally.airborne += 1
      :buried => tally.buried += 1
      :towed(_) | :displayed(_) => tally.with_worms += 1
      :in_mortar => tally.in_mortar += 1
    }
  }

  tally
}
