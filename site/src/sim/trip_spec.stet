// The words that claims use for how a step of the world treats Baba Yaga's trips.
import ../rules/belongings { Belongings }
import ../rules/floor_plan { Room }
import ./household { things_in }
import ./trip { Trip }

// A trip that goes on is a tick older.
pub spec fn ages_trip(trip: Trip?, next: Trip?) -> Bool {
  if trip is some(before) and next is some(after) { after.ticks == before.ticks + 1 }
}

// She goes from inside the hut to outside it, or back.
pub spec fn uses_chimney(trip: Trip?, next: Trip?) -> Bool {
  trip is some(before) and next is some(after) and before.is_in_hut() != after.is_in_hut()
}

// What's in the mortar stays there until she's home, and then it's indoors.
pub spec fn keeps_load(before: Belongings, after: Belongings, next: Trip?) -> Bool {
  every id, thing in before.things {
    if thing.place == :in_mortar {
      after.things[id].place == if next is none { :indoors } else { :in_mortar }
    }
  }
}

// Her time at home starts again as she lands, and then gains a tick with each step.
pub spec fn keeps_count_at_home(trip: Trip?, ticks: Int, next: Trip?, next_ticks: Int) -> Bool {
  if trip is none { next_ticks == ticks + 1 } else { next is not none or next_ticks == 0 }
}

pub spec fn has_had_enough(ticks_at_home: Int, belongings: Belongings) -> Bool {
  ticks_at_home >= 2 * 60 * 60
    and belongings.things.count(thing => thing.place == :indoors) < 90
    and any room: Room { things_in(room, belongings) >= 10 }
}
