// When Baba Yaga goes out, and what happens as she comes home. trip.stet has what's in between.
import ../rules/belongings { Belongings, thing_count }
import ../rules/floor_plan { Room }
import ../rules/grudges { Grudges, well_furnished }
import ./dice { Dice }
import ./ground { Ground }
import ./household { things_in }
import ./hut { Hut }
import ./indoors
import ./land { ticks_per_second }
import ./slumping
import ./trip { Stage, Trip }
import ./witch { Occasion, Witch }

// She goes out by herself if she has been home this long, with fewer than this indoors.
const ticks_between_trips = 120 * ticks_per_second
const too_few_things = 90

pub type Outings {
  pub readonly trip: Trip? = none,
  pub readonly ticks_at_home: Int = 0,
  grudges: Grudges = Grudges(),
}
  // No trip lasts 60 seconds.
  claim if @trip is some(trip) { trip.has_time_left() and trip.ticks < 60 * 60 }

pub fn Outings.new() -> Outings { Outings {} }

// Sends her out, unless she's out already or has nothing to fetch.
pub fn Outings.send(edit self, hut: Hut, belongings: Belongings, edit witch: Witch) {
  if @trip is not none { return }
  if belongings.tally().indoors == thing_count { return witch.notice(:nothing_to_fetch) }

  @trip = Trip(@grudges.choose(things_on_display(belongings)), hut)
  witch.notice(:setting_out)
}

fn things_on_display(belongings: Belongings) -> List<Int> {
  Room.all.map(room => things_in(room, belongings))
}

pub fn Outings.step(
  edit self,
  hut: Hut,
  edit witch: Witch,
  edit ground: Ground,
  edit belongings: Belongings,
  edit dice: Dice,
) {
  some(trip) = edit @trip else return @brood(hut, belongings, edit witch)
  trip.step(hut, edit ground, edit belongings, edit dice)
  slumping.topple_threads(edit ground, edit dice)
  if occasion_of(trip.stage) is some(occasion) { witch.notice(occasion) }
  if not trip.is_over() { return }

  (@trip, @ticks_at_home) = (none, 0)
  indoors.unload_mortar(edit belongings, edit dice)
  if belongings.tally().indoors == thing_count {
    witch.celebrate()
  } else {
    witch.notice(:homecoming)
  }
}

fn Outings.brood(edit self, hut: Hut, belongings: Belongings, edit witch: Witch) {
  @ticks_at_home += 1
  if @ticks_at_home >= ticks_between_trips
      and belongings.tally().indoors < too_few_things
      and things_on_display(belongings).any(count => count >= well_furnished) {
    @send(hut, belongings, edit witch)
  }
}

table occasion_of(stage: Stage) -> Occasion? {
  :search   => :search
  :dig      => :dig
  :sweep    => :sweep
  :homeward => :homeward
  else      => none
}
