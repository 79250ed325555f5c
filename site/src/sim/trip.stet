// One of Baba Yaga's trips, from the stove and back to it.
import shading { Vec2, vec2 }
import ../rules/belongings { Belongings, gives_worms_nothing }
import ../rules/floor_plan { Room }
import ../rules/lid { ticks_to_open }
import ./dice { Dice }
import ./ground { Ground }
import ./hut { Hut }
import ./loot { Loot }
import ./mortar { Mortar, hover_level, reach, settle_load, within_world }
import ./shaft { Shaft, is_cleared, pound }

// Each stage is over by this many ticks after she left, whatever happens in it. She may go from
// searching to sweeping several times, for one shaft after another.
pub table Stage | latest_end: Int {
  launch        | 60
  search        | 2640
  dig           | 2640
  climb         | 2940
  sweep         | 3210
  homeward      | 3480
  landing       | 3540
}

const time_to_go_home = Stage.search.latest_end
const flue_ticks = 60
const longest_climb = 300
const longest_sweep = 270
const longest_flight = 270
const ticks_between_takings = 9

// How long she's in the lid's way: at the end of her launch, at the end of her flight home, and at
// the start of her landing.
const ticks_leaving_rim = 4
const ticks_nearing_rim = 20
const ticks_sinking_past_rim = 10

const alarming_distance: F32 = 70
const digging_speed: F32 = 52
const climbing_speed: F32 = 80

// `ticks` counts from when she left. The stage `began` at one tick, and `ends` by another. `shaft`
// is the latest that she has begun.
pub type Trip {
  pub readonly stage: Stage = :launch,
  pub readonly ticks: Int = 0,
  pub readonly mortar: Mortar,
  loot: Loot,
  shaft: Shaft,
  began: Int = 0,
  ends: Int = flue_ticks,
  took_at: Int = 0,
}
  claim 0 <= @began <= @ticks <= @ends <= @stage.latest_end

pub fn Trip.new(room: Room?, hut: Hut) -> Trip {
  Trip { mortar: Mortar(hut), loot: Loot(room), shaft: Shaft(hut.at) }
}

pub spec fn Trip.has_time_left(self) -> Bool { @ticks < @ends }

pub fn Trip.is_over(self) -> Bool { @stage == :landing and @ticks == @ends }

pub fn Trip.is_in_hut(self) -> Bool { @stage is :launch | :landing }

// The lid flies up ahead of her, so that it's wide open by the time that she gets there.
pub fn Trip.pushes_lid(self) -> Bool {
  match @stage {
    :launch => @ends - @ticks <= ticks_leaving_rim + ticks_to_open
    :homeward => @ends - @ticks <= ticks_nearing_rim + ticks_to_open
    :landing => @ticks - @began < ticks_sinking_past_rim
    else => false
  }
}

// Whether she's near enough to frighten a worm that's at this place.
pub fn Trip.alarms(self, place: Vec2) -> Bool {
  not @is_in_hut() and (place - @mortar.at).length() < alarming_distance
}

// How far through its stage she is, from 0 to 1.
fn Trip.progress(self) -> F32 { F32(@ticks - @began) / F32(@ends - @began) }

pub fn Trip.step(
  edit self,
  hut: Hut,
  edit ground: Ground,
  edit belongings: Belongings,
  edit dice: Dice,
) {
  proved require @has_time_left()
  claim @ticks == old @ticks + 1

  // Each stage hands over to the next in time, so only the landing ever runs out.
  claim @has_time_left() != @is_over()
  claim if @is_in_hut() != old @is_in_hut() { old @pushes_lid() }
  claim @is_in_hut() or is_cleared(@mortar.at, ground)
  claim gives_worms_nothing(old belongings, belongings)
  claim every id, thing in old belongings.things {
    if thing.place is :indoors | :towed(_) | :in_mortar {
      belongings.things[id].place == thing.place
    }
  }

  @ticks += 1
  @loot.review(belongings)
  goal = if @stage == :dig {
    @loot.nearest(@mortar.at, @shaft, belongings)
  } else {
    @loot.handiest(@mortar.at, belongings, ground)
  }

  if @stage is :search | :dig { @gather(edit belongings) }
  @move(goal else @mortar.at, hut, ground)
  if @stage == :sweep { @shaft.sweep(@mortar.at.x, edit ground, edit dice) }
  @move_on(goal, hut, ground)
  @mortar.wield_pestle(
    not @is_in_hut() and pound(@mortar.at, @shaft.span(), edit ground, edit dice)
  )
  settle_load(edit belongings)
}

fn Trip.gather(edit self, edit belongings: Belongings) {
  claim every id, thing in old belongings.things {
    place = belongings.things[id].place
    place == thing.place or (place == :in_mortar and thing.place is not :indoors | :towed(_))
  }

  if @ticks < @took_at + ticks_between_takings { return }
  for id in @loot.wanted(belongings) {
    if @mortar.pick_up(id, edit belongings) {
      @took_at = @ticks
      return
    }
  }
}

fn Trip.move(edit self, goal: Vec2, hut: Hut, ground: Ground) {
  (at, mouth) = (copy @mortar.at, copy @shaft.mouth)
  match @stage {
    :launch => @mortar.ride_flue(hut, @progress().powi(3))
    :search => @mortar.fly_toward(goal, ground)
    :dig => {
      // She goes straight down before she turns aside, and stops as soon as she can reach.
      stop = if goal.y - at.y > reach { vec2(mouth.x, goal.y) } else { goal }
      @mortar.dig_toward(if (goal - at).length() < reach - 1 { at } else { stop }, digging_speed)
      @shaft.deepen_to(at.y)
    }
    :climb => {
      is_in_shaft = (at.x - mouth.x).abs() < 4
      @mortar.dig_toward(vec2(mouth.x, if is_in_shaft { mouth.y } else { at.y }), climbing_speed)
    }
    :sweep => @mortar.skim(@shaft.sweeping_place(@progress()), mouth.y + 8, ground)
    :homeward => @mortar.fly_home(hut, @ends - @ticks)
    :landing => @mortar.ride_flue(hut, 1 - @progress())
  }
}

fn Trip.move_on(edit self, goal: Vec2?, hut: Hut, ground: Ground) {
  is_late = @ticks == @ends
  match @stage {
    :launch if is_late => @begin(:search, time_to_go_home - @ticks)
    :search if is_late or goal is none => @make_for_home(hut)
    :search if goal is some(at) and @has_to_dig_for(at, ground) => {
      @shaft = Shaft(@mortar.at)
      @begin(:dig, time_to_go_home - @ticks)
    }
    :dig if is_late or goal is none => @begin(:climb, longest_climb)
    :climb if is_late or (@mortar.at - @shaft.mouth).length() < 1 => {
      @begin(:sweep, (@shaft.span() * 3.6).to_int_clamped(60, longest_sweep))
    }
    :sweep if is_late and @ticks < time_to_go_home => @begin(:search, time_to_go_home - @ticks)
    :sweep if is_late => @make_for_home(hut)
    :homeward if is_late => @begin(:landing, flue_ticks)
    else => {}
  }
}

// Whether she has come down right over her room, or over a stray that she still can't reach.
fn Trip.has_to_dig_for(self, goal: Vec2, ground: Ground) -> Bool {
  at = @mortar.at
  has_come_down =
    (within_world(goal).x - at.x).abs() < 2 and at.y > min(hover_level(at.x, ground), goal.y) - 2
  has_come_down and (@loot.room is not none or (goal.y > at.y and (goal - at).length() > reach))
}

fn Trip.make_for_home(edit self, hut: Hut) {
  proved require @stage is :search | :sweep

  distance = (hut.at - @mortar.at).length()
  @begin(:homeward, (45 + distance / 2).to_int_clamped(45, longest_flight))
}

fn Trip.begin(edit self, stage: Stage, length: Int) {
  proved require 0 < length <= stage.latest_end - @ticks

  (@stage, @began, @ends) = (stage, @ticks, @ticks + length)
}
