// One of Baba Yaga's trips, from the stove and back to it.
import shading { Vec2 }
import ../rules/belongings { Belongings }
import ./ground { Ground }
import ./hut { Hut }
import ./loot
import ./mortar { Mortar, settle_load }

// Each stage is over by this many ticks after she left, whatever happens in it.
pub table Stage | latest_end: Int {
  launch        | 60
  search        | 2700
  homeward      | 3480
  landing       | 3540
}

const flue_ticks = 60
const longest_flight = 270
const ticks_between_takings = 9

// `ticks` counts from when she left. The stage `began` at one tick, and `ends` by another.
pub type Trip {
  pub readonly stage: Stage = :launch,
  pub readonly ticks: Int = 0,
  pub readonly mortar: Mortar,
  began: Int = 0,
  ends: Int = flue_ticks,
  took_at: Int = 0,
}
  claim 0 <= @began <= @ticks <= @ends <= @stage.latest_end

pub fn Trip.new(hut: Hut) -> Trip { Trip { mortar: Mortar(hut) } }

pub fn Trip.is_over(self) -> Bool { @stage == :landing and @ticks == @ends }

// How far through its stage she is, from 0 to 1.
fn Trip.progress(self) -> F32 { F32(@ticks - @began) / F32(@ends - @began) }

pub fn Trip.step(edit self, hut: Hut, ground: Ground, edit belongings: Belongings) {
  proved require @ticks < @ends
  claim @ticks == old @ticks + 1 and (@ticks < @ends or @is_over())

  @ticks += 1
  if @stage == :search { @gather(edit belongings) }
  goal = loot.next_goal(@mortar.at, belongings, ground)
  match @stage {
    :launch => @mortar.ride_flue(hut, @progress().powi(3))
    :search => @mortar.fly_toward(goal else @mortar.at, ground)
    :homeward => @mortar.fly_home(hut, @ends - @ticks)
    :landing => @mortar.ride_flue(hut, 1 - @progress())
  }

  settle_load(edit belongings)
  @move_on(goal, hut)
}

fn Trip.gather(edit self, edit belongings: Belongings) {
  if @ticks < @took_at + ticks_between_takings { return }
  for id in loot.wanted(belongings) {
    if @mortar.pick_up(id, edit belongings) {
      @took_at = @ticks
      return
    }
  }
}

fn Trip.move_on(edit self, goal: Vec2?, hut: Hut) {
  is_late = @ticks == @ends
  match @stage {
    :launch if is_late => @begin(:search, Stage.search.latest_end - @ticks)
    :search if is_late or goal is none => @make_for_home(hut)
    :homeward if is_late => @begin(:landing, flue_ticks)
    else => {}
  }
}

fn Trip.make_for_home(edit self, hut: Hut) {
  distance = (hut.at - @mortar.at).length()
  @begin(:homeward, (45 + distance / 2).to_int_clamped(45, longest_flight))
}

fn Trip.begin(edit self, stage: Stage, length: Int) {
  proved require 0 < length <= stage.latest_end - @ticks

  (@stage, @began, @ends) = (stage, @ticks, @ticks + length)
}
