// All of the worms, going about their errands.
import shading { Vec2, vec2 }
import ../rules/belly { Belly, worm_count }
import ../rules/belongings { Belongings, Place, leaves_mortar_alone }
import ../rules/body { Body }
import ../rules/floor_plan { Room, niches }
import ./burrow { Burrow }
import ./dials { Percent }
import ./dice { Dice }
import ./errands
import ./escape
import ./ground { Ground }
import ./household { Household, keep_house, next_rubble }
import ./hut { Hut }
import ./jobs_spec { jobs_agree }
import ./land { ticks_per_second }
import ./passages
import ./pecking
import ./worm { Job, Worm }

const grains_dug_per_tick = 2
const beak_reach: F32 = 8
const tow_rope: F32 = 3.5

pub type Colony {
  pub readonly worms: List<Worm>,
  pub readonly household: Household = Household(),
  pub readonly belly: Belly = Belly(),
  burrow: Burrow = Burrow(),
  ticks: Int = 0,
}
  claim @worms.size == worm_count
  // A worm is inside the hut for just as long as its countdown runs.
  claim every id, worm in @worms { (worm.errand == :swallowed) == (@belly.ticks_left[id] > 0) }
  claim every method except [feed, move_escapers] { @belly == old @belly }
  // Only a swallowed worm starts a leap, so one that has cleared the chimney stays clear of it.
  claim every method except [move_escapers] {
    every id, worm in @worms {
      if worm.errand == :leap { old @worms[id].errand == :leap }
    }
  }
  claim every worm in @worms {
    if worm.job() is some(job) { job.is_sound() }
  }
  // No two worms are working to fill the same niche.
  claim every first, a in @worms {
    every second, b in @worms {
      if first != second and a.wanted_niche() is some(niche) { b.wanted_niche() != niche }
    }
  }

// The worms begin with their passages and a bare parlor, and one of them is out at `basking_at`.
pub fn Colony.new(basking_at: F32, edit ground: Ground, edit dice: Dice) -> Colony {
  var colony = Colony {
    worms: List.filled_by(worm_count, _ => Worm(passages.any_junction(edit dice))),
  }

  colony.burrow.dig_passages(edit ground, edit dice)
  while next_rubble(:parlor, ground) is some(cell) {
    colony.burrow.hollow_out(cell, edit ground, edit dice)
  }

  for edit worm in colony.worms {
    worm.set_out(:roam, passages.any_junction(edit dice))
    for _ in 0..45 {
      if not worm.has_arrived() { worm.crawl(ground) }
    }
  }

  colony.worms[0] = Worm {
    ..Worm(ground.surface_at(basking_at)),
    errand: :bask,
    patience: 10 * ticks_per_second,
  }

  colony
}

// ## Being eaten

// No worm has a new errand, unless it has just been caught, and has the climb ahead of it.
pub spec fn only_catches(colony: Colony, next: Colony) -> Bool {
  every id, worm in next.worms {
    worm.errand == colony.worms[id].errand or next.belly.ticks_left[id] > 1
  }
}

// Swallows any worms that are at the beak, with whatever they're towing. Returns whether there were
// some.
pub fn Colony.feed(edit self, hut: Hut, edit belongings: Belongings) -> Bool {
  proved require jobs_agree(@worms, belongings)
  claim jobs_agree(@worms, belongings) and leaves_mortar_alone(old belongings, belongings)
  claim every id, ticks in old @belly.ticks_left {
    if ticks > 0 { @belly.ticks_left[id] == ticks }
  }

  claim only_catches(old self, self)

  var is_fed = false
  for id in 0..worm_count {
    if @belly.holds(id)
        or @worms[id].joints.all(joint => (joint - hut.beak()).length() > beak_reach) {
      continue
    }

    pecking.take_load(hut, id, edit belongings)
    @belly.swallow(id)
    escape.enter(edit @worms[id], hut)
    is_fed = true
  }

  is_fed
}

// Moves each worm that's on its way up the chimney, or down from it.
pub fn Colony.move_escapers(edit self, hut: Hut) {
  claim every id, ticks in old @belly.ticks_left { @belly.ticks_left[id] == max(ticks - 1, 0) }
  claim every id, ticks in old @belly.ticks_left {
    if ticks == 1 or old @worms[id].errand == :leap {
      @worms[id].is_floating()
    } else {
      @worms[id].errand == old @worms[id].errand
    }
  }

  escaped = @belly.tick()
  for done, id in escaped {
    invariant every other, worm in old @worms {
      @worms[other].errand == if escaped[..done].has(other) { :leap } else { worm.errand }
    }

    escape.leap(edit @worms[id], id, hut)
  }

  for id in 0..worm_count {
    if @belly.holds(id) {
      escape.climb(edit @worms[id], id, @belly.ticks_left[id])
    } else if @worms[id].is_floating() {
      escape.float(edit @worms[id], hut)
    }
  }
}

// A worm that has leapt holds the lid up until its tail is out.
pub fn Colony.pushes_lid(self) -> Bool {
  @belly.ticks_left.any(escape.pushes_lid) or @worms.any(worm => worm.errand == :leap)
}

// ## Errands

pub fn Colony.step(
  edit self,
  rain: Percent,
  edit ground: Ground,
  edit belongings: Belongings,
  edit dice: Dice,
) {
  proved require jobs_agree(@worms, belongings)
  claim jobs_agree(@worms, belongings) and leaves_mortar_alone(old belongings, belongings)

  if @ticks % 30 == 0 { @household.survey(ground, belongings) }
  @ticks += 1
  @burrow.step(ground)
  keep_house(edit belongings, ground)

  for id in 0..worm_count {
    is_busy = @pursue_errand(id, edit ground, edit belongings, edit dice)
    if not is_busy { @choose_errand(id, rain, ground, belongings, edit dice) }
  }
}

// Tapping sounds like rain, so it brings up the nearest worm that has nothing in tow.
pub fn Colony.lure(edit self, x: F32, ground: Ground, edit dice: Dice) {
  // It may call a worm off its job, but not if that would strand a load.
  claim every id, worm in old @worms {
    @worms[id].errand == worm.errand or (@worms[id].errand == :bask and worm.errand is not :tow(_))
  }

  free = List
    .filled_by(worm_count, id => id)
    .filter(id => @worms[id].errand is not :tow(_) | :swallowed | :leap | :parachute)
  nearest =
    free.min_by(id => land.whole((@worms[id].head() - ground.surface_at(x)).length())) else return
  edit worm = @worms[nearest]
  errands.go_basking(edit worm, x, ground, edit dice)
  worm.route.remove_range(0, worm.route.size - 1)
}

fn Colony.choose_errand(
  edit self,
  id: Int,
  rain: Percent,
  ground: Ground,
  belongings: Belongings,
  edit dice: Dice,
) {
  proved require 0 <= id < worm_count and @worms[id].errand != :swallowed
  proved require not belongings.is_taken(:towed(id))
  proved require jobs_agree(@worms, belongings)
  claim jobs_agree(@worms, belongings)

  undug = @household.rooms_that_are(:blocked)
    .first_where(room => @worms.all(other => other.errand != :dig(room)))
  taken = @worms.filter_map(other => other.job())
  edit worm = @worms[id]
  if errands.feels_like_basking(rain, edit dice) {
    errands.go_basking(edit worm, worm.track.x + dice.between(-60, 60), ground, edit dice)
  } else if undug is some(room) {
    worm.set_out(:dig(room), room.floor() - vec2(0, 3), patience: 15 * ticks_per_second)
  } else if errands.find_job(worm, taken, @household, belongings, ground, edit dice) is some(job) {
    worm.set_out(:fetch(job), belongings.things[job.thing].body.at)
  } else {
    errands.pass_time(edit worm, @household, edit dice)
  }
}

// Returns false once the errand is over, or has become hopeless.
fn Colony.pursue_errand(
  edit self,
  id: Int,
  edit ground: Ground,
  edit belongings: Belongings,
  edit dice: Dice,
) -> Bool {
  proved require 0 <= id < worm_count
  proved require jobs_agree(@worms, belongings)
  claim jobs_agree(@worms, belongings) and leaves_mortar_alone(old belongings, belongings)
  claim if not result {
    @worms[id].errand != :swallowed and not belongings.is_taken(:towed(id))
  }

  edit worm = @worms[id]
  if worm.errand == :swallowed { return true }
  if worm.is_floating() { return worm.track.y < ground.surface_at(worm.track.x).y - 8 }

  if worm.errand is :fetch(job) and belongings.things[job.thing].place is :indoors | :in_mortar {
    return false
  }

  if worm.errand is :tow(job) {
    if belongings.things[job.thing].place != :towed(id) { return false }
    belongings.move(job.thing, dragged(belongings.things[job.thing].body, worm.tail()))
  }

  if not worm.has_arrived() {
    worm.crawl(ground)
    is_underground = worm.head().y > ground.surface_at(worm.head().x).y
    if is_underground and (@ticks + id) % 2 == 0 {
      @burrow.tunnel(worm.head(), edit ground, edit dice)
    }

    return true
  }

  match copy worm.errand {
    :fetch(job) => return hitch(edit worm, id, job, edit belongings, ground)
    :tow(job) => arrange(edit worm, job, edit belongings)
    :dig(room) => for _ in 0..grains_dug_per_tick {
      cell = next_rubble(room, ground) else return false
      @burrow.hollow_out(cell, edit ground, edit dice)
    }
    else => {}
  }

  worm.dance(ground)
  worm.patience -= 1
  worm.patience > 0
}

// Returns false if the thing isn't where the worm last saw it.
fn hitch(edit worm: Worm, id: Int, job: Job, edit belongings: Belongings, ground: Ground) -> Bool {
  body = copy belongings.things[job.thing].body
  if (body.at - worm.head()).length() > 10 or not belongings.send(job.thing, :towed(id), body) {
    return false
  }

  goal = match job.niche {
    some(number) => niches[number].room.floor() + vec2(niches[number].at.x * 0.6, -3)
    none => errands.dumping_place(body.at.x, ground)
  }

  worm.set_out(:tow(job), goal)
  true
}

// A thing lies where it is until the worm has crawled far enough to take up the slack.
fn dragged(body: Body, tail: Vec2) -> Body {
  rope = body.at - tail
  if rope.length() < tow_rope { return body }
  Body {
    at: body.at.mix(tail + rope.normalize_or_zero() * tow_rope, 0.3),
    angle: rope.x.atan2(-rope.y),
  }
}

// Puts the thing in its place, and stays a moment to admire it.
fn arrange(edit worm: Worm, job: Job, edit belongings: Belongings) {
  proved require job.is_sound() and belongings.things[job.thing].place is :towed(_)
  proved require if job.niche is some(niche) { not belongings.is_taken(:displayed(niche)) }
  claim never panics

  body = copy belongings.things[job.thing].body
  place: Place = if job.niche is some(number) { :displayed(number) } else { :buried }
  if not belongings.send(job.thing, place, body) { panic("two worms had the same niche") }

  (worm.errand, worm.patience) = (:lounge, 2 * ticks_per_second)
}
