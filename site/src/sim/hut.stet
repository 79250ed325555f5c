// The hut's body, and the round that it goes through: walk, peer, rake, peck, gulp and rest.
import math { pi }
import shading { Vec2, clamp, cos, direction, mix, sin, smoothstep, vec2 }
import ./dials { Dials, dialed }
import ./ground { Ground }
import ./land { tick }
import ./legs { Foot }

pub type Act = rest | turn | walk | peer | rake | tip | peck | gulp

// The hut's own coordinates start in the middle of its floor, with x running toward the door.
pub const beak_tip = vec2(54, -8)

const standing_height: F32 = 36
const pecking_tilt: F32 = 1.0
const raking_distance: F32 = 14
const pecking_distance: F32 = 36

// Baba Yaga's shafts go deeper than this. The door would swing below the world's bottom there, and
// spill things out of it.
const deepest_peck: F32 = 214

const turn_ticks = 24
const peer_ticks = 30
const stroke_ticks = 30
const tip_ticks = 85
const jab_ticks = 22
const jabs = 3

// With no more strokes than this, a round takes well under ten seconds.
pub const most_strokes = 8

// A stroke's furrow runs from this far beyond the spot to this far behind it.
const furrow_start: F32 = 24
const furrow_end: F32 = -34

// `at` is where the hips are, and they sway around `stand`. `facing` is 1 for right or -1 for left.
// `ticks` counts from the start of the act, and `gape` is how far the door is open, from 0 to 1.
pub type Hut {
  pub readonly act: Act = :rest,
  pub readonly ticks: Int = 0,
  pub readonly at: Vec2,
  pub readonly velocity: Vec2 = Vec2.zero(),
  pub readonly acceleration: Vec2 = Vec2.zero(),
  pub readonly tilt: F32 = 0,
  pub readonly facing: F32 = 1,
  pub readonly gape: F32 = 0,
  pub readonly feet: [Foot; 2],
  pub readonly spot: F32,
  stand: F32,
  strokes: Int = 0,
}
  claim @ticks >= 0 and @strokes <= most_strokes
  // However it has been encouraged, it pecks within six seconds of arriving.
  claim @ticks_until_peck() <= 6 * 60

pub fn Hut.new(x: F32, ground: Ground) -> Hut {
  Hut {
    at: ground.surface_at(x) - vec2(0, standing_height),
    feet: legs.standing_at(x, ground),
    spot: x,
    stand: x,
  }
}

// ## Where it is

// This is `facing`, except in a turn, when the hut swings round like a paper puppet.
pub fn Hut.profile(self) -> F32 {
  if @act == :turn { @facing * cos((F32(@ticks) + 0.5) / turn_ticks * F32(pi)) } else { @facing }
}

pub fn Hut.to_world(self, inside: Vec2) -> Vec2 { @at + @to_world_direction(inside) }

pub fn Hut.to_world_direction(self, inside: Vec2) -> Vec2 {
  inside.rotate(direction(@tilt)) * vec2(@profile(), 1)
}

pub fn Hut.to_inside(self, outside: Vec2) -> Vec2 { @to_inside_direction(outside - @at) }

pub fn Hut.to_inside_direction(self, outside: Vec2) -> Vec2 {
  (outside * vec2(@facing, 1)).rotate(direction(-@tilt))
}

pub fn Hut.beak(self) -> Vec2 { @to_world(beak_tip) }

// ## What it's doing

// It sits down if it's left with nothing to do.
pub fn Hut.is_dozing(self) -> Bool { @act == :rest and @ticks > 3 * land.ticks_per_second }

// Whether the beak is at the bottom of a jab.
pub fn Hut.is_striking(self) -> Bool { @act == :peck and @ticks % jab_ticks == jab_ticks - 8 }

// Whether this is the last strike of a peck, when the door snaps shut on whatever is there.
pub fn Hut.is_snapping(self) -> Bool { @is_striking() and @ticks / jab_ticks == jabs - 1 }

// This is 0 unless the hut has arrived at its spot, and has yet to peck there.
pub spec fn Hut.ticks_until_peck(self) -> Int {
  raking = max(@strokes * stroke_ticks, 1)
  match @act {
    :peer => max(peer_ticks - @ticks, 1) + raking + tip_ticks
    :rake => max(raking - @ticks, 1) + tip_ticks
    :tip => max(tip_ticks - @ticks, 1)
    else => 0
  }
}

pub spec fn Hut.is_a_tick_nearer_pecking(self, before: Hut) -> Bool {
  @ticks_until_peck() == before.ticks_until_peck() - 1
    and (@act == :peck) == (@ticks_until_peck() == 0)
    and identical(@spot, before.spot)
}

// The nearest spot to x at which the hut has room to dig.
pub fn nearest_spot(x: F32) -> F32 { clamp(x, 22, land.width - 22) }

// Whether the hut is on its way to its spot, and x is beyond that, on the far side.
pub fn Hut.is_on_way_to(self, x: F32) -> Bool {
  @act is :turn | :walk and (@stand < @spot < x or x < @spot < @stand)
}

// Sends the hut to rake at x, and then peck there.
pub fn Hut.go_for(edit self, x: F32, strokes: Int) {
  proved require strokes <= most_strokes

  (@spot, @strokes) = (nearest_spot(x), strokes)

  // Near a side of the world, there's only room to stand if it faces outward.
  is_near_side = (@spot - land.width / 2).abs() > land.width / 2 - 80
  toward = @spot - (if is_near_side { land.width / 2 } else { @stand })
  @begin(if toward * @facing < 0 { :turn } else { :walk })
}

fn Hut.begin(edit self, act: Act) { (@act, @ticks) = (act, 0) }

pub fn Hut.step(edit self, ground: Ground, dials: Dials) {
  claim if old @act is :peer | :rake | :tip { @is_a_tick_nearer_pecking(old self) }
  claim identical(@spot, old @spot)
  claim if old @act == :rest { @act == :rest }
  claim if @act is :gulp | :rest { old @act is :peck | :gulp | :rest }

  @ticks += 1
  stride = dialed(dials.hunger, 42, 80) * tick
  @stand += clamp(@place_to_stand() - @stand, -stride, stride)
  @move_on()
  goal = @place_to_stand()
  legs.follow(edit @feet, @stand, goal, ground)
  if @act == :rake {
    @feet[@ticks / stroke_ticks % 2] = Foot.planted(@claw(ground))
  }

  @sway(ground)
}

// Like any hen, it rakes under its feet and then steps back to peck.
fn Hut.place_to_stand(self) -> F32 {
  match @act {
    :walk => @spot - @facing * raking_distance
    :tip => @spot - @facing * pecking_distance
    else => @stand
  }
}

fn Hut.move_on(edit self) {
  match @act {
    :turn if @ticks >= turn_ticks => {
      @facing = -@facing
      @begin(:walk)
    }
    :walk if (@place_to_stand() - @stand).abs() < 0.1 => @begin(:peer)
    :peer if @ticks >= peer_ticks => @begin(:rake)
    :rake if @ticks >= @strokes * stroke_ticks => @begin(:tip)
    :tip if @ticks >= tip_ticks => @begin(:peck)
    :peck if @ticks >= jabs * jab_ticks => @begin(:gulp)
    :gulp if @ticks >= 55 => @begin(:rest)
    else => {}
  }
}

// ## Raking

// The claw reaches forward for the first part of a stroke, drags for the second, and then flicks
// back.
const drag_starts: F32 = 9
const drag_ends: F32 = 21

// How far along its furrow the claw is, from 0 to 1, at this many ticks into the raking.
pub fn furrow_progress(ticks: Int) -> F32 {
  clamp((F32(ticks % stroke_ticks) - drag_starts) / (drag_ends - drag_starts), 0, 1)
}

pub fn Hut.along_furrow(self, progress: F32) -> F32 {
  @spot + @facing * mix(furrow_start, furrow_end, progress)
}

fn Hut.claw(self, ground: Ground) -> Vec2 {
  age = F32(@ticks % stroke_ticks)
  reach = smoothstep(0, drag_starts, age) * smoothstep(stroke_ticks - 1, drag_ends, age)
  x = mix(@stand, @along_furrow(furrow_progress(@ticks)), reach)
  ground.surface_at(x) - vec2(0, sin(reach * F32(pi)) * 12)
}

// ## Posture

// The body follows its pose on a spring, which gives it weight.
fn Hut.sway(edit self, ground: Ground) {
  (hips, tilt) = @pose(ground)
  @acceleration = (hips - @at) * (if @act == :peck { 420 } else { 150 }) - @velocity * 20
  @velocity += @acceleration * tick
  @at += @velocity * tick
  @tilt = mix(@tilt, tilt, if @act == :peck { 0.25 } else { 0.11 })
  @gape = mix(@gape, if @wants_door_open() { 1 } else { 0 }, 0.25)
}

fn Hut.wants_door_open(self) -> Bool {
  match @act {
    :tip => @ticks > 15
    :peck => @ticks % jab_ticks < jab_ticks - 9
    :gulp => @ticks < 25
    else => false
  }
}

// Where the hips should be, and how far the body should tilt forward.
fn Hut.pose(self, ground: Ground) -> (Vec2, F32) {
  underfoot = ground.surface_at(@stand - 10).mix(ground.surface_at(@stand + 10), 0.5)
  upright = underfoot - vec2(0, standing_height)
  age = F32(@ticks)
  match @act {
    :rest if @is_dozing() => (upright + vec2(0, 22 + sin(age * 0.035)), 0.05)
    :rest => (upright + vec2(0, sin(age * 0.08)), sin(age * 0.05) * 0.06)
    :turn => (upright - vec2(0, 9), 0)
    :walk => (upright + vec2(sin(age * 0.45) * 7, cos(age * 0.45) * 6), 0.07)
    :peer => (upright + vec2(0, 3), 0.26)
    :rake => (upright + vec2(@facing * cos(age / stroke_ticks * 2 * F32(pi)) * 5, 3), -0.08)
    :tip => (upright - vec2(0, 14), 0.62 + sin(age * 0.5) * 0.12)
    :peck => (@pecking_hips(ground), pecking_tilt)
    :gulp => (upright + vec2(0, sin(age * 0.4) * 5 - 4), -0.36)
  }
}

fn Hut.pecking_hips(self, ground: Ground) -> Vec2 {
  beak = beak_tip.rotate(direction(pecking_tilt)) * vec2(@facing, 1)
  lunge: F32 = if 4 <= @ticks % jab_ticks < jab_ticks - 8 { 4 } else { -13 }
  vec2(@spot, min(ground.surface_at(@spot).y, deepest_peck)) - beak + vec2(0, lunge)
}
