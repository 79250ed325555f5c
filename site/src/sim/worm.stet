// One worm's body, and its ways of moving. colony.stet decides where it goes.
import shading { Vec2, sin, vec2 }
import ../rules/belongings { suits, thing_count }
import ../rules/floor_plan { Room }
import ./ground { Ground }
import ./land { tick }
import ./passages

const joint_count = 11
const joint_length: F32 = 1.9

// A job is to take a thing to a niche, or with no niche to put it out on the surface.
pub data Job { thing: Int, niche: Int? }

pub spec fn Job.is_sound(self) -> Bool {
  0 <= @thing < thing_count and if @niche is some(niche) { suits(@thing, niche) }
}

// A worm that's `swallowed` leaves the chimney with a `leap`, which lasts until its tail is out,
// and then comes down by `parachute`.
pub type Errand =
  | roam
  | bask
  | lounge
  | dig(Room)
  | fetch(Job)
  | tow(Job)
  | swallowed
  | leap
  | parachute

// `track` goes straight from one stop of the route to the next, and the head winds about it.
// `patience` is how many ticks the worm will stay once it has arrived. While it's swallowed, its
// joints are in the hut's coordinates.
pub data Worm {
  errand: Errand = :roam,
  joints: List<Vec2>,
  track: Vec2,
  route: List<Vec2> = [],
  patience: Int = 0,
  velocity: Vec2 = Vec2.zero(),
}

pub fn Worm.new(at: Vec2) -> Worm {
  Worm {
    joints: List.filled_by(joint_count, joint => at + vec2(F32(joint) * joint_length, 0)),
    track: at,
  }
}

pub fn Worm.head(self) -> Vec2 { @joints[0] }

pub fn Worm.tail(self) -> Vec2 { @joints[joint_count - 1] }

pub fn Worm.has_arrived(self) -> Bool { @route.is_empty() }

pub fn Worm.is_floating(self) -> Bool { @errand is :leap | :parachute }

pub fn Worm.job(self) -> Job? {
  if @errand is :fetch(job) | :tow(job) { job } else { none }
}

pub spec fn Worm.wanted_niche(self) -> Int? {
  if @errand is :fetch(job) | :tow(job) { job.niche } else { none }
}

pub fn Worm.set_out(edit self, errand: Errand, goal: Vec2, patience: Int = 0) {
  (@errand, @patience) = (errand, patience)
  @route = passages.route(@track, goal)
}

// A worm can't cross thin air, so it follows the ground wherever its route has been dug away.
pub fn Worm.crawl(edit self, ground: Ground) {
  stop = grounded(@route[0], ground)
  stride = (if @errand is :tow(_) { 22 } else { 31 }) * tick
  is_on_top = grounded(@track - vec2(0, 1), ground).y > @track.y - 1
  way = if is_on_top and stop.y < @track.y { vec2(stop.x - @track.x, 0) } else { stop - @track }
  @track += way.normalize_or_zero() * stride
  @sink(ground)
  @lead(@head().mix(passages.wind(@track), 0.4))
  if (stop - @track).length() < 1.5 { _ = @route.remove(0) }
}

fn grounded(at: Vec2, ground: Ground) -> Vec2 { at.max(ground.surface_at(at.x) - vec2(0, 1.5)) }

fn Worm.sink(edit self, ground: Ground) {
  @track.y = min(@track.y + 1.2, grounded(@track, ground).y)
}

// Rears up on the spot, and sways.
pub fn Worm.dance(edit self, ground: Ground) {
  @sink(ground)
  rearing = 6
  for joint in 0..=rearing {
    rise = F32(rearing - joint)
    sway = sin(F32(@patience) * 0.11 + rise * 0.8) * rise * 0.42
    @joints[joint] = @joints[joint].mix(@track + vec2(sway, -rise * 1.7), 0.15)
  }

  for joint in rearing + 1..joint_count {
    @joints[joint].y += (@track.y + 1 - @joints[joint].y) * 0.1
  }

  @lead(@head())
}

pub fn Worm.drift_down(edit self) {
  @patience += 1
  @velocity = @velocity.mix(vec2(@velocity.x.sign() * 14, 21), 0.04)
  @track += @velocity * tick
  @track.x = @track.x.clamp(10, land.width - 10)
  for edit joint in @joints { joint += vec2(sin(F32(@patience) * 0.12) * 0.3, 0.8) }
  @lead(@track)
}

// Moves the head, and draws each joint after the one before it.
pub fn Worm.lead(edit self, head: Vec2) {
  @joints[0] = head
  for joint in 1..joint_count {
    link = @joints[joint] - @joints[joint - 1]
    if link.length() > joint_length {
      @joints[joint] = @joints[joint - 1] + link.normalize_or_zero() * joint_length
    }
  }
}
