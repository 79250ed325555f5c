// Plays a world and taps it in a rhythm, for the other tests. It checks the star as it goes.
import ./dials { Dials }
import ./dice { Dice }
import ./hut { Act, Hut }
import ./world { World, step_hut_alone }

// An arrow key can offer a spot that's up to 90 grains beyond a side, and a test may miss that
// by 10.
pub type Place = Int where -100 <= it <= 580
pub type Distance = Int where -30 <= it <= 30

// `beside_hut` counts in threes, so that it reaches as far as an arrow key.
pub type Target =
  | at(Place)
  | far_side
  | beside_hut(Distance)
  | beside_spot(Distance)
  | again(Distance)

fn Target.x(self, hut: Hut, last_tap: F32) -> F32 {
  x: F32 = match self {
    :at(place) => F32(place)
    :far_side => if hut.at.x < 240 { 480 } else { 0 }
    :beside_hut(distance) => hut.at.x + F32(3 * distance)
    :beside_spot(distance) => hut.spot + F32(distance)
    :again(distance) => last_tap + F32(distance)
  }

  x.clamp(-100, 580)
}

// A tap comes `after` this many ticks, and then waits for any `cue`, for ten seconds at most.
pub type Gap = Int where 0 <= it <= 300
pub data Tap { target: Target, after: Gap = 0, cue: Act? = none }
pub type Rhythm = List<Tap> where 1 <= it.size <= 6

const longest_wait = 10 * 60

fn Tap.is_due(self, hut: Hut, waited: Int) -> Bool {
  waited >= longest_wait or (waited >= @after and (@cue is none or @cue == hut.act))
}

// The hut can't dig nearer than 22 grains to a side, and a fingertip is 10 grains.
pub fn is_under_finger(spot: F32, tap: F32) -> Bool {
  (spot.clamp(22, 458) - tap.clamp(22, 458)).abs() <= 10
}

// `beak` is where the door snapped shut, and `taps` is how many there had been by then.
pub data Peck { spot: F32, beak: F32, was_offered: Bool, was_raked: Bool, tick: Int, taps: Int }

// The finger strays up to `wander` grains from its targets. The first tap of all comes at once.
pub data Drummer {
  world: World,
  dials: Dials = Dials {},
  is_hut_alone: Bool = false,
  wander: F32 = 0,
  finger: Dice = Dice(5),
  taps: Int = 0,
  last_tap: F32 = 240,
  pecks: List<Peck> = [],
  has_raked: Bool = false,
  ticks_since_tap: Int = longest_wait,
  ticks_since_peck: Int = 0,
}

// However it's drummed at, the hut has to peck every 40 seconds.
pub fn Drummer.drum(edit self, rhythm: [Tap], ticks: Int) {
  @ticks_since_peck = 0
  for _ in 0..ticks {
    @beat(rhythm)
    expect @ticks_since_peck < 40 * 60
  }
}

// Plays one tick. Several taps can fall before it.
pub fn Drummer.beat(edit self, rhythm: [Tap]) {
  for _ in rhythm {
    tap = rhythm[@taps % rhythm.size]
    if not tap.is_due(@world.hut, @ticks_since_tap) { break }
    @tap(tap.target.x(@world.hut, @last_tap) + @finger.between(-@wander, @wander))
  }

  @wait(1)
}

pub fn Drummer.tap(edit self, x: F32) {
  @world.offer(x)
  expect @world.manners.star(@world.hut) is some(star)
    and 22 <= star <= 458
    and is_under_finger(star, x)
  (@taps, @last_tap, @ticks_since_tap) = (@taps + 1, x, 0)
}

pub fn Drummer.wait(edit self, ticks: Int) {
  for _ in 0..ticks {
    star = @world.manners.star(@world.hut)
    if @is_hut_alone { step_hut_alone(edit @world, @dials) } else { @world.step(@dials) }

    // The star stays put, and goes only when the hut has pecked under it.
    if star is some(x) and @world.manners.star(@world.hut) != x {
      expect @world.manners.star(@world.hut) is none
      expect @world.hut.act == :gulp and @world.hut.spot == x
    }

    @ticks_since_tap += 1
    @ticks_since_peck += 1
    if @world.hut.act == :rake { @has_raked = true }
    if @world.hut.is_snapping() { @note_peck() }
  }
}

pub fn Drummer.wait_for(edit self, act: Act) {
  while @world.hut.act != act { @wait(1) }
}

fn Drummer.note_peck(edit self) {
  @ticks_since_peck = 0
  @pecks.push(Peck {
    spot: @world.hut.spot,
    beak: @world.hut.beak().x,
    was_offered: @world.manners.aim == :offer,
    was_raked: replace(edit @has_raked, false),
    tick: @world.ticks,
    taps: @taps,
  })
}
