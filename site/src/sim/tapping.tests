// What tapping may do to the hut, at any speed and at any spots.
import ./dials { Dials }
import ./hut { Act, Hut }
import ./world { World, step_hut_alone }

// An arrow key can offer a spot that's up to 90 grains beyond a side.
type Place = Int where -90 <= it <= 570
type Distance = Int where -30 <= it <= 30
type Target = at(Place) | far_side | beside_hut(Distance) | beside_spot(Distance) | again(Distance)

fn Target.x(self, hut: Hut, last_tap: F32) -> F32 {
  x: F32 = match self {
    :at(place) => F32(place)
    :far_side => if hut.at.x < 240 { 480 } else { 0 }
    :beside_hut(distance) => hut.at.x + F32(3 * distance)
    :beside_spot(distance) => hut.spot + F32(distance)
    :again(distance) => last_tap + F32(distance)
  }

  x.clamp(-90, 570)
}

// A tap comes `after` this many ticks, and then waits for any `cue`, for ten seconds at most.
type Ticks = Int where 0 <= it <= 240
data Tap { target: Target, after: Ticks = 0, cue: Act? = none }
type Rhythm = List<Tap> where 1 <= it.size <= 6

fn Tap.is_due(self, hut: Hut, waited: Int) -> Bool {
  waited >= 10 * 60 or (waited >= @after and (@cue is none or @cue == hut.act))
}

// The hut can't dig nearer than 22 grains to a side, and a fingertip is 10 grains.
fn is_under_finger(spot: F32, tap: F32) -> Bool {
  (spot.clamp(22, 458) - tap.clamp(22, 458)).abs() <= 10
}

// Plays a world, and taps it in a rhythm. `pecks` has the offered spots that have been pecked since
// the last tap.
type Drummer {
  world: World,
  dials: Dials,
  last_tap: F32 = 240,
  pecks: List<F32> = [],
  ticks_since_peck: Int = 0,
}

fn Drummer.drum(edit self, rhythm: [Tap], ticks: Int) {
  var taps = 0, waited = 10 * 60
  @ticks_since_peck = 0
  for _ in 0..ticks {
    // Several taps can fall between two ticks.
    for _ in rhythm {
      tap = rhythm[taps % rhythm.size]
      if not tap.is_due(@world.hut, waited) { break }
      @tap(tap.target.x(@world.hut, @last_tap))
      (taps, waited) = (taps + 1, 0)
    }

    @wait(1)
    waited += 1
    expect @ticks_since_peck < 40 * 60
  }
}

fn Drummer.tap(edit self, x: F32) {
  @world.offer(x)
  expect @world.manners.offering(@world.hut) is some(star)
    and 22 <= star <= 458
    and is_under_finger(star, x)
  (@last_tap, @pecks) = (x, [])
}

fn Drummer.wait(edit self, ticks: Int) {
  for _ in 0..ticks {
    star = @world.manners.offering(@world.hut)
    step_hut_alone(edit @world, @dials)

    // The star stays put, and goes only when the hut has pecked under it.
    if star is some(x) and @world.manners.offering(@world.hut) != x {
      expect @world.manners.offering(@world.hut) is none
      expect @world.hut.act == :gulp and @world.hut.spot == x
    }

    @ticks_since_peck += 1
    if @world.hut.is_snapping() {
      @ticks_since_peck = 0
      if @world.manners.aim == :offering { @pecks.push(@world.hut.spot) }
    }
  }
}

test "no tapping keeps the hut from pecking for 40 seconds, whatever the dials" (
  rhythm: Rhythm,
  head_start: Ticks,
  dials: Dials,
) {
  set_time_limit(10m)
  var drummer = Drummer { world: World(1), dials }
  drummer.wait(5 * head_start)
  drummer.drum(rhythm, 90 * 60)
}

fn Drummer.wait_for(edit self, act: Act) {
  while @world.hut.act != act { @wait(1) }
}

// Drawn rhythms seldom get every part of this right.
test "the longest wait is two slow crossings with eight strokes each, and is under 40 seconds" {
  var drummer = Drummer { world: World(1), dials: Dials { hunger: 0 } }
  drummer.tap(0)
  drummer.wait_for(:gulp)
  for _ in 0..6 { drummer.tap(480) }
  drummer.wait_for(:rake)
  drummer.wait(8 * 30 - 1)
  for _ in 0..6 { drummer.tap(0) }
  drummer.wait_for(:peck)
  expect drummer.world.hut.spot == 22 and 30 * 60 < drummer.ticks_since_peck

  // The door snaps shut within a second.
  expect drummer.ticks_since_peck < 39 * 60
}

test "once any tapping stops, the hut pecks at the last tap, in this round or the next" (
  rhythm: Rhythm,
  length: Ticks,
  dials: Dials,
) {
  set_time_limit(10m)
  var drummer = Drummer { world: World(1), dials }
  drummer.drum(rhythm, 1 + 7 * length)
  drummer.wait(60 * 60)
  expect drummer.pecks.size <= 2
  expect drummer.pecks.last() is some(spot) and is_under_finger(spot, drummer.last_tap)
}
