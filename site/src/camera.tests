import ./sim/dials { Dials, Percent }
import ./sim/hut { Hut }
import ./sim/world { step_hut_alone }

type AspectPercent = Int where 30 <= it <= 200
type HeadStart = Int where 0 <= it <= 1200
type Gap = Int where 1 <= it <= 300
type QuickGap = Gap where it <= 120

test "in any window, a still finger has the hut peck under it, and keeps the hut in the picture" (
  shape: AspectPercent,
  across: Percent,
  head_start: HeadStart,
  gap: Gap,
  dials: Dials,
) {
  set_time_limit(10m)
  share = F32(across) / 100
  var world = World(1)
  var viewpoint = Viewpoint { ..Viewpoint(world), aspect: F32(shape) / 100 }
  for _ in 0..head_start {
    world.step(dials)
    viewpoint.follow(world)
  }

  // It has this long to finish a peck and cross the whole clearing, and then ten seconds a peck.
  var ticks_left = 20 * 60, pecks = 0, first_spot: F32? = none
  while pecks < 3 {
    camera = viewpoint.camera()
    (left, right) = (camera.top_left.x, camera.top_left.x + camera.size.x)
    if (world.ticks - head_start) % gap == 0 { viewpoint.tap(share, edit world) }
    spot = first_spot else mix(left, right, share).clamp(22, 458)
    first_spot = spot

    world.step(dials)
    viewpoint.follow(world)
    ticks_left -= 1
    expect ticks_left >= 0 and left < world.hut.at.x < right
    if world.hut.is_snapping() and world.manners.aim == :offer {
      // A slower finger can let a round's raking go by, and then it's offering a new spot.
      if gap <= 2 * 60 { expect (world.hut.beak().x - spot).abs() < 5 }
      (ticks_left, pecks) = (10 * 60, pecks + 1)
    }
  }
}

fn Viewpoint.catches_up(edit self, edit world: World, is_done: fn(Hut) -> Bool) -> Bool {
  while not is_done(world.hut) {
    world.step(Dials { hunger: 0 })
    @follow(world)
  }

  (@focus - world.hut.at.x).abs() < 25
}

test "after one tap, the picture waits while the hut rakes, and catches up before it pecks" {
  var world = World(1)
  var viewpoint = Viewpoint { ..Viewpoint(world), aspect: 0.6 }
  viewpoint.tap(1, edit world)
  expect not viewpoint.catches_up(edit world, hut => hut.act == :tip)
  expect viewpoint.catches_up(edit world, hut => hut.act == :peck)
}

test "the picture doesn't wait for a spot that's out of sight, as when a phone is turned upright" {
  var world = World(1)
  var viewpoint = Viewpoint { ..Viewpoint(world), aspect: 2 }
  viewpoint.tap(0.8, edit world)
  viewpoint.aspect = 0.6
  expect viewpoint.catches_up(edit world, hut => hut.act == :tip)
}

test "nor does it wait for a tap while the hut finishes its round out of sight" {
  var world = World(1)
  var viewpoint = Viewpoint { ..Viewpoint(world), aspect: 2 }
  viewpoint.tap(0.2, edit world)
  _ = viewpoint.catches_up(edit world, hut => hut.act == :rake)
  viewpoint.tap(0.9, edit world)
  _ = viewpoint.catches_up(edit world, hut => hut.act == :walk)

  viewpoint.aspect = 0.6
  viewpoint.tap(0.2, edit world)
  expect viewpoint.catches_up(edit world, hut => hut.act == :tip)
  expect world.hut.spot == 432
}

test "in any window, two still fingers have the hut peck under one or the other" (
  shape: AspectPercent,
  fingers: [Percent; 2],
  head_start: HeadStart,
  gap: QuickGap,
  dials: Dials,
) {
  set_time_limit(10m)
  var world = World(1)
  var viewpoint = Viewpoint { ..Viewpoint(world), aspect: F32(shape) / 100 }
  for _ in 0..head_start {
    step_hut_alone(edit world, dials)
    viewpoint.follow(world)
  }

  var pecks = 0
  for tick in 0..60 * 60 {
    if tick % gap == 0 {
      viewpoint.tap(F32(fingers[tick / gap % 2]) / 100, edit world)
    }

    step_hut_alone(edit world, dials)
    viewpoint.follow(world)

    camera = viewpoint.camera()
    (left, right) = (camera.top_left.x, camera.top_left.x + camera.size.x)

    // It stands 36 grains back to peck, which may be outside if both fingers are near one edge.
    expect left - 40 < world.hut.at.x < right + 40
    if world.hut.is_snapping() and world.manners.aim == :offer {
      spots = fingers.map(across => mix(left, right, F32(across) / 100).clamp(22, 458))
      expect spots.any(spot => (world.hut.spot - spot).abs() < 0.01)
      pecks += 1
    }
  }

  expect pecks >= 2
}

// A world that has been playing for a minute and a little more, in a phone's window.
type Phone { world: World, viewpoint: Viewpoint, dials: Dials }

fn Phone.new(head_start: Int, dials: Dials = Dials {}) -> Phone {
  world = World(1)
  var phone = Phone {
    viewpoint: Viewpoint { ..Viewpoint(world), aspect: 0.59 },
    world,
    dials: Dials {},
  }

  for _ in 0..60 * 60 + head_start { phone.step() }
  Phone { ..phone, dials }
}

fn Phone.step(edit self) {
  @world.step(@dials)
  @viewpoint.follow(@world)
}

fn Phone.play_until(edit self, is_done: fn(World) -> Bool) {
  while not is_done(@world) { @step() }
}

fn Phone.send_until_underground(edit self) {
  @world.send_witch()
  @play_until(world => world.outings.trip?.stage == :dig)
  for _ in 0..60 { @step() }
}

// All of her has to show, unless the chimney has taken her beyond a side of the world.
fn Phone.expect_whole_trip_in_view(edit self) {
  @world.send_witch()
  while @world.outings.trip is some(trip) {
    for side in [F32(-15), 15] {
      expect @viewpoint.shows((trip.mortar.at.x + side).clamp(0.1, 479.9))
    }

    @step()
  }
}

test "a narrow picture keeps Baba Yaga in view for the whole of her trip" (
  head_start: HeadStart,
  dials: Dials,
) {
  set_time_limit(10m)
  var phone = Phone(head_start, dials: dials)
  phone.expect_whole_trip_in_view()
}

test "a tap or an arrow gives the picture back to the hut, for the rest of that trip alone" (
  head_start: HeadStart,
  across: Percent?,
) {
  set_time_limit(10m)
  var phone = Phone(head_start)
  phone.send_until_underground()
  match across {
    some(share) => phone.viewpoint.tap(F32(share) / 100, edit phone.world)
    none => phone.viewpoint.offer(phone.world.hut.at.x + 90, edit phone.world)
  }

  spot = phone.world.manners.star(phone.world.hut) else panic("there's no star")
  phone.play_until(world => world.hut.is_snapping() and world.manners.aim == :offer)
  expect (phone.world.hut.beak().x - spot).abs() < 5 and phone.viewpoint.shows(spot)

  while phone.world.outings.trip is not none {
    expect (phone.viewpoint.focus - phone.world.hut.at.x).abs() < 50
    phone.step()
  }

  phone.expect_whole_trip_in_view()
}

test "a tap from before she left holds the picture until the hut tips, and then it finds her" {
  var phone = Phone(0)
  phone.viewpoint.tap(0.9, edit phone.world)
  phone.world.send_witch()
  focus = copy phone.viewpoint.focus
  while not (phone.world.hut.act == :tip and phone.world.manners.waiting is none) {
    expect phone.viewpoint.focus == focus
    phone.step()
  }

  for _ in 0..60 { phone.step() }
  expect phone.world.outings.trip is some(trip)
    and (phone.viewpoint.focus - trip.mortar.at.x).abs() < 30
}
