// What the picture shows of the world.
import shading { Vec2, direction, vec2 }
import test_tabs
import ../rules/belongings { Kind, Place }
import ../rules/floor_plan { Room }
import ../rules/grain { Soil }
import ../sim/household { things_in }
import ../sim/world { World }
import ./hues { Hue, is_mostly }
import ./show { open_show }

with test_tabs

// The flying grains that are clear of the hut and the trees.
fn fan_of(world: World, soil: Soil) -> List<Vec2> {
  places =
    world.ground.earth.airborne.filter(mote => mote.grain.soil == soil).map(mote => mote.body.at)
  places.filter(at => at.y < 120 and 80 < at.x < 390 and (at.x - world.hut.at.x).abs() > 66)
}

// This leaves out any thing that a worm is in front of.
fn places_of(world: World, kind: Kind, is_here: fn(Place) -> Bool) -> List<Vec2> {
  things = world.belongings.things.filter(thing => thing.kind == kind and is_here(thing.place))
  joints = world.colony.worms.flat_map(worm => worm.joints)
  things.map(thing => thing.body.at).filter(at => joints.all(joint => (joint - at).length() > 4))
}

fn places_on_display(world: World, kind: Kind) -> List<Vec2> {
  places_of(world, kind, place => place is :displayed(_))
}

// The places along the bedroom's wall that no earth, worm or thing is in front of.
fn bare_bedroom_wall(world: World) -> List<Vec2> {
  clutter = world.colony.worms.flat_map(worm => worm.joints)
    + world.belongings.things.map(thing => thing.body.at)
  wall = List.filled_by(7, k => Room.bedroom.floor() + vec2(F32(k) * 6 - 18, -13))
  wall.filter(
    at => not world.ground.is_solid_at(at) and clutter.all(other => (other - at).length() > 3)
  )
}

fn is_bedroom_furnished(world: World) -> Bool {
  things_in(:bedroom, world.belongings) >= 7 and bare_bedroom_wall(world).size >= 4
}

// The places on the parlor's wall that are well above the ground, and that nothing is in front of.
fn parlor_in_open_air(world: World) -> List<Vec2> {
  clutter = world.colony.worms.flat_map(worm => worm.joints)
    + world.belongings.things.map(thing => thing.body.at)
    + world.ground.earth.airborne.map(mote => mote.body.at)
    + world.hut.feet.map(foot => foot.at)
  wall = List.filled_by(13, k => Room.parlor.floor() + vec2(F32(k) * 3 - 18, -18))
  wall.filter(
    at => at.y < world.ground.surface_at(at.x).y - 4
      and (at - world.hut.at).length() > 60
      and clutter.all(other => (other - at).length() > 5)
  )
}

test "the first screen has the sky, the forest, the ground and the hut" {
  set_time_limit(10m)
  var show = open_show()
  show.draw_frame()
  expect show.hue_at(vec2(130, 60)) == :blue
  expect show.hue_at(vec2(372, 43)) == :yellow  // The sun
  expect show.hue_at(vec2(34, 80)) == :green    // A fir
  expect show.hue_at(vec2(20, 161)) == :black   // Loam
  expect show.hue_at(vec2(20, 186)) == :red     // Clay
  expect show.hue_at(vec2(395, 226)) == :black  // A tunnel
  expect show.shows_most(
    List.filled_by(7, k => show.world.weather.clouds()[1].at + vec2(F32(k) * 5 - 15, -4)),
    :white,
  )

  expect show.hue_at(show.aboard(-13, -20)) == :white  // The stove
  expect show.shows_her_skirt()
  expect show.shows_hut()
  expect show.hue_at(show.aboard(42, -14.8)) == :yellow  // The door
  for foot in show.world.hut.feet { expect show.hue_at(foot.at + vec2(1.4, -1.6)) == :yellow }
}

test "raking throws up needles, loam and clay" {
  set_time_limit(10m)
  var show = open_show()
  for (soil, hue) in [(Soil.needles, Hue.green), (:loam, :black), (:clay, :red)] {
    show.play_until(world => fan_of(world, soil).size > 20)
    expect show.shows_most(fan_of(show.world, soil), hue)
  }
}

test "embers glow indoors, in the air and on the ground" {
  set_time_limit(10m)
  var show = open_show()
  show.draw_frame()
  indoors =
    places_of(show.world, :ember, place => place == :indoors).map(at => show.world.hut.to_world(at))
  expect show.shows_most(indoors, :yellow)
  for place in [Place.airborne, :buried] {
    show.play_until(world => places_of(world, :ember, other => other == place).size >= 3)
    expect show.shows_most(places_of(show.world, :ember, other => other == place), :yellow)
  }
}

test "beans, buttons and spoons show where they've fallen" {
  set_time_limit(10m)
  var show = open_show()
  show.play_until(
    world => [Kind.bean, Kind.button, Kind.spoon].all(
      kind => places_of(world, kind, place => place == :buried).size >= 4
    )
  )
  for (kind, offset, hue) in [
    (Kind.bean, vec2(0, 0.2), Hue.white),
    (Kind.button, vec2(0, 0.9), Hue.blue),
    (Kind.spoon, vec2(0, -2.8), Hue.red),
  ] {
    fallen =
      show.world.belongings.things.filter(thing => thing.kind == kind and thing.place == :buried)

    // They come in several colors, and lie on top of each other.
    expect fallen.any(
      thing => show.hue_at(thing.body.at + offset.rotate(direction(thing.body.angle))) == hue
    )
  }
}

test "pink worms furnish a blue bedroom" {
  set_time_limit(10m)
  var show = open_show()
  show.play_until(is_bedroom_furnished, minutes: 5)
  afoot = show.world.colony.worms.filter(worm => worm.errand is not :swallowed | :leap | :parachute)
  expect show.shows_most(afoot.map(worm => worm.joints[7]), :pink)
  expect show.shows_most(bare_bedroom_wall(show.world), :blue)

  // A glint hides each thing on display for half a second in every three, so look three times.
  var embers = List<Hue>()
  for _ in 0..3 {
    show.play_for(600ms)
    show.play_until(world => places_on_display(world, :ember).size >= 2, minutes: 5)
    embers += show.hues_at(places_on_display(show.world, :ember))
  }

  expect is_mostly(embers, :yellow)
}

test "a room that's laid open has no wallpaper above the ground" {
  set_time_limit(10m)
  var show = open_show()
  show.play_until(world => parlor_in_open_air(world).size >= 4, minutes: 5)

  // The paper is green, and the far bank of a pit is brown.
  for at in parlor_in_open_air(show.world) {
    color = show.color_at(at)
    expect color.r > color.g + 30
  }
}

test "a swallowed worm shows indoors, and then in the sky under a red toadstool" {
  set_time_limit(10m)
  var show = open_show()
  show.play_until(
    world => world.colony.worms[0].errand == :swallowed and world.colony.worms[0].head().x < -15
  )
  expect show.hue_at(show.world.hut.to_world(show.world.colony.worms[0].joints[7])) == :pink

  show.play_until(world => world.colony.worms[0].velocity.y > 18)
  worm = show.world.colony.worms[0]
  expect show.hue_at(worm.joints[7]) == :pink
  expect show.shows_most(List.filled_by(5, k => worm.head() + vec2(F32(k) - 2, -12)), :red)
}
