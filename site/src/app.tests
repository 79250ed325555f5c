import shading { Vec2, direction, vec2 }
import test_tabs { BoundingBox, BrowserTab, TestColor, css, open_blank_tab, open_tab, wait }
import ./rules/belongings { Kind, Place }
import ./rules/floor_plan { Room }
import ./rules/grain { Soil }
import ./rules/lid { angle_at }
import ./sim/household { things_in }
import ./sim/hut { Act }
import ./sim/witch { is_about_smoke }

import ./page_tests/hues { Hue, is_mostly }
import ./page_tests/show {
  Press, Show, Side, all_indoors, button, hint_in, is_pecking, keys_hint, open_show, out_label,
  picture, send_label, tap_hint,
}

with test_tabs

test "the first screen has the sky, the forest, the ground and the hut" {
  set_time_limit(10m)
  var show = open_show()
  show.draw_frame()
  expect show.hue_at(vec2(130, 60)) == :blue
  expect show.hue_at(vec2(372, 43)) == :yellow  // The sun
  expect show.hue_at(vec2(34, 80)) == :green    // A fir
  expect show.hue_at(vec2(20, 161)) == :black   // Loam
  expect show.hue_at(vec2(20, 186)) == :red     // Clay
  expect show.hue_at(vec2(395, 226)) == :black  // A tunnel
  expect show.shows_most(
    List.filled_by(7, k => show.world.weather.clouds()[1].at + vec2(F32(k) * 5 - 15, -4)),
    :white,
  )

  expect show.hue_at(show.aboard(-13, -20)) == :white  // The stove
  expect show.shows_her_skirt()
  expect show.shows_hut()
  expect show.hue_at(show.aboard(42, -14.8)) == :yellow  // The door
  for foot in show.world.hut.feet { expect show.hue_at(foot.at + vec2(1.4, -1.6)) == :yellow }
}

test "raking throws up needles, loam and clay" {
  set_time_limit(10m)
  var show = open_show()
  for (soil, hue) in [(Soil.needles, Hue.green), (:loam, :black), (:clay, :red)] {
    show.play_until(world => fan_of(world, soil).size > 20)
    expect show.shows_most(fan_of(show.world, soil), hue)
  }
}

// The flying grains that are clear of the hut and the trees.
fn fan_of(world: World, soil: Soil) -> List<Vec2> {
  places =
    world.ground.earth.airborne.filter(mote => mote.grain.soil == soil).map(mote => mote.body.at)
  places.filter(at => at.y < 120 and 80 < at.x < 390 and (at.x - world.hut.at.x).abs() > 66)
}

// This leaves out any thing that a worm is in front of.
fn places_of(world: World, kind: Kind, is_here: fn(Place) -> Bool) -> List<Vec2> {
  things = world.belongings.things.filter(thing => thing.kind == kind and is_here(thing.place))
  joints = world.colony.worms.flat_map(worm => worm.joints)
  things.map(thing => thing.body.at).filter(at => joints.all(joint => (joint - at).length() > 4))
}

fn places_on_display(world: World, kind: Kind) -> List<Vec2> {
  places_of(world, kind, place => place is :displayed(_))
}

test "embers glow indoors, in the air and on the ground" {
  set_time_limit(10m)
  var show = open_show()
  show.draw_frame()
  indoors =
    places_of(show.world, :ember, place => place == :indoors).map(at => show.world.hut.to_world(at))
  expect show.shows_most(indoors, :yellow)
  for place in [Place.airborne, :buried] {
    show.play_until(world => places_of(world, :ember, other => other == place).size >= 3)
    expect show.shows_most(places_of(show.world, :ember, other => other == place), :yellow)
  }
}

test "beans, buttons and spoons show where they've fallen" {
  set_time_limit(10m)
  var show = open_show()
  show.play_until(
    world => [Kind.bean, Kind.button, Kind.spoon].all(
      kind => places_of(world, kind, place => place == :buried).size >= 4
    )
  )
  for (kind, offset, hue) in [
    (Kind.bean, vec2(0, 0.2), Hue.white),
    (Kind.button, vec2(0, 0.9), Hue.blue),
    (Kind.spoon, vec2(0, -2.8), Hue.red),
  ] {
    fallen =
      show.world.belongings.things.filter(thing => thing.kind == kind and thing.place == :buried)

    // They come in several colors, and lie on top of each other.
    expect fallen.any(
      thing => show.hue_at(thing.body.at + offset.rotate(direction(thing.body.angle))) == hue
    )
  }
}

// The places along the bedroom's wall that no earth, worm or thing is in front of.
fn bare_bedroom_wall(world: World) -> List<Vec2> {
  clutter = world.colony.worms.flat_map(worm => worm.joints)
    + world.belongings.things.map(thing => thing.body.at)
  wall = List.filled_by(7, k => Room.bedroom.floor() + vec2(F32(k) * 6 - 18, -13))
  wall.filter(
    at => not world.ground.is_solid_at(at) and clutter.all(other => (other - at).length() > 3)
  )
}

fn is_bedroom_furnished(world: World) -> Bool {
  things_in(:bedroom, world.belongings) >= 7 and bare_bedroom_wall(world).size >= 4
}

test "pink worms furnish a blue bedroom" {
  set_time_limit(10m)
  var show = open_show()
  show.play_until(is_bedroom_furnished, minutes: 5)
  afoot = show.world.colony.worms.filter(worm => worm.errand is not :swallowed | :leap | :parachute)
  expect show.shows_most(afoot.map(worm => worm.joints[7]), :pink)
  expect show.shows_most(bare_bedroom_wall(show.world), :blue)

  // A glint hides each thing on display for half a second in every three, so look three times.
  var embers = List<Hue>()
  for _ in 0..3 {
    show.play_for(600ms)
    show.play_until(world => places_on_display(world, :ember).size >= 2, minutes: 5)
    embers += show.hues_at(places_on_display(show.world, :ember))
  }

  expect is_mostly(embers, :yellow)
}

// The places on the parlor's wall that are well above the ground, and that nothing is in front of.
fn parlor_in_open_air(world: World) -> List<Vec2> {
  clutter = world.colony.worms.flat_map(worm => worm.joints)
    + world.belongings.things.map(thing => thing.body.at)
    + world.ground.earth.airborne.map(mote => mote.body.at)
    + world.hut.feet.map(foot => foot.at)
  wall = List.filled_by(13, k => Room.parlor.floor() + vec2(F32(k) * 3 - 18, -18))
  wall.filter(
    at => at.y < world.ground.surface_at(at.x).y - 4
      and (at - world.hut.at).length() > 60
      and clutter.all(other => (other - at).length() > 5)
  )
}

test "a room that's laid open has no wallpaper above the ground" {
  set_time_limit(10m)
  var show = open_show()
  show.play_until(world => parlor_in_open_air(world).size >= 4, minutes: 5)

  // The paper is green, and the far bank of a pit is brown.
  for at in parlor_in_open_air(show.world) {
    color = show.color_at(at)
    expect color.r > color.g + 30
  }
}

test "a swallowed worm shows indoors, and then in the sky under a red toadstool" {
  set_time_limit(10m)
  var show = open_show()
  show.play_until(
    world => world.colony.worms[0].errand == :swallowed and world.colony.worms[0].head().x < -15
  )
  expect show.hue_at(show.world.hut.to_world(show.world.colony.worms[0].joints[7])) == :pink

  show.play_until(world => world.colony.worms[0].velocity.y > 18)
  worm = show.world.colony.worms[0]
  expect show.hue_at(worm.joints[7]) == :pink
  expect show.shows_most(List.filled_by(5, k => worm.head() + vec2(F32(k) - 2, -12)), :red)
}

test "the dials reach the world, the tally follows it, and Baba Yaga complains" {
  set_time_limit(10m)
  var show = open_show()
  show.turn_dials(Dials { hunger: 100, kick: 10, rain: 90 })
  show.draw_frame()
  expect show.tally() == all_indoors
  expect show.remarks().is_empty()

  show.play_until(world => world.hut.act == :peck)
  expect show.remarks() == ["Not the beans!"]
  show.expect_twins_tally()
  drops = show.world.weather.drops.filter(drop => 50 < drop.y < 80 and 60 < drop.x < 130)
  expect show.shows_most(drops.map(drop => drop - vec2(0.2, 2)), :white)

  show.play_until(world => world.belongings.tally().with_worms > 0)
  show.expect_twins_tally()
}

test "a tap on the soil is marked with a star, and a sleepy hut comes to peck there" {
  set_time_limit(10m)
  var show = open_show()
  show.turn_dials(Dials { hunger: 0 })
  show.click_soil(400)

  show.draw_frame()
  expect show.shows_star_at(400)
  expect show.tab.is_visible("Don't encourage it!")

  show.expect_next_peck_at(400)
}

test "on a phone, the picture follows the hut, and a tap offers the soil under the finger" {
  set_time_limit(10m)
  var show = open_show(screen: :wide_phone)
  show.turn_dials(Dials { hunger: 0 })
  expect show.width == 380.0 and not show.tab.overflows_horizontally(css("html"))

  // A grain is two pixels. The hut naps 36 grains short of its last spot, or at first at 175, and
  // the middle of the picture is 14 ahead of it. For the last tap, that's against the left side.
  for (pixel, spot) in [
    (341, F32(264.5)), (20, F32(157.5)), (2, F32(85.5)), (36, F32(30.5)), (301, F32(150.5)),
  ] {
    show.play_for(6s)
    expect show.world.hut.is_dozing()
    show.tap(F64(pixel))
    expect show.world.manners.offering(show.world.hut) is some(x) and (x - spot).abs() < 0.5

    show.draw_frame()
    expect show.shows_star_at(spot)
    show.expect_next_peck_at(spot)
  }
}

test "on a phone, a still finger that drums to one side of the hut has it peck and spill" {
  set_time_limit(10m)
  var show = open_show(screen: :wide_phone), has_spilled = false
  show.turn_dials(Dials { hunger: 0 })
  show.play_for(3s)
  for _ in 0..20 {
    show.tap(220.0)
    show.play_for(300ms)
    if show.has_spilled() { has_spilled = true }
  }

  expect has_spilled
}

test "on a phone, two still fingers that drum in turn have the hut peck under one or the other" {
  set_time_limit(10m)
  var show = open_show(screen: :phone), pecks = List<F64>()
  show.play_for(100ms)

  // Frames are 100 ms apart, so gaps of two and three make four taps a second.
  pixels = [(show.width * 0.3).round(), (show.width * 0.7).round()]
  for tap in 0..240 {
    (finger, pecks_before) = (tap % 2, copy show.pecks)
    show.tap(pixels[finger], finger: finger + 1)
    show.play_for(100ms * (2 + finger))
    if show.pecks > pecks_before { pecks.push(show.pixel_of(vec2(show.world.hut.spot, 0)).0) }
  }

  expect pecks.size >= 4
  expect pecks.all(peck => pixels.any(pixel => (peck - pixel).abs() < 1.0))
  show.expect_twins_tally()
}

// A phone on which the hut has had no hunger for five seconds.
fn open_sleeping_phone() -> Show {
  var show = open_show(screen: :phone)
  show.turn_dials(Dials { hunger: 0 })
  show.play_for(5s)
  show
}

test "a pinch, a drag, an interrupted touch and a right click all leave the hut asleep" {
  set_time_limit(10m)
  var show = open_sleeping_phone()
  tab = show.tab
  match each("pinch", "pinch with a still finger", "drag", "interruption", "right click") {
    "drag" => {
      show.put_finger(220.0)
      show.slide_finger(320.0)
      tab.finger_up()
    }
    "interruption" => {
      show.put_finger(320.0)
      tab.cancel_touch()
    }
    "right click" => {
      tab.point_at(picture, 320.0, 480.0)
      tab.right_click(picture)
    }
    pinch => {
      show.put_finger(260.0, finger: 1)
      show.put_finger(320.0, finger: 2)
      show.slide_finger(100.0, finger: 1)
      if pinch == "pinch" { show.slide_finger(360.0, finger: 2) }
      tab.finger_up(finger: 1)
      tab.finger_up(finger: 2)
    }
  }

  show.draw_frame()
  expect not show.shows_star_at(show.soil_at(320.0))

  show.play_for(15s)
  show.draw_frame()
  expect show.tally() == all_indoors
  expect show.world.hut.is_dozing() and show.shows_hut()
}

test "a finger that slips five pixels offers the soil under it, as it lifts" {
  set_time_limit(10m)
  var show = open_sleeping_phone()
  spot = show.soil_at(325.0)
  show.put_finger(320.0)
  show.slide_finger(325.0)
  show.draw_frame()
  expect not show.shows_star_at(show.soil_at(320.0)) and not show.shows_star_at(spot)

  show.finish_tap(325.0)
  show.draw_frame()
  expect show.shows_star_at(spot)
  show.expect_next_peck_at(spot)
}

test "two fingers that are down together both count, each as it lifts" {
  set_time_limit(10m)
  var show = open_sleeping_phone()
  spots = [show.soil_at(40.0), show.soil_at(320.0)]
  show.put_finger(40.0, finger: 1)
  show.put_finger(320.0, finger: 2)
  show.finish_tap(40.0, finger: 1)
  show.draw_frame()
  expect show.shows_star_at(spots[0]) and not show.shows_star_at(spots[1])

  show.finish_tap(320.0, finger: 2)
  show.draw_frame()
  expect show.shows_star_at(spots[1]) and not show.shows_star_at(spots[0])
  show.expect_next_peck_at(spots[1])
}

test "a mouse's main button counts as it's pressed, and not again as it's let go" {
  set_time_limit(10m)
  var show = open_show()
  show.turn_dials(Dials { hunger: 0 })
  show.press_mouse(400)
  show.draw_frame()
  expect show.shows_star_at(400)

  show.tab.pointer_up()
  show.play_until(world => world.hut.is_dozing())
  expect not show.shows_star_at(400) and show.shows_hut()
  show.expect_twins_tally()
}

test "a window that's both narrow and short gives up none of its picture to the button" {
  tab = open_tab("/")
  tab.resize(each(320, 440), 410)
  expect tab.bounding_box(picture).height >= 220.0
  expect not tab.overflows_horizontally(css("html"))
}

test "a phone on its side shows the whole height of the world" {
  tab = open_tab("/")
  tab.resize(667, 331)
  box = tab.bounding_box(picture)
  expect box.width <= 2.0 * box.height + 1.0
}

fn is_inside(box: BoundingBox, outer: BoundingBox) -> Bool {
  outer.x <= box.x
    and box.x + box.width <= outer.x + outer.width
    and outer.y <= box.y
    and box.y + box.height <= outer.y + outer.height
}

test "a split screen shows the whole hut, with her remark above its room and its door" {
  set_time_limit(10m)
  width = each(412, 320, 479)
  var show = open_show()
  show.tab.resize(width, 320)
  box = show.tab.bounding_box(picture)

  show.play_until(world => world.ticks >= 5 * 60)
  expect show.remarks() == ["Not the beans!"] and is_inside(show.bubble(), box)
  for corner in [show.aboard(-34, -39), show.aboard(36, -39), show.aboard(54, -19)] {
    expect show.bubble_height_over(corner) > 0.0
  }

  // These are the top of the open lid, the comb, the tail and the door.
  show.play_until(world => world.ticks >= 13 * 60)
  for tip in [vec2(-26, -78), vec2(0, -68), vec2(-65, -12), vec2(54, -8)] {
    (x, y) = show.pixel_of(show.world.hut.to_world(tip))
    expect 0.0 < x < box.width and 0.0 < y < box.height
  }

  expect show.shows_hut()
  for part in show.tab.bounding_boxes(css("canvas, .dials label, .send, .tally div")) {
    expect is_in_window(part, width, 320)
  }
}

fn is_in_window(box: BoundingBox, width: Int, height: Int) -> Bool {
  is_inside(box, BoundingBox { x: 0.0, y: 0.0, width: F64(width), height: F64(height) })
}

fn windows() -> List<(Int, Int)> {
  var sizes = List<(Int, Int)>()
  for width in [320, 400, 480, 568, 640, 768, 769, 844, 1024, 1366, 2560] {
    for height in [280, 320, 390, 480, 481, 560, 640, 900, 1400] {
      if width >= 480 or height >= 320 { sizes.push((width, height)) }
    }
  }

  sizes
}

// The world is twice as wide as it's high, so a wider picture would lose the sky, and then the hut.
test "every window shows the whole height of the world, at a fair size, with all of the panel" {
  set_time_limit(10m)
  tab = open_tab("/")
  for (width, height) in windows() {
    tab.resize(width, height)
    box = tab.bounding_box(picture)
    expect box.width <= 2.0 * box.height + 1.0
    is_split_screen = width < 480 and height < 400
    expect min(box.width, box.height) >= if is_split_screen { 180.0 } else { 220.0 }
    for part in [picture, css("h1"), css(".dials"), button, css(".tally")] {
      expect is_in_window(tab.bounding_box(part), width, height)
    }

    expect not tab.overflows_horizontally(css("html"))
  }
}

test "an arrow key offers a spot too" {
  set_time_limit(10m)
  var show = open_show()
  show.tab.focus(picture)
  show.press_arrow(:left)
  show.play_until(world => world.hut.act == :peer)
  expect show.world.hut.at.x < 130 and show.shows_hut()
}

test "the down arrow taps the same spot again, so a keyboard can have the hut dig deep too" {
  set_time_limit(10m)
  var show = open_show()
  show.turn_dials(Dials { hunger: 0 })
  spot = show.world.hut.at.x - 90
  show.tab.focus(picture)
  show.press_arrow(:left)
  show.play_for(300ms)
  for _ in 0..4 {
    show.press_down_arrow(spot)
    show.play_for(300ms)
  }

  // The first press alone would earn just one peck.
  show.play_until(world => world.hut.act == :gulp)
  show.expect_next_peck_at(spot)
  expect show.world.ground.top_at(spot) > 175
}

test "the down arrow offers my spot again, though the hut has since chosen one for itself" {
  set_time_limit(10m)
  var show = open_show()
  show.tab.press("tab")
  show.press_arrow(:left)
  show.play_for(10s)
  expect show.world.manners.aim != :offering and show.world.hut.spot < 30

  show.press_down_arrow(85)
  show.draw_frame()
  expect show.shows_star_at(85)
  show.expect_next_peck_at(85)
}

test "the down arrow still offers the spot that I clicked, after three minutes and a trip" {
  set_time_limit(10m)
  var show = open_show()
  show.click_soil(400)
  show.play_for(1m)
  show.send_witch()
  expect show.button_label() == out_label
  show.play_for(119.9s)

  show.tab.focus(picture)
  show.press_down_arrow(400)
  show.draw_frame()
  expect show.shows_star_at(400)
  show.expect_next_peck_at(400)
}

test "an arrow beyond a side puts the star where the hut will dig, from the press to the peck" {
  set_time_limit(10m)
  (arrow, side) = each((Side.left, F32(22)), (Side.right, F32(458)))
  var show = open_show()
  show.tab.press("tab")
  if arrow == :left {
    show.press_arrow(arrow)
    show.play_for(11.5s)
  } else {
    while show.world.hut.act != :tip {
      show.press_arrow(arrow)
      show.play_for(1s)
    }
  }

  expect show.world.hut.act == :tip and not (0 <= show.world.hut.at.x + arrow.lead <= 480)
  show.press_arrow(arrow)
  show.draw_frame()
  expect show.shows_star_at(side)
  for act in [Act.peck, :gulp, :rake, :tip] {
    show.play_until(world => world.hut.act == act)
    expect show.shows_star_at(side)
  }

  show.expect_next_peck_at(side)
}

test "the hint names the arrows while the picture has the keyboard's focus" {
  tab = open_tab("/")
  box = tab.bounding_box(picture)
  expect hint_in(tab) == tap_hint

  tab.press("tab")
  expect tab.is_focused(picture) and hint_in(tab) == keys_hint
  expect tab.bounding_box(picture) == box

  tab.press("tab")
  expect hint_in(tab) == tap_hint
  tab.press("shift+tab")
  expect hint_in(tab) == keys_hint
}

test "after a click or a touch the hint is about tapping, until an arrow is pressed" {
  (is_touch, had_focus) = (each(false, true), each(false, true))
  tab = open_blank_tab()
  if is_touch { tab.add_touch_screen() }
  tab.visit("/")
  box = tab.bounding_box(picture)
  if had_focus { tab.press("tab") }

  if is_touch { tab.tap(picture) } else { tab.click(picture) }
  expect tab.is_focused(picture) and hint_in(tab) == tap_hint
  tab.press("down")
  expect hint_in(tab) == keys_hint and tab.bounding_box(picture) == box
}

test "in every window, the hint about the arrows moves nothing, and covers nothing" {
  set_time_limit(10m)
  tab = open_tab("/")
  parts = css("canvas, h1, .dials, .send, .tally")
  for (width, height) in windows() {
    tab.resize(width, height)
    boxes = tab.bounding_boxes(parts)
    tab.press_in(picture, "down")
    expect tab.bounding_boxes(parts) == boxes

    hint = tab.bounding_box(css(".arrows"))
    expect boxes.all(box => not box.overlaps(hint))
    expect is_in_window(hint, width, height)
    tab.press("tab")
    expect hint_in(tab) == tap_hint
  }
}

test "the hut pecks and spills while taps or presses of an arrow keep coming" {
  set_time_limit(10m)
  is_by_key = each(false, true)
  var show = open_show(), has_spilled = false
  show.draw_frame()
  if is_by_key { show.tab.focus(picture) }
  for _ in 0..20 {
    if is_by_key { show.press_arrow(:right) } else { show.click_soil(195) }
    show.play_for(500ms)

    // This can't wait for the end, since a lucky peck may scoop everything back.
    if show.has_spilled() { has_spilled = true }
  }

  expect show.pecks >= 1 and has_spilled
  show.expect_next_peck_at(if is_by_key { 458 } else { 195 })
}

test "the world carries on when a lost GPU comes back" {
  set_time_limit(10m)
  var show = open_show()
  show.play_until(world => world.hut.act == :peck)
  show.tab.lose_gpu(missing_for: 1s)
  wait(2100ms)
  show.draw_frame()
  expect show.hue_at(vec2(20, 186)) == :red
  expect show.has_spilled()
}

test "a browser with no GPU is told what it lacks" {
  tab = open_tab("/")
  wait(50ms)
  expect tab.is_visible("This page needs WebGPU.")
}

// ## Baba Yaga's trips

test "sent before the first peck, she stays by the stove and says that there's nothing to fetch" {
  set_time_limit(10m)
  var show = open_show()
  show.play_for(200ms)
  show.send_witch()
  show.play_for(200ms)
  expect show.remarks() == ["There's nothing to fetch. I've counted twice."]
  expect show.button_label() == send_label
  expect show.tally() == all_indoors
}

test "the button sends her by touch, mouse or keyboard, and then does nothing but keep the focus" {
  set_time_limit(10m)
  press: Press = each(:touch, :mouse, :enter, :space)
  var show = open_show(screen: if press == :touch { :touch_desk } else { :desk })
  show.spill_once()
  indoors = show.world.belongings.tally().indoors
  if press is :enter | :space { show.tab.focus(button) }
  for _ in 0..11 {
    show.send_witch(press: press)
    expect show.button_label() == out_label and show.tab.is_focused(button)
  }

  var load = 0
  while show.world.outings.trip is not none {
    load = show.world.belongings.tally().in_mortar
    show.expect_twins_tally()
    show.play_for(100ms)
  }

  show.play_for(500ms)
  expect show.button_label() == send_label and show.tab.is_focused(button)
  counts = show.tally()
  expect load >= 1 and counts[0] == "{indoors + load}" and counts[4] == "0"
}

test "in every window, the panel's parts are apart, and none moves when the button's words change" {
  set_time_limit(10m)
  var show = open_show()
  show.spill_once()
  parts = css("canvas, hgroup, .dials label, .send, .tally dt, .tally dd")
  layouts = windows().map(((width, height)) => {
    show.tab.resize(width, height)
    show.tab.bounding_boxes(parts)
  })

  show.send_witch()
  for number, (width, height) in windows() {
    show.tab.resize(width, height)
    boxes = show.tab.bounding_boxes(parts)
    expect show.button_label() == out_label and boxes == layouts[number]
    for box in boxes {
      expect boxes.all(other => other == box or not other.overlaps(box))
      expect is_in_window(box, width, height)
    }

    expect show.tab.bounding_boxes(css("input")).all(dial => dial.width >= 70.0)
  }
}

fn mortar_of(world: World) -> Vec2 { world.outings.trip?.mortar.at else panic("she isn't out") }

// Points across the bottom of the mortar's bowl, where the first five things lie.
fn hues_in_bowl(show: Show) -> List<Hue> {
  show.hues_at(List.filled_by(5, k => mortar_of(show.world) + vec2(F32(k) * 1.25 - 2.5, 5)))
}

test "she leaves the stove, and is seen in her mortar, which is black inside until it's loaded" {
  set_time_limit(10m)
  var show = open_show()
  show.play_until(world => world.belongings.tally().buried >= 20 and world.hut.act == :rest)
  show.turn_dials(Dials { hunger: 0 })
  show.send_witch()
  show.play_until(world => world.outings.trip is some(trip) and trip.ticks > 75)
  expect is_mostly(hues_in_bowl(show), :black)
  expect not show.shows_her_skirt()

  show.play_until(world => world.belongings.tally().in_mortar >= 15)
  expect not is_mostly(hues_in_bowl(show), :black)

  show.play_until(world => world.outings.trip is none)
  show.play_for(2s)
  show.draw_frame()
  expect show.shows_her_skirt()
}

test "on a phone, the picture and the bubble go with her, until a tap or an arrow calls it back" {
  set_time_limit(10m)
  is_by_key = each(false, true)
  var show = open_show(screen: :phone)
  show.play_for(1m)
  show.send_witch()

  // The hues are looked for where the twin's picture, which follows her, has them.
  show.play_until(world => world.outings.trip?.stage == :dig)
  expect (show.viewpoint.focus - mortar_of(show.world).x).abs() < 20
  expect is_mostly(hues_in_bowl(show), :black)

  show.play_until(world => world.witch.remark() == "Knock, knock!")
  show.play_for(1s)
  mortar = mortar_of(show.world)
  expect mortar.y > 160 and 20.0 < show.bubble_height_over(mortar) < 80.0

  if is_by_key {
    show.tab.focus(picture)
    show.press_arrow(:left)
  } else {
    show.tap(40.0)
  }

  show.play_until(world => world.manners.aim == :offering and is_pecking(world))
  expect show.world.outings.trip is not none and show.shows_hut()
  show.expect_twins_tally()
}

// Where each worm that's near her, or each that's far from her, would have an exclamation mark.
fn alarm_marks(world: World, is_near: Bool) -> List<Vec2> {
  at = world.outings.trip?.mortar.at else return []
  heads = world.colony.worms.filter(worm => worm.errand != :swallowed).map(worm => worm.head())
  heads
    .filter(head => if is_near {
      25 < (head - at).length() < 65
    } else {
      (head - at).length() > 75
    })
    .map(head => head + vec2(5, -10.6))
}

test "the worms that are near her are seen to be alarmed" {
  set_time_limit(10m)
  var show = open_show()
  show.play_for(30s)
  show.send_witch()
  show.play_until(world => world.outings.trip?.stage == :dig and alarm_marks(world, true).size >= 3)
  expect show.shows_most(alarm_marks(show.world, true), :yellow)
  expect not show.shows_most(alarm_marks(show.world, false), :yellow)
}

test "when her load makes all 180, there's a banner, and night falls for fireworks" {
  set_time_limit(10m)
  var show = open_show()
  show.spill_once()
  while show.world.belongings.tally().indoors < 180 {
    expect show.tab.count(css(".banner")) == 0
    show.send_witch()
    show.play_until(world => world.outings.trip is none)
  }

  expect show.tab.texts(css(".banner")) == ["Hurrah! All 180 came home!"]
  expect show.remarks() == ["Every last bean! Dance, cat, dance!"]
  show.play_until(world => (world.witch.celebration() else 0) > 2)
  sky = List.filled_by(24, k => show.color_at(vec2(F32(k) * 20 + 10, 60)))
  expect sky.count(color => color.g < 90) >= 6 and sky.count(color => color.r > 200) >= 2

  show.play_until(world => world.witch.celebration() is none)
  expect show.tab.count(css(".banner")) == 0 and show.hue_at(vec2(34, 80)) == :green
}

// ## The chimney's lid

// Whether the green of the cap is where it would be, if the lid stood at this angle.
fn shows_lid_at(show: Show, angle: F32) -> Bool {
  cap = List.filled_by(7, k => vec2(F32(k) + 2.6, -3.2).rotate(direction(-angle)))
  show.shows_most(cap.map(at => show.world.hut.to_world(vec2(-25.6, -65.5) + at)), :green)
}

// The puffs that are neither in the chimney's mouth nor fading.
fn fresh_puffs(world: World) -> List<Vec2> {
  world.chimney.puffs.filter(puff => 0.3 < puff.age < 0.55).map(puff => puff.at + vec2(1, 0))
}

test "the lid is seen open with the chimney smoking, shut in a downpour, and open again after it" {
  set_time_limit(10m)
  var show = open_show()
  open = angle_at(show.world.chimney.lid.lift)
  show.turn_dials(Dials { hunger: 0 })
  show.play_until(world => world.ticks >= 60 * 60)
  plume = fresh_puffs(show.world)
  expect shows_lid_at(show, open) and not shows_lid_at(show, 0) and show.shows_most(plume, :white)

  show.turn_dials(Dials { hunger: 0, rain: 70 })
  show.play_for(3.9s)
  show.draw_frame()
  expect shows_lid_at(show, 0)
    and not shows_lid_at(show, open)
    and not show.shows_most(plume, :white)

  show.turn_dials(Dials { hunger: 0, rain: 50 })
  show.play_for(900ms)
  show.draw_frame()
  expect shows_lid_at(show, open) and not shows_lid_at(show, 0)
}

test "the lid goes with the chimney as the hut turns and tips, and is seen to open for a worm" {
  set_time_limit(10m)
  var show = open_show()
  show.turn_dials(Dials { rain: 100 })
  show.play_until(
    world => world.chimney.lid.is_shut() and world.hut.facing < 0 and world.hut.tilt > 0.9
  )
  expect shows_lid_at(show, 0)

  show.play_until(world => world.colony.belly.ticks_left.any(ticks => 0 < ticks < 30))
  expect shows_lid_at(show, 1.66) and not shows_lid_at(show, 0)
}

test "her speech bubble doesn't hide the open lid" {
  set_time_limit(10m)
  var show = open_show()
  show.turn_dials(Dials { hunger: 0 })
  show.play_for(25s)
  expect show.bubble_height_over(show.aboard(-22, -77)) > 0.0
}

// How blue the dark logs are under the ceiling, between the flue and her kerchief.
fn haziness(show: Show) -> Int {
  logs = List.filled_by(5, k => show.aboard(F32(k) - 14, -33))
  logs.sum(at => Int(show.color_at(at).b)) / logs.size
}

test "the haze is seen to gather and to clear, and hides neither her, the cat nor the belongings" {
  set_time_limit(10m)
  var show = open_show(), readings = List<Int>()
  show.turn_dials(Dials { hunger: 0, rain: 100 })
  for seconds in [0, 10, 20, 60] {
    show.play_until(world => world.ticks >= 24 + seconds * 60)
    readings.push(haziness(show))
  }

  [clear, half, thickest, later] = readings else never
  expect clear < 50 and clear + 30 < half < thickest - 15 and (later - thickest).abs() < 20
  expect show.tally() == all_indoors

  show.play_until(world => world.witch.remark() is not none and world.witch.cough() is none)
  expect is_about_smoke(show.remarks()[0]) and show.shows_her_skirt()
  kerchief = List.filled_by(5, k => vec2(-6, F32(k) - 28))
  cat = List.filled_by(5, k => vec2(F32(k) - 28, -28))
  for part in [kerchief, cat] {
    colors = part.map(at => show.color_at(show.world.hut.to_world(at)))
    expect colors.count(color => color.r > 190 and Int(color.r) > Int(color.b) + 60) >= 3
  }

  // The samovar is in front of the rest of the pile.
  expect show.hue_at(show.world.hut.to_world(show.world.belongings.things[0].body.at)) == :yellow

  show.turn_dials(Dials { hunger: 0, rain: 50 })
  show.play_for(5s)
  show.draw_frame()
  expect haziness(show) < 50
}

// ## Whole visits, with answers that were read off the page

test "left untouched, the page has the same tally as ever at one minute and at five" {
  set_time_limit(10m)
  var show = open_show()
  show.play_for(1m)
  expect show.tally() == ["117", "0", "38", "25", "0"]
  show.play_for(4m)
  expect show.tally() == ["71", "0", "57", "52", "0"]
}

test "a click, every dial at 100 and a trip give the same tallies as ever" {
  set_time_limit(10m)
  var show = open_show()
  show.play_for(10s)
  show.click_soil(400)
  show.play_for(50s)
  show.turn_dials(Dials { hunger: 100, kick: 100, rain: 100 })
  show.play_for(1m)
  expect show.tally() == ["75", "4", "88", "13", "0"]

  show.send_witch()
  show.play_for(59.9s)
  expect show.tally() == ["95", "2", "63", "20", "0"]
}

test "a click that joins the star is still the place that the down arrow offers" {
  set_time_limit(10m)
  var show = open_show()
  show.turn_dials(Dials { hunger: 0 })
  show.click_soil(200)
  show.click_soil(208)
  show.draw_frame()
  expect show.shows_star_at(200) and not show.shows_star_at(208)

  show.play_for(30s)
  show.press_down_arrow(208)
  show.draw_frame()
  expect show.shows_star_at(208) and not show.shows_star_at(200)
}

test "arrows on a dial only turn it, and the up arrow on the picture does nothing" {
  set_time_limit(10m)
  var show = open_show()
  show.turn_dials(Dials { hunger: 0 })
  for key in ["left", "down", "right"] { show.tab.press_in("Kick", key) }
  expect show.tab.value("Kick") == "54"

  show.tab.press_in(picture, "up")
  show.play_for(20s)
  expect show.tally() == all_indoors
}

test "the world waits while its tab is hidden" {
  set_time_limit(10m)
  var show = open_show()
  show.play_for(3s)
  show.tab.hide()
  wait(1m)
  show.tab.show()
  wait(100ms)
  expect show.tally() == all_indoors
  wait(2s)
  expect show.has_spilled()
}

test "only a window that's both narrow and short leaves the title to screen readers" {
  (width, height, is_seen) = each((412, 320, false), (412, 416, true), (480, 320, true))
  tab = open_tab("/")
  tab.resize(width, height)
  title = tab.bounding_box(test_tabs.role(:heading, "The Hut Is Hungry"))
  expect if is_seen { title.width > 100.0 and title.height > 20.0 } else { title.width <= 1.0 }
}

// The prop is the only thing over the chimney that's the brown of timber.
fn shows_prop(show: Show) -> Bool {
  wood = List.filled_by(5, k => vec2(-15.6, -65).mix(vec2(-21.9, -73.8), 0.25 + F32(k) * 0.1))
  colors = wood.map(at => show.color_at(show.world.hut.to_world(at)))
  colors.count(color => color.r > color.g + 30 and color.g > color.b + 20) >= 3
}

test "a wooden prop holds the lid open, and is gone in a downpour" {
  set_time_limit(10m)
  var show = open_show()
  show.turn_dials(Dials { hunger: 0 })
  show.play_until(world => world.ticks >= 10 * 60)
  expect shows_prop(show) and shows_lid_at(show, 1.17)

  show.turn_dials(Dials { hunger: 0, rain: 70 })
  show.play_until(world => world.ticks >= 12 * 60)
  expect shows_lid_at(show, 0) and not shows_prop(show)
}
