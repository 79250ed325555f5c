// Baba Yaga's trips, from her button to her fireworks.
import shading { Vec2, vec2 }
import test_tabs { css }
import ../sim/dials { Dials }
import ../sim/world { World }
import ./hues { Hue, is_mostly }
import ./show {
  Press, Show, all_indoors, button, is_pecking, open_show, out_label, picture, send_label,
}

with test_tabs

fn mortar_of(world: World) -> Vec2 { world.outings.trip?.mortar.at else panic("she isn't out") }

// Points across the bottom of the mortar's bowl, where the first five things lie.
fn hues_in_bowl(show: Show) -> List<Hue> {
  show.hues_at(List.filled_by(5, k => mortar_of(show.world) + vec2(F32(k) * 1.25 - 2.5, 5)))
}

// Where each worm that's near her, or each that's far from her, would have an exclamation mark.
fn alarm_marks(world: World, is_near: Bool) -> List<Vec2> {
  at = world.outings.trip?.mortar.at else return []
  heads = world.colony.worms.filter(worm => worm.errand != :swallowed).map(worm => worm.head())
  heads
    .filter(head => if is_near {
      25 < (head - at).length() < 65
    } else {
      (head - at).length() > 75
    })
    .map(head => head + vec2(5, -10.6))
}

test "sent before the first peck, she stays by the stove and says that there's nothing to fetch" {
  set_time_limit(10m)
  var show = open_show()
  show.play_for(200ms)
  show.send_witch()
  show.play_for(200ms)
  expect show.remarks() == ["There's nothing to fetch. I've counted twice."]
  expect show.button_label() == send_label
  expect show.tally() == all_indoors
}

test "the button sends her by touch, mouse or keyboard, and then does nothing but keep the focus" {
  set_time_limit(10m)
  press: Press = each(:touch, :mouse, :enter, :space)
  var show = open_show(screen: if press == :touch { :touch_desk } else { :desk })
  show.spill_once()
  indoors = show.world.belongings.tally().indoors
  if press is :enter | :space { show.tab.focus(button) }
  for _ in 0..11 {
    show.send_witch(press: press)
    expect show.button_label() == out_label and show.tab.is_focused(button)
  }

  var load = 0
  while show.world.outings.trip is not none {
    load = show.world.belongings.tally().in_mortar
    show.expect_twins_tally()
    show.play_for(100ms)
  }

  show.play_for(500ms)
  expect show.button_label() == send_label and show.tab.is_focused(button)
  counts = show.tally()
  expect load >= 1 and counts[0] == "{indoors + load}" and counts[4] == "0"
}

test "she leaves the stove, and is seen in her mortar, which is black inside until it's loaded" {
  set_time_limit(10m)
  var show = open_show()
  show.play_until(world => world.belongings.tally().buried >= 20 and world.hut.act == :rest)
  show.turn_dials(Dials { hunger: 0 })
  show.send_witch()
  show.play_until(world => world.outings.trip is some(trip) and trip.ticks > 75)
  expect is_mostly(hues_in_bowl(show), :black)
  expect not show.shows_her_skirt()

  show.play_until(world => world.belongings.tally().in_mortar >= 15)
  expect not is_mostly(hues_in_bowl(show), :black)

  show.play_until(world => world.outings.trip is none)
  show.play_for(2s)
  show.draw_frame()
  expect show.shows_her_skirt()
}

test "on a phone, the picture and the bubble go with her, until a tap or an arrow calls it back" {
  set_time_limit(10m)
  is_by_key = each(false, true)
  var show = open_show(screen: :phone)
  show.play_for(1m)
  show.send_witch()

  // The hues are looked for where the twin's picture, which follows her, has them.
  show.play_until(world => world.outings.trip?.stage == :dig)
  expect (show.viewpoint.focus - mortar_of(show.world).x).abs() < 20
  expect is_mostly(hues_in_bowl(show), :black)

  show.play_until(world => world.witch.remark() == "Knock, knock!")
  show.play_for(1s)
  mortar = mortar_of(show.world)
  expect mortar.y > 160 and 20.0 < show.bubble_height_over(mortar) < 80.0

  if is_by_key {
    show.tab.focus(picture)
    show.press_arrow(:left)
  } else {
    show.tap(40.0)
  }

  show.play_until(world => world.manners.aim == :offer and is_pecking(world))
  expect show.world.outings.trip is not none and show.shows_hut()
  show.expect_twins_tally()
}

test "the worms that are near her are seen to be alarmed" {
  set_time_limit(10m)
  var show = open_show()
  show.play_for(30s)
  show.send_witch()
  show.play_until(world => world.outings.trip?.stage == :dig and alarm_marks(world, true).size >= 3)
  expect show.shows_most(alarm_marks(show.world, true), :yellow)
  expect not show.shows_most(alarm_marks(show.world, false), :yellow)
}

test "when her load makes all 180, there's a banner, and night falls for fireworks" {
  set_time_limit(10m)
  var show = open_show()
  show.spill_once()
  while show.world.belongings.tally().indoors < 180 {
    expect show.tab.count(css(".banner")) == 0
    show.send_witch()
    show.play_until(world => world.outings.trip is none)
  }

  expect show.tab.texts(css(".banner")) == ["Hurrah! All 180 came home!"]
  expect show.remarks() == ["Every last bean! Dance, cat, dance!"]
  show.play_until(world => (world.witch.celebration() else 0) > 2)
  sky = List.filled_by(24, k => show.color_at(vec2(F32(k) * 20 + 10, 60)))
  expect sky.count(color => color.g < 90) >= 6 and sky.count(color => color.r > 200) >= 2

  show.play_until(world => world.witch.celebration() is none)
  expect show.tab.count(css(".banner")) == 0 and show.hue_at(vec2(34, 80)) == :green
}
