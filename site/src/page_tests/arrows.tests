// Offering a spot with the arrow keys, and the hint that names them.
import test_tabs { open_blank_tab, open_tab }
import ../sim/dials { Dials }
import ../sim/hut { Act }
import ./show { Side, all_indoors, hint_in, keys_hint, open_show, out_label, picture, tap_hint }

with test_tabs

test "an arrow key offers a spot too" {
  set_time_limit(10m)
  var show = open_show()
  show.tab.focus(picture)
  show.press_arrow(:left)
  show.play_until(world => world.hut.act == :peer)
  expect show.world.hut.at.x < 130 and show.shows_hut()
}

test "the down arrow taps the same spot again, so a keyboard can have the hut dig deep too" {
  set_time_limit(10m)
  var show = open_show()
  show.turn_dials(Dials { hunger: 0 })
  spot = show.world.hut.at.x - 90
  show.tab.focus(picture)
  show.press_arrow(:left)
  show.play_for(300ms)
  for _ in 0..4 {
    show.press_down_arrow(spot)
    show.play_for(300ms)
  }

  // The first press alone would earn just one peck.
  show.play_until(world => world.hut.act == :gulp)
  show.expect_next_peck_at(spot)
  expect show.world.ground.top_at(spot) > 175
}

test "the down arrow offers my spot again, though the hut has since chosen one for itself" {
  set_time_limit(10m)
  var show = open_show()
  show.tab.press("tab")
  show.press_arrow(:left)
  show.play_for(10s)
  expect show.world.manners.aim != :offer and show.world.hut.spot < 30

  show.press_down_arrow(85)
  show.draw_frame()
  expect show.shows_star_at(85)
  show.expect_next_peck_at(85)
}

test "the down arrow still offers the spot that I clicked, after three minutes and a trip" {
  set_time_limit(10m)
  var show = open_show()
  show.click_soil(400)
  show.play_for(1m)
  show.send_witch()
  expect show.button_label() == out_label
  show.play_for(119.9s)

  show.tab.focus(picture)
  show.press_down_arrow(400)
  show.draw_frame()
  expect show.shows_star_at(400)
  show.expect_next_peck_at(400)
}

test "an arrow beyond a side puts the star where the hut will dig, from the press to the peck" {
  set_time_limit(10m)
  (arrow, side) = each((Side.left, F32(22)), (Side.right, F32(458)))
  var show = open_show()
  show.tab.press("tab")
  if arrow == :left {
    show.press_arrow(arrow)
    show.play_for(11.5s)
  } else {
    while show.world.hut.act != :tip {
      show.press_arrow(arrow)
      show.play_for(1s)
    }
  }

  expect show.world.hut.act == :tip and not (0 <= show.world.hut.at.x + arrow.lead <= 480)
  show.press_arrow(arrow)
  show.draw_frame()
  expect show.shows_star_at(side)
  for act in [Act.peck, :gulp, :rake, :tip] {
    show.play_until(world => world.hut.act == act)
    expect show.shows_star_at(side)
  }

  show.expect_next_peck_at(side)
}

test "the hint names the arrows while the picture has the keyboard's focus" {
  tab = open_tab("/")
  box = tab.bounding_box(picture)
  expect hint_in(tab) == tap_hint

  tab.press("tab")
  expect tab.is_focused(picture) and hint_in(tab) == keys_hint
  expect tab.bounding_box(picture) == box

  tab.press("tab")
  expect hint_in(tab) == tap_hint
  tab.press("shift+tab")
  expect hint_in(tab) == keys_hint
}

test "after a click or a touch the hint is about tapping, until an arrow is pressed" {
  (is_touch, had_focus) = (each(false, true), each(false, true))
  tab = open_blank_tab()
  if is_touch { tab.add_touch_screen() }
  tab.visit("/")
  box = tab.bounding_box(picture)
  if had_focus { tab.press("tab") }

  if is_touch { tab.tap(picture) } else { tab.click(picture) }
  expect tab.is_focused(picture) and hint_in(tab) == tap_hint
  tab.press("down")
  expect hint_in(tab) == keys_hint and tab.bounding_box(picture) == box
}

test "a click that joins the star is still the place that the down arrow offers" {
  set_time_limit(10m)
  var show = open_show()
  show.turn_dials(Dials { hunger: 0 })
  show.click_soil(200)
  show.click_soil(208)
  show.draw_frame()
  expect show.shows_star_at(200) and not show.shows_star_at(208)

  show.play_for(30s)
  show.press_down_arrow(208)
  show.draw_frame()
  expect show.shows_star_at(208) and not show.shows_star_at(200)
}

test "arrows on a dial only turn it, and the up arrow on the picture does nothing" {
  set_time_limit(10m)
  var show = open_show()
  show.turn_dials(Dials { hunger: 0 })
  for key in ["left", "down", "right"] { show.tab.press_in("Kick", key) }
  expect show.tab.value("Kick") == "54"

  show.tab.press_in(picture, "up")
  show.play_for(20s)
  expect show.tally() == all_indoors
}
