// Offering a spot with a finger or a mouse.
import shading { vec2 }
import test_tabs { css }
import ../sim/dials { Dials }
import ./show { Show, all_indoors, open_show, picture }

with test_tabs

// A phone on which the hut has had no hunger for five seconds.
fn open_sleeping_phone() -> Show {
  var show = open_show(screen: :phone)
  show.turn_dials(Dials { hunger: 0 })
  show.play_for(5s)
  show
}

test "a tap on the soil is marked with a star, and a sleepy hut comes to peck there" {
  set_time_limit(10m)
  var show = open_show()
  show.turn_dials(Dials { hunger: 0 })
  show.click_soil(400)

  show.draw_frame()
  expect show.shows_star_at(400)
  expect show.tab.is_visible("Don't encourage it!")

  show.expect_next_peck_at(400)
}

test "on a phone, the picture follows the hut, and a tap offers the soil under the finger" {
  set_time_limit(10m)
  var show = open_show(screen: :wide_phone)
  show.turn_dials(Dials { hunger: 0 })
  expect show.width == 380.0 and not show.tab.overflows_horizontally(css("html"))

  // A grain is two pixels. The hut naps 36 grains short of its last spot, or at first at 175, and
  // the middle of the picture is 14 ahead of it. For the last tap, that's against the left side.
  for (pixel, spot) in [
    (341, F32(264.5)), (20, F32(157.5)), (2, F32(85.5)), (36, F32(30.5)), (301, F32(150.5)),
  ] {
    show.play_for(6s)
    expect show.world.hut.is_dozing()
    show.tap(F64(pixel))
    expect show.world.manners.star(show.world.hut) is some(x) and (x - spot).abs() < 0.5

    show.draw_frame()
    expect show.shows_star_at(spot)
    show.expect_next_peck_at(spot)
  }
}

test "on a phone, a still finger that drums to one side of the hut has it peck and spill" {
  set_time_limit(10m)
  var show = open_show(screen: :wide_phone), has_spilled = false
  show.turn_dials(Dials { hunger: 0 })
  show.play_for(3s)
  for _ in 0..20 {
    show.tap(220.0)
    show.play_for(300ms)
    if show.has_spilled() { has_spilled = true }
  }

  expect has_spilled
}

test "on a phone, two still fingers that drum in turn have the hut peck under one or the other" {
  set_time_limit(10m)
  var show = open_show(screen: :phone), pecks = List<F64>()
  show.play_for(100ms)

  // Frames are 100 ms apart, so gaps of two and three make four taps a second.
  pixels = [(show.width * 0.3).round(), (show.width * 0.7).round()]
  for tap in 0..240 {
    (finger, pecks_before) = (tap % 2, copy show.pecks)
    show.tap(pixels[finger], finger: finger + 1)
    show.play_for(100ms * (2 + finger))
    if show.pecks > pecks_before { pecks.push(show.pixel_of(vec2(show.world.hut.spot, 0)).0) }
  }

  expect pecks.size >= 4
  expect pecks.all(peck => pixels.any(pixel => (peck - pixel).abs() < 1.0))
  show.expect_twins_tally()
}

test "a pinch, a drag, an interrupted touch and a right click all leave the hut asleep" {
  set_time_limit(10m)
  var show = open_sleeping_phone()
  tab = show.tab
  match each("pinch", "pinch with a still finger", "drag", "interruption", "right click") {
    "drag" => {
      show.put_finger(220.0)
      show.slide_finger(320.0)
      tab.finger_up()
    }
    "interruption" => {
      show.put_finger(320.0)
      tab.cancel_touch()
    }
    "right click" => {
      tab.point_at(picture, 320.0, 480.0)
      tab.right_click(picture)
    }
    pinch => {
      show.put_finger(260.0, finger: 1)
      show.put_finger(320.0, finger: 2)
      show.slide_finger(100.0, finger: 1)
      if pinch == "pinch" { show.slide_finger(360.0, finger: 2) }
      tab.finger_up(finger: 1)
      tab.finger_up(finger: 2)
    }
  }

  show.draw_frame()
  expect not show.shows_star_at(show.soil_at(320.0))

  show.play_for(15s)
  show.draw_frame()
  expect show.tally() == all_indoors
  expect show.world.hut.is_dozing() and show.shows_hut()
}

test "a finger that slips five pixels offers the soil under it, as it lifts" {
  set_time_limit(10m)
  var show = open_sleeping_phone()
  spot = show.soil_at(325.0)
  show.put_finger(320.0)
  show.slide_finger(325.0)
  show.draw_frame()
  expect not show.shows_star_at(show.soil_at(320.0)) and not show.shows_star_at(spot)

  show.finish_tap(325.0)
  show.draw_frame()
  expect show.shows_star_at(spot)
  show.expect_next_peck_at(spot)
}

test "two fingers that are down together both count, each as it lifts" {
  set_time_limit(10m)
  var show = open_sleeping_phone()
  spots = [show.soil_at(40.0), show.soil_at(320.0)]
  show.put_finger(40.0, finger: 1)
  show.put_finger(320.0, finger: 2)
  show.finish_tap(40.0, finger: 1)
  show.draw_frame()
  expect show.shows_star_at(spots[0]) and not show.shows_star_at(spots[1])

  show.finish_tap(320.0, finger: 2)
  show.draw_frame()
  expect show.shows_star_at(spots[1]) and not show.shows_star_at(spots[0])
  show.expect_next_peck_at(spots[1])
}

test "a mouse's main button counts as it's pressed, and not again as it's let go" {
  set_time_limit(10m)
  var show = open_show()
  show.turn_dials(Dials { hunger: 0 })
  show.press_mouse(400)
  show.draw_frame()
  expect show.shows_star_at(400)

  show.tab.pointer_up()
  show.play_until(world => world.hut.is_dozing())
  expect not show.shows_star_at(400) and show.shows_hut()
  show.expect_twins_tally()
}

test "the hut pecks and spills while taps or presses of an arrow keep coming" {
  set_time_limit(10m)
  is_by_key = each(false, true)
  var show = open_show(), has_spilled = false
  show.draw_frame()
  if is_by_key { show.tab.focus(picture) }
  for _ in 0..20 {
    if is_by_key { show.press_arrow(:right) } else { show.click_soil(195) }
    show.play_for(500ms)

    // This can't wait for the end, since a lucky peck may scoop everything back.
    if show.has_spilled() { has_spilled = true }
  }

  expect show.pecks >= 1 and has_spilled
  show.expect_next_peck_at(if is_by_key { 458 } else { 195 })
}
