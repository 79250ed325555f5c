// The page as a whole. page_tests/ has the tests of its parts, and the helpers.
import shading { vec2 }
import test_tabs { open_tab, wait }
import ./page_tests/show { all_indoors, open_show }

with test_tabs

test "the dials reach the world, the tally follows it, and Baba Yaga complains" {
  set_time_limit(10m)
  var show = open_show()
  show.turn_dials(Dials { hunger: 100, kick: 10, rain: 90 })
  show.draw_frame()
  expect show.tally() == all_indoors
  expect show.remarks().is_empty()

  show.play_until(world => world.hut.act == :peck)
  expect show.remarks() == ["Not the beans!"]
  show.expect_twins_tally()
  drops = show.world.weather.drops.filter(drop => 50 < drop.y < 80 and 60 < drop.x < 130)
  expect show.shows_most(drops.map(drop => drop - vec2(0.2, 2)), :white)

  show.play_until(world => world.belongings.tally().with_worms > 0)
  show.expect_twins_tally()
}

test "the world carries on when a lost GPU comes back" {
  set_time_limit(10m)
  var show = open_show()
  show.play_until(world => world.hut.act == :peck)
  show.tab.lose_gpu(missing_for: 1s)
  wait(2100ms)
  show.draw_frame()
  expect show.hue_at(vec2(20, 186)) == :red
  expect show.has_spilled()
}

test "a browser with no GPU is told what it lacks" {
  tab = open_tab("/")
  wait(50ms)
  expect tab.is_visible("This page needs WebGPU.")
}

test "left untouched, the page has the same tally as ever at one minute and at five" {
  set_time_limit(10m)
  var show = open_show()
  show.play_for(1m)
  expect show.tally() == ["117", "0", "38", "25", "0"]
  show.play_for(4m)
  expect show.tally() == ["71", "0", "57", "52", "0"]
}

test "a click, every dial at 100 and a trip give the same tallies as ever" {
  set_time_limit(10m)
  var show = open_show()
  show.play_for(10s)
  show.click_soil(400)
  show.play_for(50s)
  show.turn_dials(Dials { hunger: 100, kick: 100, rain: 100 })
  show.play_for(1m)
  expect show.tally() == ["75", "4", "88", "13", "0"]

  show.send_witch()
  show.play_for(59.9s)
  expect show.tally() == ["95", "2", "63", "20", "0"]
}

test "the world waits while its tab is hidden" {
  set_time_limit(10m)
  var show = open_show()
  show.play_for(3s)
  show.tab.hide()
  wait(1m)
  show.tab.show()
  wait(100ms)
  expect show.tally() == all_indoors
  wait(2s)
  expect show.has_spilled()
}
