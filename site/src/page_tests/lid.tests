// The chimney's lid and its smoke, as they're seen.
import shading { Vec2, direction, vec2 }
import test_tabs
import ../rules/lid { angle_at }
import ../sim/dials { Dials }
import ../sim/witch { is_about_smoke }
import ../sim/world { World }
import ./show { Show, all_indoors, open_show }

with test_tabs

// Whether the green of the cap is where it would be, if the lid stood at this angle.
fn shows_lid_at(show: Show, angle: F32) -> Bool {
  cap = List.filled_by(7, k => vec2(F32(k) + 2.6, -3.2).rotate(direction(-angle)))
  show.shows_most(cap.map(at => show.world.hut.to_world(vec2(-25.6, -65.5) + at)), :green)
}

// The puffs that are neither in the chimney's mouth nor fading.
fn fresh_puffs(world: World) -> List<Vec2> {
  world.chimney.puffs.filter(puff => 0.3 < puff.age < 0.55).map(puff => puff.at + vec2(1, 0))
}

// How blue the dark logs are under the ceiling, between the flue and her kerchief.
fn haziness(show: Show) -> Int {
  logs = List.filled_by(5, k => show.aboard(F32(k) - 14, -33))
  logs.sum(at => Int(show.color_at(at).b)) / logs.size
}

// The prop is the only thing over the chimney that's the brown of timber.
fn shows_prop(show: Show) -> Bool {
  wood = List.filled_by(5, k => vec2(-15.6, -65).mix(vec2(-21.9, -73.8), 0.25 + F32(k) * 0.1))
  colors = wood.map(at => show.color_at(show.world.hut.to_world(at)))
  colors.count(color => color.r > color.g + 30 and color.g > color.b + 20) >= 3
}

test "the lid is seen open with the chimney smoking, shut in a downpour, and open again after it" {
  set_time_limit(10m)
  var show = open_show()
  open = angle_at(show.world.chimney.lid.lift)
  show.turn_dials(Dials { hunger: 0 })
  show.play_until(world => world.ticks >= 60 * 60)
  plume = fresh_puffs(show.world)
  expect shows_lid_at(show, open) and not shows_lid_at(show, 0) and show.shows_most(plume, :white)

  show.turn_dials(Dials { hunger: 0, rain: 70 })
  show.play_for(3.9s)
  show.draw_frame()
  expect shows_lid_at(show, 0)
    and not shows_lid_at(show, open)
    and not show.shows_most(plume, :white)

  show.turn_dials(Dials { hunger: 0, rain: 50 })
  show.play_for(900ms)
  show.draw_frame()
  expect shows_lid_at(show, open) and not shows_lid_at(show, 0)
}

test "the lid goes with the chimney as the hut turns and tips, and is seen to open for a worm" {
  set_time_limit(10m)
  var show = open_show()
  show.turn_dials(Dials { rain: 100 })
  show.play_until(
    world => world.chimney.lid.is_shut() and world.hut.facing < 0 and world.hut.tilt > 0.9
  )
  expect shows_lid_at(show, 0)

  show.play_until(world => world.colony.belly.ticks_left.any(ticks => 0 < ticks < 30))
  expect shows_lid_at(show, 1.66) and not shows_lid_at(show, 0)
}

test "her speech bubble doesn't hide the open lid" {
  set_time_limit(10m)
  var show = open_show()
  show.turn_dials(Dials { hunger: 0 })
  show.play_for(25s)
  expect show.bubble_height_over(show.aboard(-22, -77)) > 0.0
}

test "the haze is seen to gather and to clear, and hides neither her, the cat nor the belongings" {
  set_time_limit(10m)
  var show = open_show(), readings = List<Int>()
  show.turn_dials(Dials { hunger: 0, rain: 100 })
  for seconds in [0, 10, 20, 60] {
    show.play_until(world => world.ticks >= 24 + seconds * 60)
    readings.push(haziness(show))
  }

  [clear, half, thickest, later] = readings else never
  expect clear < 50 and clear + 30 < half < thickest - 15 and (later - thickest).abs() < 20
  expect show.tally() == all_indoors

  show.play_until(world => world.witch.remark() is not none and world.witch.cough() is none)
  expect is_about_smoke(show.remarks()[0]) and show.shows_her_skirt()
  kerchief = List.filled_by(5, k => vec2(-6, F32(k) - 28))
  cat = List.filled_by(5, k => vec2(F32(k) - 28, -28))
  for part in [kerchief, cat] {
    colors = part.map(at => show.color_at(show.world.hut.to_world(at)))
    expect colors.count(color => color.r > 190 and Int(color.r) > Int(color.b) + 60) >= 3
  }

  // The samovar is in front of the rest of the pile.
  expect show.hue_at(show.world.hut.to_world(show.world.belongings.things[0].body.at)) == :yellow

  show.turn_dials(Dials { hunger: 0, rain: 50 })
  show.play_for(5s)
  show.draw_frame()
  expect haziness(show) < 50
}

test "a wooden prop holds the lid open, and is gone in a downpour" {
  set_time_limit(10m)
  var show = open_show()
  show.turn_dials(Dials { hunger: 0 })
  show.play_until(world => world.ticks >= 10 * 60)
  expect shows_prop(show) and shows_lid_at(show, 1.17)

  show.turn_dials(Dials { hunger: 0, rain: 70 })
  show.play_until(world => world.ticks >= 12 * 60)
  expect shows_lid_at(show, 0) and not shows_prop(show)
}
